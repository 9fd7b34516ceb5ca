// Decides whose coarse pass goes first in a drag that outruns the workers.
//
// A change cuts a coarse pass short if it touches the tile while that pass is out. A *step* of a
// drag is the time from one such change to the next. The scheduler has no clock, so that's its only
// measure of time, and the only way to learn whether a tile's pass fits in a step is to try it.
//
// A tile's *standing* is what those tries have shown since it last finished a pass. It counts
// before the score. A tile that had less than a whole step goes first in the next, or a steady drag
// could cut the same tiles short in every round. One that had a whole step is slow, and goes behind
// the rest wherever the focus is, since it may never finish.
//
// A slow tile may stop being slow, and a drag may never leave time to spare for it. So now and then
// there's a *turn*, in which one slow tile goes ahead of all the others.
import ./line { Line }
import ./score { Rank }

// These are in order, from the last to be served to the first. A tile that had less than a whole
// step has been `cut_short`, or after a second time `cut_again`.
pub type Standing = slow | usual | cut_short | cut_again

// Returns a tile's new standing once a change has cut its coarse pass short. `is_last_try` is what
// `Steps.begin_try` said of that pass.
pub inline fn Standing.after_cut(self, is_last_try: Bool) -> Standing {
  if is_last_try { return :slow }
  if self is :usual { :cut_short } else { :cut_again }
}

// The tiles that are waiting for a coarse pass, in one line for each standing.
pub type Lines {
  slow: Line = Line(),
  usual: Line = Line(),
  cut_short: Line = Line(),
  cut_again: Line = Line(),
}

pub fn Lines.new() -> Lines { Lines {} }

pub inline fn Lines.of(self, standing: Standing) -> edit Line {
  match standing {
    :slow => @slow
    :usual => @usual
    :cut_short => @cut_short
    :cut_again => @cut_again
  }
}

pub fn Lines.size(self) -> Size {
  @slow.size() + @usual.size() + @cut_short.size() + @cut_again.size()
}

// Returns the best standing of any tile that's waiting.
inline fn Lines.best(self) -> Standing {
  if not @cut_again.is_empty() { return :cut_again }
  if not @cut_short.is_empty() { return :cut_short }
  if not @usual.is_empty() { :usual } else { :slow }
}

// Gives every tile a new rank.
pub inline fn Lines.rerank(edit self, new_rank: fn(Size) -> Rank) {
  @slow.rerank(new_rank)
  @usual.rerank(new_rank)
  @cut_short.rerank(new_rank)
  @cut_again.rerank(new_rank)
}

const steps_between_turns = 16

// Follows the steps of a drag, to tell which passes get a whole one, and when a turn is due.
pub type Steps {
  // The generation of the change that began this step, until a coarse pass goes out in it. That
  // change freed a worker, so the step's first pass goes out within a row of it.
  began_in: Size? = none,

  // How many more steps have to begin before a turn is due.
  pub readonly until_turn: Size = 0,
}

pub fn Steps.new() -> Steps { Steps {} }

// Returns the standing whose line has the next tile to go out.
pub inline fn Steps.next_standing(self, lines: Lines) -> Standing {
  if @until_turn == 0 and not lines.slow.is_empty() { :slow } else { lines.best() }
}

// Notes that the change of a generation has cut a coarse pass short. That begins a step, unless the
// last one is still waiting for its first pass.
pub inline fn Steps.note_cut(edit self, generation: Size) {
  if @began_in is not none { return }

  @began_in = generation
  if @until_turn > 0 { @until_turn -= 1 }
}

// Notes that a coarse pass goes out, for a tile that was last changed in generation `changed_in`.
// Returns whether it's the tile's last try, which makes the tile slow if it's cut short.
pub inline fn Steps.begin_try(edit self, standing: Standing, changed_in: Size) -> Bool {
  is_turn = standing is :slow and @until_turn == 0
  if is_turn { @until_turn = steps_between_turns }

  // Only a step's first pass can have all of it, and only if the change that began the step, or a
  // later one, touched this tile. Otherwise the step began with a change elsewhere, and the tile's
  // own next change may be about to come.
  has_whole_step = @began_in.take() is some(beginning) and beginning <= changed_in

  // A slow tile that only gets the time to spare stays slow, however little time that was.
  has_whole_step or (standing is :slow and not is_turn)
}

// Notes that a slow tile has finished a pass. The others may have become quicker too, so the next
// step has a turn.
pub inline fn Steps.note_slow_tile_finished(edit self) { @until_turn = min(@until_turn, 1) }

// Notes that a change has stopped a batch of several passes. Its worker only looks for a change
// between passes, and not between rows, so the pass that it takes next may have less than a step.
pub inline fn Steps.note_stopped_batch(edit self, lines: Lines) {
  // If a tile was cut again, it takes that pass, and the try counts. It had gone out alone, so its
  // own worker is free within a row. Otherwise a batch that always came back first could keep a
  // slow tile from ever being found out.
  if lines.cut_again.is_empty() { @began_in = none }
}
