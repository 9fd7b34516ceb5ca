// The tiles that are waiting for a coarse pass, in one line for each standing.
import ./line { Line }
import ./score { Rank }

// What has become of a tile's coarse passes since it last finished one, from the last line to be
// served to the first. It's `slow` if a whole step of a drag wasn't enough for one. If it had less
// than that, it has been `cut_short`, or after a second time `cut_again`.
pub type Standing = slow | usual | cut_short | cut_again

pub type Lines {
  slow: Line = Line(),
  usual: Line = Line(),
  cut_short: Line = Line(),
  cut_again: Line = Line(),
}

pub fn Lines.new() -> Lines { Lines {} }

pub inline fn Lines.of(self, standing: Standing) -> edit Line {
  match standing {
    :slow => @slow
    :usual => @usual
    :cut_short => @cut_short
    :cut_again => @cut_again
  }
}

pub fn Lines.size(self) -> Size {
  @slow.size() + @usual.size() + @cut_short.size() + @cut_again.size()
}

// Returns the best standing of any tile that's waiting.
pub inline fn Lines.best(self) -> Standing {
  if not @cut_again.is_empty() { return :cut_again }
  if not @cut_short.is_empty() { return :cut_short }
  if not @usual.is_empty() { :usual } else { :slow }
}

// Gives every tile a new rank.
pub inline fn Lines.rerank(edit self, new_rank: fn(Size) -> Rank) {
  @slow.rerank(new_rank)
  @usual.rerank(new_rank)
  @cut_short.rerank(new_rank)
  @cut_again.rerank(new_rank)
}
