// Decides which pass comes next. It knows nothing of pixels, threads or the time.
import ./grid { Point, Region }
import ./groups { Groups }
import ./standing as lines { Lines, Standing, Steps }
import ./options { Options, Quality }
import ./score { Scorer, Wait }

// One piece of work on one tile. A refinement adds `samples` to each pixel, numbered from
// `first_sample`. A coarse pass adds none, since its blocks are only shown until there are some.
// `generation` says which version of the scene it samples.
pub data Pass { tile: Size, generation: Size, first_sample: Size, samples: Size }

pub fn Pass.is_coarse(self) -> Bool { @samples == 0 }

// What a tile is waiting for, from the least urgent to the most.
pub type Need = nothing | refinement | coarse

type TileState {
  // The generation of the last change that affected the tile.
  changed_in: Size = 0,
  waiting_since: Size = 0,
  samples: u32 = 0,
  noise: NarrowLevel = score.full,
  has_coarse: Bool = false,
  is_handed_out: Bool = false,
  is_complete: Bool = false,

  // The samples in the pass that's out. The quality may have changed since it was sized.
  pass_size: u32 = 0,

  // Which line it waits in for a coarse pass, and whether it becomes slow if a change cuts short
  // the one that's out. standing.stet has the rules.
  standing: Standing = :usual,
  is_last_try: Bool = false,
}

type NarrowLevel = u32 where it <= score.full

fn TileState.need(self) -> Need {
  if @is_handed_out or @is_complete { return :nothing }
  if @has_coarse { :refinement } else { :coarse }
}

inline fn TileState.wait(self) -> Wait { Wait { noise: @noise, since: @waiting_since } }

fn TileState.next_pass_size(self, options: Options) -> Size {
  if not @has_coarse { return 0 }
  min(Int(@samples).clamp(1, options.samples_per_pass), options.max_samples - @samples)
}

pub type Schedule {
  pub readonly options: Options,
  tiles: List<TileState>,
  scorer: Scorer,

  // The exact noise of each tile that has samples. Scores only use its level, so it's kept apart
  // from the states that every change and search has to go through.
  noises: List<F64>,

  // These order the tiles that wait for a coarse pass, and those that wait for a refinement.
  lines: Lines,
  groups: Groups,
  waiting_refinements: Size = 0,

  // Says which of the lines goes next.
  steps: Steps = Steps(),

  // Counts the changes to the scene.
  pub readonly generation: Size = 0,

  // Counts the passes that have been handed out.
  clock: Size = 0,

  // The tiles that have finished a coarse pass since their last change, and those that are
  // complete.
  pub readonly covered_tiles: Size = 0,
  pub readonly complete_tiles: Size = 0,
}
  claim @tiles.size == @options.grid().tile_count() and @noises.size == @tiles.size
  claim @scorer.is_for(@options) and @groups.has_shape(@scorer.columns(), @scorer.rows())
  claim @lines.size() == @tiles.count(state => state.need() is :coarse)
  claim is_lined_up(@lines, @tiles, @scorer)
  claim @waiting_refinements == @tiles.count(state => state.need() is :refinement)
  claim is_bounded(@groups, @tiles, @scorer)
  claim every state in @tiles { state.is_valid(@generation) }
  claim @covered_tiles == @tiles.count(state => state.has_coarse)
  claim @complete_tiles == @tiles.count(state => state.is_complete)
  claim every tile, state in @tiles { state.is_judged(@options, @noises[tile]) }

  // Stamps never go back, so a pass that's outdated stays outdated.
  claim every pub method {
    @generation >= old @generation
      and every tile, state in old @tiles { @tiles[tile].changed_in >= state.changed_in }
  }

  // Only a change or a finished pass alters a count, and only a change withdraws a pass.
  claim every pub method except [change, finish] {
    @generation == old @generation and every tile, state in old @tiles {
      @tiles[tile].samples == state.samples and @tiles[tile].changed_in == state.changed_in
    }
  }

  claim every pub method except [set_quality] { identical(@options, old @options) }
  claim every pub method except [finish] { identical(@noises, old @noises) }

  // Waiting is counted only in passes that are handed out, and only `set_focus` moves the focus.
  claim every pub method except [hand_out, hand_out_batch] { @clock == old @clock }
  claim every pub method except [set_focus] { identical(@scorer, old @scorer) }

spec fn TileState.is_valid(self, generation: Int) -> Bool {
  @changed_in <= generation
    and @samples + @pass_size <= 65_536
    and (@pass_size > 0 or not (@has_coarse and @is_handed_out))
    and (@has_coarse or (@samples == 0 and @pass_size == 0 and @noise == score.full))
}

// Whether a tile is marked as complete just if it has enough, and no pass is out for it.
spec fn TileState.is_judged(self, options: Options, noise: F64) -> Bool {
  @is_complete == (not @is_handed_out and options.is_enough(@samples, noise))
}

// Whether each line has just the tiles of its standing that wait for a coarse pass, each at its
// present rank.
spec fn is_lined_up(lines: Lines, tiles: [TileState], scorer: Scorer) -> Bool {
  every standing: Standing {
    every tile: Size {
      held = lines.of(standing).rank_of(tile)
      if tile < tiles.size and tiles[tile].need() is :coarse and tiles[tile].standing == standing {
        held is some(rank) and rank == scorer.exact_rank(tiles[tile].wait(), tile)
      } else {
        held is none
      }
    }
  }
}

// Whether the groups' bounds allow for every tile that waits for a refinement.
spec fn is_bounded(groups: Groups, tiles: [TileState], scorer: Scorer) -> Bool {
  every tile, state in tiles {
    if state.need() is :refinement { groups.covers(scorer, tile, state.wait()) }
  }
}

pub spec fn Schedule.has_enough(self, tile: Int) -> Bool {
  @options.is_enough(@tiles[tile].samples, @noises[tile])
}

// Whether a tile has work left, and isn't in a worker's hands.
pub spec fn Schedule.is_waiting(self, tile: Int) -> Bool {
  not @tiles[tile].is_handed_out and not @has_enough(tile)
}

pub spec fn Schedule.is_complete(self, tile: Int) -> Bool {
  not @tiles[tile].is_handed_out and @has_enough(tile)
}

pub spec fn Schedule.awaits_coarse(self, tile: Int) -> Bool {
  @is_waiting(tile) and not @tiles[tile].has_coarse
}

pub spec fn Schedule.is_covered(self, tile: Int) -> Bool { @tiles[tile].has_coarse }

pub spec fn Schedule.samples_of(self, tile: Int) -> Int { @tiles[tile].samples }

pub spec fn Schedule.noise_of(self, tile: Int) -> F64 { @noises[tile] }

pub spec fn Schedule.changed_in(self, tile: Int) -> Int { @tiles[tile].changed_in }

pub spec fn Schedule.has_focus(self, focus: Point?) -> Bool {
  identical(@scorer, Scorer(@options, focus))
}

spec fn Schedule.waited(self, tile: Int) -> Int { @clock - @tiles[tile].waiting_since }

spec fn Schedule.score_of(self, tile: Int) -> Int {
  (noise, closeness) = (@tiles[tile].noise, @scorer.closeness_of(tile))
  @waited(tile) + score.exact_head_start(@options, @tiles.size, noise, closeness)
}

pub fn Schedule.new(options: Options) -> Schedule {
  claim result.options == options and result.generation == 0
  claim every tile in 0..result.tiles.size {
    result.awaits_coarse(tile) and result.waited(tile) == 0
  }

  scorer = Scorer(options, none)
  tiles = List.filled(options.grid().tile_count(), TileState {})
  var lines = Lines()
  rank = scorer.unfocused_rank(TileState {}.wait())
  for tile in 0..tiles.size {
    invariant every other: Size {
      lines.of(:usual).rank_of(other) == if other < tile { rank } else { none }
    }

    lines.of(:usual).push(tile, rank)
  }

  groups = Groups(scorer.columns(), scorer.rows())
  Schedule { options, tiles, scorer, noises: List.filled(tiles.size, 1.0), lines, groups }
}

// Takes back a tile that was handed out, and puts it in line if it has work left.
inline fn Schedule.take_back(edit self, tile: Size, state: TileState) {
  proved require tile < @tiles.size and @tiles[tile].is_handed_out
  proved require state.is_valid(@generation) and state.is_judged(@options, @noises[tile])

  before = replace(edit @tiles[tile], state)
  @covered_tiles += Int(state.has_coarse) - Int(before.has_coarse)
  @complete_tiles += Int(state.is_complete)
  match state.need() {
    :nothing => {}
    :coarse => @lines.of(state.standing).push(tile, @scorer.rank_of(state.wait(), tile))
    :refinement => {
      @waiting_refinements += 1
      @groups.add(@scorer, tile, state.wait())
    }
  }
}

pub fn Schedule.tile_count(self) -> Size { @tiles.size }

pub fn Schedule.waiting_coarse(self) -> Size { @lines.size() }

pub fn Schedule.uncovered_tiles(self) -> Size { @tiles.size - @covered_tiles }

// Returns the most urgent thing that any tile is waiting for.
pub fn Schedule.need(self) -> Need {
  claim (result is :coarse) == any tile in 0..@tiles.size { @awaits_coarse(tile) }
  claim (result is :nothing) == every tile in 0..@tiles.size { not @is_waiting(tile) }

  if @lines.size() > 0 { return :coarse }
  if @waiting_refinements > 0 { :refinement } else { :nothing }
}

// The size of the refinement that a tile with this many samples is due. It doubles them, or takes
// the first, as far as the two limits allow.
pub spec fn due_size(options: Options, samples: Int) -> Int {
  min(max(samples, 1), min(options.samples_per_pass, options.max_samples - samples))
}

// Whether a pass is the next one for a waiting tile. It carries on from the tile's count, has just
// the size that's due, and is stamped with the present scene.
spec fn Schedule.is_due(self, pass: Pass) -> Bool {
  pass.tile < @tiles.size
    and @is_waiting(pass.tile)
    and pass.generation == @generation
    and pass.first_sample == @tiles[pass.tile].samples
    and pass.is_coarse() == @awaits_coarse(pass.tile)
    and (pass.is_coarse() or pass.samples == due_size(@options, pass.first_sample))
}

// Whether the passes' tiles have been marked as handed out since `before`, the others have waited
// for that many passes more, and nothing else that counts for a score has changed.
spec fn Schedule.has_lent(self, before: Schedule, passes: [Pass]) -> Bool {
  @clock == before.clock + passes.size
    and identical(@scorer, before.scorer)
    and @tiles.size == before.tiles.size
    and every tile, state in before.tiles {
      is_lent = any pass in passes { pass.tile == tile }
      TileState { pass_size, is_last_try, .. } = @tiles[tile]
      lent = TileState { ..state, is_handed_out: true, pass_size, is_last_try }
      @tiles[tile] == if is_lent { lent } else { state }
    }
}

// Whether one tile's coarse pass may go before another's. Standing counts first, and then the
// score.
spec fn Schedule.may_precede(self, tile: Int, other: Int) -> Bool {
  (own, others) = (@priority_of(tile), @priority_of(other))
  own > others or (own == others and @score_of(tile) >= @score_of(other))
}

spec fn Schedule.priority_of(self, tile: Int) -> Int {
  match @tiles[tile].standing {
    :slow => if @steps.until_turn == 0 { 4 } else { 0 }
    :usual => 1
    :cut_short => 2
    :cut_again => 3
  }
}

// Whether no waiting tile has a higher score than this one.
spec fn Schedule.is_best(self, chosen: Int) -> Bool {
  every tile in 0..@tiles.size {
    if @is_waiting(tile) { @score_of(tile) <= @score_of(chosen) }
  }
}

// Whether no tile has waited for longer than this one, by more rounds than the weights add up to.
spec fn Schedule.is_fair(self, chosen: Int) -> Bool {
  every tile in 0..@tiles.size {
    if @is_waiting(tile) {
      @waited(tile) - @waited(chosen)
        <= (@options.noise_weight + @options.focus_weight) * @tiles.size
    }
  }
}

// Returns the next pass, or none if every tile is complete or being worked on.
pub fn Schedule.hand_out(edit self) -> Pass? {
  spec before = old self

  claim never panics except [count_is_full]
  claim terminates
  claim (result is none) == every tile in 0..@tiles.size { not before.is_waiting(tile) }
  claim if result is none { identical(self, before) }
  claim if result is some(pass) {
    before.is_due(pass) and @is_out(pass) and @has_lent(before, [pass])
  }

  // Every coarse pass goes before any refinement.
  claim if result is some(pass) {
    pass.is_coarse() == any tile in 0..@tiles.size { before.awaits_coarse(tile) }
  }

  // Among those, the best standing goes first, and then the highest score.
  claim if result is some(pass) {
    every tile in 0..@tiles.size {
      if before.awaits_coarse(tile) { before.may_precede(pass.tile, tile) }
    }
  }

  // A slow tile holds up no other, except on a turn, and the next is then 16 steps away.
  claim if result is some(pass) and pass.is_coarse() and before.tiles[pass.tile].standing is :slow {
    (before.steps.until_turn == 0 and @steps.until_turn == 16) or every tile in 0..@tiles.size {
      if before.awaits_coarse(tile) { before.tiles[tile].standing is :slow }
    }
  }

  // Among refinements the highest score goes first, and no noise or focus can starve a tile.
  claim if result is some(pass) and not pass.is_coarse() {
    before.is_best(pass.tile) and before.is_fair(pass.tile)
  }

  match @need() {
    :nothing => none
    :coarse => @hand_out_coarse(@steps.next_standing(@lines))
    :refinement => {
      tile = @groups.pop(@scorer, @tiles, state => {
        if state.need() is :refinement { state.wait() } else { none }
      })

      state = @tiles[tile]
      @waiting_refinements -= 1
      @tiles[tile].is_handed_out = true
      @clock = one_more(@clock)
      samples = state.next_pass_size(@options)
      @tiles[tile].pass_size = u32(samples)
      Pass { tile, generation: @generation, first_sample: state.samples, samples }
    }
  }
}

inline fn Schedule.hand_out_coarse(edit self, standing: Standing) -> Pass {
  proved require not @lines.of(standing).is_empty()

  spec before = old self

  claim never panics except [count_is_full]
  claim before.is_due(result) and result.is_coarse() and @has_lent(before, [result])
  claim identical(@options, before.options) and @generation == before.generation
  claim before.tiles[result.tile].standing == standing
  claim every tile in 0..@tiles.size {
    if before.awaits_coarse(tile) and before.tiles[tile].standing == standing {
      before.score_of(tile) <= before.score_of(result.tile)
    }
  }

  // The line goes by ranks, which are in the same order as scores.
  prove every tile, state in @tiles {
    before.score_of(tile) == @clock + @scorer.exact_rank(state.wait(), tile)
  }

  tile = @lines.of(standing).pop()
  edit state = @tiles[tile]
  state.is_last_try = @steps.begin_try(standing, state.changed_in)
  state.is_handed_out = true
  @clock = one_more(@clock)
  Pass { tile, generation: @generation, first_sample: 0, samples: 0 }
}

inline fn one_more(count: Size) -> Size { Size.of(count + 1) else count_is_full() }

// At one every 10 ns, this would take over 20 years.
fn count_is_full() -> never { panic("there are at most 2^56 passes, and as many changes") }

// Returns the next refinement, or the next few coarse passes, in order. Those are so short that
// workers who fetched them one at a time would spend most of their time waiting for each other.
pub fn Schedule.hand_out_batch(edit self, limit: Size) -> List<Pass> {
  require limit >= 1

  spec before = old self

  claim never panics except [count_is_full]
  claim terminates
  claim result.is_empty() == every tile in 0..@tiles.size { not before.is_waiting(tile) }
  claim every pass in result {
    before.is_due(pass) and @is_out(pass) and not @is_waiting(pass.tile)
  }

  claim result.all_distinct(pass => pass.tile) and @has_lent(before, result)
  claim result.size <= limit

  // A tile that may be too slow for a step never takes others down with it.
  claim result.size <= 1 or every pass in result { before.tiles[pass.tile].standing is :usual }

  // Coarse passes go in order, and leave none behind that should go before them.
  claim every at, pass in result {
    (every earlier in result[..at] { before.may_precede(earlier.tile, pass.tile) })
      and every tile in 0..@tiles.size {
        if @awaits_coarse(tile) { before.may_precede(pass.tile, tile) }
      }
  }

  // A refinement goes out alone, once there are no coarse passes left, and has the highest score.
  claim if result.any(pass => not pass.is_coarse()) {
    result.size == 1
      and (every tile in 0..@tiles.size { not before.awaits_coarse(tile) })
      and before.is_best(result[0].tile)
      and before.is_fair(result[0].tile)
  }

  first = @hand_out() else return []
  if not first.is_coarse() { return [first] }

  // A pass that shows whether its tile fits in a step mustn't wait for others, or waste them.
  state = @tiles[first.tile]
  if state.is_last_try or state.standing is not :usual { return [first] }

  for ahead in 0..limit { @tiles.prefetch(@lines.of(:usual).peek(ahead) else break) }

  var batch = List<Pass>()
  batch.reserve(limit)
  batch.push(first)
  while batch.size < limit and not @lines.of(:usual).is_empty() {
    invariant batch.all_distinct(pass => pass.tile) and @has_lent(before, batch)
    invariant every pass in batch { before.is_due(pass) and pass.is_coarse() and @is_out(pass) }
    invariant every pass in batch { before.tiles[pass.tile].standing is :usual }
    invariant every at, pass in batch {
      (every earlier in batch[..at] { before.score_of(pass.tile) <= before.score_of(earlier.tile) })
        and every tile in 0..@tiles.size {
          if @awaits_coarse(tile) and before.tiles[tile].standing is :usual {
            before.score_of(tile) <= before.score_of(pass.tile)
          }
        }
    }

    batch.push(@hand_out_coarse(:usual))
  }

  batch
}

// Starts to fetch what finishing the pass will need from memory.
pub inline fn Schedule.prefetch(self, pass: Pass) { @tiles.prefetch(pass.tile) }

// Whether a version has just its tile's count of samples, and none from before its last change.
pub fn Schedule.can_build_on(self, tile: Size, samples: Size, oldest_generation: Size) -> Bool {
  samples == @tiles[tile].samples and oldest_generation >= @tiles[tile].changed_in
}

// Whether a change has affected the pass's tile since the pass was handed out.
pub fn Schedule.is_outdated(self, pass: Pass) -> Bool {
  pass.generation < @tiles[pass.tile].changed_in
}

// Whether the pass's tile is waiting to get just these samples back.
fn Schedule.is_out(self, pass: Pass) -> Bool {
  state = @tiles[pass.tile]
  state.is_handed_out and pass.first_sample == state.samples and pass.samples == state.pass_size
}

// Counts a pass's samples, and notes how much noise its tile has left. Returns false, and does
// nothing, if the pass is outdated.
pub fn Schedule.finish(edit self, pass: Pass, noise: F64) -> Bool {
  require pass.tile < @tiles.size, @is_outdated(pass) or @is_out(pass)

  claim never panics
  claim terminates
  claim result == (pass.generation >= (old @tiles)[pass.tile].changed_in)
  claim if not result { identical(self, old self) }
  claim if result {
    @tiles[pass.tile].samples == (old @tiles)[pass.tile].samples + pass.samples
  }

  // The tile's wait starts again, with its new noise, unless it's complete.
  claim if result {
    @tiles[pass.tile].noise == score.level_of(noise)
      and (pass.is_coarse() or identical(@noises[pass.tile], noise))
      and @waited(pass.tile) == 0
      and not @awaits_coarse(pass.tile)
      and @is_waiting(pass.tile) == not @has_enough(pass.tile)
  }

  claim every tile, state in old @tiles { tile == pass.tile or @tiles[tile] == state }
  claim every tile, before in old @noises { tile == pass.tile or identical(@noises[tile], before) }
  claim @tiles[pass.tile].changed_in == (old @tiles)[pass.tile].changed_in

  if @is_outdated(pass) { return false }
  if not pass.is_coarse() { @noises[pass.tile] = noise }

  state = @tiles[pass.tile]
  if state.standing is :slow { @steps.note_slow_tile_finished() }

  samples = u32(state.samples + pass.samples)
  @take_back(pass.tile, TileState {
    changed_in: state.changed_in,
    waiting_since: @clock,
    samples,
    noise: u32(score.level_of(noise)),
    has_coarse: true,
    is_complete: @options.is_enough(samples, noise),
  })

  true
}

// Puts a pass that wasn't finished back in its old place in line, unless its tile now has enough.
pub fn Schedule.give_back(edit self, pass: Pass) {
  require pass.tile < @tiles.size, @is_outdated(pass) or @is_out(pass)

  claim never panics
  claim terminates
  claim if (old self).is_outdated(pass) { identical(self, old self) }

  // The tile has the score that it would have had if it had waited all along.
  claim if not (old self).is_outdated(pass) {
    @is_waiting(pass.tile) == (not @has_enough(pass.tile))
      and @score_of(pass.tile) == (old self).score_of(pass.tile)
  }

  claim every tile, state in old @tiles {
    is_back = tile == pass.tile and not (old self).is_outdated(pass)
    back = TileState { ..state, is_handed_out: false, is_complete: @has_enough(tile) }
    @tiles[tile] == if is_back { back } else { state }
  }

  // The tile may be in another worker's hands by now.
  if @is_outdated(pass) { return }

  state = @tiles[pass.tile]
  is_complete = @options.is_enough(state.samples, @noises[pass.tile])
  @take_back(pass.tile, TileState { ..state, is_handed_out: false, is_complete })
}

// Begins a new generation, in which each tile that has a pixel in a region starts again. Those
// tiles can be handed out at once, without waiting for their outdated passes to come back. Returns
// whether there were any.
pub fn Schedule.change(edit self, regions: [Region]) -> Bool {
  claim never panics except [count_is_full]
  claim terminates
  claim @generation == old @generation + 1
  claim every tile, state in old @tiles {
    if is_touched(@options, tile, regions) {
      @has_restarted(tile, state)
    } else {
      @tiles[tile] == state
    }
  }

  // Of the passes that could be out, it withdraws those of the touched tiles and no others.
  claim every pass: Pass {
    if pass.tile < @tiles.size and pass.generation <= old @generation {
      @is_outdated(pass)
        == ((old self).is_outdated(pass) or is_touched(@options, pass.tile, regions))
    }
  }

  @generation = one_more(@generation)
  var has_restarted_any = false
  for at, region in regions {
    invariant every tile, state in old @tiles {
      if is_touched(@options, tile, regions[..at]) {
        @has_restarted(tile, state)
      } else {
        @tiles[tile] == state
      }
    }

    area = @options.grid().tiles_in(region)
    @restart(area)
    if area.left < area.right { has_restarted_any = true }
  }

  has_restarted_any
}

// Notes that a change has stopped a batch of several passes, whose worker was late to hear of it.
pub fn Schedule.note_stopped_batch(edit self) {
  claim identical(self, Schedule { ..old self, steps: @steps })
  claim @steps.until_turn == old @steps.until_turn

  @steps.note_stopped_batch(@lines)
}

pub spec fn is_touched(options: Options, tile: Size, regions: [Region]) -> Bool {
  any region in regions { options.grid().region_of(tile).overlaps(region) }
}

// Whether a tile has nothing left from earlier generations, whose passes are all outdated.
// If it was in line for a coarse pass before, or had less than a step for one, it has kept its
// wait.
spec fn Schedule.has_restarted(self, tile: Int, before: TileState) -> Bool {
  keeps_place = not before.has_coarse and (not before.is_handed_out or not before.is_last_try)
  @awaits_coarse(tile)
    and @tiles[tile].samples == 0
    and @tiles[tile].changed_in == @generation
    and @tiles[tile].waiting_since == if keeps_place { before.waiting_since } else { @clock }
    and @tiles[tile].standing == before.standing_after_change()
}

spec fn TileState.standing_after_change(self) -> Standing {
  if @has_coarse { return :usual }
  if not @is_handed_out { return @standing }
  if @is_last_try { return :slow }
  if @standing is :usual { :cut_short } else { :cut_again }
}

// Restarts the tiles in some columns and rows.
fn Schedule.restart(edit self, area: Region) {
  require 0 <= area.left <= area.right <= @scorer.columns()
  require 0 <= area.top <= area.bottom <= @scorer.rows()

  spec columns = (old @scorer).columns()

  claim identical(@options, old @options)
    and @generation == old @generation
    and @clock == old @clock
  claim every tile, state in old @tiles {
    if area.has(tile % columns, tile / columns) {
      @has_restarted(tile, state)
    } else {
      @tiles[tile] == state
    }
  }

  for row in area.top..area.bottom { @restart_row(row, area.left, area.right) }
}

fn Schedule.restart_row(edit self, row: Size, left: Size, right: Size) {
  require left <= right <= @scorer.columns(), row < @scorer.rows()

  spec start = row * (old @scorer).columns()

  claim never panics
  claim identical(@options, old @options)
    and @generation == old @generation
    and @clock == old @clock
  claim every tile, state in old @tiles {
    if start + left <= tile < start + right {
      @has_restarted(tile, state)
    } else {
      @tiles[tile] == state
    }
  }

  first_tile = row * @scorer.columns()
  for column in left..right {
    invariant every tile, state in old @tiles {
      if start + left <= tile < start + column {
        @has_restarted(tile, state)
      } else {
        @tiles[tile] == state
      }
    }

    tile = first_tile + column
    before = @tiles[tile]

    // A tile that's still in line for a coarse pass keeps its place. Otherwise a drag that outruns
    // the workers would have them redraw the same few tiles, and never reach the rest.
    need = before.need()
    if need is :coarse {
      @tiles[tile].changed_in = @generation
      continue
    }

    // One whose coarse pass is cut short gets a new standing, and keeps its wait unless it's slow.
    var state = TileState { changed_in: @generation, waiting_since: @clock }
    if not before.has_coarse {
      @steps.note_cut(@generation)
      state.standing = before.standing.after_cut(before.is_last_try)
      if state.standing is not :slow { state.waiting_since = before.waiting_since }
    }

    @tiles[tile] = state
    @covered_tiles -= Int(before.has_coarse)
    @complete_tiles -= Int(before.is_complete)
    @waiting_refinements -= Int(need is :refinement)
    @lines.of(state.standing).push(tile, @scorer.rank(state.wait(), column, row))
  }

  @groups.note_empty(row, left, right)
}

pub fn Schedule.set_focus(edit self, focus: Point?) {
  claim never panics
  claim terminates
  claim @tiles == old @tiles and @has_focus(focus)

  prove every tile: Size {
    tile < @tiles.size
      or (@lines.of(:slow).rank_of(tile) is none
        and @lines.of(:usual).rank_of(tile) is none
        and @lines.of(:cut_short).rank_of(tile) is none
        and @lines.of(:cut_again).rank_of(tile) is none)
  }

  proof score.can_score_again(@scorer, @options)
  @scorer = Scorer(@options, focus)
  @lines.rerank(tile => @scorer.rank_of(@tiles[tile].wait(), tile))
  @groups.note_new_focus()
}

// Judges every tile by a new quality. One whose pass is out is judged when that comes back.
pub fn Schedule.set_quality(edit self, quality: Quality) {
  claim never panics
  claim terminates
  claim identical(@options, (old @options).with_quality(quality))
  claim every tile, state in old @tiles { @tiles[tile].is_rejudged(state, @clock) }

  @options = @options.with_quality(quality)
  for tile in 0..@tiles.size {
    state = @tiles[tile]
    is_complete = not state.is_handed_out and @options.is_enough(state.samples, @noises[tile])
    if is_complete == state.is_complete { continue }

    @tiles[tile].is_complete = is_complete
    if is_complete {
      @complete_tiles += 1
      @waiting_refinements -= 1
    } else {
      @complete_tiles -= 1
      @waiting_refinements += 1
      @tiles[tile].waiting_since = @clock
      @groups.add(@scorer, tile, @tiles[tile].wait())
    }
  }
}

// Whether a tile has kept its samples, its noise and any pass that's out. It has kept its wait too,
// unless it has stopped being complete, which starts a new one.
spec fn TileState.is_rejudged(self, before: TileState, clock: Size) -> Bool {
  waiting_since = if before.is_complete and not @is_complete { clock } else { before.waiting_since }
  self == TileState { ..before, is_complete: @is_complete, waiting_since }
}
