// Decides which pass comes next. It knows nothing of pixels, threads or the time.
import ./grid { Point, Region }
import ./options { Options }
import ./ranking { Ranking }
import ./score { Level }

// One piece of work on one tile. A refinement adds `samples` to each pixel, numbered from
// `first_sample`. A coarse pass adds none, since its blocks are only shown until there are some.
// `generation` says which version of the scene it samples.
pub data Pass { tile: Size, generation: Size, first_sample: Size, samples: Size }

pub fn Pass.is_coarse(self) -> Bool { @samples == 0 }

// What a tile is waiting for.
pub type Need = nothing | refinement | coarse

// A score is the difference of two Sizes, so none can make up a gap as wide as this.
const rank_gap = 1 << 60

type TileState {
  // The generation of the last change that affected the tile.
  changed_in: Size = 0,
  has_coarse: Bool = false,
  samples: Size = 0,
  is_handed_out: Bool = false,
  noise: Level = score.full,
  closeness: Level = 0,
  waiting_since: Size = 0,
}

fn TileState.is_complete(self, options: Options) -> Bool { @samples >= options.max_samples }

fn TileState.need(self, options: Options) -> Need {
  if @is_handed_out or @is_complete(options) { return :nothing }
  if @has_coarse { :refinement } else { :coarse }
}

// The clock adds the same to every tile's score, so a rank leaves it out and doesn't go stale.
fn TileState.rank(self, options: Options, tile_count: Size) -> Int {
  claim @has_rank(options, tile_count, result)

  points = score.head_start(options, tile_count, @noise, @closeness) - @waiting_since
  match @need(options) {
    :nothing => -rank_gap
    :refinement => points
    :coarse => rank_gap + points
  }
}

spec fn TileState.has_rank(self, options: Options, tile_count: Int, rank: Int) -> Bool {
  points = score.exact_head_start(options, tile_count, @noise, @closeness) - @waiting_since
  if @is_handed_out or @samples >= options.max_samples { return rank == -rank_gap }
  -(1 << 56) <= points <= 1 << 56 and rank == if @has_coarse { points } else { rank_gap + points }
}

fn TileState.next_pass_size(self, options: Options) -> Size {
  if not @has_coarse { return 0 }
  min(@samples.clamp(1, options.samples_per_pass), options.max_samples - @samples)
}

pub type Schedule {
  pub readonly options: Options,
  tiles: List<TileState>,
  ranking: Ranking,

  // Counts the changes to the scene.
  pub readonly generation: Size = 0,

  // Counts the passes that have been handed out.
  clock: Size = 0,

  // The tiles that have finished a coarse pass since their last change, and those that are
  // complete.
  pub readonly covered_tiles: Size = 0,
  pub readonly complete_tiles: Size = 0,
}
  claim @ranking.size == @tiles.size and @tiles.size == @options.grid().tile_count()
  claim every tile, state in @tiles {
    state.has_rank(@options, @tiles.size, @ranking.rank_of(tile))
  }
  claim every state in @tiles { state.is_valid(@options, @generation) }
  claim @covered_tiles == @tiles.count(state => state.has_coarse)
  claim @complete_tiles == @tiles.count(state => state.samples == @options.max_samples)

  // Stamps never go back, so a pass that's outdated stays outdated.
  claim every pub method {
    @options == old @options
      and @generation >= old @generation
      and every tile, state in old @tiles { @tiles[tile].changed_in >= state.changed_in }
  }

  // Only a change or a finished pass alters a count, and only a change withdraws a pass.
  claim every pub method except [change, finish] {
    @generation == old @generation and every tile, state in old @tiles {
      @tiles[tile].samples == state.samples and @tiles[tile].changed_in == state.changed_in
    }
  }

spec fn TileState.is_valid(self, options: Options, generation: Int) -> Bool {
  @changed_in <= generation and @samples <= options.max_samples and (@has_coarse or @samples == 0)
}

// Whether a tile has work left, and isn't in a worker's hands.
spec fn Schedule.is_waiting(self, tile: Int) -> Bool {
  not @tiles[tile].is_handed_out and @tiles[tile].samples < @options.max_samples
}

spec fn Schedule.awaits_coarse(self, tile: Int) -> Bool {
  @is_waiting(tile) and not @tiles[tile].has_coarse
}

spec fn Schedule.waited(self, tile: Int) -> Int { @clock - @tiles[tile].waiting_since }

spec fn Schedule.score_of(self, tile: Int) -> Int {
  state = @tiles[tile]
  @waited(tile) + score.exact_head_start(@options, @tiles.size, state.noise, state.closeness)
}

pub fn Schedule.new(options: Options) -> Schedule {
  tiles = List.filled(options.grid().tile_count(), TileState {})
  ranking = rank_all(tiles, options)
  Schedule { options, tiles, ranking }
}

fn rank_all(tiles: [TileState], options: Options) -> Ranking {
  claim result.size == tiles.size
  claim every tile, state in tiles { state.has_rank(options, tiles.size, result.rank_of(tile)) }

  Ranking.new(tiles.map(state => state.rank(options, tiles.size)))
}

fn Schedule.put(edit self, tile: Size, state: TileState) {
  proved require state.is_valid(@options, @generation)

  before = replace(edit @tiles[tile], state)
  @covered_tiles += Int(state.has_coarse) - Int(before.has_coarse)
  @complete_tiles += Int(state.is_complete(@options)) - Int(before.is_complete(@options))
  @ranking.set(tile, state.rank(@options, @tiles.size))
}

pub fn Schedule.tile_count(self) -> Size { @tiles.size }

// Returns the most urgent thing that any tile is waiting for.
pub fn Schedule.need(self) -> Need {
  claim (result is :coarse) == any tile in 0..@tiles.size { @awaits_coarse(tile) }
  claim (result is :nothing) == every tile in 0..@tiles.size { not @is_waiting(tile) }

  top = @ranking.top_rank()
  if top > rank_gap / 2 { :coarse } else if top > -rank_gap { :refinement } else { :nothing }
}

// Returns the next pass, or none if every tile is complete or being worked on.
pub fn Schedule.hand_out(edit self) -> Pass? {
  spec before = old self

  claim (result is none) == every tile in 0..@tiles.size { not before.is_waiting(tile) }
  claim if result is some(pass) { before.is_waiting(pass.tile) and not @is_waiting(pass.tile) }

  // A pass carries on from its tile's count, and is stamped with the present scene.
  claim if result is some(pass) {
    pass.first_sample == @tiles[pass.tile].samples and pass.generation == @generation
  }

  // Every coarse pass goes before any refinement.
  claim if result is some(pass) {
    pass.is_coarse() == any tile in 0..@tiles.size { before.awaits_coarse(tile) }
  }

  // After that, the highest score goes first.
  claim if result is some(pass) and not pass.is_coarse() {
    every tile in 0..@tiles.size {
      if before.is_waiting(tile) { before.score_of(tile) <= before.score_of(pass.tile) }
    }
  }

  // No noise or focus lets a refinement overtake one that has waited for more rounds than the two
  // weights add up to.
  claim if result is some(pass) and not pass.is_coarse() {
    every tile in 0..@tiles.size {
      if before.is_waiting(tile) {
        before.waited(tile) - before.waited(pass.tile)
          <= (@options.noise_weight + @options.focus_weight) * @tiles.size
      }
    }
  }

  if @need() is :nothing { return none }

  tile = @ranking.top_tile()
  state = @tiles[tile]
  @clock += 1
  @put(tile, TileState { ..state, is_handed_out: true })
  samples = state.next_pass_size(@options)
  Pass { tile, generation: @generation, first_sample: state.samples, samples }
}

// Returns the next refinement, or the next few coarse passes, in order. Those are so short that
// workers who fetched them one at a time would spend most of their time waiting for each other.
pub fn Schedule.hand_out_batch(edit self) -> List<Pass> {
  spec before = old self

  claim result.is_empty() == every tile in 0..@tiles.size { not before.is_waiting(tile) }
  claim every pass in result {
    pass.generation == @generation and before.is_waiting(pass.tile)
  }

  // A refinement goes out alone, once there are no coarse passes left, and has the highest score.
  claim if result.any(pass => not pass.is_coarse()) {
    result.size == 1 and every tile in 0..@tiles.size {
      not before.awaits_coarse(tile)
        and if before.is_waiting(tile) { before.score_of(tile) <= before.score_of(result[0].tile) }
    }
  }

  first = @hand_out() else return []
  var batch: List<Pass> = [first]
  limit = batch_limit(@options, @tiles.size - @covered_tiles)
  while batch.size < limit and @need() is :coarse {
    invariant every tile in 0..@tiles.size {
      if @is_waiting(tile) { before.is_waiting(tile) }
    }

    invariant every pass in batch {
      pass.tile < @tiles.size and pass.generation == @generation and before.is_waiting(pass.tile)
    }

    invariant if first.is_coarse() {
      every pass in batch { pass.is_coarse() }
    } else {
      batch.size == 1 and every tile in 0..@tiles.size { not @awaits_coarse(tile) }
    }

    batch.push(@hand_out() else panic("a coarse pass is waiting"))
  }

  batch
}

// A batch takes no more samples than one row of a refinement can, so it's no slower to react to a
// change. It's also a small share of what's left, so that the other workers get some.
fn batch_limit(options: Options, uncovered_tiles: Size) -> Size {
  blocks_across = options.tile_size.ceil_div(options.block_size)
  row_samples = options.tile_size * min(options.samples_per_pass, options.max_samples)
  min(row_samples / (blocks_across * blocks_across), uncovered_tiles / 16)
}

// Whether a change has affected the pass's tile since the pass was handed out.
pub fn Schedule.is_outdated(self, pass: Pass) -> Bool {
  pass.generation < @tiles[pass.tile].changed_in
}

// Whether the pass's tile is waiting to get just these samples back.
fn Schedule.is_out(self, pass: Pass) -> Bool {
  state = @tiles[pass.tile]
  state.is_handed_out
    and pass.first_sample == state.samples
    and pass.samples == state.next_pass_size(@options)
}

// Counts a pass's samples, and notes how much noise its tile has left. Returns false, and does
// nothing, if the pass is outdated.
pub fn Schedule.finish(edit self, pass: Pass, noise: Level) -> Bool {
  require @is_outdated(pass) or @is_out(pass)

  claim result == (pass.generation >= (old @tiles)[pass.tile].changed_in)
  claim if not result { identical(self, old self) }
  claim if result {
    @tiles[pass.tile].samples == (old @tiles)[pass.tile].samples + pass.samples
  }

  claim every tile, state in old @tiles { tile == pass.tile or @tiles[tile] == state }
  claim @tiles[pass.tile].changed_in == (old @tiles)[pass.tile].changed_in

  if @is_outdated(pass) { return false }

  state = @tiles[pass.tile]
  @put(pass.tile, TileState {
    ..state,
    has_coarse: true,
    samples: state.samples + pass.samples,
    is_handed_out: false,
    noise,
    waiting_since: @clock,
  })

  true
}

// Puts a pass that wasn't finished back in its old place in line.
pub fn Schedule.give_back(edit self, pass: Pass) {
  // The tile may be in another worker's hands by now.
  if @is_outdated(pass) { return }

  @put(pass.tile, TileState { ..@tiles[pass.tile], is_handed_out: false })
}

// Begins a new generation, in which each tile that has a pixel in a region starts again. Those
// tiles can be handed out at once, without waiting for their outdated passes to come back.
pub fn Schedule.change(edit self, regions: [Region]) {
  claim @generation == old @generation + 1
  claim every tile, state in old @tiles {
    if is_touched(@options, tile, regions) { @has_restarted(tile) } else { @tiles[tile] == state }
  }

  // Of the passes that could be out, it withdraws those of the touched tiles and no others.
  claim every pass: Pass {
    if pass.tile < @tiles.size and pass.generation <= old @generation {
      @is_outdated(pass)
        == ((old self).is_outdated(pass) or is_touched(@options, pass.tile, regions))
    }
  }

  @generation += 1
  for at, region in regions {
    invariant @options == old @options and @generation == old @generation + 1
    invariant every tile, state in old @tiles {
      if is_touched(@options, tile, regions[..at]) {
        @has_restarted(tile)
      } else {
        @tiles[tile] == state
      }
    }

    touched = @options.grid().tiles_in(region)
    for done, tile in touched {
      invariant @options == old @options and @generation == old @generation + 1
      invariant every other, state in old @tiles {
        if is_touched(@options, other, regions[..at]) or touched[..done].has(other) {
          @has_restarted(other)
        } else {
          @tiles[other] == state
        }
      }

      @restart(tile)
    }
  }
}

spec fn is_touched(options: Options, tile: Size, regions: [Region]) -> Bool {
  any region in regions { options.grid().region_of(tile).overlaps(region) }
}

// Whether a tile has nothing left from earlier generations, whose passes are all outdated.
spec fn Schedule.has_restarted(self, tile: Int) -> Bool {
  @awaits_coarse(tile) and @tiles[tile].samples == 0 and @tiles[tile].changed_in == @generation
}

fn Schedule.restart(edit self, tile: Size) {
  state = @tiles[tile]

  // A tile that's still in line for a coarse pass keeps its place. Otherwise a drag that outruns
  // the workers would have them redraw the same few tiles, and never reach the rest.
  waiting_since = if state.need(@options) is :coarse { state.waiting_since } else { @clock }
  @put(tile, TileState { changed_in: @generation, closeness: state.closeness, waiting_since })
}

pub fn Schedule.set_focus(edit self, focus: Point?) {
  grid = @options.grid()
  for tile, edit state in @tiles {
    state.closeness = if focus is some(point) {
      score.closeness(point, grid.region_of(tile), @options.focus_radius)
    } else {
      0
    }
  }

  @ranking = rank_all(@tiles, @options)
}
