// A tile's score is the number of passes that were handed out while it waited, plus a head start
// for its noise and its closeness to the focus.
import ./grid { Point, Side }
import ./options { Options }

// A fraction from 0 to 1, in units of 1 / full.
pub type Level = Int where 0 <= it <= full

pub const full = 1 << 16

// Returns the nearest level below a fraction. NaN counts as full, so that a tile with broken
// samples doesn't pass for a clean one.
pub inline fn level_of(fraction: F64) -> Level {
  if fraction.is_nan() { full } else { (fraction * F64(full)).to_int_clamped(0, full) }
}

// What a tile brings to its score: its noise, and the clock's count when it began to wait.
pub data Wait { noise: Level, since: Size }

// A score less the clock. That adds the same to every tile's score, so a rank doesn't go stale.
pub type Rank = Int where -(1 << 56) <= it <= 1 << 56

pub type Scorer {
  options: Options,
  pub readonly tile_count: Size,

  // The squared distances of the tiles' columns and rows from the focus, in units of its radius.
  // Moving the focus only has to work these out, and not each tile's closeness.
  across: List<F64>,
  down: List<F64>,
}
  claim @across.size >= 1 and @down.size >= 1 and @tile_count == @across.size * @down.size
  claim can_score(@options, @tile_count)
  claim @across.all(distance => distance >= 0.0) and @down.all(distance => distance >= 0.0)

// Whether every head start can be worked out in an Int. With the largest weights, that allows 2^30
// tiles.
fn can_score(options: Options, tile_count: Size) -> Bool {
  (i128(options.noise_weight) + i128(options.focus_weight)) * i128(tile_count) < 1 << 47
}

// The quality has no part in a score, so a scorer outlasts a change to it.
pub spec fn Scorer.is_for(self, options: Options) -> Bool {
  @options.noise_weight == options.noise_weight
    and @options.focus_weight == options.focus_weight
    and @tile_count == options.grid().tile_count()
    and @across.size == options.width.ceil_div(options.tile_size)
    and @down.size == options.height.ceil_div(options.tile_size)
}

pub fn Scorer.new(options: Options, focus: Point?) -> Scorer {
  require can_score(options, options.grid().tile_count())

  claim result.is_for(options)
  claim if focus is none {
    every tile in 0..result.tile_count { result.closeness_of(tile) == 0 }
  }

  Scorer {
    options,
    tile_count: options.grid().tile_count(),
    across: distances_along(options, options.width, focus?.x),
    down: distances_along(options, options.height, focus?.y),
  }
}

// Options that have had one scorer can have another.
pub proof fn can_score_again(scorer: Scorer, options: Options) {
  require scorer.is_for(options)

  claim can_score(options, options.grid().tile_count())
}

pub inline fn Scorer.columns(self) -> Size { @across.size }

pub inline fn Scorer.rows(self) -> Size { @down.size }

// Is full for the tile under the focus, half at its radius, and fades from there.
pub inline fn Scorer.closeness(self, column: Size, row: Size) -> Level {
  require column < @columns(), row < @rows()

  claim never panics

  level_of(1.0 / (1.0 + @across[column] + @down[row]))
}

pub spec fn Scorer.closeness_of(self, tile: Int) -> Int {
  opaque

  claim 0 <= result <= full

  if 0 <= tile < @tile_count { @closeness(tile % @columns(), tile / @columns()) } else { 0 }
}

pub spec fn Scorer.exact_rank(self, wait: Wait, tile: Int) -> Int {
  opaque

  claim result >= -(1 << 56)

  exact_head_start(@options, @tile_count, wait.noise, @closeness_of(tile)) - wait.since
}

pub spec fn Scorer.exact_unfocused_rank(self, wait: Wait) -> Int {
  opaque

  claim result >= -(1 << 56)

  exact_head_start(@options, @tile_count, wait.noise, 0) - wait.since
}

pub inline fn Scorer.rank(self, wait: Wait, column: Size, row: Size) -> Rank {
  require column < @columns(), row < @rows()

  claim never panics
  claim result == @exact_rank(wait, row * @columns() + column)

  head_start(@options, @tile_count, wait.noise, @closeness(column, row)) - wait.since
}

pub inline fn Scorer.rank_of(self, wait: Wait, tile: Size) -> Rank {
  require tile < @tile_count

  claim never panics
  claim result == @exact_rank(wait, tile)

  @rank(wait, tile % @columns(), tile / @columns())
}

pub inline fn Scorer.unfocused_rank(self, wait: Wait) -> Rank {
  claim result == @exact_unfocused_rank(wait)

  head_start(@options, @tile_count, wait.noise, 0) - wait.since
}

// Returns the most that the focus can add to a tile's rank, however its noise makes that round.
pub inline fn Scorer.most_from_focus(self, column: Size, row: Size) -> Size {
  claim result == @exact_most_from_focus(row * @columns() + column)

  (Int(@options.focus_weight) * @closeness(column, row) * @tile_count).ceil_div(full)
}

pub spec fn Scorer.exact_most_from_focus(self, tile: Int) -> Int {
  opaque

  claim result >= 0

  (@options.focus_weight * @closeness_of(tile) * @tile_count).ceil_div(full)
}

pub fn Scorer.nearest_column(self, left: Size, right: Size) -> Size {
  require left < right <= @columns()

  claim never panics
  claim left <= result < right and every column in left..right { @is_as_near(result, column) }

  left + (@across[left..right].find_min_by(distance => distance) else panic("there are columns"))
}

// Whether one column is at least as near to the focus as another.
pub spec fn Scorer.is_as_near(self, nearer: Int, column: Int) -> Bool {
  0 <= nearer < @columns() and 0 <= column < @columns() and @across[nearer] <= @across[column]
}

// The focus adds no more to a tile than it can to one in its row that's as near.
pub proof fn focus_adds_at_most(scorer: Scorer, wait: Wait, column: Size, nearer: Size, row: Size) {
  require scorer.is_as_near(nearer, column), row < scorer.rows()

  spec start = row * scorer.columns()

  claim scorer.exact_rank(wait, start + column)
    <= scorer.exact_unfocused_rank(wait) + scorer.exact_most_from_focus(start + nearer)

  nearer_is_closer(scorer.across[nearer], scorer.across[column], scorer.down[row])
}

// Rounding never reverses an order.
proof fn nearer_is_closer(near: F64, far: F64, down: F64) {
  require 0.0 <= near <= far, 0.0 <= down

  claim level_of(1.0 / (1.0 + far + down)) <= level_of(1.0 / (1.0 + near + down))

  prove 1.0 <= 1.0 + near <= 1.0 + far
  prove 1.0 <= 1.0 + near + down <= 1.0 + far + down
  prove 0.0 <= 1.0 / (1.0 + far + down) <= 1.0 / (1.0 + near + down) <= 1.0
}

fn distances_along(options: Options, length: Side, focus: Int?) -> List<F64> {
  claim result.size == length.ceil_div(options.tile_size)
  claim every distance in result {
    distance >= 0.0 and (focus is not none or distance == F64.infinity())
  }

  count = length.ceil_div(options.tile_size)
  at = focus else return List.filled(count, F64.infinity())
  List.filled_by(count, tile => {
    start = tile * options.tile_size
    end = min(start + options.tile_size, length)
    distance = distance_outside(at, start, end) / F64(options.focus_radius)
    distance * distance
  })
}

fn distance_outside(at: Int, start: Int, end: Int) -> F64 {
  if at < start { F64(start) - F64(at) } else if at >= end { F64(at) - F64(end - 1) } else { 0.0 }
}

// Returns how many passes of waiting a tile's noise and closeness are worth.
pub fn head_start(options: Options, tile_count: Size, noise: Level, closeness: Level) -> Size {
  claim result == exact_head_start(options, tile_count, noise, closeness)

  rounds = Int(options.noise_weight) * noise + Int(options.focus_weight) * closeness
  rounds * tile_count / full
}

pub spec fn exact_head_start(options: Options, tile_count: Int, noise: Int, closeness: Int) -> Int {
  (options.noise_weight * noise + options.focus_weight * closeness) * tile_count / full
}
