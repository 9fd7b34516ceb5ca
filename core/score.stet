// A tile's score is the number of passes that were handed out while it waited, plus a head start
// for its noise and its closeness to the focus.
import ./grid { Point, Region, Side }
import ./options { Options }

// A fraction from 0 to 1, in units of 1 / full.
pub type Level = Int where 0 <= it <= full

pub const full = 1 << 16

// Returns the nearest level below a fraction. NaN counts as full, so that a tile with broken
// samples doesn't pass for a clean one.
pub fn level_of(fraction: F64) -> Level {
  if fraction.is_nan() { full } else { (fraction * F64(full)).to_int_clamped(0, full) }
}

// Is full if the focus is in the region, half at `radius` pixels from it, and fades from there.
pub fn closeness(focus: Point, region: Region, radius: Side) -> Level {
  across = distance_outside(focus.x, region.left, region.right) / F64(radius)
  down = distance_outside(focus.y, region.top, region.bottom) / F64(radius)
  level_of(1.0 / (1.0 + across * across + down * down))
}

fn distance_outside(at: Int, start: Int, end: Int) -> F64 {
  if at < start { F64(start) - F64(at) } else if at >= end { F64(at) - F64(end - 1) } else { 0.0 }
}

// Returns how many passes of waiting a tile's noise and closeness are worth.
pub fn head_start(options: Options, tile_count: Size, noise: Level, closeness: Level) -> Size {
  claim result == exact_head_start(options, tile_count, noise, closeness)

  rounds = Int(options.noise_weight) * noise + Int(options.focus_weight) * closeness
  rounds * tile_count / full
}

pub spec fn exact_head_start(options: Options, tile_count: Int, noise: Int, closeness: Int) -> Int {
  (options.noise_weight * noise + options.focus_weight * closeness) * tile_count / full
}
