// A picture of two default tiles, and a way to compare the tiles of any picture exactly.
import previews { Options, Region, Tile }

pub const pair = Options { width: 64, height: 32 }

// Each of its tiles is complete after a coarse pass and two refinements.
pub const quick_pair = Options { ..pair, max_samples: 2 }

pub const left_tile = Region { left: 0, top: 0, right: 32, bottom: 32 }
pub const right_tile = Region { left: 32, top: 0, right: 64, bottom: 32 }
pub const both_tiles = Region { ..left_tile, right: 64 }

// Draws a tile in its place on an empty picture, and returns the bits of each pixel.
pub fn bits_of(tile: Tile) -> List<(u32, u32, u32)> {
  Region { right, bottom, .. } = tile.region
  var picture = List.filled(right * bottom, (u32(0), u32(0), u32(0)))
  tile.draw(edit picture, right, color => (color.r.bits(), color.g.bits(), color.b.bits()))
  picture
}
