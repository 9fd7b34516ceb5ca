// A scene for tests, whose samples say where they came from.
import previews { Options, Region, Row, Tile }
import shading { Rgb, rgb }

// Three tiles side by side, each of 4 by 4 pixels, with two rows in a coarse pass.
pub const strip = Options { width: 12, height: 4, tile_size: 4, block_size: 2, max_samples: 4 }

// It has 48 tiles, so coarse passes go out in batches.
pub const tall = Options { ..strip, height: 64 }

// Each column of tiles has a shade of its own.
pub type Stripes = [u8; 3]

pub locked port Preview = previews.Scheduler<Stripes>

pub fn stripe(tile: Size) -> Region {
  Region { left: 4 * tile, top: 0, right: 4 * tile + 4, bottom: 4 }
}

// Red is the shade, so a pixel with samples of two scenes has neither's. Green is the sample's
// number, so its mean shows whether one was lost or repeated. Blue is the pixel's position.
pub fn sample_stripes(shades: Stripes, row: Row, edit colors: [Rgb]) {
  for at, edit color in colors {
    x = row.x(at)
    color = rgb(F32(shades[x / 4]), F32(row.sample), F32(row.y * 12 + x))
  }
}

// Whether every pixel has just the samples 0..tile.samples, all of them of this shade.
pub fn is_pure(tile: Tile, shade: u8) -> Bool {
  mean_number = F32(max(tile.samples - 1, 0)) / 2.0
  for y in tile.region.top..tile.region.bottom {
    for x in tile.region.left..tile.region.right {
      position = if tile.samples == 0 { (y | 1) * 12 + (x | 1) } else { y * 12 + x }
      if tile.color_at(x, y) != rgb(F32(shade), mean_number, F32(position)) { return false }
    }
  }

  true
}
