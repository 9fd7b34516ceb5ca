import ./grid { Grid, Side }

// Pixels keep their means in F32. Its rounding can bias them by up to 0.2% at this limit, and by
// more with more samples.
pub type SampleCount = Int where 1 <= it <= 65_536

pub data Options {
  width: Side,
  height: Side,
  tile_size: Side = 32,

  // A coarse pass takes one sample for each square of this many pixels a side.
  block_size: Side = 8,

  // A tile is complete once each of its pixels has this many samples.
  max_samples: SampleCount = 256,

  // Each refinement doubles a tile's samples, but adds no more than this many to a pixel.
  samples_per_pass: SampleCount = 8,

  // The weights are in rounds of waiting, and a round is as many passes as there are tiles. This
  // one is for noise as large as white, so by default each 1% of noise is worth a round.
  noise_weight: u16 = 100,

  // This is for the tile under the focus. One that's `focus_radius` pixels away gets half.
  focus_weight: u16 = 4,
  focus_radius: Side = 128,
}

internal fn Options.grid(self) -> Grid {
  Grid { width: @width, height: @height, tile_size: @tile_size }
}
