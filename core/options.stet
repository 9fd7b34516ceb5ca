import ./grid { Grid, Side }

// Pixels keep their means in F32. Its rounding can bias them by up to 0.2% at this limit, and by
// more with more samples.
pub type SampleCount = Int where 1 <= it <= 65_536

// Noise takes two samples to measure.
pub type MinSamples = Int where 2 <= it <= 65_536

pub type TargetNoise = F64 where 0.0 <= it <= 1.0

pub data Options {
  width: Side,
  height: Side,
  tile_size: Side = 32,

  // A coarse pass takes one sample for each square of this many pixels a side.
  block_size: Side = 8,

  // A tile has enough once each of its pixels has this many samples.
  max_samples: SampleCount = 256,

  // It also has enough once it has `min_samples`, and no more noise than the target.
  target_noise: TargetNoise? = none,
  min_samples: MinSamples = 16,

  // Each refinement doubles a tile's samples, but adds no more than this many to a pixel.
  samples_per_pass: SampleCount = 8,

  // The weights are in rounds of waiting, and a round is as many passes as there are tiles. This
  // one is for noise as large as white, so by default each 1% of noise is worth a round.
  noise_weight: u16 = 100,

  // This is for the tile under the focus. One that's `focus_radius` pixels away gets half.
  focus_weight: u16 = 4,
  focus_radius: Side = 128,
}

// The options that say when a tile has enough. They're the only ones that can change later.
pub data Quality { max_samples: SampleCount, target_noise: TargetNoise?, min_samples: MinSamples }

pub fn Options.quality(self) -> Quality {
  Quality { max_samples: @max_samples, target_noise: @target_noise, min_samples: @min_samples }
}

internal fn Options.with_quality(self, quality: Quality) -> Options {
  claim identical(result.quality(), quality)

  Quality { max_samples, target_noise, min_samples } = quality
  Options { ..self, max_samples, target_noise, min_samples }
}

pub fn match_but_for_quality(a: Options, b: Options) -> Bool { a.with_quality(b.quality()) == b }

internal fn Options.grid(self) -> Grid {
  Grid { width: @width, height: @height, tile_size: @tile_size }
}

// Whether a tile with this many samples and this much noise needs no more.
internal fn Options.is_enough(self, samples: Size, noise: F64) -> Bool {
  claim if samples >= @max_samples { result }
  claim if samples >= @min_samples and @target_noise is some(target) and 0.0 <= noise <= target {
    result
  }

  // No tile stops early unless that was asked for, or on noise that's unmeasured, broken or too
  // high.
  claim if result and samples < @max_samples {
    samples >= max(@min_samples, 2)
      and not noise.is_nan()
      and @target_noise is some(target)
      and not (noise > target)
  }

  samples >= @max_samples
    or (@target_noise is some(target) and samples >= @min_samples and noise <= target)
}
