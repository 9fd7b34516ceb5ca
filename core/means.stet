// Adds samples to their pixels' means, by Welford's method, which stays accurate where a sum of
// squares would cancel out. The functions are inline, so that they become vector code in the
// `simd fn` that calls them.
import shading { Rgb, rgb }

// How many pixels are done at once.
pub const run = 32

// The red, green and blue of a run of pixels, side by side as they are in memory.
pub type Channels = [F32; 3 * run]

pub inline fn channels_of(colors: [Rgb]) -> Channels {
  require colors.size == run

  var channels = [F32(0); 3 * run]
  for at in 0..run {
    channels[3 * at] = colors[at].r
    channels[3 * at + 1] = colors[at].g
    channels[3 * at + 2] = colors[at].b
  }

  channels
}

pub inline fn store(channels: Channels, edit colors: [Rgb]) {
  require colors.size == run

  for at in 0..run {
    colors[at] = rgb(channels[3 * at], channels[3 * at + 1], channels[3 * at + 2])
  }
}

const four_black = [shading.black; 4]

// Four colors fill whole vectors, which makes this several times quicker than `fill`.
pub inline fn clear(edit colors: [Rgb]) {
  for part in 0..colors.size / 4 { colors.chunk(part, 4).copy_from(four_black) }
  for edit color in colors[colors.size / 4 * 4..] { color = shading.black }
}

// Whether every sample is finite and equal to its mean, so that adding them would change nothing.
pub inline fn are_unmoved(means: Channels, samples: Channels) -> Bool {
  var distances = [F32(0); 3 * run], sums = [F32(0); 16], moved: u16 = 0
  for k in 0..3 * run { distances[k] = (samples[k] - means[k]).abs() }
  for k in 0..16 {
    sums[k] = (distances[k] + distances[16 + k] + distances[32 + k])
      + (distances[48 + k] + distances[64 + k] + distances[80 + k])
  }

  for k in 0..16 {
    moved |= if sums[k] != 0.0 { u16(1) << k } else { 0 }
  }

  moved == 0
}

// Adds a sample to each mean of `count` earlier ones, and returns the squared distances of the
// samples from the old means.
pub inline fn add_run(edit means: Channels, samples: Channels, count: Size) -> Channels {
  share = 1.0 / F32(count + 1)
  var squares = [F32(0); 3 * run]
  for k in 0..3 * run {
    error = samples[k] - means[k]
    means[k] += error * share
    squares[k] = error * error
  }

  squares
}

// Is like `add_run` for a row of any length, but leaves the squares in `samples`.
pub inline fn add(edit means: [Rgb], edit samples: [Rgb], count: Size) {
  require means.size == samples.size

  share = 1.0 / F32(count + 1)
  for at, edit sample in samples {
    error = sample - means[at]
    means[at] += error * share
    sample = error.times(error)
  }
}

const most_waiting = 8

// The squared distances of samples from their pixels' means, added up. Each row's squares are added
// in order, so each addition has to wait for the last. Runs are therefore kept until several can be
// added up side by side.
pub type SquaredError {
  total: F64,

  // The last item is there so that four can be read from any pixel's red.
  squares: [F32; most_waiting * 3 * run + 1] = [0; most_waiting * 3 * run + 1],
  counts: [u32; most_waiting] = [0; most_waiting],
  waiting: Waiting = 0,
}

type Waiting = Int where 0 <= it < most_waiting

pub inline fn SquaredError.new(total: F64) -> SquaredError { SquaredError { total } }

// Counts a whole row's squares from `add_run`.
pub inline fn SquaredError.add_run(edit self, squares: Channels, count: Size) {
  at = @waiting
  for k in 0..3 * run { @squares[at * 3 * run + k] = squares[k] }
  @counts[at] = u32(count)
  if at + 1 == most_waiting { @add_waiting(most_waiting) } else { @waiting = at + 1 }
}

simd fn SquaredError.add_waiting(edit self, waiting: Size) {
  require waiting <= most_waiting

  var sums = [[F32(0); 4]; most_waiting]
  for at in 0..run {
    for row in 0..most_waiting {
      for k in 0..4 { sums[row][k] += @squares[(row * run + at) * 3 + k] }
    }
  }

  for row in 0..most_waiting {
    if row < waiting {
      @grow(rgb(sums[row][0], sums[row][1], sums[row][2]), @counts[row])
    }
  }

  @waiting = 0
}

// Counts a whole row's squares from `add`.
pub inline fn SquaredError.add(edit self, squares: [Rgb], count: Size) {
  require @waiting == 0

  var sum = shading.black
  for square in squares { sum += square }
  @grow(sum, count)
}

inline fn SquaredError.grow(edit self, sum: Rgb, count: Size) {
  @total += F64(sum.r + sum.g + sum.b) * F64(count) / F64(count + 1)
}

pub fn SquaredError.finish(edit self) -> F64 {
  if @waiting > 0 { @add_waiting(@waiting) }
  @total
}
