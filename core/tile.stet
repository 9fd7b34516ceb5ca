// A tile's pixels, and the sampling that takes it from one version to the next.
import shading { Rgb }
import ./grid { Region, Side }
import ./options { Options }
import ./schedule { Pass }

// What a sampler is asked for: one sample for each of some pixels in row `y`. The samples of each
// pixel are numbered from 0, so `sample` can seed a random number or index a sequence.
pub type Row { pub readonly y: Int, pub readonly sample: Size, left: Int, right: Int, step: Side }

// Returns the column of the pixel that item `at` of the sampler's output is for. It's always in the
// picture. In a coarse pass it's the middle of a block, and otherwise the pixels are consecutive.
pub fn Row.x(self, at: Size) -> Int { middle_of_block(@left, @right, @step, at) }

fn middle_of_block(start: Int, end: Int, block_size: Side, block: Size) -> Int {
  min(start + block * block_size + block_size / 2, end - 1)
}

// A finished version of a tile. It never changes, so any thread can read it without a lock.
pub type Tile {
  pub readonly region: Region,

  // The generation of the scene that its oldest samples came from.
  pub readonly generation: Size,

  // How many samples each pixel has, which is 0 if the tile is still coarse.
  pub readonly samples: Size,

  // There's a color for each block, and after the coarse pass a block is one pixel.
  block_size: Side,
  colors: List<Rgb>,

  // The squared distances of all the samples from their pixels' means, added up.
  squared_error: F64 = 0.0,
}

fn blocks_across(region: Region, block_size: Side) -> Size {
  (region.right - region.left).ceil_div(block_size)
}

fn blocks_down(region: Region, block_size: Side) -> Size {
  (region.bottom - region.top).ceil_div(block_size)
}

// Returns the mean of a pixel's samples, or its block's color if the tile is coarse. `x` and `y`
// are measured from the picture's corner, and not the tile's.
pub fn Tile.color_at(self, x: Int, y: Int) -> Rgb {
  require @region.has(x, y)

  row = (y - @region.top) / @block_size
  @colors[row * blocks_across(@region, @block_size) + (x - @region.left) / @block_size]
}

// Writes the tile into its place in a whole picture, whose rows are `width` pixels long.
pub fn Tile.draw<Pixel: Plain>(self, edit picture: [Pixel], width: Size, encode: fn(Rgb) -> Pixel) {
  require @region.right <= width, @region.bottom * width <= picture.size

  across = blocks_across(@region, @block_size)
  for row in 0..blocks_down(@region, @block_size) {
    top = @region.top + row * @block_size
    for column, color in @colors.chunk(row, across) {
      pixel = encode(color)
      left = @region.left + column * @block_size
      right = min(left + @block_size, @region.right)
      for y in top..min(top + @block_size, @region.bottom) {
        picture[y * width + left..y * width + right].fill(pixel)
      }
    }
  }
}

// Estimates how far a pixel's color is from the true one, as a root mean square in which white is
// 1. That takes two samples, so a coarse tile counts as 1, and one with a single sample as 0.5.
pub fn Tile.noise(self) -> F64 {
  if @samples < 2 { return 1.0 / F64(@samples + 1) }
  (@squared_error / (3.0 * F64(@colors.size) * F64(@samples) * F64(@samples - 1))).sqrt()
}

// The next version of a tile, while one worker samples it a row at a time. Dropping it loses
// nothing but its own pass.
pub type Draft { tile: Tile, pass: Pass, rows_done: Size = 0, scratch: List<Rgb> }

// Starts a tile from nothing, for a coarse pass or for the first samples of its pixels.
pub fn Draft.blank(pass: Pass, options: Options) -> Draft {
  require pass.first_sample == 0

  region = options.grid().region_of(pass.tile)
  block_size: Side = if pass.is_coarse() { options.block_size } else { 1 }
  across = blocks_across(region, block_size)
  colors = List.filled(across * blocks_down(region, block_size), shading.black)
  tile = Tile { region, generation: pass.generation, samples: 0, block_size, colors }
  Draft { tile, pass, scratch: List.filled(across, shading.black) }
}

// Starts from a copy of the samples that a tile already has.
pub fn Draft.continuing(pass: Pass, previous: Tile) -> Draft {
  require pass.first_sample > 0, pass.first_sample == previous.samples

  scratch = List.filled(blocks_across(previous.region, previous.block_size), shading.black)
  Draft { tile: previous, pass, scratch }
}

pub fn Draft.has_started(self) -> Bool { @rows_done > 0 }

pub fn Draft.is_done(self) -> Bool { @rows_done * @scratch.size >= @tile.colors.size }

// Takes all of the pass's samples for the next row. If this fails, drop the draft.
pub fn Draft.sample_row<E>(edit self, sampler: fn(Row, edit [Rgb]) fails E) fails E {
  require not @is_done()

  Region { left, top, right, bottom } = @tile.region
  step = @tile.block_size
  y = middle_of_block(top, bottom, step, @rows_done)
  edit means = @tile.colors.chunk(@rows_done, @scratch.size)
  for sample in @pass.first_sample..@pass.first_sample + max(@pass.samples, 1) {
    @scratch.fill(shading.black)
    sampler(Row { y, sample, left, right, step }, edit @scratch)
    @tile.squared_error += add_to_means(edit means, @scratch, sample)
  }

  @rows_done += 1
}

// Adds a sample to each mean of `count` earlier ones, and returns how much the squared error grew.
// This is Welford's method, which stays accurate where a sum of squares would cancel out.
fn add_to_means(edit means: [Rgb], samples: [Rgb], count: Size) -> F64 {
  require means.size == samples.size

  share = 1.0 / F32(count + 1)
  var squares = shading.black
  for at, sample in samples {
    error = sample - means[at]
    means[at] += error * share
    squares += error.times(error)
  }

  F64(squares.r + squares.g + squares.b) * F64(count) / F64(count + 1)
}

pub fn Draft.into_tile(take self) -> Tile {
  require @is_done()

  Tile { ..take @tile, samples: @pass.first_sample + @pass.samples }
}
