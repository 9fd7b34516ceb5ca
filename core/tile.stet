// A tile's pixels, and the sampling that takes it from one version to the next.
import shading { Rgb }
import cpu/simd512
import ./means { SquaredError }
import ./grid { Region, Side }
import ./options { Options }
import ./schedule { Pass }

// What a sampler is asked for: one sample for each of some pixels in row `y`. The samples of each
// pixel are numbered from 0, so `sample` can seed a random number or index a sequence.
pub type Row { pub readonly y: Int, pub readonly sample: Size, left: Edge, width: Side, step: Side }

type Edge = Int where 0 <= it < 1 << 24

// Returns the column of the pixel that item `at` of the sampler's output is for. It's always in the
// picture. In a coarse pass it's the middle of a block, and otherwise the pixels are consecutive.
pub inline fn Row.x(self, at: Size) -> Int { @left + middle_of_block(@width, @step, at) }

// Measures from the tile's edge. `length` is its width or its height.
inline fn middle_of_block(length: Side, block_size: Side, block: Size) -> Int {
  // The inner `min` changes no answer. It rules out an overflow, whose guard would keep a sampler
  // that isn't inlined from being vectorized.
  min(min(block, length) * block_size + block_size / 2, length - 1)
}

// A finished version of a tile. It never changes, so any thread can read it without a lock.
pub type Tile {
  pub readonly region: Region,

  // The generation of the scene that its oldest samples came from.
  pub readonly generation: Size,

  // How many samples each pixel has, which is 0 if the tile is still coarse.
  pub readonly samples: Size,

  // There's a color for each block, and after the coarse pass a block is one pixel.
  block_size: Side,
  stored: Colors,

  // The squared distances of all the samples from their pixels' means, added up.
  squared_error: F64 = 0.0,
}

// Whether this is a version of the tile with that number, and has that many samples.
pub spec fn Tile.is_version(self, options: Options, tile: Int, samples: Int) -> Bool {
  options.grid().is_region_of(tile, @region) and @samples == samples
}

// Whether the display would read exactly this noise from it.
pub spec fn Tile.has_noise(self, noise: F64) -> Bool {
  opaque
  identical(@noise(), noise)
}

// A drag makes coarse tiles by the million, so those of the default size hold their own colors.
// Versions share a list for as long as no sample moves a mean.
type Colors = few([Rgb; few_blocks]) | many(Frozen<List<Rgb>>)

// The default sizes have loops of their own, which the compiler can unroll.
const usual_side = means.run
const usual_block = 8
const few_blocks = usual_side / usual_block * (usual_side / usual_block)
const few_black = [shading.black; few_blocks]

inline fn Tile.colors(self) -> [Rgb] {
  match @stored {
    :few(colors) => colors[..]
    :many(colors) => colors.value[..]
  }
}

fn blocks_across(region: Region, block_size: Side) -> Size {
  (region.right - region.left).ceil_div(block_size)
}

// Returns the mean of a pixel's samples, or its block's color if the tile is coarse. `x` and `y`
// are measured from the picture's corner, and not the tile's.
pub fn Tile.color_at(self, x: Int, y: Int) -> Rgb {
  require @region.has(x, y)

  row = (y - @region.top) / @block_size
  column = (x - @region.left) / @block_size
  mean_of(@colors()[row * blocks_across(@region, @block_size) + column])
}

// A coarse tile keeps its samples as they came, but a mean starts from 0 and so is never -0.
inline fn mean_of(sample: Rgb) -> Rgb { shading.black + sample }

// Writes the tile into its place in a whole picture, whose rows are `width` pixels long.
pub simd fn Tile.draw<Pixel: Plain>(
  self,
  edit picture: [Pixel],
  width: Size,
  encode: fn(Rgb) -> Pixel,
) {
  require @region.right <= width, @region.bottom * width <= picture.size

  simd512.enable()
  Region { left, top, right, bottom } = @region
  edit lines = picture[top * width + left..(bottom - 1) * width + right]
  match @stored {
    :few(colors) =>
      draw_blocks(colors, usual_side, usual_side, usual_block, edit lines, width, encode)
    :many(colors) if @samples == 0 => {
      draw_blocks(colors.value, right - left, bottom - top, @block_size, edit lines, width, encode)
    }
    :many(colors) => draw_pixels(colors.value, right - left, edit lines, width, encode)
  }
}

// `lines` starts at the tile's corner, and each line starts `stride` pixels after the last.
inline fn draw_pixels<Pixel: Plain>(
  colors: [Rgb],
  width: Side,
  edit lines: [Pixel],
  stride: Size,
  encode: fn(Rgb) -> Pixel,
) {
  for y in 0..colors.size / width {
    prefetch_line(lines, (y + lines_ahead) * stride)
    prefetch_row(colors, (y + lines_ahead) * width)

    edit line = lines[y * stride..y * stride + width]
    for x, color in colors.chunk(y, width) { line[x] = encode(color) }
  }
}

inline fn draw_blocks<Pixel: Plain>(
  colors: [Rgb],
  width: Side,
  height: Side,
  block_size: Side,
  edit lines: [Pixel],
  stride: Size,
  encode: fn(Rgb) -> Pixel,
) {
  for y in 0..height { prefetch_line(lines, y * stride) }

  across = width.ceil_div(block_size)
  for row in 0..height.ceil_div(block_size) {
    top = row * block_size
    for column in 0..across {
      pixel = encode(mean_of(colors[row * across + column]))
      left = column * block_size
      for y in top..top + min(block_size, height - top) {
        edit part = lines[y * stride + left..][..min(block_size, width - left)]
        for edit place in part { place = pixel }
      }
    }
  }
}

// Drawing mostly waits for memory, and the processor can't guess at lines that are so far apart.
inline fn prefetch_line<Pixel: Plain>(lines: [Pixel], start: Size) {
  for part in 0..3 { lines.prefetch(start + 16 * part) }
}

// A row of the default size is six cache lines long.
inline fn prefetch_row(colors: [Rgb], start: Size) {
  for part in 0..6 { colors.prefetch(start + 16 * part / 3) }
}

const lines_ahead = 8

// Estimates how far a pixel's color is from the true one, as a root mean square in which white is
// 1. That takes two samples, so a coarse tile counts as 1, and one with a single sample as 0.5.
pub fn Tile.noise(self) -> F64 {
  if @samples < 2 { return 1.0 / F64(@samples + 1) }
  (@squared_error / (3.0 * F64(@colors().size) * F64(@samples) * F64(@samples - 1))).sqrt()
}

// Does a coarse pass. Between rows it asks whether it should go on, and returns none if not.
pub inline fn sample_coarsely<E>(
  pass: Pass,
  options: Options,
  edit scratch: List<Rgb>,
  should_go_on: fn() -> Bool,
  sampler: fn(Row, edit [Rgb]) fails E,
) -> Tile? fails E {
  claim if succeeds and result is some(version) {
    version.is_version(options, pass.tile, 0) and version.generation == pass.generation
  }

  region = options.grid().region_of(pass.tile)
  Region { left, top, right, bottom } = region
  (width, height, step) = (right - left, bottom - top, options.block_size)
  blocks = width.ceil_div(step) * height.ceil_div(step)
  scratch.grow_to(blocks, shading.black)
  edit colors = scratch[..blocks]
  means.clear(edit colors)

  // All sizes share this call. A sampler that's unrolled for a row of four blocks runs their loops
  // one by one, and not side by side.
  row = Row { y: top, sample: 0, left, width, step }
  if not sample_blocks(row, height, edit colors, should_go_on, sampler) { return none }

  stored: Colors = if width == usual_side and height == usual_side and step == usual_block {
    var few = few_black
    few.copy_from(colors)
    :few(few)
  } else {
    scratch.truncate(blocks)
    :many(Frozen.of(replace(edit scratch, [])))
  }

  Tile { region, generation: pass.generation, samples: 0, block_size: step, stored }
}

inline fn sample_blocks<E>(
  top_row: Row,
  height: Side,
  edit colors: [Rgb],
  should_go_on: fn() -> Bool,
  sampler: fn(Row, edit [Rgb]) fails E,
) -> Bool fails E {
  Row { width, step, .. } = top_row
  for at in 0..height.ceil_div(step) {
    if at > 0 and not should_go_on() { return false }

    y = top_row.y + middle_of_block(height, step, at)
    sampler(Row { ..top_row, y }, edit colors.chunk(at, width.ceil_div(step)))
  }

  true
}

// The next version of a tile, while one worker refines it a row at a time. Dropping it loses
// nothing but its own pass.
pub type Draft {
  pass: Pass,
  region: Region,
  generation: Size,
  squared_error: SquaredError = SquaredError(0.0),
  rows_done: Size = 0,

  // The previous version's colors, until a sample moves one. Only then are they copied to `colors`.
  unmoved: Frozen<List<Rgb>>? = none,
  colors: List<Rgb> = [],

  // The sampler's output. As a local array, it kept some samplers from being vectorized.
  scratch: List<Rgb>,
}

// Starts a tile from nothing, for the first samples of its pixels.
pub fn Draft.blank(pass: Pass, options: Options) -> Draft {
  require pass.first_sample == 0, pass.samples > 0

  region = options.grid().region_of(pass.tile)
  scratch = List.filled(region.right - region.left, shading.black)
  colors = List.filled(scratch.size * (region.bottom - region.top), shading.black)
  Draft { pass, region, generation: pass.generation, colors, scratch }
}

// Starts from the samples that a tile already has.
pub fn Draft.continuing(pass: Pass, previous: Tile) -> Draft {
  require pass.first_sample > 0, pass.first_sample == previous.samples

  Tile { region, generation, .. } = previous
  :many(unmoved) = previous.stored else panic("only a coarse tile holds its own colors")
  squared_error = SquaredError(previous.squared_error)
  scratch = List.filled(region.right - region.left, shading.black)
  Draft { pass, region, generation, squared_error, unmoved, scratch }
}

pub fn Draft.is_done(self) -> Bool { @region.top + @rows_done >= @region.bottom }

// Takes all of the pass's samples for the next row. If this fails, drop the draft.
//
// Don't call the sampler from a `simd fn`. If it has a loop for each pixel, the compiler only runs
// several pixels' loops side by side in an ordinary function, and that's up to ten times as fast.
pub fn Draft.sample_row<E>(edit self, sampler: fn(Row, edit [Rgb]) fails E) fails E {
  require not @is_done()

  Region { left, top, right, .. } = @region
  row = Row { y: top + @rows_done, sample: @pass.first_sample, left, width: right - left, step: 1 }
  if row.width == usual_side {
    for sample in row.sample..row.sample + @pass.samples {
      means.clear(edit @scratch[..usual_side])
      sampler(Row { ..row, sample, width: usual_side }, edit @scratch[..usual_side])
      @add_usual_row(sample)
    }
  } else {
    for sample in row.sample..row.sample + @pass.samples {
      means.clear(edit @scratch)
      sampler(Row { ..row, sample }, edit @scratch[..row.width])
      @add_any_row(sample)
    }
  }

  @rows_done += 1
}

// Adds the sampler's output to the row's means, which have `count` samples so far.
simd fn Draft.add_usual_row(edit self, count: Size) {
  simd512.enable()
  new = means.channels_of(@scratch[..usual_side])

  before = if @unmoved is some(shared) { shared.value[..] } else { @colors[..] }
  prefetch_row(before, (@rows_done + 2) * usual_side)
  var channels = means.channels_of(before.chunk(@rows_done, usual_side))
  if means.are_unmoved(channels, new) { return }

  @squared_error.add_run(means.add_run(edit channels, new, count), count)
  @own_colors()
  means.store(channels, edit @colors.chunk(@rows_done, usual_side))
}

// This is inline so that `sample_row` has a vector loop of its own, which gets it a copy for AVX2.
// Without one, a sampler that can't be vectorized may take up to 1.7 times as long.
inline fn Draft.add_any_row(edit self, count: Size) {
  @own_colors()
  means.add(edit @colors.chunk(@rows_done, @scratch.size), edit @scratch, count)
  @squared_error.add(@scratch, count)
}

fn Draft.own_colors(edit self) {
  if @unmoved.take() is some(shared) { @colors = copy shared.value }
}

pub fn Draft.into_tile(take self) -> Tile {
  require @is_done()

  Tile {
    region: @region,
    generation: @generation,
    samples: @pass.first_sample + @pass.samples,
    block_size: 1,
    squared_error: @squared_error.finish(),
    stored: :many(take @unmoved else Frozen.of(take @colors)),
  }
}
