import shading { gray, rgb }
import splitmix

// The last tile, which is cut short on both sides.
const region = Region { left: 10, top: 20, right: 15, bottom: 23 }
const picture_options = Options { width: 15, height: 23, tile_size: 10, block_size: 4 }
const coarse_pass = Pass { tile: 5, generation: 3, first_sample: 0, samples: 0 }

fn complete(take draft: Draft, color_of: fn(Int, Int, Size) -> Rgb) -> Tile {
  var unfinished = draft
  while not unfinished.is_done() {
    unfinished.sample_row((row, edit colors) => {
      for at, edit color in colors { color += color_of(row.x(at), row.y, row.sample) }
    })
  }

  unfinished.into_tile()
}

// Does a coarse pass, or the first refinement.
fn start(pass: Pass, options: Options, color_of: fn(Int, Int, Size) -> Rgb) -> Tile {
  if not pass.is_coarse() { return complete(Draft.blank(pass, options), color_of) }

  var scratch = List.filled(16, shading.white)
  sample_coarsely(
    pass,
    options,
    edit scratch,
    () => true,
    (row, edit colors) => {
      for at, edit color in colors { color += color_of(row.x(at), row.y, row.sample) }
    },
  ) else panic("it was told to go on")
}

// Refines a new tile by passes of these sizes, each in a later generation.
fn refine(sizes: [Size], color_of: fn(Int, Int, Size) -> Rgb) -> Tile {
  var tile =
    complete(Draft.blank(Pass { ..coarse_pass, samples: sizes[0] }, picture_options), color_of)
  for at, samples in sizes[1..] {
    pass = Pass { tile: 5, generation: 4 + at, first_sample: tile.samples, samples }
    tile = complete(Draft.continuing(pass, tile), color_of)
  }

  tile
}

fn position(x: Int, y: Int, sample: Size) -> Rgb { rgb(F32(x), F32(y), F32(sample)) }

test "a coarse pass samples the middle of each block, but never outside the tile" {
  tile = start(coarse_pass, picture_options, position)
  expect tile.samples == 0 and tile.noise() == 1.0
  expect tile.colors() == [rgb(12, 22, 0), rgb(14, 22, 0)]
  expect tile.color_at(13, 20) == rgb(12, 22, 0) and tile.color_at(14, 20) == rgb(14, 22, 0)
}

test "refinements take each sample once, and keep the generation of the oldest" {
  tile = refine([1, 1, 2, 4], position)
  expect tile.samples == 8 and tile.generation == 3
  expect tile.color_at(10, 20) == rgb(10, 20, 3.5) and tile.color_at(14, 22) == rgb(14, 22, 3.5)
}

type Values = List<u8> where it.size >= 2

test "the mean and the noise match the textbook's, however the passes are split" (
  values: Values,
  split: u8,
) {
  first = 1 + Int(split) % (values.size - 1)
  tile = refine([first, values.size - first], (_, _, sample) => gray(F32(values[sample])))
  count = F64(values.size)
  mean = F64(values.sum(value => Int(value))) / count
  var squares = 0.0
  for value in values { squares += (F64(value) - mean).powi(2) }
  expect (F64(tile.color_at(11, 21).g) - mean).abs() < 0.001
  expect (tile.noise() - (squares / (count - 1.0) / count).sqrt()).abs() < 0.001
}

test "a detailed tile whose samples agree has no noise" {
  expect refine([2], (x, y, _) => position(x, y, 0)).noise() == 0.0
}

test "drawing a tile writes its own pixels and no others" {
  pass = Pass { ..coarse_pass, samples: each(0, 1) }
  tile = start(pass, Options { ..picture_options, block_size: each(1, 2, 3, 4, 9) }, position)
  var picture = List.filled(16 * 24, shading.white)
  tile.draw(edit picture, 16, color => color)
  for at, pixel in picture {
    (x, y) = (at % 16, at / 16)
    expect pixel == if region.has(x, y) { tile.color_at(x, y) } else { shading.white }
  }
}

type Block = Int where 1 <= it <= 40

test "a tile of any size is drawn as `color_at` says" (
  size: Width,
  block_size: Block,
  is_fine: Bool,
) {
  options = Options { width: size + 32, height: 5, tile_size: max(size, 32), block_size }
  pass = Pass { tile: each(0, 1), generation: 0, first_sample: 0, samples: Int(is_fine) }
  tile = start(pass, options, position)
  var picture = List.filled(110 * 6, shading.white)
  tile.draw(edit picture, 110, color => color)
  for at, pixel in picture {
    (x, y) = (at % 110, at / 110)
    expect pixel == if tile.region.has(x, y) { tile.color_at(x, y) } else { shading.white }
  }
}

// The plain way to refine a tile, which the vector code has to match bit for bit.
type PlainTile { colors: List<Rgb>, squared_error: F64 = 0.0 }

fn PlainTile.refine(edit self, width: Size, pass: Pass, color_of: fn(Int, Int, Size) -> Rgb) {
  for y in 0..@colors.size / width {
    for count in pass.first_sample..pass.first_sample + pass.samples {
      var squares = shading.black
      for x, edit mean in @colors.chunk(y, width) {
        error = color_of(x, y, count) - mean
        mean += error * (1.0 / F32(count + 1))
        squares += error.times(error)
      }

      @squared_error += F64(squares.r + squares.g + squares.b) * F64(count) / F64(count + 1)
    }
  }
}

fn bits_of(colors: [Rgb]) -> List<(u32, u32, u32)> {
  colors.map(color => (color.r.bits(), color.g.bits(), color.b.bits()))
}

// Where the samples differ from their pixels' usual colors: all over, or in one of every 64 or
// 4096.
type Scatter = everywhere | here_and_there | hardly_anywhere
type Stray = ordinary | too_small_to_square | negative_zero | infinite | not_a_number

fn scattered(seed: u64, scatter: Scatter, stray: Stray, x: Int, y: Int, sample: Size) -> Rgb {
  bits = splitmix.mix(seed +% u64((sample << 20) + (y << 10) + x))
  mask: u64 = match scatter {
    :everywhere => 0
    :here_and_there => 63
    :hardly_anywhere => 4095
  }

  value: F32 = match stray {
    :ordinary => F32(bits >> 40) / 1e6
    :too_small_to_square => 1e-30
    :negative_zero => -0.0
    :infinite => F32.infinity()
    :not_a_number => F32(0) / 0.0
  }

  usual = rgb(F32(x) / 7.0, 0, F32(y) / 3.0)
  if bits & mask != 0 { return usual }
  match (bits >> 12) % 3 {
    0 => Rgb { ..usual, r: value }
    1 => Rgb { ..usual, g: value }
    else => Rgb { ..usual, b: value }
  }
}

fn expect_plain_answers(
  width: Side,
  height: Side,
  sizes: [Size],
  color_of: fn(Int, Int, Size) -> Rgb,
) {
  options = Options { width, height, tile_size: max(width, height) }
  var plain = PlainTile { colors: List.filled(width * height, shading.black) }
  var versions = List<(Tile, List<Rgb>)>(), first_sample: Size = 0
  for samples in sizes {
    pass = Pass { tile: 0, generation: 0, first_sample, samples }
    draft = match versions.last() {
      some((previous, _)) => Draft.continuing(pass, previous)
      none => Draft.blank(pass, options)
    }

    tile = complete(draft, color_of)
    plain.refine(width, pass, color_of)
    expect tile.squared_error.bits() == plain.squared_error.bits()
    versions.push((tile, plain.colors))
    first_sample += samples
  }

  // Later passes haven't touched the earlier versions either.
  for (tile, colors) in versions { expect bits_of(tile.colors()) == bits_of(colors) }
}

type PassSize = Int where 1 <= it <= 11
type Width = Int where 1 <= it <= 70

test "means and errors are exactly the plain ones" (
  seed: u64,
  scatter: Scatter,
  stray: Stray,
  other_width: Width,
  sizes: [PassSize; 3],
) {
  for width in [32, other_width] {
    expect_plain_answers(
      width,
      3,
      sizes.map(size => Size(size)),
      (x, y, sample) => scattered(seed, scatter, stray, x, y, sample),
    )
  }
}

test "a whole tile of the usual size matches the plain one through 64 samples" {
  scatter = each(Scatter.all)
  expect_plain_answers(
    32,
    32,
    [1, 1, 2, 4, 8, 8, 8, 8, 8, 8, 8],
    (x, y, sample) => scattered(1, scatter, :ordinary, x, y, sample),
  )
}

test "a coarse tile of the default size has the sample from the middle of each block" {
  options = Options { width: 70, height: 70 }
  tile = start(Pass { ..coarse_pass, tile: each(4, 5, 7) }, options, position)
  var picture = List.filled(70 * 70, shading.white)
  tile.draw(edit picture, 70, color => color)
  for at, pixel in picture {
    (x, y) = (at % 70, at / 70)
    middle = position(min(x / 8 * 8 + 4, 69), min(y / 8 * 8 + 4, 69), 0)
    expect pixel == if tile.region.has(x, y) { middle } else { shading.white }
    if tile.region.has(x, y) { expect tile.color_at(x, y) == middle }
  }
}

test "a coarse sample of -0 is shown as 0, like any other mean" {
  var scratch = List<Rgb>()
  tile = sample_coarsely(
    Pass { ..coarse_pass, tile: 0 },
    Options { width: each(32, 5), height: 32 },
    edit scratch,
    () => true,
    (_, edit colors) => colors.fill(gray(-0.0)),
  ) else panic("it was told to go on")
  var picture = List.filled(32 * 32, u32(1))
  tile.draw(edit picture, 32, color => color.r.bits())
  expect picture[0] == 0 and tile.color_at(0, 0).r.bits() == 0
}
