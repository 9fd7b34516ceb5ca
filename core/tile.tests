import shading { gray, rgb }

// The last tile, which is cut short on both sides.
const region = Region { left: 10, top: 20, right: 15, bottom: 23 }
const picture_options = Options { width: 15, height: 23, tile_size: 10, block_size: 4 }
const coarse_pass = Pass { tile: 5, generation: 3, first_sample: 0, samples: 0 }

fn complete(take draft: Draft, color_of: fn(Int, Int, Size) -> Rgb) -> Tile {
  var unfinished = draft
  while not unfinished.is_done() {
    unfinished.sample_row((row, edit colors) => {
      for at, edit color in colors { color += color_of(row.x(at), row.y, row.sample) }
    })
  }

  unfinished.into_tile()
}

// Refines a new tile by passes of these sizes, each in a later generation.
fn refine(sizes: [Size], color_of: fn(Int, Int, Size) -> Rgb) -> Tile {
  var tile =
    complete(Draft.blank(Pass { ..coarse_pass, samples: sizes[0] }, picture_options), color_of)
  for at, samples in sizes[1..] {
    pass = Pass { tile: 5, generation: 4 + at, first_sample: tile.samples, samples }
    tile = complete(Draft.continuing(pass, tile), color_of)
  }

  tile
}

fn position(x: Int, y: Int, sample: Size) -> Rgb { rgb(F32(x), F32(y), F32(sample)) }

test "a coarse pass samples the middle of each block, but never outside the tile" {
  tile = complete(Draft.blank(coarse_pass, picture_options), position)
  expect tile.samples == 0 and tile.noise() == 1.0
  expect tile.colors == [rgb(12, 22, 0), rgb(14, 22, 0)]
  expect tile.color_at(13, 20) == rgb(12, 22, 0) and tile.color_at(14, 20) == rgb(14, 22, 0)
}

test "refinements take each sample once, and keep the generation of the oldest" {
  tile = refine([1, 1, 2, 4], position)
  expect tile.samples == 8 and tile.generation == 3
  expect tile.color_at(10, 20) == rgb(10, 20, 3.5) and tile.color_at(14, 22) == rgb(14, 22, 3.5)
}

type Values = List<u8> where it.size >= 2

test "the mean and the noise match the textbook's, however the passes are split" (
  values: Values,
  split: u8,
) {
  first = 1 + Int(split) % (values.size - 1)
  tile = refine([first, values.size - first], (_, _, sample) => gray(F32(values[sample])))
  count = F64(values.size)
  mean = F64(values.sum(value => Int(value))) / count
  var squares = 0.0
  for value in values { squares += (F64(value) - mean).powi(2) }
  expect (F64(tile.color_at(11, 21).g) - mean).abs() < 0.001
  expect (tile.noise() - (squares / (count - 1.0) / count).sqrt()).abs() < 0.001
}

test "a detailed tile whose samples agree has no noise" {
  expect refine([2], (x, y, _) => position(x, y, 0)).noise() == 0.0
}

test "drawing a tile writes its own pixels and no others" {
  pass = Pass { ..coarse_pass, samples: each(0, 1) }
  tile = complete(
    Draft.blank(pass, Options { ..picture_options, block_size: each(1, 2, 3, 4, 9) }),
    position,
  )
  var picture = List.filled(16 * 24, shading.white)
  tile.draw(edit picture, 16, color => color)
  for at, pixel in picture {
    (x, y) = (at % 16, at / 16)
    expect pixel == if region.has(x, y) { tile.color_at(x, y) } else { shading.white }
  }
}
