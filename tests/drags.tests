// Drags that outrun the workers of a new picture, in simulated time.
import previews { Options, Point, Region }
import ./helpers/costs { Cost, everything }
import ./helpers/drag { Drag }

const even = Cost { region: everything, sample: 1us }

// Returns a drag of the whole picture, in which each sample takes a microsecond.
fn even_drag(options: Options, workers: Size, step: Duration, steps: Size) -> Drag {
  Drag { options, scene: [even], workers, step, steps, is_picture_new: true }
}

test "a drag gets a response when each step has time for a dozen coarse passes" {
  options = Options { width: 1920, height: 1080 }
  drawn = even_drag(options, workers: 3, step: 200us, steps: 10).play()
  expect drawn[2..].count(tiles => tiles.is_empty()) == 0
}

type Few = Int where 1 <= it <= 4
type Several = Int where 2 <= it <= 20

test "whatever its pace, each step of a drag draws a third of the tiles that it has time for" (
  blocks_across: Few,
  block_size: Several,
  samples_per_pass: Several,
  workers: Few,
  passes_in_step: Several,
) {
  set_time_limit(120s)
  tile_size = blocks_across * block_size
  side = 18 * tile_size
  options = Options { width: side, height: side, tile_size, block_size, samples_per_pass }
  samples_in_step = passes_in_step * blocks_across * blocks_across + 1

  // The workers may take a row to hear of the first change that outruns them.
  unheard = 1 + (tile_size * samples_per_pass).ceil_div(samples_in_step)
  drawn = even_drag(options, workers, step: 1us * samples_in_step, steps: unheard + 12).play()
  for tiles in drawn[unheard..] { expect 3 * tiles.size >= workers * passes_in_step }
}

test "a steady drag that cuts every second pass short still reaches every tile" {
  options = Options { width: 256, height: 128 }
  drawn = even_drag(options, workers: 1, step: 26us, steps: 200).play()
  expect Set.of(drawn.flat_map(tiles => tiles)).size == 32
}

// A step has time for the row that a worker is in, and then a coarse pass of 16 µs. A row takes
// 4 µs, or a quarter of a step on glass.
type StepUs = Int where 24 <= it <= 90

test "a long drag keeps drawing every tile that a step has time for, even beside slower ones" (
  tiles: Several,
  glass_tiles: Few?,
  workers: Few,
  step_us: StepUs,
  focus_x: u8?,
) {
  set_time_limit(120s)
  glass_ends = 4 * (glass_tiles else 0)
  options = Options {
    width: glass_ends + 4 * tiles,
    height: 4,
    tile_size: 4,
    block_size: 1,
    samples_per_pass: 1,
    focus_radius: 2,
  }

  // A coarse pass of four such rows is too slow for any step.
  glass = Cost {
    region: Region { ..everything, right: glass_ends },
    call: 1us * (step_us.ceil_div(4) + 1),
  }

  focus = focus_x.map(x => Point { x, y: 0 })

  // The focus can hold a tile back for as many rounds as its weight.
  patience = (Int(options.focus_weight) + 3) * options.width / 4
  plain = even_drag(options, workers, step: 1us * step_us, steps: 2 * patience)
  for half in Drag { ..plain, scene: [glass, even], focus }.play().chunks(patience) {
    expect Set.of(half.flat_map(drawn => drawn)).size == tiles
  }
}
