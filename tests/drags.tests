// Drags that outrun the workers, in simulated time. Each sample takes a millisecond.
import previews { Options, Point, Region }
import sim
import tasks

shared port Preview = previews.Scheduler<Int>

data Drag {
  options: Options,
  workers: Size = 1,
  step: Duration,
  steps: Size,
  focus: Point? = none,

  // To the left of this column, a coarse pass of four rows is too slow for any step.
  glass_ends: Size = 0,
}

// Changes the whole picture at each step, and returns the tiles that were drawn for each in time.
fn Drag.play(self) -> List<List<Region>> {
  sim.set_max_delay(0ms)
  everything = Region { left: 0, top: 0, right: @options.width, bottom: @options.height }
  with Preview = previews.new(@options, 0) {
    Preview.set_focus(@focus)
    tasks.cancel_when(
      () => List.filled_by(@steps, at => {
        Preview.change(at + 1, [everything])
        _ = tasks.sleep(@step)
        Preview.take_finished().filter(tile => tile.generation == at + 1).map(tile => tile.region)
      }),
      () => tasks.each_index(@workers, _ => {
        previews.work(Preview, (_, row, edit colors) => {
          _ = tasks.sleep(if row.x(0) < @glass_ends { @step / 4 + 1ms } else { 1ms * colors.size })
        })
      }),
    )
  }
}

test "a drag gets a response when each step has time for a dozen coarse passes" {
  options = Options { width: 1920, height: 1080 }
  drawn = Drag { options, workers: 3, step: 200ms, steps: 10 }.play()
  expect drawn[2..].count(tiles => tiles.is_empty()) == 0
}

type Few = Int where 1 <= it <= 4
type Several = Int where 2 <= it <= 20

test "whatever its pace, each step of a drag draws a third of the tiles that it has time for" (
  blocks_across: Few,
  block_size: Several,
  samples_per_pass: Several,
  workers: Few,
  passes_in_step: Several,
) {
  set_time_limit(120s)
  tile_size = blocks_across * block_size
  side = 18 * tile_size
  options = Options { width: side, height: side, tile_size, block_size, samples_per_pass }
  samples_in_step = passes_in_step * blocks_across * blocks_across + 1

  // The workers may take a row to hear of the first change that outruns them.
  unheard = 1 + (tile_size * samples_per_pass).ceil_div(samples_in_step)
  drawn = Drag { options, workers, step: 1ms * samples_in_step, steps: unheard + 12 }.play()
  for tiles in drawn[unheard..] { expect 3 * tiles.size >= workers * passes_in_step }
}

test "a steady drag that cuts every second pass short still reaches every tile" {
  drawn = Drag { options: Options { width: 256, height: 128 }, step: 26ms, steps: 200 }.play()
  expect Set.of(drawn.flat_map(tiles => tiles)).size == 32
}

// A step has time for the row that a worker is in, and then a coarse pass of 16 ms. A row takes
// 4 ms, or a quarter of a step on glass.
type StepMs = Int where 24 <= it <= 90

test "a long drag keeps drawing every tile that a step has time for, even beside slower ones" (
  tiles: Several,
  glass_tiles: Few?,
  workers: Few,
  step_ms: StepMs,
  focus_x: u8?,
) {
  set_time_limit(120s)
  glass_ends = 4 * (glass_tiles else 0)
  options = Options {
    width: glass_ends + 4 * tiles,
    height: 4,
    tile_size: 4,
    block_size: 1,
    samples_per_pass: 1,
    focus_radius: 2,
  }

  focus = focus_x.map(x => Point { x, y: 0 })

  // The focus can hold a tile back for as many rounds as its weight.
  patience = (Int(options.focus_weight) + 3) * options.width / 4
  drag = Drag { options, workers, step: 1ms * step_ms, steps: 2 * patience, focus, glass_ends }
  for half in drag.play().chunks(patience) {
    expect Set.of(half.flat_map(drawn => drawn)).size == tiles
  }
}
