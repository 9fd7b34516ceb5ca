// A sampler that waits for its data, and just returns if that wait is canceled.
import previews { Options, Region, Row, Tile }
import shading { Rgb, gray }
import tasks
import ./helpers/stripes { tall }

shared port Preview = previews.Scheduler<Int>

fn sample(_scene: Int, _row: Row, edit colors: [Rgb]) { colors.fill(gray(1.0)) }

// Works until the sampler first has to wait, and is canceled then.
fn work_until_wait(should_wait: fn(Row, Size) -> Bool) {
  cancel_soon(each(false, true), () => previews.work(Preview, (scene, row, edit colors) => {
    if should_wait(row, colors.size) and tasks.sleep(1h) is not :woke { return }
    sample(scene, row, edit colors)
  }))
}

fn is_all_gray(tile: Tile) -> Bool {
  for y in tile.region.top..tile.region.bottom {
    for x in tile.region.left..tile.region.right {
      if tile.color_at(x, y) != gray(1.0) { return false }
    }
  }

  true
}

const one_tile = Options { width: 32, height: 32, max_samples: 1 }

test "a cancel in a refinement's last row leaves the pass for another worker" {
  with Preview = previews.new(one_tile, 0) {
    work_until_wait((row, width) => width == 32 and row.y == 31)
    expect Preview.take_finished().map(tile => tile.samples) == [0]
    expect not Preview.progress().is_complete()

    while previews.work_once(Preview, sample) {}
    [tile] = Preview.take_finished() else panic("there's one tile")
    expect Preview.progress().is_complete() and tile.samples == 1 and is_all_gray(tile.value)
  }
}

test "a cancel in a coarse pass's last row leaves its tile uncovered" {
  with Preview = previews.new(one_tile, 0) {
    work_until_wait((row, width) => width == 4 and row.y == 28)
    expect Preview.take_finished().is_empty() and not Preview.progress().is_covered()
  }
}

// Each of its 48 tiles has a coarse pass of two calls, and two refinements of four.
const quick_tall = Options { ..tall, max_samples: 2 }

test "wherever a worker is canceled, just the passes that it had finished are counted and shown" {
  set_time_limit(120s)
  (canceled_call, is_by_deadline) = (each(0..480), each(false, true))
  var finished = Map<Region, Size>(), calls = 0
  with Preview = previews.new(quick_tall, 0) {
    cancel_soon(is_by_deadline, () => previews.work(Preview, (scene, row, edit colors) => {
      calls += 1
      if calls > canceled_call and tasks.sleep(1h) is not :woke { return }

      sample(scene, row, edit colors)
      (left, top) = (row.x(0) / 4 * 4, row.y / 4 * 4)
      if row.y == top + 3 {
        region = Region { left, top, right: left + 4, bottom: top + 4 }
        finished[region] = if colors.size == 2 { 0 } else { row.sample + 1 }
      }
    }))

    tiles = Preview.take_finished()
    expect Map.of(tiles, tile => (tile.region, tile.samples)) == finished
    expect tiles.all(tile => is_all_gray(tile.value))
    expect Preview.progress().covered_tiles == finished.size
    expect Preview.progress().complete_tiles == finished.count((_, samples) => samples == 2)

    while previews.work_once(Preview, sample) {}
    Preview.offer_again()
    expect Preview.take_finished().count(tile => tile.samples == 2 and is_all_gray(tile.value))
      == 48
  }
}

// Cancels some work after a second, by a deadline or from another task.
fn cancel_soon(is_by_deadline: Bool, work: fn()) {
  if is_by_deadline {
    _ = tasks.within(1s, work)
  } else {
    tasks.cancel_when(work, () => _ = tasks.sleep(1s))
  }
}
