// A sampler that waits for its data, and just returns if that wait is canceled.
import previews { Options, Row, Tile }
import shading { Rgb, gray }
import tasks

shared port Preview = previews.Scheduler<Int>

fn sample(_scene: Int, _row: Row, edit colors: [Rgb]) { colors.fill(gray(1.0)) }

// Works until the sampler first has to wait, and is canceled then.
fn work_until_wait(should_wait: fn(Row, Size) -> Bool) {
  _ = tasks.within(1s, () => previews.work(Preview, (scene, row, edit colors) => {
    if should_wait(row, colors.size) and tasks.sleep(1h) is not :woke { return }
    sample(scene, row, edit colors)
  }))
}

fn is_all_gray(tile: Tile) -> Bool {
  for y in tile.region.top..tile.region.bottom {
    for x in tile.region.left..tile.region.right {
      if tile.color_at(x, y) != gray(1.0) { return false }
    }
  }

  true
}

const one_tile = Options { width: 32, height: 32, max_samples: 1 }

test "a cancel in a refinement's last row leaves the pass for another worker" {
  with Preview = previews.new(one_tile, 0) {
    work_until_wait((row, width) => width == 32 and row.y == 31)
    expect Preview.take_finished().map(tile => tile.samples) == [0]
    expect not Preview.progress().is_complete()

    while previews.work_once(Preview, sample) {}
    [tile] = Preview.take_finished() else panic("there's one tile")
    expect Preview.progress().is_complete() and tile.samples == 1 and is_all_gray(tile.value)
  }
}

test "so does one in a coarse pass's last row" {
  with Preview = previews.new(one_tile, 0) {
    work_until_wait((row, width) => width == 4 and row.y == 28)
    expect Preview.take_finished().is_empty() and not Preview.progress().is_covered()
  }
}
