// Small cases with exact answers, for one worker. Most are of a pair of tiles.
import previews { Options, Point, Progress, Region, Row }
import shading { Rgb, gray }
import ./helpers/pictures { both_tiles, left_tile, quick_pair, right_tile }

shared port Preview = previews.Scheduler<Int>

with Preview = previews.new(quick_pair, 0)

fn sample(_scene: Int, _row: Row, edit colors: [Rgb]) { colors.fill(gray(1.0)) }

// Takes the tiles from left to right, as (region, generation, samples).
fn taken() -> List<(Region, Size, Size)> {
  Preview.take_finished()
    .sorted_by(tile => tile.region.left)
    .map(tile => (tile.region, tile.generation, tile.samples))
}

fn complete_and_take() {
  while previews.work_once(Preview, sample) {}
  expect taken() == [(left_tile, 0, 2), (right_tile, 0, 2)]
}

test "every item of the sampler's output starts out black, in a whole tile or a narrow one" {
  var calls = 0
  with Preview = previews.new(Options { width: 37, height: 32, max_samples: 4 }, 0) {
    while previews.work_once(Preview, (scene, row, edit colors) => {
      expect colors.all(color => color == shading.black)
      calls += 1
      sample(scene, row, edit colors)
    }) {}

    expect calls == 264 and Preview.progress().is_complete()
  }
}

const one_restarted = Progress { generation: 1, tiles: 2, covered_tiles: 1, complete_tiles: 1 }

test "a tile that several regions touch restarts once, and an inside-out region touches none" {
  complete_and_take()
  Preview.change(1, [
    left_tile,
    left_tile,
    Region { left: 31, top: 31, right: 32, bottom: 32 },
    Region { left: 60, top: 0, right: 40, bottom: 32 },
  ])
  expect Preview.progress() == one_restarted

  var calls = 0
  while previews.work_once(Preview, (_, row, edit _colors) => {
    expect row.x(0) < 32
    calls += 1
  }) {}

  expect calls == 68 and taken() == [(left_tile, 1, 2)]
}

test "a change after a stop starts no work, and the old picture can still be offered again" {
  complete_and_take()
  Preview.stop()
  Preview.change(1, [left_tile])
  expect Preview.progress() == one_restarted
  expect not previews.work_once(Preview, sample) and taken().is_empty()

  Preview.offer_again()
  expect taken() == [(left_tile, 0, 2), (right_tile, 0, 2)]
}

type Side = left | right

fn by_turns(times: Size) -> List<Side> {
  List.filled_by(2 * times, at => if at % 2 == 0 { Side.right } else { :left })
}

test "a tile whose every coarse pass is cut short becomes slow, and has a turn every 16 steps" {
  Preview.set_focus(Point { x: 0, y: 0 })
  var passes = List<Side>()
  for _ in 0..40 {
    expect previews.work_once(Preview, (scene, row, edit colors) => {
      // Both tiles stay coarse, and this is a coarse pass's first row.
      expect colors.size == 4
      if row.y != 4 { return }

      is_left = row.x(0) < 32
      passes.push(if is_left { :left } else { :right })
      if is_left { Preview.change(scene + 1, [both_tiles]) }
    })
  }

  expect passes == List.filled(3, Side.left) + by_turns(15) + [Side.left] + by_turns(3)
}
