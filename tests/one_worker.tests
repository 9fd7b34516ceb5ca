import previews { Options, Point, Quality, Region }
import shading
import ./helpers/failures { OutOfRays }
import ./helpers/stripes { Preview, is_pure, sample_stripes, strip, stripe }

with Preview = previews.new(strip, [u8(10), 20, 30])

fn run_passes(count: Size) {
  for _ in 0..count { expect previews.work_once(Preview, sample_stripes) }
}

// Takes the finished tiles, as (tile, generation, samples).
fn take_summary() -> List<(Int, Size, Size)> {
  Preview.take_finished()
    .map(tile => (tile.region.left / 4, tile.generation, tile.samples))
    .sorted()
}

test "the picture is covered after a pass for each tile, and then completed" {
  expect not Preview.progress().is_covered()
  run_passes(3)
  expect Preview.progress().is_covered() and not Preview.progress().is_complete()
  expect take_summary() == [(0, 0, 0), (1, 0, 0), (2, 0, 0)]

  run_passes(9)
  expect Preview.progress().is_complete() and not previews.work_once(Preview, sample_stripes)
  tiles = Preview.take_finished().sorted_by(tile => tile.region.left)
  expect tiles.map(tile => tile.samples) == [4, 4, 4]
  for at, tile in tiles { expect is_pure(tile.value, u8(10 + 10 * at)) }
}

test "the display gets a version once, and what it holds isn't touched by later passes" {
  Preview.set_focus(Point { x: 11, y: 0 })
  run_passes(1)
  held = Preview.take_finished()
  expect held.map(tile => tile.region) == [stripe(2)] and take_summary().is_empty()
  run_passes(11)
  expect held[0].samples == 0 and is_pure(held[0].value, 30)
}

test "a change redraws its own tiles from nothing, and samples no others" {
  run_passes(12)
  _ = Preview.take_finished()
  Preview.change([10, 99, 30], [stripe(1)])
  expect Preview.progress().covered_tiles == 2 and Preview.progress().complete_tiles == 2
  for samples in [0, 1, 2, 4] {
    run_passes(1)
    [tile] = Preview.take_finished() else panic("one tile was drawn")
    expect tile.generation == 1 and tile.samples == samples and is_pure(tile.value, 99)
  }

  expect Preview.progress().is_complete()
}

test "a tile that finished just before a change still reaches the display, as the old scene's" {
  run_passes(3)
  Preview.change([99, 20, 30], [stripe(0)])
  expect take_summary() == [(0, 0, 0), (1, 0, 0), (2, 0, 0)]
}

test "a change that's off the picture costs nothing" {
  run_passes(12)
  Preview.change([10, 20, 30], [Region { left: 12, top: 0, right: 99, bottom: 4 }])
  Preview.change([10, 20, 30], [])
  expect Preview.progress().is_complete() and Preview.progress().generation == 2
}

test "a worker drops an outdated pass at the end of the row" {
  Preview.set_focus(Point { x: 0, y: 0 })
  run_passes(3)
  _ = Preview.take_finished()
  changed_row = each(0..4)
  var rows = 0
  expect previews.work_once(Preview, (scene, row, edit colors) => {
    if row.y == changed_row { Preview.change([99, 20, 30], [stripe(0)]) }
    rows += 1
    sample_stripes(scene, row, edit colors)
  })

  expect rows == changed_row + 1 and take_summary().is_empty()
}

test "a refinement makes way for a change elsewhere after one row, and then carries on" {
  Preview.set_focus(Point { x: 0, y: 0 })
  run_passes(3)
  var rows = List<(Int, Int)>()
  expect previews.work_once(Preview, (scene, row, edit colors) => {
    if rows.size == 1 { Preview.change([10, 99, 99], [stripe(1), stripe(2)]) }
    rows.push((row.x(0) / 4, row.y))
    sample_stripes(scene, row, edit colors)
  })

  expect rows == [(0, 0), (0, 1), (1, 1), (1, 3), (2, 1), (2, 3), (0, 2), (0, 3)]
  expect take_summary() == [(0, 0, 1), (1, 1, 0), (2, 1, 0)]
}

test "a refinement that's outdated while it makes way isn't resumed" {
  Preview.set_focus(Point { x: 0, y: 0 })
  run_passes(3)
  var tiles = List<Int>()
  expect previews.work_once(Preview, (scene, row, edit colors) => {
    if tiles.size == 0 { Preview.change([10, 99, 30], [stripe(1)]) }
    if tiles.size == 1 { Preview.change([99, 99, 30], [stripe(0)]) }
    tiles.push(row.x(0) / 4)
    sample_stripes(scene, row, edit colors)
  })

  expect tiles == [0, 1, 1]
}

test "a failure while a refinement makes way gives both passes back" {
  Preview.set_focus(Point { x: 0, y: 0 })
  run_passes(3)
  expect previews.work_once(Preview, (_, row, edit _colors) => {
    if row.x(0) >= 4 { fail OutOfRays {} }
    Preview.change([10, 99, 30], [stripe(1)])
  }) fails OutOfRays {}

  run_passes(10)
  expect Preview.progress().is_complete()
}

test "a pass whose sampler fails leaves no trace, and is tried again" {
  run_passes(each(0..12))
  before = Preview.progress()
  expect previews.work_once(Preview, (scene, row, edit colors) => {
    if row.y == 3 { fail OutOfRays {} }
    sample_stripes(scene, row, edit colors)
  }) fails OutOfRays {}

  expect Preview.progress() == before
  while previews.work_once(Preview, sample_stripes) {}
  tiles = Preview.take_finished().sorted_by(tile => tile.region.left)
  expect tiles.map(tile => tile.samples) == [4, 4, 4]
  for at, tile in tiles { expect is_pure(tile.value, u8(10 + 10 * at)) }
}

test "the tile whose samples disagree is completed first" {
  noisy = each(0..3)
  for _ in 0..10 {
    expect previews.work_once(Preview, (_, row, edit colors) => {
      if row.x(0) / 4 == noisy { colors.fill(shading.gray(F32(row.sample % 2) / 2.0)) }
    })
  }

  summary = take_summary()
  expect summary.size == 3
  for (tile, _, samples) in summary {
    expect samples == if tile == noisy { 4 } else { 2 }
  }
}

test "a sample that isn't finite spoils only its own pixel, and the picture is still completed" {
  bad = each(F32(0) / 0.0, F32(1) / 0.0)
  while previews.work_once(Preview, (scene, row, edit colors) => {
    sample_stripes(scene, row, edit colors)
    if row.x(0) == 0 and row.y == 0 and row.sample == 1 { colors[0].r = bad }
  }) {}

  tiles = Preview.take_finished().sorted_by(tile => tile.region.left)
  expect tiles.map(tile => tile.samples) == [4, 4, 4]
  expect not tiles[0].color_at(0, 0).r.is_finite() and tiles[0].color_at(1, 0).r == 10.0
}

// With 64 tiles, the first coarse passes go out in batches of four.
const column = Options { ..strip, width: 4, height: 256 }

test "a change in the middle of a batch withdraws only its own tile's pass" {
  with Preview = previews.new(column, [u8(10), 0, 0]) {
    expect previews.work_once(Preview, (scene, row, edit colors) => {
      if row.y == 9 {
        Preview.change([99, 0, 0], [Region { left: 0, top: 4, right: 1, bottom: 5 }])
      }

      sample_stripes(scene, row, edit colors)
    })

    expect Preview.take_finished().map(tile => tile.region.top) == [0, 8]
    expect Preview.progress().covered_tiles == 2
  }
}

test "a failure in the middle of a batch keeps the passes before it, and gives back the rest" {
  with Preview = previews.new(column, [u8(10), 0, 0]) {
    expect previews.work_once(Preview, (scene, row, edit colors) => {
      if row.y == 9 { fail OutOfRays {} }
      sample_stripes(scene, row, edit colors)
    }) fails OutOfRays {}

    expect Preview.take_finished().map(tile => tile.region.top) == [0, 4]
    while previews.work_once(Preview, sample_stripes) {}
    tiles = Preview.take_finished()
    expect tiles.size == 64 and tiles.all(tile => tile.samples == 4 and is_pure(tile.value, 10))
  }
}

// A row of a refinement is as long as four coarse passes, and a batch can grow to 32.
const long_column = Options { ..column, height: 1200 }
const last_tile = Region { left: 0, top: 1196, right: 4, bottom: 1200 }

// Does one job, and returns how many coarse passes it sampled.
fn count_batch(before_pass: fn(Int)) -> Int {
  var passes = 0
  expect previews.work_once(Preview, (scene, row, edit colors) => {
    if row.y % 4 == 1 {
      before_pass(passes)
      passes += 1
    }

    sample_stripes(scene, row, edit colors)
  })

  passes
}

test "a long batch stops within a pass of a change or a stop, and keeps what it has done" {
  set_time_limit(120s)
  with Preview = previews.new(long_column, [u8(10), 0, 0]) {
    while count_batch(_ => {}) < 32 {}
    covered = Preview.progress().covered_tiles
    (at, should_stop) = (each(0..28), each(false, true))
    passes = count_batch(pass => {
      if pass != at { return }
      if should_stop { Preview.stop() } else { Preview.change([10, 0, 0], [last_tile]) }
    })

    expect passes == at + 1 and Preview.progress().covered_tiles == covered + passes
    if should_stop { return }

    expect count_batch(_ => {}) == 4
    while previews.work_once(Preview, sample_stripes) {}
    tiles = Preview.take_finished()
    expect tiles.size == 300 and tiles.all(tile => tile.samples == 4 and is_pure(tile.value, 10))
  }
}

test "a change that touches no tile neither stops a long batch nor shortens the next" {
  with Preview = previews.new(Options { ..column, height: 2400 }, [u8(10), 0, 0]) {
    while count_batch(_ => {}) < 32 {}
    expect count_batch(_ => Preview.change([10, 0, 0], [])) == 32 and count_batch(_ => {}) == 32
  }
}

test "batches shrink with a row when `max_samples` is lowered, and grow when it's raised" {
  with Preview = previews.new(long_column, [u8(10), 0, 0]) {
    while count_batch(_ => {}) < 32 {}
    Preview.set_quality(Quality { ..strip.quality(), max_samples: 1 })
    expect count_batch(_ => {}) == 8
    Preview.set_quality(strip.quality())
    expect count_batch(_ => {}) == 32
  }
}

test "a worker that's already running looks for a stop after each pass, whatever the quality" {
  with Preview = previews.new(long_column, [u8(10), 0, 0]) {
    last_pass = each(200..204)
    var passes = 0
    previews.work(Preview, (_, row, edit _colors) => {
      if row.y % 4 != 1 { return }
      passes += 1
      if passes == 1 {
        Preview.set_quality(Quality { ..strip.quality(), max_samples: 1 })
      }

      if passes == last_pass { Preview.stop() }
    })

    expect passes == last_pass
  }
}

test "a paused refinement is resumed and counted, even if its tile now has enough" {
  with Preview = previews.new(Options { ..strip, max_samples: 2 }, [u8(10), 20, 30]) {
    run_passes(9)
    Preview.set_focus(Point { x: 0, y: 0 })
    Preview.set_quality(strip.quality())
    var calls = 0
    expect previews.work_once(Preview, (_, row, edit _colors) => {
      calls += 1
      if calls == 1 { Preview.change([10, 99, 30], [stripe(1)]) }
      if row.x(0) < 4 { return }
      Preview.set_quality(Quality { ..strip.quality(), max_samples: 1 })
      expect Preview.progress().complete_tiles == 1
    })

    expect take_summary() == [(0, 0, 4), (1, 1, 0), (2, 0, 2)]
    expect Preview.progress().complete_tiles == 2
  }
}
