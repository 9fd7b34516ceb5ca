// When a tile has enough, and what a new quality does. The left tile is clean, and the right one's
// noise at an even count n is 0.5 / √(n − 1).
import cores
import previews { Options, Progress, Quality, Row, SampleCount, TargetNoise, Tile }
import shading { Rgb, gray }
import sim
import tasks
import ./helpers/failures { OutOfRays }
import ./helpers/pictures { bits_of, pair, quick_pair, right_tile }

locked port Preview = previews.Scheduler<Int>

fn sample(_scene: Int, row: Row, edit colors: [Rgb]) {
  colors.fill(gray(if row.x(0) < 32 { 0.5 } else { F32(row.sample % 2) }))
}

// Does all the work that's waiting, and returns what the display is given, from left to right.
fn complete(
  preview: port previews.Scheduler<Int>,
  sampler: fn(Int, Row, edit [Rgb]),
) -> List<Frozen<Tile>> {
  while previews.work_once(preview, sampler) {}
  expect preview.progress().is_complete()
  preview.take_finished().sorted_by(tile => tile.region.left)
}

fn render(options: Options) -> List<Frozen<Tile>> {
  with Preview = previews.new(options, 0) { complete(Preview, sample) }
}

fn counts(tiles: [Frozen<Tile>]) -> List<Size> { tiles.map(tile => tile.samples) }

test "a tile stops after the first pass that gives it enough" {
  expect counts(render(Options { ..pair, target_noise: 0.1 })) == [16, 32]
  expect counts(render(Options { ..pair, target_noise: 0.1, min_samples: 17 })) == [24, 32]
  expect counts(render(Options { ..pair, target_noise: 1.0, min_samples: 2 })) == [2, 2]
  expect counts(render(Options { ..pair, target_noise: 0.1, max_samples: 12 })) == [12, 12]
}

test "a target of 0 stops a clean tile, and no target stops none" {
  expect counts(render(Options { ..pair, target_noise: 0.0 })) == [16, 256]
  expect counts(render(pair)) == [256, 256]
}

test "the target is compared with exactly the noise that the display reads" {
  noise = render(Options { ..pair, max_samples: 24 })[1].noise()
  expect counts(render(Options { ..pair, target_noise: noise })) == [16, 24]
  expect counts(render(Options { ..pair, target_noise: noise - 0.000000001 })) == [16, 32]
}

test "noise that isn't finite, or is above white, meets no target" {
  stray = each(F32(0) / 0.0, F32.infinity(), F32(1e30), F32(1e4))
  with Preview = previews.new(Options { ..pair, target_noise: 1.0, max_samples: 24 }, 0) {
    tiles = complete(Preview, (scene, row, edit colors) => {
      sample(scene, row, edit colors)
      if row.x(0) == 0 and row.y == 5 and row.sample == 3 { colors[7] = gray(stray) }
    })

    expect counts(tiles) == [24, 16]
  }
}

const bad_values = [(-0.1, 16), (1.5, 16), (0.0 / 0.0, 16), (0.1, 1), (0.1, 65_537)]

test "a target or a `min_samples` that's out of range is refused at the start" {
  sim.allow_panics(1)
  (target_noise, min_samples) = each(bad_values)
  expect tasks.isolated(() => Options {
    ..pair,
    target_noise,
    min_samples,
  }) fails tasks.StopReport { reason: :panic, .. }
}

test "a new quality with a value that's out of range is refused, and the old one stays" {
  sim.allow_panics(1)
  (target_noise, min_samples) = each(bad_values)
  with Preview = previews.new(quick_pair, 0) {
    expect tasks.isolated(() => {
      Preview.set_quality(Quality { max_samples: 4, target_noise, min_samples })
    }) fails tasks.StopReport { reason: :panic, .. }

    expect counts(complete(Preview, sample)) == [2, 2]
  }
}

fn set_target(target_noise: TargetNoise) {
  Preview.set_quality(Quality { ..pair.quality(), target_noise })
}

fn set_max_samples(max_samples: SampleCount) {
  Preview.set_quality(Quality { ..pair.quality(), max_samples })
}

// Does all the work that's waiting, and returns the counts that each tile goes through.
fn steps(sampler: fn(Int, Row, edit [Rgb])) -> (List<Size>, List<Size>) {
  var left = List<Size>(), right = List<Size>()
  while previews.work_once(Preview, sampler) {
    for tile in Preview.take_finished() {
      if tile.region.left == 0 { left.push(tile.samples) } else { right.push(tile.samples) }
    }
  }

  expect Preview.progress().is_complete() and Preview.take_finished().is_empty()
  (left, right)
}

test "a lower target wakes a worker, which takes only the samples that are missing" {
  sim.set_max_delay(0ms)
  fresh = render(Options { ..pair, max_samples: 104 })[1]
  with Preview = previews.new(Options { ..pair, target_noise: 0.1 }, 0) {
    expect counts(complete(Preview, sample)) == [16, 32]
    cores.each(2, core => if core == 0 {
      _ = tasks.sleep(1h)
      set_target(0.05)
      expect Preview.progress()
        == Progress { generation: 0, tiles: 2, covered_tiles: 2, complete_tiles: 1 }
      _ = tasks.sleep(1h)
      Preview.stop()
    } else {
      var asked = List<(Size, Int)>()
      previews.work(Preview, (scene, row, edit colors) => {
        _ = tasks.sleep(1ms)
        expect row.x(0) == 32 and colors.size == 32
        asked.push((row.sample, row.y))
        sample(scene, row, edit colors)
      })

      expect asked.sorted() == List.filled_by(72 * 32, at => (Size(32 + at / 32), Int(at % 32)))
    })

    tiles = Preview.take_finished()
    expect counts(tiles) == [104] and bits_of(tiles[0].value) == bits_of(fresh.value)
  }
}

test "a change restarts a complete tile, whose old noise then counts for nothing" {
  with Preview = previews.new(Options { ..pair, target_noise: 0.1 }, 0) {
    _ = complete(Preview, sample)
    set_target(0.05)
    expect counts(complete(Preview, sample)) == [104]
    set_target(0.2)
    expect Preview.progress().complete_tiles == 2

    Preview.change(0, [right_tile])
    if each(false, true) { set_target(0.2) }
    expect Preview.progress()
      == Progress { generation: 1, tiles: 2, covered_tiles: 1, complete_tiles: 1 }
    for samples in [0, 1, 2, 4, 8, 16] {
      expect previews.work_once(Preview, sample)
      [tile] = Preview.take_finished() else panic("one tile was drawn")
      expect (tile.region.left, tile.generation, tile.samples) == (32, 1, samples)
    }

    expect steps(sample) == ([], [])
  }
}

test "tiles carry on when `max_samples` is raised, and keep their samples when it's lowered" {
  with Preview = previews.new(Options { ..pair, max_samples: 3 }, 0) {
    expect counts(complete(Preview, sample)) == [3, 3]
    set_max_samples(16)
    expect steps(sample) == ([6, 12, 16], [6, 12, 16])
    set_max_samples(4)
    expect Preview.progress().is_complete() and not previews.work_once(Preview, sample)
    expect Preview.take_finished().is_empty()

    set_max_samples(20)
    var asked = Set<Size>()
    expect steps((_, row, edit _colors) => { _ = asked.add(row.sample) }) == ([20], [20])
    expect asked.keys() == [16, 17, 18, 19]
  }
}

const single = Options { ..pair, width: 32 }

test "a pass that's out when `max_samples` is lowered is counted before its tile is complete" {
  with Preview = previews.new(single, 0) {
    (counted, _) = steps((_, row, edit _colors) => {
      if row.sample == 8 and row.y == 0 { set_max_samples(4) }
      expect Preview.progress().complete_tiles == 0
    })

    expect counted == [0, 1, 2, 4, 8, 16]
  }
}

test "a pass that's out keeps its size when `max_samples` is raised" {
  with Preview = previews.new(Options { ..single, max_samples: 12 }, 0) {
    (counted, _) = steps((_, row, edit _colors) => {
      if row.sample == 8 and row.y == 0 { set_max_samples(32) }
    })

    expect counted == [0, 1, 2, 4, 8, 12, 20, 28, 32]
  }
}

test "a tile is judged by the latest quality when its sampler fails, or its worker is ended" {
  sim.allow_panics(1)
  should_panic = each(false, true)
  with Preview = previews.new(single, 0) {
    tasks.isolated(() => previews.work(Preview, (_, row, edit _colors) => {
      if row.sample < 8 { return }
      set_max_samples(4)
      if should_panic { panic("a bug in the sampler") }
      fail OutOfRays {}
    })) catch _ {}

    // An ended worker's pass is out until another worker looks.
    expect Preview.progress().is_complete() == not should_panic
    expect not previews.work_once(Preview, sample) and Preview.progress().is_complete()
    expect counts(Preview.take_finished()) == [8]
  }
}

test "after a stop, a higher quality starts no work" {
  with Preview = previews.new(quick_pair, 0) {
    _ = complete(Preview, sample)
    Preview.stop()
    set_max_samples(4)
    expect not previews.work_once(Preview, sample) and Preview.take_finished().is_empty()
    expect Preview.progress().complete_tiles == 0
  }
}
