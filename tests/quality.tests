// When a tile has enough. The left tile is clean, and the right one's noise at an even count n is
// 0.5 / √(n − 1).
import previews { Options, Row, Tile }
import shading { Rgb, gray }
import sim
import tasks

locked port Preview = previews.Scheduler<Int>

const pair = Options { width: 64, height: 32 }

fn sample(_scene: Int, row: Row, edit colors: [Rgb]) {
  colors.fill(gray(if row.x(0) < 32 { 0.5 } else { F32(row.sample % 2) }))
}

// Does all the work that's waiting, and returns what the display is given, from left to right.
fn complete(
  preview: port previews.Scheduler<Int>,
  sampler: fn(Int, Row, edit [Rgb]),
) -> List<Frozen<Tile>> {
  while previews.work_once(preview, sampler) {}
  expect preview.progress().is_complete()
  preview.take_finished().sorted_by(tile => tile.region.left)
}

fn render(options: Options) -> List<Frozen<Tile>> {
  with Preview = previews.new(options, 0) { complete(Preview, sample) }
}

fn counts(tiles: [Frozen<Tile>]) -> List<Size> { tiles.map(tile => tile.samples) }

test "a tile stops after the first pass that gives it enough" {
  expect counts(render(Options { ..pair, target_noise: 0.1 })) == [16, 32]
  expect counts(render(Options { ..pair, target_noise: 0.1, min_samples: 17 })) == [24, 32]
  expect counts(render(Options { ..pair, target_noise: 1.0, min_samples: 2 })) == [2, 2]
  expect counts(render(Options { ..pair, target_noise: 0.1, max_samples: 12 })) == [12, 12]
}

test "a target of 0 stops a clean tile, and no target stops none" {
  expect counts(render(Options { ..pair, target_noise: 0.0 })) == [16, 256]
  expect counts(render(pair)) == [256, 256]
}

test "the target is compared with exactly the noise that the display reads" {
  noise = render(Options { ..pair, max_samples: 24 })[1].noise()
  expect counts(render(Options { ..pair, target_noise: noise })) == [16, 24]
  expect counts(render(Options { ..pair, target_noise: noise - 0.000000001 })) == [16, 32]
}

test "noise that isn't finite, or is above white, meets no target" {
  stray = each(F32(0) / 0.0, F32.infinity(), F32(1e30), F32(1e4))
  with Preview = previews.new(Options { ..pair, target_noise: 1.0, max_samples: 24 }, 0) {
    tiles = complete(Preview, (scene, row, edit colors) => {
      sample(scene, row, edit colors)
      if row.x(0) == 0 and row.y == 5 and row.sample == 3 { colors[7] = gray(stray) }
    })

    expect counts(tiles) == [24, 16]
  }
}

const bad_values = [(-0.1, 16), (1.5, 16), (0.0 / 0.0, 16), (0.1, 1), (0.1, 65_537)]

test "a target or a `min_samples` that's out of range is refused at the start" {
  sim.allow_panics(1)
  (target_noise, min_samples) = each(bad_values)
  expect tasks.isolated(() => Options {
    ..pair,
    target_noise,
    min_samples,
  }) fails tasks.StopReport { reason: :panic, .. }
}
