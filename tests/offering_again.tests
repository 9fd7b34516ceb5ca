// What the display is given when the picture is offered again. The left tile is clean. The right
// one's samples are 0 and 1 by turns, unless the scene gives it a shade.
import previews { Options, Progress, Quality, Row, Tile }
import random
import shading { Rgb, gray }
import ./helpers/pictures { bits_of, pair, right_tile }

type Scene = F32?

locked port Preview = previews.Scheduler<Scene>

const options = Options { ..pair, max_samples: 16 }
const first_scene: Scene = none

with Preview = previews.new(options, first_scene)

fn sample(shade: Scene, row: Row, edit colors: [Rgb]) {
  colors.fill(gray(if row.x(0) < 32 { 0.5 } else { shade else F32(row.sample % 2) }))
}

fn run(passes: Size) {
  for _ in 0..passes { expect previews.work_once(Preview, sample) }
}

fn complete() {
  while previews.work_once(Preview, sample) {}
  expect Preview.progress().is_complete()
}

// Takes the tiles, from left to right.
fn taken() -> List<Frozen<Tile>> { Preview.take_finished().sorted_by(tile => tile.region.left) }

fn taken_again() -> List<Frozen<Tile>> {
  Preview.offer_again()
  taken()
}

data Stamp { left: Int, generation: Size = 0, samples: Size }

fn stamps(tiles: [Frozen<Tile>]) -> List<Stamp> {
  tiles.map(tile => {
    Stamp { left: tile.region.left, generation: tile.generation, samples: tile.samples }
  })
}

fn both(left: Size, right: Size) -> List<Stamp> {
  [Stamp { left: 0, samples: left }, Stamp { left: 32, samples: right }]
}

fn is_all(tile: Frozen<Tile>, shade: F32) -> Bool {
  var picture = List.filled(64 * 32, false)
  tile.draw(edit picture, 64, color => color == gray(shade))
  picture.count(is_right => is_right) == 32 * 32
}

// The display drops the complete picture, and gets it back.
fn complete_and_take_twice() {
  complete()
  first = taken().map(tile => bits_of(tile.value))
  expect taken().is_empty()

  tiles = taken_again()
  expect stamps(tiles) == both(16, 16) and tiles.map(tile => bits_of(tile.value)) == first
  expect tiles[0].noise() == 0.0 and tiles[1].noise().to_fixed(4) == "0.1291"
  expect taken().is_empty()
}

test "a complete picture is offered again as it was, and no sample is taken for it" {
  complete_and_take_twice()
  expect not previews.work_once(Preview, (_, _, edit _colors) => panic("it was sampled again"))
  expect Preview.progress()
    == Progress { generation: 0, tiles: 2, covered_tiles: 2, complete_tiles: 2 }
}

test "a tile comes once, however often it's offered" {
  complete()
  if each(false, true) { _ = taken() }
  for _ in 0..3 { Preview.offer_again() }
  expect stamps(taken()) == both(16, 16)
}

test "a tile that has never been refined isn't offered again" {
  expect taken_again().is_empty()
  run(2)
  expect stamps(taken_again()) == both(0, 0)
  expect taken_again().is_empty()
}

test "each tile is offered again with the samples that the last target gave it" {
  draft = Quality { max_samples: 256, target_noise: 0.1, min_samples: 16 }
  Preview.set_quality(draft)
  complete()
  _ = taken()
  expect stamps(taken_again()) == both(16, 32)

  Preview.set_quality(Quality { ..draft, target_noise: 0.05 })
  complete()
  _ = taken()
  expect stamps(taken_again()) == both(16, 104)
}

test "a pass that's out goes on, and its version replaces the one that was offered again" {
  takes_at_once = each(true, false)
  with Preview = previews.new(Options { ..options, width: 32 }, first_scene) {
    for _ in 0..5 { expect previews.work_once(Preview, sample) }
    expect Preview.take_finished().map(tile => tile.samples) == [8]

    var calls = 0
    expect previews.work_once(Preview, (scene, row, edit colors) => {
      calls += 1
      if calls == 100 {
        Preview.offer_again()
        if takes_at_once {
          expect Preview.take_finished().map(tile => tile.samples) == [8]
        }
      }

      sample(scene, row, edit colors)
    })

    expect calls == 8 * 32 and Preview.take_finished().map(tile => tile.samples) == [16]
  }
}

test "each tile is offered again at its own generation" {
  complete_and_take_twice()
  Preview.change(F32(0.25), [right_tile])
  complete()
  _ = taken()

  tiles = taken_again()
  expect stamps(tiles)
    == [Stamp { left: 0, samples: 16 }, Stamp { left: 32, generation: 1, samples: 16 }]
  expect is_all(tiles[0], 0.5) and is_all(tiles[1], 0.25)
}

test "the picture can be offered again after a stop, and no work starts" {
  complete_and_take_twice()
  Preview.stop()
  expect stamps(taken_again()) == both(16, 16)
  expect not previews.work_once(Preview, sample)
}

test "a restarted tile's old version is only offered again until its coarse pass has finished" {
  complete_and_take_twice()
  Preview.change(F32(0.25), [right_tile])
  expect stamps(taken_again()) == both(16, 16)

  // The coarse version wins, whether the call comes before it or after.
  if each(false, true) { Preview.offer_again() }
  run(1)
  left = Stamp { left: 0, samples: 16 }
  expect stamps(taken_again()) == [left, Stamp { left: 32, generation: 1, samples: 0 }]
  expect stamps(taken_again()) == [left]

  // Nor does another change bring the old scene back.
  Preview.change(F32(0.75), [right_tile])
  expect stamps(taken_again()) == [left]

  run(2)
  _ = taken()
  expect stamps(taken_again()) == [left, Stamp { left: 32, generation: 2, samples: 1 }]
}

// Plays a session that the seed chooses, and returns all that its sampler and progress showed. In
// the middle of passes too, it changes the scene and the quality, and may offer the picture again.
fn play(seed: u64, offers_again: Bool) -> (List<(Int, Int, Size)>, List<Progress>) {
  var rng = random.new(seed), asked = List<(Int, Int, Size)>(), reports = List<Progress>()
  with Preview = previews.new(Options { width: 64, height: 2, tile_size: 16 }, first_scene) {
    for _ in 0..60 {
      _ = previews.work_once(Preview, (scene, row, edit colors) => {
        asked.push((row.x(0), row.y, row.sample))
        match rng.below(60) {
          0 => Preview.change(F32(rng.below(4)), [right_tile])
          1 => Preview.set_quality(Quality { ..options.quality(), max_samples: 1 + rng.below(40) })
          2..=9 => _ = Preview.take_finished()
          10..=29 => if offers_again { Preview.offer_again() }
          else => {}
        }

        sample(scene, row, edit colors)
      })

      if offers_again { Preview.offer_again() }
      reports.push(Preview.progress())
    }
  }

  (asked, reports)
}

test "the same samples are taken in the same order, with `offer_again` or without" (seed: u64) {
  expect play(seed, true) == play(seed, false)
}
