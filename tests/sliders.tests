// Changes the quality over and over, while workers and a display are busy.
import cores
import previews { Options, Quality, Row, Tile }
import random
import shading { Rgb, gray }
import sim
import splitmix
import tasks
import ./helpers/failures { OutOfRays }
import ./helpers/pictures { bits_of }
import ./helpers/session { Session }
import ./helpers/stripes { Preview, Stripes, strip }

// The left tile is clean, and the right one is the noisiest. Any sample that's lost, repeated or
// from another scene shows in the means of the noisy two.
fn sample(shades: Stripes, row: Row, edit colors: [Rgb]) {
  for at, edit color in colors {
    x = row.x(at)
    bits = splitmix.mix(u64((row.sample << 20) + (row.y << 10) + x))
    color = gray(F32(shades[x / 4]) + F32(x / 4) * F32(bits >> 40) / 16_777_216.0)
  }
}

fn any_quality(edit rng: random.Rng) -> Quality {
  Quality {
    max_samples: 1 + rng.below(20),
    target_noise: if rng.below(4) == 0 { none } else { F64(rng.below(30)) / 100.0 },
    min_samples: 2 + rng.below(10),
  }
}

fn has_enough(tile: Tile, quality: Quality) -> Bool {
  if tile.samples >= quality.max_samples { return true }
  target = quality.target_noise else return false
  tile.samples >= quality.min_samples and tile.noise() <= target
}

fn expect_uninterrupted_colors(tile: Tile, scene: Stripes) {
  if tile.samples == 0 { return }

  with Preview = previews.new(Options { ..strip, max_samples: tile.samples }, scene) {
    while previews.work_once(Preview, sample) {}
    expect Preview.take_finished()
      .any(fresh => fresh.region == tile.region and bits_of(fresh.value) == bits_of(tile))
  }
}

// Sets any quality, and returns it.
fn slide(edit rng: random.Rng) -> Quality {
  quality = any_quality(edit rng)
  Preview.set_quality(quality)
  quality
}

// Returns the stripes that the display has enough of.
fn shown_enough(session: Session, quality: Quality) -> List<Int> {
  session.up_to_date()
    .filter(tile => has_enough(tile.value, quality))
    .map(tile => tile.region.left / 4)
}

fn expect_complete(edit session: Session, quality: Quality) {
  expect Preview.progress().is_complete()
  expect Preview.progress().generation == session.scenes.size - 1
  _ = session.display()
  expect shown_enough(session, quality).sorted() == [0, 1, 2]
  for _, tile in session.shown { expect_uninterrupted_colors(tile.value, session.scene()) }
}

test "new qualities amid changes, failures and other workers lose no sample, and repeat none" (
  seed: u64,
) {
  set_time_limit(120s)
  var rng = random.new(seed), session = Session(), quality = strip.quality()
  with Preview = previews.new(strip, session.scene()) {
    for _ in 0..60 {
      if rng.below(3) == 0 { quality = slide(edit rng) }

      // No pass is out here, so the display can tell which tiles are complete.
      _ = session.display()
      complete = shown_enough(session, quality)
      expect Preview.progress().complete_tiles == complete.size

      var calls = 0
      _ = previews.work_once(Preview, (scene, row, edit colors) => {
        calls += 1
        if calls == 1 { expect not complete.has(row.x(0) / 4) }
        match rng.below(100) {
          0 => session.change(rng.below(3))
          1..=2 => fail OutOfRays {}
          3..=12 => quality = slide(edit rng)
          13..=17 => _ = previews.work_once(Preview, sample)
          else => {}
        }

        sample(scene, row, edit colors)
      }) catch OutOfRays {} {
        true
      }

      expect (calls == 0) == (complete.size == 3)
    }

    while previews.work_once(Preview, sample) {}
    expect_complete(edit session, quality)
  }
}

test "two sliders and some workers at once end with a picture of the last quality" (seed: u64) {
  set_time_limit(120s)
  workers = sim.one_of([1, 2, 4])
  with Preview = previews.new(strip, [u8(0), 0, 0]) {
    simulate(only: [], () => cores.each(2 + workers, core => {
      if core >= 2 {
        return previews.work(Preview, (scene, row, edit colors) => {
          _ = tasks.sleep(1ms)
          sample(scene, row, edit colors)
        })
      }

      var rng = random.new(seed +% u64(core)), session = Session()
      for _ in 0..5 {
        _ = tasks.sleep(1ms * rng.below(40))
        _ = slide(edit rng)
        if core == 0 { _ = session.display() }
      }

      // Whichever is later, they end on the same one.
      rng = random.new(seed)
      quality = slide(edit rng)
      if core == 1 { return }

      _ = tasks.sleep(1h)
      Preview.stop()
      expect_complete(edit session, quality)
    }))
  }
}
