import cores
import previews { Point, Row }
import shading { Rgb }
import sim
import tasks
import ./helpers/failures { OutOfRays }
import ./helpers/stripes { Preview, Stripes, is_pure, sample_stripes, strip, stripe }

const first_scene: Stripes = [0, 0, 0]

with Preview = previews.new(strip, first_scene)

// Each call takes a millisecond, so other threads act in the middle of a pass.
fn sample_slowly(shades: Stripes, row: Row, edit colors: [Rgb]) {
  _ = tasks.sleep(1ms)
  sample_stripes(shades, row, edit colors)
}

fn wait_until_complete() {
  for _ in 0..1000 {
    if Preview.progress().is_complete() { return }
    _ = tasks.sleep(50ms)
  }

  panic("the picture was never completed")
}

fn expect_complete_first_scene() {
  tiles = Preview.take_finished()
  expect tiles.size == 3 and tiles.all(tile => tile.samples == 4 and is_pure(tile.value, 0))
}

type Stripe = Int where 0 <= it < 3
type Pause = Int where 0 <= it <= 20
data Edit { after_ms: Pause, stripe: Stripe }
type Edits = List<Edit> where it.size <= 6

// Edit n gives its stripe the shade n. So a stripe's shade is the generation of its last change.
fn scene_after(edits: [Edit]) -> Stripes {
  var shades = first_scene
  for at, step in edits { shades[step.stripe] = u8(at + 1) }
  shades
}

fn edit_scene(edits: [Edit]) {
  for at, step in edits {
    _ = tasks.sleep(1ms * step.after_ms)
    Preview.change(scene_after(edits[..at + 1]), [stripe(step.stripe)])
    Preview.set_focus(Point { x: 4 * step.stripe, y: 0 })
  }
}

// Watches until the last scene is complete, and checks each version that it's given. If
// `offers_again`, it offers the picture again before each take, as a display that keeps no tile
// does.
fn display(edits: [Edit], offers_again: Bool) {
  var shown = Map<Int, (u8, Size)>()
  for _ in 0..1000 {
    progress = Preview.progress()
    if offers_again { Preview.offer_again() }
    tiles = Preview.take_finished()
    expect Set.of(tiles.map(tile => tile.region)).size == tiles.size
    for tile in tiles {
      at = tile.region.left / 4
      shade = scene_after(edits[..tile.generation])[at]
      expect is_pure(tile.value, shade)

      // A tile never goes back to an older scene, or to fewer samples of the same one. A version
      // only comes twice if it was offered again.
      stamp = (shade, tile.samples)
      if shown.get(at) is some(before) {
        expect stamp > before or (offers_again and stamp == before)
      }

      shown[at] = stamp
    }

    if progress.generation == edits.size and progress.is_complete() {
      if offers_again { expect tiles.size == 3 }
      break
    }

    _ = tasks.sleep(3ms)
  }

  for at, shade in scene_after(edits) { expect shown.get(at) == (shade, 4) }
  Preview.stop()
}

test "an editor, a display and some workers at once never mix scenes or lose a tile" (
  edits: Edits,
) {
  set_time_limit(120s)
  workers = sim.one_of([1, 2, 4])
  simulate(only: [], () => cores.each(2 + workers, core => match core {
    0 => edit_scene(edits)
    1 => display(edits, offers_again: false)
    else => previews.work(Preview, sample_slowly)
  }))
}

test "offering the picture again from two threads never doubles a tile, or takes one back in time" (
  edits: Edits,
) {
  set_time_limit(120s)
  workers = sim.one_of([1, 2, 4])
  simulate(only: [], () => cores.each(3 + workers, core => match core {
    0 => edit_scene(edits)
    1 => display(edits, offers_again: true)
    2 => for _ in 0..10 {
      _ = tasks.sleep(7ms)
      Preview.offer_again()
    }
    else => previews.work(Preview, sample_slowly)
  }))
}

test "idle workers sleep until a change wakes them all" {
  sim.set_max_delay(0ms)
  cores.each(4, core => {
    if core > 0 { return previews.work(Preview, sample_slowly) }

    _ = tasks.sleep(1h)
    Preview.change([1, 1, 1], [stripe(0), stripe(1), stripe(2)])

    // A coarse pass takes 2 ms, so only three workers could do all three in this time.
    _ = tasks.sleep(3ms)
    expect Preview.progress().is_covered()
    Preview.stop()
  })
}

test "workers return within a row of being stopped" {
  sim.set_max_delay(0ms)
  start = Clock.monotonic()
  cores.each(3, core => {
    if core > 0 { return previews.work(Preview, sample_slowly) }

    _ = tasks.sleep(4500us)
    Preview.stop()
  })

  expect Clock.monotonic() - start <= 5500us
  expect not previews.work_once(Preview, sample_stripes)
  expect Preview.take_finished().size == 3
}

test "a canceled worker's pass is done by another" {
  sim.set_max_delay(0ms)
  _ = tasks.within(1ms * each(0..60), () => previews.work(Preview, sample_slowly))
  while previews.work_once(Preview, sample_stripes) {}
  expect_complete_first_scene()
}

test "a caller's own loop ends when its task is canceled" {
  _ = tasks.within(10ms, () => {
    for _ in 0..100 {
      if not previews.work_once(Preview, sample_slowly) { return }
    }

    panic("a canceled loop would spin")
  })

  expect not Preview.progress().is_complete()
}

test "a sleeping worker takes over from one that fails or leaves" {
  should_fail = each(false, true)
  simulate(only: [], () => cores.each(3, core => match core {
    0 => {
      wait_until_complete()
      Preview.stop()
    }
    1 => _ = previews.work_once(Preview, (scene, row, edit colors) => {
      _ = tasks.sleep(1s)
      if should_fail { fail OutOfRays {} }
      sample_stripes(scene, row, edit colors)
    }) catch _ {
      false
    }
    else => previews.work(Preview, sample_slowly)
  }))

  expect_complete_first_scene()
}
