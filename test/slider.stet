// Follows a slider at 3840 by 2160. It times the calls that turn every tile from complete to
// waiting and back, and then makes more of them under real threads, and checks the picture that
// they leave.
import cores
import previews { Options, Point, Quality, Row, SampleCount }
import shading { Rgb, gray }
import tasks

const options = Options { width: 3840, height: 2160, max_samples: 2 }
const tile_count = 120 * 68

locked port Preview = previews.Scheduler<Int>

// A pixel's mean shows whether a sample was lost or repeated.
fn sample(_scene: Int, row: Row, edit colors: [Rgb]) { colors.fill(gray(F32(row.sample))) }

fn slide_to(max_samples: SampleCount) {
  Preview.set_quality(Quality { max_samples, target_noise: 0.1, min_samples: 2 })
}

fn time_to_slide(max_samples: SampleCount, complete_tiles: Size) -> Duration {
  start = Clock.monotonic()
  slide_to(max_samples)
  time = Clock.monotonic() - start
  if Preview.progress().complete_tiles != complete_tiles { panic("a tile wasn't judged again") }
  time
}

// One quick try is enough, so that load doesn't fail this.
fn check_times() {
  for _ in 0..100 {
    (up, down) = (time_to_slide(4, 0), time_to_slide(2, tile_count))
    Log.line("raised in {up}, and lowered in {down}")
    if max(up, down) < 1ms { return }
  }

  panic("a new quality should take under a millisecond")
}

fn slide_while_working() {
  for step in 0..300 {
    slide_to(1 + step * 7 % 23)
    _ = tasks.sleep(100us * (step % 10))
  }

  slide_to(24)
  deadline = Clock.monotonic() + 2m
  while not Preview.progress().is_complete() {
    if Clock.monotonic() > deadline or tasks.sleep(1ms) is not :woke {
      panic("the picture was never completed")
    }
  }

  final_tiles = Preview.take_finished().count(tile => {
    tile.samples == 24 and tile.color_at(tile.region.left, tile.region.bottom - 1) == gray(11.5)
  })

  if final_tiles != tile_count { panic("a tile doesn't have each of its samples once") }
  Preview.stop()
}

fn main() {
  with Preview = previews.new(options, 0) {
    Preview.set_focus(Point { x: 3839, y: 2159 })
    while previews.work_once(Preview, sample) {}
    check_times()
    cores.each(4, core => {
      if core == 0 { slide_while_working() } else { previews.work(Preview, sample) }
    })
  }
}
