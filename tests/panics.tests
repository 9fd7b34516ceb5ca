// What a caller can do about a panic in its sampler. test/panic.sh shows that it otherwise ends the
// program.
import cores
import previews { Region, Row }
import shading { Rgb }
import sim
import tasks
import ./helpers/stripes { Preview, Stripes, is_pure, sample_stripes, strip, tall }

with Preview = previews.new(strip, [u8(10), 20, 30])

// Panics in the middle tile's last row, at one of its samples. Its coarse pass has sample 0 too.
fn sample_badly(bad_sample: Size, shades: Stripes, row: Row, edit colors: [Rgb]) {
  if row.x(0) / 4 == 1 and row.y == 3 and row.sample == bad_sample { panic("a bug in the sampler") }
  sample_stripes(shades, row, edit colors)
}

// Does all the work that's waiting, and returns each tile's samples.
fn finish_picture(shades: Stripes) -> List<Size> {
  while previews.work_once(Preview, sample_stripes) {}
  tiles = Preview.take_finished().sorted_by(tile => tile.region.left)
  for tile in tiles { expect is_pure(tile.value, shades[tile.region.left / 4]) }
  tiles.map(tile => tile.samples)
}

test "a panic that's isolated inside the sampler is a failure, and its pass is tried again" {
  sim.allow_panics(1)
  bad_sample = each(0..4)
  expect previews.work(Preview, (shades, row, edit colors) => {
    size = colors.size
    colors.copy_from(tasks.isolated(() => {
      var sampled = List.filled(size, shading.black)
      sample_badly(bad_sample, shades, row, edit sampled)
      sampled
    }))
  }) fails tasks.StopReport { reason: :panic, .. }

  expect finish_picture([10, 20, 30]) == [4, 4, 4] and Preview.progress().is_complete()
}

test "a panic that's isolated around the worker leaves its pass for another" {
  sim.allow_panics(1)
  bad_sample = each(0..4)
  expect tasks.isolated(() => {
    previews.work(Preview, (shades, row, edit colors) => {
      sample_badly(bad_sample, shades, row, edit colors)
    })
  }) fails tasks.StopReport { reason: :panic, .. }

  expect finish_picture([10, 20, 30]) == [4, 4, 4] and Preview.progress().is_complete()
}

// The tall picture takes over 800 calls.
type Call = Int where 0 <= it < 800
type CallsBefore = Int where 0 <= it < 30

// Works until it panics at one of its sampler's calls, a second after it has reached it. A change
// shortly before can leave it with both a paused refinement and coarse passes.
fn work_until_panic(last_call: Call, change: CallsBefore?) {
  var call = 0
  previews.work(Preview, (shades, row, edit colors) => {
    if change == last_call - call {
      Preview.change([0, 0, 0], [Region { left: 0, top: 0, right: 8, bottom: 64 }])
    }

    if call == last_call {
      _ = tasks.sleep(1s)
      panic("a bug in the sampler")
    }

    call += 1
    sample_stripes(shades, row, edit colors)
  })
}

test "wherever a panic ends a worker, one that's asleep wakes and completes the picture" (
  last_call: Call,
  change: CallsBefore?,
) {
  set_time_limit(120s)
  sim.allow_panics(1)
  sim.set_max_delay(0ms)
  with Preview = previews.new(tall, [u8(0), 0, 0]) {
    cores.each(2, core => if core == 0 {
      expect tasks.isolated(() => work_until_panic(last_call, change)) fails tasks.StopReport { .. }
      _ = tasks.sleep(1s)
      Preview.stop()
    } else {
      _ = tasks.sleep(1ms)
      previews.work(Preview, sample_stripes)
    })

    tiles = Preview.take_finished()
    expect tiles.count(tile => tile.samples == 4 and is_pure(tile.value, 0)) == 48
  }
}
