// A mean is an F32, whose rounding mustn't make a picture worse within the limit on samples.
import previews { Options, SampleCount, Tile }
import shading { gray }
import sim
import tasks

locked port Preview = previews.Scheduler<Int>

// This asks the type, so that raising the limit tests the new one.
fn most_samples() -> SampleCount {
  var most: SampleCount = 1
  while SampleCount.of(most + 1) is some(more) { most = more }
  most
}

fn render(options: Options, shade_of: fn(Size) -> F32) -> Frozen<Tile> {
  with Preview = previews.new(options, 0) {
    while previews.work_once(Preview, (_, row, edit colors) => {
      colors.fill(gray(shade_of(row.sample)))
    }) {}

    Preview.take_finished()[0]
  }
}

test "a pixel with rare bright samples ends at its true mean in the longest render" {
  set_time_limit(120s)
  options = Options { width: 1, height: 1, max_samples: most_samples() }
  tile = render(options, sample => if sample % 100 == 0 { 2 } else { 0.5 })
  expect tile.samples == most_samples()
  expect (tile.color_at(0, 0).g - 0.515015).abs() <= 0.0001
}

// In hundredths of white.
type Shade = Int where 0 <= it <= 200
type Period = Int where 2 <= it <= 2000

test "rounding moves no mean by more than 1 part in 256 in the longest render" (
  usual: Shade,
  rare: Shade,
  period: Period,
) {
  set_time_limit(120s)
  most = most_samples()
  options = Options { width: 1, height: 1, max_samples: most, samples_per_pass: most }
  tile = render(options, sample => F32(if sample % period == 0 { rare } else { usual }) / 100.0)
  rare_samples = most.ceil_div(period)
  mean = F64(rare * rare_samples + usual * (most - rare_samples)) / F64(100 * most)
  expect (tile.color_at(0, 0).g - mean).abs() <= mean / 256.0
}

expect most_samples() == 65_536

test "more than 65,536 samples are refused, in all or in a pass" {
  sim.allow_panics(1)
  (max_samples, samples_per_pass) = each((65_537, 8), (256, 65_537))
  expect tasks.isolated(() => Options {
    width: 1,
    height: 1,
    max_samples,
    samples_per_pass,
  }) fails tasks.StopReport { reason: :panic, .. }
}
