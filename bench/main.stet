// Times the scheduler itself, with a sampler that costs almost nothing.
import cores
import previews { Options, Point, Region, Row }
import shading { Rgb, rgb }
import tasks

locked port Preview = previews.Scheduler<F32>

const rounds = 21

fn sample(shade: F32, row: Row, edit colors: [Rgb]) {
  for at, edit color in colors { color = rgb(shade, F32(row.x(at)), F32(row.sample)) * 0.001 }
}

fn time_of(work: fn()) -> Duration {
  start = Clock.monotonic()
  work()
  Clock.monotonic() - start
}

fn median(times: [Duration]) -> Duration { times.sorted()[times.size / 2] }

fn wait_until(is_ready: fn() -> Bool) {
  while not is_ready() and tasks.sleep(100us) is :woke {}
}

fn measure(options: Options, workers: Int) {
  everything = Region { left: 0, top: 0, right: options.width, bottom: options.height }
  var focusing = List<Duration>(), changing = List<Duration>(), covering = List<Duration>()
  for round in 0..rounds {
    _ = tasks.sleep(16ms)
    focusing.push(time_of(() => Preview.set_focus(Point { x: 50 * round, y: 500 })))
    changing.push(time_of(() => Preview.change(F32(round), [everything])))
    covering.push(time_of(() => wait_until(() => Preview.progress().is_covered())))
  }

  refining = time_of(() => wait_until(() => Preview.progress().is_complete()))
  samples = options.width * options.height * options.max_samples
  nanoseconds = F64(refining.micros() * 1000 * workers) / F64(samples)
  Console.print(
    "{options.width} by {options.height}, {workers.with_noun("worker", "workers")}: "
      + "set_focus {median(focusing)}, change {median(changing)}, covered {median(covering)} later, "
      + "then {nanoseconds.to_fixed(1)} ns of a worker's time for each sample"
  )
}

fn main() {
  for (width, height) in [(1920, 1080), (3840, 2160)] {
    options = Options { width, height, max_samples: 64 }
    for workers in 1..=cores.count() {
      with Preview = previews.new(options, F32(0)) {
        cores.each(1 + workers, core => {
          if core > 0 { return previews.work(Preview, sample) }

          measure(options, workers)
          Preview.stop()
        })
      }
    }
  }
}
