// Checks on real threads that the response to a change doesn't wait for a large scene to be freed,
// whether the workers were idle or busy. One quick response is enough, so load can't fail it.
import cores
import previews { Options, Region, Row, SampleCount }
import shading { Rgb }
import tasks

type Meshes = List<List<Int>>

locked port Preview = previews.Scheduler<Meshes>

type Stopwatch { started: MonotonicTime }

fn Stopwatch.restart(edit self, now: MonotonicTime) { @started = now }

fn Stopwatch.start(self) -> MonotonicTime { @started }

locked port LastChange = Stopwatch { restart, start }

const tries = 200

fn large_scene() -> Meshes { List.filled_by(1_000_000, mesh => List.filled(4, mesh)) }

fn time_to_free() -> Duration {
  var scenes: List<Frozen<Meshes>> = [Frozen.of(large_scene())]
  start = Clock.monotonic()
  scenes.clear()
  Clock.monotonic() - start
}

fn edit_scene() {
  for _ in 0..tries {
    scene = large_scene()
    if tasks.sleep(100ms) is not :woke { return }

    LastChange.restart(Clock.monotonic())
    Preview.change(scene, [Region { left: 0, top: 0, right: 64, bottom: 64 }])
  }
}

// This ends the other threads.
data WasQuick {}

fn watch_responses(limit: Duration) {
  var seen = 0
  while seen < tries and tasks.sleep(50us) is :woke {
    start = LastChange.start()
    progress = Preview.progress()
    if progress.generation > seen and progress.is_covered() {
      if Clock.monotonic() - start < limit { fail WasQuick {} }
      seen = progress.generation
    }
  }

  panic("every response waited for the old scene to be freed")
}

fn check_responses(max_samples: SampleCount, limit: Duration) {
  options = Options { width: 64, height: 64, max_samples }
  with Preview = previews.new(options, large_scene()),
      LastChange = Stopwatch { started: Clock.monotonic() } {
    cores.each(3, core => match core {
      0 => watch_responses(limit)
      1 => edit_scene()
      else =>
        previews.work(Preview, (_: Meshes, _: Row, edit _colors: [Rgb]) => _ = tasks.sleep(1us))
    }) catch WasQuick {} {}
  }
}

fn main() {
  limit = min(time_to_free(), time_to_free()) / 2
  check_responses(1, limit)
  check_responses(1 << 20, limit)
}
