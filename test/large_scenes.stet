// Checks on real threads that neither a burst of changes nor its response waits for a large model
// to be freed, whether the workers were idle or busy.
import cores
import previews { Options, Region, Row, SampleCount }
import shading { Rgb }
import tasks

type Model = Frozen<List<List<Int>>>
data Scene { lamp: Int = 0, model: Model }

locked port Preview = previews.Scheduler<Scene>

const everything = Region { left: 0, top: 0, right: 64, bottom: 64 }

// One quick try is enough, so load can't fail this.
const tries = 200

fn new_model(parts: Size) -> Model {
  Frozen.of(List.filled_by(parts, part => List.filled(4, part)))
}

fn large_model() -> Model { new_model(1_000_000) }

fn time_to_free() -> Duration {
  var models: List<Model> = [large_model()]
  start = Clock.monotonic()
  models.clear()
  Clock.monotonic() - start
}

// Loads a new model, and at once moves the lamp.
fn time_to_respond(changes: Int) -> Duration {
  model = new_model(1)
  _ = tasks.sleep(20ms)

  start = Clock.monotonic()
  for lamp in 0..changes { Preview.change(Scene { lamp, model }, [everything]) }
  while not Preview.progress().is_covered() and tasks.sleep(50us) is :woke {}
  Clock.monotonic() - start
}

fn sample(_scene: Scene, _row: Row, edit _colors: [Rgb]) { _ = tasks.sleep(1us) }

// This ends the other threads.
data WasQuick {}

fn check_burst(changes: Int, workers: Int, max_samples: SampleCount, limit: Duration) {
  options = Options { width: 64, height: 64, max_samples }
  for _ in 0..tries {
    with Preview = previews.new(options, Scene { model: large_model() }) {
      cores.each(1 + workers, core => {
        if core > 0 { return previews.work(Preview, sample) }
        if time_to_respond(changes) < limit { fail WasQuick {} }
        Preview.stop()
      }) catch WasQuick {} {
        return
      }
    }
  }

  Log.line("{changes} changes, {workers} workers, {max_samples} samples")
  panic("every burst waited for the old model to be freed")
}

fn main() {
  limit = min(time_to_free(), time_to_free()) / 2
  for changes in [1, 2, 8] {
    for workers in [2, 1] {
      check_burst(changes, workers, 1, limit)
      check_burst(changes, workers, 65_536, limit)
    }
  }
}
