// Scenes for tests in simulated time, in which some samples are costly and the rest take no time.
import previews { Options, Region, Row }
import shading { Rgb }
import tasks

// How long each sample in the region takes, and how much longer each call of the sampler does.
pub data Cost { region: Region, sample: Duration = 0s, call: Duration = 0s }

pub type Costs = List<Cost>

pub shared port Preview = previews.Scheduler<Costs>

// These have the default tiles and batches. The target only spares a test the refinements, since
// every sample is black.
pub const full_hd = Options { width: 1920, height: 1080, target_noise: 0.0, min_samples: 2 }

// It covers any picture.
pub const everything = Region { left: 0, top: 0, right: 1 << 24, bottom: 1 << 24 }

// It's 100 tiles, whose coarse passes take 24 ms each.
pub const object = Cost {
  region: Region { left: 800, top: 352, right: 1120, bottom: 672 },
  sample: 1500us,
}

pub fn sample(costs: Costs, row: Row, edit colors: [Rgb]) {
  cost = costs.first_where(cost => cost.region.has(row.x(0), row.y)) else return
  wait(cost.call + cost.sample * colors.size)
}

// A test's sleeps are whole milliseconds, so each of those stands for a microsecond.
pub fn wait(time: Duration) { _ = tasks.sleep(time * 1000) }

pub fn time_since(start: MonotonicTime) -> Duration { (Clock.monotonic() - start) / 1000 }

// Runs some workers for as long as the editor takes.
pub fn with_workers<R: Owned>(
  preview: port previews.Scheduler<Costs>,
  workers: Size,
  editor: fn() -> R,
) -> R {
  tasks.cancel_when(editor, () => tasks.each_index(workers, _ => previews.work(preview, sample)))
}

// Completes a picture of a scene with no costs, and takes its tiles.
pub fn complete(preview: port previews.Scheduler<Costs>) {
  while previews.work_once(preview, sample) {}
  _ = preview.take_finished()
}
