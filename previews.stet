// A scheduler for progressive pictures. Workers refine tiles from coarse blocks to many samples,
// going first where the picture is noisy or watched, and a change to the scene withdraws only the
// work that it affects. README.md has an example.

pub module

import shading { Rgb }
import tasks
import ./core/grid
import ./core/options
import ./core/schedule { Pass, Schedule }
import ./core/score
import ./core/tile { Draft }

pub type Options = options.Options
pub type Point = grid.Point
pub type Region = grid.Region
pub type Row = tile.Row
pub type SampleCount = options.SampleCount
pub type Side = grid.Side
pub type Tile = tile.Tile

// What the workers, the display and the editor of the scene share. Make a locked port from it:
//
//     locked port Preview = previews.Scheduler<Scene>
//
// No method samples or copies a pixel, so none holds the lock for long.
pub port type Scheduler<Scene: Owned> {
  schedule: Schedule,

  // The scene is kept here so that one call both replaces it and withdraws the outdated work. If
  // those were two steps, a tile could get samples of both scenes in between.
  scene: Frozen<Scene>,

  // Each tile's last finished version, which may be from before a change.
  latest: List<Frozen<Tile>?>,

  // The versions that the display hasn't taken, and where each tile's was last put in that list.
  untaken: List<Frozen<Tile>> = [],
  untaken_at: List<Size>,

  // Wakes the idle workers when there's a pass for them, or when they should stop.
  wake: tasks.Notify,
  is_stopped: Bool = false,
}

pub data Progress {
  // How many times the scene has changed.
  generation: Size,
  tiles: Size,

  // The tiles that are up to date with the scene, even if only coarsely.
  covered_tiles: Size,

  // The tiles that have all their samples.
  complete_tiles: Size,
}

pub fn Progress.is_covered(self) -> Bool { @covered_tiles == @tiles }

pub fn Progress.is_complete(self) -> Bool { @complete_tiles == @tiles }

// One refinement or some coarse passes, with all that a worker needs to do them without the lock.
internal data Job<Scene: Owned> {
  passes: List<Pass>,
  settings: Options,
  scene: Frozen<Scene>,

  // The version that a refinement adds to, if its tile has any samples.
  previous: Frozen<Tile>?,
}

// What a worker should do about its pass, between two rows.
internal type Advice = go_on | make_way | drop

// Returns a scheduler for a picture of the scene, with no focus.
pub fn new<Scene: Owned>(settings: Options, take scene: Scene) -> Scheduler<Scene> uses tasks {
  empty = Schedule(settings)
  count = empty.tile_count()
  Scheduler {
    schedule: empty,
    scene: Frozen.of(scene),
    latest: List.filled(count, none),
    untaken_at: List.filled(count, 0),
    wake: tasks.Notify.new(),
  }
}

// Replaces the scene, and begins the next generation. The regions have to cover every pixel that
// looks different in it. Each tile that they touch starts again, and all the others carry on.
pub fn Scheduler.change(edit self, take scene: Scene, regions: [Region]) uses tasks {
  @scene = Frozen.of(scene)
  @schedule.change(regions)
  @wake.wake_all()
}

// Says where the user is looking, which may be nowhere. No samples are lost.
pub fn Scheduler.set_focus(edit self, focus: Point?) { @schedule.set_focus(focus) }

// Returns the latest version of each tile that has finished a pass since the last call. It takes
// the same short time however many there are.
pub fn Scheduler.take_finished(edit self) -> List<Frozen<Tile>> { replace(edit @untaken, []) }

// The tiles that this counts have all been offered to `take_finished`. So to be sure of having a
// complete picture, call this first and that second.
pub fn Scheduler.progress(self) -> Progress {
  Progress {
    generation: @schedule.generation,
    tiles: @latest.size,
    covered_tiles: @schedule.covered_tiles,
    complete_tiles: @schedule.complete_tiles,
  }
}

// Ends all work for good. Each worker returns after the row or the coarse batch that it's on, and
// the tiles that were finished can still be taken.
pub fn Scheduler.stop(edit self) uses tasks {
  @is_stopped = true
  @wake.wake_all()
}

internal fn Scheduler.wake_key(self) -> tasks.Notify { @wake }

internal fn Scheduler.has_stopped(self) -> Bool { @is_stopped }

internal fn Scheduler.is_idle(self) -> Bool { not @is_stopped and @schedule.need() is :nothing }

internal fn Scheduler.next_job(edit self) -> Job<Scene>? {
  if @is_stopped { return none }

  passes = @schedule.hand_out_batch()
  first = try passes.first()
  previous = if first.first_sample > 0 { @latest[first.tile] } else { none }
  Job { passes, settings: @schedule.options, scene: @scene, previous }
}

internal fn Scheduler.next_coarse_job(edit self) -> Job<Scene>? {
  if @schedule.need() is :coarse { @next_job() } else { none }
}

internal fn Scheduler.advice(self, pass: Pass) -> Advice {
  if @is_stopped or @schedule.is_outdated(pass) { return :drop }
  if not pass.is_coarse() and @schedule.need() is :coarse { :make_way } else { :go_on }
}

// Finishes as many of a job's passes as there are versions, and gives back the rest.
internal fn Scheduler.settle(edit self, passes: [Pass], versions: [Frozen<Tile>]) uses tasks {
  was_idle = @is_idle()
  for at, pass in passes {
    if at < versions.size { @finish(pass, versions[at]) } else { @schedule.give_back(pass) }
  }

  if was_idle and not @is_idle() { @wake.wake_all() }
}

fn Scheduler.finish(edit self, pass: Pass, version: Frozen<Tile>) {
  if not @schedule.finish(pass, score.level_of(version.noise())) { return }

  @latest[pass.tile] = version
  at = @untaken_at[pass.tile]
  if at < @untaken.size and @untaken[at].region == version.region {
    @untaken[at] = version
  } else {
    @untaken_at[pass.tile] = @untaken.size
    @untaken.push(version)
  }
}

// Works on the picture until it's stopped or this task is canceled, and sleeps while there's
// nothing to do. Call it once on each worker thread.
//
// The sampler sets each item of its output to one sample of the pixel at `row.x(item)` and `row.y`.
// The items start out black. If it fails, so does this, and its pass is left for another worker.
pub fn work<Scene: Owned, E>(
  preview: port Scheduler<Scene>,
  sampler: fn(Scene, Row, edit [Rgb]) fails E,
) fails E uses tasks {
  wake = preview.wake_key()
  while tasks.yield_now() {
    if work_once(preview, sampler) { continue }
    if preview.has_stopped() or not wake.wait_until(() => not preview.is_idle()) { return }
  }
}

// Does a few coarse passes, or one refinement and any coarse passes that interrupt it, for a caller
// with a loop of its own. Returns false if no pass was waiting, or this task is canceled.
pub fn work_once<Scene: Owned, E>(
  preview: port Scheduler<Scene>,
  sampler: fn(Scene, Row, edit [Rgb]) fails E,
) -> Bool fails E uses tasks {
  if tasks.is_canceled() { return false }

  job = preview.next_job() else return false
  run_job(preview, job, sampler)
  true
}

fn run_job<Scene: Owned, E>(
  preview: port Scheduler<Scene>,
  job: Job<Scene>,
  sampler: fn(Scene, Row, edit [Rgb]) fails E,
) fails E {
  var versions = List<Frozen<Tile>>()
  for pass in job.passes {
    // allow(may-not-terminate): only a refinement runs other jobs, and those are all coarse.
    version = sample_pass(preview, job, pass, sampler) catch e {
      preview.settle(job.passes, versions)
      fail e
    }

    versions.push(Frozen.of(version else break))
  }

  preview.settle(job.passes, versions)
}

// Returns the tile's next version, or none if the pass was dropped between two rows.
fn sample_pass<Scene: Owned, E>(
  preview: port Scheduler<Scene>,
  job: Job<Scene>,
  pass: Pass,
  sampler: fn(Scene, Row, edit [Rgb]) fails E,
) -> Tile? fails E {
  var draft = match job.previous {
    some(previous) => Draft.continuing(pass, previous.value)
    none => Draft.blank(pass, job.settings)
  }

  loop {
    // Yielding lets a cancel arrive, and lets a display that shares the worker's thread run.
    if not tasks.yield_now() { return none }

    // A whole batch is no longer than a row of a refinement, so it isn't worth the lock to ask.
    should_ask = draft.has_started() and job.passes.size == 1
    advice = if should_ask { preview.advice(pass) } else { :go_on }
    match advice {
      :go_on => draft.sample_row((row, edit colors) => sampler(job.scene.value, row, edit colors))
      :drop => return none

      // Without this, a change would get no response while every worker was refining a tile that it
      // didn't affect.
      :make_way => if preview.next_coarse_job() is some(coarse) {
        run_job(preview, coarse, sampler)
      }
    }

    if draft.is_done() { return draft.into_tile() }
  }
}
