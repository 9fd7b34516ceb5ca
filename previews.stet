// A scheduler for progressive pictures. Workers refine tiles from coarse blocks to many samples,
// going first where the picture is noisy or watched, and a change to the scene withdraws only the
// work that it affects. README.md has an example.
//
// This file has the caller's calls. Its parts in workers/ have what the workers do.

pub module

part workers/freeing, workers/running, workers/settling, workers/trading

import shading { Rgb }
import tasks
import ./core/batching { Batching }
import ./core/grid
import ./core/loans { Loans }
import ./core/old_scenes { OldScenes }
import ./core/options
import ./core/schedule { Pass, Schedule }
import ./core/shelf { Shelf }
import ./core/tile { Draft }

pub type MinSamples = options.MinSamples
pub type Options = options.Options
pub type Point = grid.Point
pub type Quality = options.Quality
pub type Region = grid.Region
pub type Row = tile.Row
pub type SampleCount = options.SampleCount
pub type Side = grid.Side
pub type TargetNoise = options.TargetNoise
pub type Tile = tile.Tile

// What the workers, the display and the editor of the scene share. Make a locked port from it:
//
//     locked port Preview = previews.Scheduler<Scene>
//
// No method samples or copies a pixel, so none holds the lock for long.
pub port type Scheduler<Scene: Owned> {
  schedule: Schedule,
  batching: Batching,
  loans: Loans,

  // The generation of the last change that touched a tile.
  restarted_in: Size = 0,

  // The scene is kept here so that one call both replaces it and withdraws the outdated work. If
  // those were two steps, a tile could get samples of both scenes in between.
  scene: Frozen<Scene>,
  old_scenes: OldScenes<Scene>,

  shelf: Shelf<Frozen<Tile>>,

  // Wakes the idle workers when there's a pass for them, or when they should stop. Busy workers
  // watch it too, so it's also woken whenever their advice may be other than to go on.
  wake: tasks.Notify,
  is_stopped: Bool = false,
}
  claim @shelf.latest.size == @schedule.tile_count()
  claim is_in_step(@schedule, @shelf) and knows_refined(@shelf)

  // Each generation has one scene.
  claim every method except [change] {
    @schedule.generation == old @schedule.generation and identical(@scene, old @scene)
  }

  // Only a change or a worker alters a count.
  claim every pub method except [change, trade] { keeps_counts(@schedule, old @schedule, []) }

  // The quality is the last one that was set.
  claim every method except [set_quality] { identical(@schedule.options, old @schedule.options) }

  // Only the display takes a tile off its list.
  claim every method except [take_finished] { (old @shelf.offered).is_prefix_of(@shelf.offered) }

// Whether every tile has the count that it had, apart from those of some passes.
spec fn keeps_counts(schedule: Schedule, before: Schedule, passes: [Pass]) -> Bool {
  every tile in 0..before.tile_count() {
    schedule.samples_of(tile) == before.samples_of(tile) or any pass in passes { pass.tile == tile }
  }
}

// Whether the pixels follow the schedule. A tile that counts as covered has had its present version
// published, and one that has samples keeps that to add to, in case it needs more.
spec fn is_in_step(schedule: Schedule, shelf: Shelf<Frozen<Tile>>) -> Bool {
  every tile, latest in shelf.latest {
    (not schedule.is_covered(tile) or is_current(schedule, tile, latest))
      and (schedule.samples_of(tile) == 0 or is_current(schedule, tile, shelf.base_of(tile)))
  }
}

// Whether a version has exactly its tile's count of samples, none from before its last change, and
// the noise that the tile is judged by.
spec fn is_current(schedule: Schedule, tile: Int, held: Frozen<Tile>?) -> Bool {
  held is some(version)
    and version.is_version(schedule.options, tile, schedule.samples_of(tile))
    and version.generation >= schedule.changed_in(tile)
    and (version.samples == 0 or version.has_noise(schedule.noise_of(tile)))
}

// Whether a tile's base counts as its latest version just if that has samples.
spec fn knows_refined(shelf: Shelf<Frozen<Tile>>) -> Bool {
  every tile, latest in shelf.latest { shelf.is_base_latest(tile) == is_refined(latest) }
}

spec fn is_refined(held: Frozen<Tile>?) -> Bool { held is some(version) and version.samples > 0 }

pub data Progress {
  // How many times the scene has changed.
  generation: Size,
  tiles: Size,

  // The tiles that are up to date with the scene, even if only coarsely.
  covered_tiles: Size,

  // The tiles that have enough, and that no worker is adding to.
  complete_tiles: Size,
}

pub fn Progress.is_covered(self) -> Bool { @covered_tiles == @tiles }

pub fn Progress.is_complete(self) -> Bool { @complete_tiles == @tiles }

// Returns a scheduler for a picture of the scene, with no focus.
pub fn new<Scene: Owned>(settings: Options, take scene: Scene) -> Scheduler<Scene> uses tasks {
  empty = Schedule(settings)
  count = empty.tile_count()
  Scheduler {
    schedule: empty,
    batching: Batching(settings),
    loans: Loans(),
    scene: Frozen.of(scene),
    old_scenes: OldScenes.new(),
    shelf: Shelf.new(count),
    wake: tasks.Notify.new(),
  }
}

// Replaces the scene, and begins the next generation. The regions have to cover every pixel that
// looks different in it. Each tile that they touch starts again, and all the others carry on.
pub fn Scheduler.change(edit self, take scene: Scene, regions: [Region]) uses tasks {
  claim identical(@scene.value, scene) and @schedule.generation == old @schedule.generation + 1
  claim every tile in 0..@schedule.tile_count() {
    if schedule.is_touched(@schedule.options, tile, regions) {
      not @schedule.is_covered(tile) and @schedule.changed_in(tile) == @schedule.generation
    } else {
      @schedule.samples_of(tile) == (old @schedule).samples_of(tile)
        and @schedule.changed_in(tile) == (old @schedule).changed_in(tile)
    }
  }

  // It frees no scene while there's room to hold them all.
  claim if (old @old_scenes).held.size < 16 {
    @old_scenes.has(old @schedule.generation) and old_scenes.keeps_all(@old_scenes, old @old_scenes)
  }

  _ = @old_scenes.hold(@schedule.generation, replace(edit @scene, Frozen.of(scene)))
  has_restarted_any = @schedule.change(regions)
  if has_restarted_any {
    @restarted_in = @schedule.generation
    @batching.note_restart()
  }

  @wake.wake_all()
}

// Says where the user is looking, which may be nowhere. No samples are lost.
pub fn Scheduler.set_focus(edit self, focus: Point?) {
  claim @schedule.has_focus(focus)

  @schedule.set_focus(focus)
}

// Changes what counts as enough, and judges every tile again. No samples are lost: a tile that now
// needs more carries on from those that it has, and a pass that's out is still counted.
pub fn Scheduler.set_quality(edit self, quality: Quality) uses tasks {
  claim identical(@schedule.options.quality(), quality)
  claim options.match_but_for_quality(old @schedule.options, @schedule.options)

  // It gives the display nothing, and doesn't undo a stop.
  claim identical(@shelf, old @shelf) and @is_stopped == old @is_stopped

  old_need = @schedule.need()
  @schedule.set_quality(quality)
  @batching.note_new_quality(@schedule.options)
  if Int(@schedule.need()) > Int(old_need) { @wake.wake_all() }
}

// Offers the picture to `take_finished` again, for a display that has to draw it all anew. A tile
// whose latest version is coarse is left as it is, since a refinement is on the way.
pub fn Scheduler.offer_again(edit self) {
  claim every tile, latest in @shelf.latest {
    @shelf.offered.has(tile) == ((old @shelf.offered).has(tile) or is_refined(latest))
  }

  // It alters no version, and nothing that the work or the progress depends on.
  claim identical(@shelf.latest, old @shelf.latest)
  claim identical(self, Scheduler { ..old self, shelf: @shelf })

  // No complete tile is left out, or comes back from an old scene or with fewer samples.
  claim every tile, latest in @shelf.latest {
    if @schedule.is_complete(tile) {
      @shelf.offered.has(tile) and is_current(@schedule, tile, latest)
    }
  }

  @shelf.offer_again()
}

// Returns the latest version of each tile that has finished a pass, or been offered again, since
// the last call. It takes the same short time however many there are.
pub fn Scheduler.take_finished(edit self) -> List<Frozen<Tile>> {
  spec tiles = old @shelf.offered

  claim result.size == tiles.size and tiles.all_distinct(tile => tile) and @shelf.offered.size == 0
  claim every at, tile in tiles {
    @shelf.latest[tile] is some(version) and identical(result[at], version)
  }

  @shelf.take_offered()
}

// The tiles that this counts have all been offered to `take_finished`. So to be sure of having a
// complete picture, call this first and that second.
pub fn Scheduler.progress(self) -> Progress {
  spec tiles = @schedule.tile_count()

  claim result.generation == @schedule.generation
  claim result.is_covered() == every tile in 0..tiles { @schedule.is_covered(tile) }
  claim result.is_complete() == every tile in 0..tiles { @schedule.is_complete(tile) }

  Progress {
    generation: @schedule.generation,
    tiles: @schedule.tile_count(),
    covered_tiles: @schedule.covered_tiles,
    complete_tiles: @schedule.complete_tiles,
  }
}

// Ends all work for good. Each worker returns after its row, or the pass that it's at in a batch,
// and the tiles that were finished can still be taken.
pub fn Scheduler.stop(edit self) uses tasks {
  @is_stopped = true
  @wake.wake_all()
}

// Works on the picture until it's stopped or this task is canceled, and sleeps while there's
// nothing to do. Call it once on each worker thread.
//
// The sampler sets each item of its output to one sample of the pixel at `row.x(item)` and `row.y`.
// The items start out black. If it fails, so does this, and its pass is left for another worker. So
// is a pass during which this task is canceled.
pub fn work<Scene: Owned, E>(
  preview: port Scheduler<Scene>,
  sampler: fn(Scene, Row, edit [Rgb]) fails E,
) fails E uses tasks {
  wake = preview.wake_key()
  loop {
    // Even a canceled worker trades once, since it may be the only one that heard of another's end.
    _ = run_jobs(preview, :any_pass, sampler)
    if preview.has_stopped() or not tasks.yield_now() { return }
    if not wake.wait_until(() => not preview.is_idle()) { return }
  }
}

// Does a few coarse passes, or one refinement and any coarse passes that interrupt it, for a caller
// with a loop of its own. Returns false if no pass was waiting, or this task is canceled.
pub fn work_once<Scene: Owned, E>(
  preview: port Scheduler<Scene>,
  sampler: fn(Scene, Row, edit [Rgb]) fails E,
) -> Bool fails E uses tasks {
  run_jobs(preview, :one_job, sampler)
}
