// A scheduler for progressive pictures. Workers refine tiles from coarse blocks to many samples,
// going first where the picture is noisy or watched, and a change to the scene withdraws only the
// work that it affects. README.md has an example.

pub module

import shading { Rgb }
import tasks
import ./core/batching { Batching }
import ./core/grid
import ./core/loans { Loans }
import ./core/old_scenes { OldScenes }
import ./core/options
import ./core/schedule { Pass, Schedule }
import ./core/shelf { Shelf }
import ./core/tile { Draft }

pub type MinSamples = options.MinSamples
pub type Options = options.Options
pub type Point = grid.Point
pub type Quality = options.Quality
pub type Region = grid.Region
pub type Row = tile.Row
pub type SampleCount = options.SampleCount
pub type Side = grid.Side
pub type TargetNoise = options.TargetNoise
pub type Tile = tile.Tile

// What the workers, the display and the editor of the scene share. Make a locked port from it:
//
//     locked port Preview = previews.Scheduler<Scene>
//
// No method samples or copies a pixel, so none holds the lock for long.
pub port type Scheduler<Scene: Owned> {
  schedule: Schedule,
  batching: Batching,
  loans: Loans,

  // The generation of the last change that touched a tile.
  restarted_in: Size = 0,

  // The scene is kept here so that one call both replaces it and withdraws the outdated work. If
  // those were two steps, a tile could get samples of both scenes in between.
  scene: Frozen<Scene>,
  old_scenes: OldScenes<Scene>,

  shelf: Shelf<Frozen<Tile>>,

  // Wakes the idle workers when there's a pass for them, or when they should stop. Busy workers
  // watch it too, so it's also woken whenever their advice may be other than to go on.
  wake: tasks.Notify,
  is_stopped: Bool = false,
}
  claim @shelf.latest.size == @schedule.tile_count()
  claim is_in_step(@schedule, @shelf) and knows_refined(@shelf)

  // Each generation has one scene.
  claim every method except [change] {
    @schedule.generation == old @schedule.generation and identical(@scene, old @scene)
  }

  // Only a change or a worker alters a count.
  claim every pub method except [change, trade] { keeps_counts(@schedule, old @schedule, []) }

  // The quality is the last one that was set.
  claim every method except [set_quality] { identical(@schedule.options, old @schedule.options) }

  // Only the display takes a tile off its list.
  claim every method except [take_finished] { (old @shelf.offered).is_prefix_of(@shelf.offered) }

// Whether every tile has the count that it had, apart from those of some passes.
spec fn keeps_counts(schedule: Schedule, before: Schedule, passes: [Pass]) -> Bool {
  every tile in 0..before.tile_count() {
    schedule.samples_of(tile) == before.samples_of(tile) or any pass in passes { pass.tile == tile }
  }
}

// Whether the pixels follow the schedule. A tile that counts as covered has had its present version
// published, and one that has samples keeps that to add to, in case it needs more.
spec fn is_in_step(schedule: Schedule, shelf: Shelf<Frozen<Tile>>) -> Bool {
  every tile, latest in shelf.latest {
    (not schedule.is_covered(tile) or is_current(schedule, tile, latest))
      and (schedule.samples_of(tile) == 0 or is_current(schedule, tile, shelf.base_of(tile)))
  }
}

// Whether a version has exactly its tile's count of samples, none from before its last change, and
// the noise that the tile is judged by.
spec fn is_current(schedule: Schedule, tile: Int, held: Frozen<Tile>?) -> Bool {
  held is some(version)
    and version.is_version(schedule.options, tile, schedule.samples_of(tile))
    and version.generation >= schedule.changed_in(tile)
    and (version.samples == 0 or version.has_noise(schedule.noise_of(tile)))
}

// Whether a tile's base counts as its latest version just if that has samples.
spec fn knows_refined(shelf: Shelf<Frozen<Tile>>) -> Bool {
  every tile, latest in shelf.latest { shelf.is_base_latest(tile) == is_refined(latest) }
}

spec fn is_refined(held: Frozen<Tile>?) -> Bool { held is some(version) and version.samples > 0 }

pub data Progress {
  // How many times the scene has changed.
  generation: Size,
  tiles: Size,

  // The tiles that are up to date with the scene, even if only coarsely.
  covered_tiles: Size,

  // The tiles that have enough, and that no worker is adding to.
  complete_tiles: Size,
}

pub fn Progress.is_covered(self) -> Bool { @covered_tiles == @tiles }

pub fn Progress.is_complete(self) -> Bool { @complete_tiles == @tiles }

// One refinement or some coarse passes, with all that a worker needs to do them without the lock.
// A worker keeps its Job, and trades the passes that it has done for new ones.
internal type Job<Scene: Owned> {
  settings: Options,
  wake: tasks.Notify,
  scene: Frozen<Scene>,
  generation: Size,
  passes: List<Pass> = [],

  // The worker's number in the scheduler's loans, while it has passes.
  loan: Size? = none,

  // The version that a refinement adds to, if its tile has any samples.
  base: Frozen<Tile>? = none,

  // There's one for each pass that's done.
  versions: List<Frozen<Tile>> = [],

  // What has been replaced, for the worker to free once it has let go of the lock.
  replaced: List<Frozen<Tile>> = [],
  traded_versions: List<Frozen<Tile>> = [],
  surplus_scene: Frozen<Scene>? = none,
  freeing: Freeing = :not_now,
}
  // The passes are of the job's own scene, and only coarse ones come several at a time.
  claim every pass in @passes {
    pass.generation == @generation and (@passes.size == 1 or pass.is_coarse())
  }

  // A tile that has samples comes with them.
  claim match @base {
    some(base) => @passes is [pass]
      and pass.first_sample > 0
      and not pass.is_coarse()
      and base.is_version(@settings, pass.tile, pass.first_sample)
    none => every pass in @passes { pass.first_sample == 0 }
  }

  claim @versions.size <= @passes.size
    and every at, version in @versions { is_result(version.value, @passes[at], @base, @settings) }

// Whether a version is what a pass should make of a base. It has its oldest samples' stamp.
spec fn is_result(version: Tile, pass: Pass, base: Frozen<Tile>?, settings: Options) -> Bool {
  version.is_version(settings, pass.tile, pass.first_sample + pass.samples)
    and version.generation == (base?.generation else pass.generation)
}

fn Job.free_leftovers(edit self) {
  @replaced.clear()
  @traded_versions.clear()
  @surplus_scene = none
}

// When a worker that has traded should free the scheduler's old scenes.
type Freeing = not_now | at_once | after_lull

// A burst of changes is over once there has been none for this long.
const lull = 1ms

// Which passes a worker will take next. One that has paused a refinement only takes coarse ones,
// and only until that's outdated.
internal type Appetite = any_pass | one_job | coarse_during(Pass) | no_more

// What a worker should do about its pass, between two rows. A refinement makes way for coarse
// passes, and for freeing old scenes.
internal type Advice = go_on | make_way | drop

// Returns a scheduler for a picture of the scene, with no focus.
pub fn new<Scene: Owned>(settings: Options, take scene: Scene) -> Scheduler<Scene> uses tasks {
  empty = Schedule(settings)
  count = empty.tile_count()
  Scheduler {
    schedule: empty,
    batching: Batching(settings),
    loans: Loans(),
    scene: Frozen.of(scene),
    old_scenes: OldScenes.new(),
    shelf: Shelf.new(count),
    wake: tasks.Notify.new(),
  }
}

// Replaces the scene, and begins the next generation. The regions have to cover every pixel that
// looks different in it. Each tile that they touch starts again, and all the others carry on.
pub fn Scheduler.change(edit self, take scene: Scene, regions: [Region]) uses tasks {
  claim identical(@scene.value, scene) and @schedule.generation == old @schedule.generation + 1
  claim every tile in 0..@schedule.tile_count() {
    if schedule.is_touched(@schedule.options, tile, regions) {
      not @schedule.is_covered(tile) and @schedule.changed_in(tile) == @schedule.generation
    } else {
      @schedule.samples_of(tile) == (old @schedule).samples_of(tile)
        and @schedule.changed_in(tile) == (old @schedule).changed_in(tile)
    }
  }

  // It frees no scene while there's room to hold them all.
  claim if (old @old_scenes).held.size < 16 {
    @old_scenes.has(old @schedule.generation) and old_scenes.keeps_all(@old_scenes, old @old_scenes)
  }

  _ = @old_scenes.hold(@schedule.generation, replace(edit @scene, Frozen.of(scene)))
  has_restarted_any = @schedule.change(regions)
  if has_restarted_any {
    @restarted_in = @schedule.generation
    @batching.note_restart()
  }

  @wake.wake_all()
}

// Says where the user is looking, which may be nowhere. No samples are lost.
pub fn Scheduler.set_focus(edit self, focus: Point?) {
  claim @schedule.has_focus(focus)

  @schedule.set_focus(focus)
}

// Changes what counts as enough, and judges every tile again. No samples are lost: a tile that now
// needs more carries on from those that it has, and a pass that's out is still counted.
pub fn Scheduler.set_quality(edit self, quality: Quality) uses tasks {
  claim identical(@schedule.options.quality(), quality)
  claim options.match_but_for_quality(old @schedule.options, @schedule.options)

  // It gives the display nothing, and doesn't undo a stop.
  claim identical(@shelf, old @shelf) and @is_stopped == old @is_stopped

  old_need = @schedule.need()
  @schedule.set_quality(quality)
  @batching.note_new_quality(@schedule.options)
  if Int(@schedule.need()) > Int(old_need) { @wake.wake_all() }
}

// Offers the picture to `take_finished` again, for a display that has to draw it all anew. A tile
// whose latest version is coarse is left as it is, since a refinement is on the way.
pub fn Scheduler.offer_again(edit self) {
  claim every tile, latest in @shelf.latest {
    @shelf.offered.has(tile) == ((old @shelf.offered).has(tile) or is_refined(latest))
  }

  // It alters no version, and nothing that the work or the progress depends on.
  claim identical(@shelf.latest, old @shelf.latest)
  claim identical(self, Scheduler { ..old self, shelf: @shelf })

  // No complete tile is left out, or comes back from an old scene or with fewer samples.
  claim every tile, latest in @shelf.latest {
    if @schedule.is_complete(tile) {
      @shelf.offered.has(tile) and is_current(@schedule, tile, latest)
    }
  }

  @shelf.offer_again()
}

// Returns the latest version of each tile that has finished a pass, or been offered again, since
// the last call. It takes the same short time however many there are.
pub fn Scheduler.take_finished(edit self) -> List<Frozen<Tile>> {
  spec tiles = old @shelf.offered

  claim result.size == tiles.size and tiles.all_distinct(tile => tile) and @shelf.offered.size == 0
  claim every at, tile in tiles {
    @shelf.latest[tile] is some(version) and identical(result[at], version)
  }

  @shelf.take_offered()
}

// The tiles that this counts have all been offered to `take_finished`. So to be sure of having a
// complete picture, call this first and that second.
pub fn Scheduler.progress(self) -> Progress {
  spec tiles = @schedule.tile_count()

  claim result.generation == @schedule.generation
  claim result.is_covered() == every tile in 0..tiles { @schedule.is_covered(tile) }
  claim result.is_complete() == every tile in 0..tiles { @schedule.is_complete(tile) }

  Progress {
    generation: @schedule.generation,
    tiles: @schedule.tile_count(),
    covered_tiles: @schedule.covered_tiles,
    complete_tiles: @schedule.complete_tiles,
  }
}

// Ends all work for good. Each worker returns after its row, or the pass that it's at in a batch,
// and the tiles that were finished can still be taken.
pub fn Scheduler.stop(edit self) uses tasks {
  @is_stopped = true
  @wake.wake_all()
}

internal fn Scheduler.wake_key(self) -> tasks.Notify { @wake }

internal fn Scheduler.has_stopped(self) -> Bool { @is_stopped }

internal fn Scheduler.is_idle(self) -> Bool uses tasks {
  not @is_stopped
    and @schedule.need() is :nothing
    and not @loans.may_be_abandoned()
    and not @is_time_to_free()
}

fn Scheduler.has_responded(self) -> Bool { @is_stopped or @progress().is_covered() }

// Old scenes wait for the response. But if the next burst wouldn't fit, a worker that can do
// nothing for the response may make room.
fn Scheduler.may_free(self) -> Bool {
  @has_responded() or (@schedule.need() is not :coarse and not @old_scenes.has_room_for_burst())
}

fn Scheduler.is_time_to_free(self) -> Bool { @may_free() and @old_scenes.needs_freer() }

// Returns an old scene for the worker that's freeing them, or none to end its turn at that. A
// change since that generation ends it too.
internal fn Scheduler.take_old_scene(edit self, generation: Size) -> Frozen<Scene>? uses tasks {
  // None is freed while a coarse pass is waiting, or before the response if there's room for a
  // burst.
  claim if not @is_stopped and any tile in 0..@schedule.tile_count() {
    @schedule.awaits_coarse(tile)
      or (not @schedule.is_covered(tile) and (old @old_scenes).held.size <= 8)
  } {
    result is none and identical(@old_scenes.held, old @old_scenes.held)
  }

  is_quiet = @is_stopped or generation == @schedule.generation
  if is_quiet and @may_free() and @old_scenes.take_one() is some(scene) { return scene }

  @old_scenes.end_freeing()
  if @is_time_to_free() { @wake.wake_all() }
  none
}

internal fn Scheduler.empty_job(self) -> Job<Scene> {
  claim result.generation == @schedule.generation and identical(result.scene, @scene)

  Job { settings: @schedule.options, wake: @wake, scene: @scene, generation: @schedule.generation }
}

// Finishes as many of a job's passes as it has versions, gives back the rest, and refills it.
// allow(repeated-copy): a job holds one batch, and only pointers to pixels and scenes.
internal fn Scheduler.trade(edit self, edit job: Job<Scene>, appetite: Appetite) uses tasks {
  require options.match_but_for_quality(job.settings, @schedule.options)

  claim job.versions.is_empty() and job.generation == @schedule.generation
  claim identical(
    job.scene,
    if job.generation == old job.generation { old job.scene } else { @scene },
  )
  claim if job.base is not none { is_current(@schedule, job.passes[0].tile, job.base) }
  claim keeps_counts(@schedule, old @schedule, old job.passes)

  // A refinement reaches its worker at exactly the size that its tile is due.
  claim every pass in job.passes {
    pass.is_coarse()
      or pass.samples == schedule.due_size(@schedule.options, @schedule.samples_of(pass.tile))
  }

  // A willing worker gets work if there is any, and no refinement while a coarse pass is waiting.
  claim if appetite is :any_pass | :one_job and not @is_stopped and job.passes.is_empty() {
    every tile in 0..@schedule.tile_count() { not @schedule.is_waiting(tile) }
  }

  claim if job.passes.any(pass => not pass.is_coarse()) {
    every tile in 0..@schedule.tile_count() { not @schedule.awaits_coarse(tile) }
  }

  // A worker that has coarse passes isn't asked to free a scene first.
  claim if job.passes.any(pass => pass.is_coarse()) { job.freeing is :not_now }

  old_need = @schedule.need()
  if @loans.may_be_abandoned() { @take_back_abandoned() }
  @settle(edit job)
  job.settings = @schedule.options
  is_wanted = match appetite {
    :any_pass | :one_job => not @is_stopped
    :coarse_during(paused) => @schedule.need() is :coarse and @advice(paused) is :make_way
    :no_more => false
  }

  length = @batching.length(@schedule.waiting_coarse(), @schedule.uncovered_tiles())
  job.passes = if is_wanted { @schedule.hand_out_batch(length) } else { [] }
  if job.passes.first() is some(pass) {
    @batching.note_job_out()
    if pass.first_sample > 0 { job.base = @shelf.base(pass.tile) }

    loan = job.loan else @loans.open(@wake)
    @loans.set_passes(loan, job.passes)
    job.loan = loan
  } else if job.loan.take() is some(loan) {
    @loans.close(loan)
  }

  if job.generation != @schedule.generation {
    // The worker may be the last to have its scene.
    job.surplus_scene = @old_scenes.hold(job.generation, replace(edit job.scene, @scene))
    job.generation = @schedule.generation
  }

  is_responding = job.passes.first() is some(pass) and pass.is_coarse()
  job.freeing = if is_responding { :not_now } else { @assign_freeing(appetite) }
  if Int(@schedule.need()) > Int(old_need) { @wake.wake_all() }
}

fn Scheduler.assign_freeing(edit self, appetite: Appetite) -> Freeing {
  if not @is_time_to_free() { return :not_now }

  @old_scenes.begin_freeing()

  // A worker can answer a burst's first change before its second has come. If it then began to free
  // a scene, there might be nobody to answer the rest.
  is_staying = appetite is :any_pass | :coarse_during(_)
  should_wait = is_staying and not @loans.has_other_worker() and not @old_scenes.is_full()
  if should_wait { :after_lull } else { :at_once }
}

internal fn Scheduler.is_at(self, generation: Size) -> Bool {
  not @is_stopped and @schedule.generation == generation
}

// Whether there has been a stop since a generation's job went out, or a change that touched a tile.
internal fn Scheduler.is_overtaken(self, generation: Size) -> Bool {
  @is_stopped or generation < @restarted_in
}

internal fn Scheduler.advice(self, pass: Pass) -> Advice uses tasks {
  // Only a stop, or a change to its own tile, costs a worker its pass.
  claim (result is :drop) == (@is_stopped or pass.generation < @schedule.changed_in(pass.tile))
  claim if result is :go_on and not pass.is_coarse() {
    every tile in 0..@schedule.tile_count() { not @schedule.awaits_coarse(tile) }
  }

  // A refinement only goes on if there's room for a burst of eight, or a worker is making some.
  claim if result is :go_on and not pass.is_coarse() and @old_scenes.freer is none {
    @old_scenes.held.size + 8 <= 16
  }

  if @is_stopped or @schedule.is_outdated(pass) { return :drop }
  if pass.is_coarse() { return :go_on }
  if @schedule.need() is :coarse or @is_time_to_free() { :make_way } else { :go_on }
}

fn Scheduler.take_back_abandoned(edit self) {
  claim keeps_counts(@schedule, old @schedule, [])

  for passes in @loans.take_abandoned() {
    for pass in passes { @schedule.give_back(pass) }
    @batching.note_job_back(passes.size, 0, passes[0].is_coarse())
  }
}

fn Scheduler.settle(edit self, edit job: Job<Scene>) {
  proved require options.match_but_for_quality(job.settings, @schedule.options)

  claim job.passes.is_empty() and options.match_but_for_quality(job.settings, @schedule.options)
  claim keeps_counts(@schedule, old @schedule, old job.passes)

  // No pass stays out. Unless it's outdated, it's counted and offered or else given back.
  claim every at, pass in old job.passes {
    is_settled(@schedule, @shelf, pass, at < (old job.versions).size)
  }

  first = job.passes.first() else return

  // Other cores were the last to touch most of this, so it's all fetched at once.
  for pass in job.passes {
    @shelf.prefetch_slot(pass.tile)
    @schedule.prefetch(pass)
  }

  for pass in job.passes { @shelf.prefetch_offer(pass.tile) }

  if job.base.take() is some(base) {
    // No proof follows a job through the calls that others made while it was out.
    is_sound = @schedule.is_outdated(first)
      or @schedule.can_build_on(first.tile, base.samples, base.generation)
    if not is_sound { panic("only a change can outdate a base") }

    job.replaced.push(base)
  }

  var counted: Size = 0
  for at, edit version in job.versions {
    invariant @shelf.latest.size == @schedule.tile_count() and is_in_step(@schedule, @shelf)
    invariant every done in job.passes[..at] { is_settled(@schedule, @shelf, done, true) }
    invariant every later in at..job.versions.size {
      pass = job.passes[later]
      job.versions[later].is_version(job.settings, pass.tile, pass.first_sample + pass.samples)
        and (@schedule.is_outdated(pass)
          or job.versions[later].generation >= @schedule.changed_in(pass.tile))
    }

    pass = job.passes[at]
    noise = if pass.is_coarse() { 1.0 } else { version.noise() }
    prove version.is_version(@schedule.options, pass.tile, pass.first_sample + pass.samples)
    if @schedule.finish(pass, noise) {
      prove is_current(@schedule, pass.tile, version)
      is_base = version.samples > 0
      @shelf.publish(pass.tile, edit version, is_base, edit job.replaced)
      counted += 1
    } else if pass.is_coarse() {
      @batching.note_outrun()
    }
  }

  for at in job.versions.size..job.passes.size {
    invariant is_in_step(@schedule, @shelf) and @shelf.latest.size == @schedule.tile_count()

    @schedule.give_back(job.passes[at])
  }

  is_overtaken = @is_overtaken(job.generation)
  @batching.note_job_back(job.passes.size, counted, first.is_coarse() and not is_overtaken)

  // A lone pass is dropped within a row of a change, but a batch only stops between its passes.
  if is_overtaken and job.passes.size > 1 { @schedule.note_stopped_batch() }

  job.passes.clear()
  job.traded_versions.clear()
  swap(edit job.versions, edit job.traded_versions)
}

// Whether a pass that came back is outdated, or its tile has the right count and is free for more.
spec fn is_settled(
  schedule: Schedule,
  shelf: Shelf<Frozen<Tile>>,
  pass: Pass,
  is_done: Bool,
) -> Bool {
  if pass.tile >= schedule.tile_count() { return false }
  if pass.generation < schedule.changed_in(pass.tile) { return true }

  samples = pass.first_sample + if is_done { pass.samples } else { 0 }
  schedule.samples_of(pass.tile) == samples
    and schedule.is_waiting(pass.tile) == not schedule.has_enough(pass.tile)
    and (not is_done or (schedule.is_covered(pass.tile) and shelf.offered.has(pass.tile)))
}

// Works on the picture until it's stopped or this task is canceled, and sleeps while there's
// nothing to do. Call it once on each worker thread.
//
// The sampler sets each item of its output to one sample of the pixel at `row.x(item)` and `row.y`.
// The items start out black. If it fails, so does this, and its pass is left for another worker. So
// is a pass during which this task is canceled.
pub fn work<Scene: Owned, E>(
  preview: port Scheduler<Scene>,
  sampler: fn(Scene, Row, edit [Rgb]) fails E,
) fails E uses tasks {
  wake = preview.wake_key()
  loop {
    // Even a canceled worker trades once, since it may be the only one that heard of another's end.
    _ = run_jobs(preview, :any_pass, sampler)
    if preview.has_stopped() or not tasks.yield_now() { return }
    if not wake.wait_until(() => not preview.is_idle()) { return }
  }
}

// Does a few coarse passes, or one refinement and any coarse passes that interrupt it, for a caller
// with a loop of its own. Returns false if no pass was waiting, or this task is canceled.
pub fn work_once<Scene: Owned, E>(
  preview: port Scheduler<Scene>,
  sampler: fn(Scene, Row, edit [Rgb]) fails E,
) -> Bool fails E uses tasks {
  run_jobs(preview, :one_job, sampler)
}

// Does jobs for as long as it's given some, and returns whether there were any.
fn run_jobs<Scene: Owned, E>(
  preview: port Scheduler<Scene>,
  appetite: Appetite,
  sampler: fn(Scene, Row, edit [Rgb]) fails E,
) -> Bool fails E {
  var job = preview.empty_job(), has_worked = false
  wake = job.wake
  loop {
    is_sated = tasks.is_canceled() or (has_worked and appetite is :one_job)

    // The watch begins before the passes are handed out, so it misses nothing that affects them.
    wake.watch(watch => {
      preview.trade(edit job, if is_sated { :no_more } else { appetite })
      tidy_up(preview, edit job)
      if job.passes.is_empty() { return }

      // Freeing takes a while, and a change that came meanwhile shouldn't wait for a row as well.
      if job.freeing is not :not_now and not preview.is_at(job.generation) { return }

      // allow(may-not-terminate): only a refinement runs other jobs, and those are all coarse.
      sample_passes(preview, edit job, watch, sampler) catch e {
        preview.trade(edit job, :no_more)
        tidy_up(preview, edit job)
        fail e
      }
    })

    if job.passes.is_empty() { return has_worked }
    has_worked = true
  }
}

// Frees what a trade has left to the worker, outside the lock.
fn tidy_up<Scene: Owned>(preview: port Scheduler<Scene>, edit job: Job<Scene>) {
  job.free_leftovers()
  match job.freeing {
    :not_now => return
    :at_once => {}
    :after_lull => _ = job.wake.wait_until(lull, () => not preview.is_at(job.generation))
  }

  while preview.take_old_scene(job.generation) is not none {}
}

// Makes a version for each of a job's passes, until one is dropped.
fn sample_passes<Scene: Owned, E>(
  preview: port Scheduler<Scene>,
  edit job: Job<Scene>,
  watch: tasks.Watch,
  sampler: fn(Scene, Row, edit [Rgb]) fails E,
) fails E {
  require job.versions.is_empty()

  claim identical(job, Job { ..old job, versions: job.versions })

  // Yielding lets a cancel arrive, and lets a display that shares the worker's thread run.
  if not tasks.yield_now() { return }

  var scratch = List<Rgb>()
  for pass in job.passes {
    // A batch's rows are mostly so short that asking after each would add half to its time.
    version = if pass.is_coarse() {
      tile.sample_coarsely(
        pass,
        job.settings,
        edit scratch,
        () => job.passes.size > 1 or ask(preview, pass, watch) is :go_on,
        (row, edit colors) => sampler(job.scene.value, row, edit colors),
      )
    } else {
      refine(preview, job, pass, watch, sampler)
    }

    // A sampler may just return when it's canceled, and leave its row black.
    if tasks.sleep(0s) is not :woke { return }
    job.versions.push(Frozen.of(version else return))
    if watch.was_woken() and preview.is_overtaken(job.generation) { return }
  }
}

// Returns the tile's next version, or none if the pass was dropped between two rows.
fn refine<Scene: Owned, E>(
  preview: port Scheduler<Scene>,
  job: Job<Scene>,
  pass: Pass,
  watch: tasks.Watch,
  sampler: fn(Scene, Row, edit [Rgb]) fails E,
) -> Tile? fails E {
  proved require job.passes == [pass]

  claim if succeeds and result is some(version) { is_result(version, pass, job.base, job.settings) }

  var draft = match job.base {
    some(base) => Draft.continuing(pass, base.value)
    none => Draft.blank(pass, job.settings)
  }

  loop {
    draft.sample_row((row, edit colors) => sampler(job.scene.value, row, edit colors))
    if draft.is_done() { return draft.into_tile() }

    loop {
      match ask(preview, pass, watch) {
        :go_on => break
        :drop => return none

        // Without this, a change would get no response while every worker was refining a tile that
        // it didn't affect, and its old scene wouldn't be freed.
        :make_way => _ = run_jobs(preview, :coarse_during(pass), sampler)
      }
    }
  }
}

// Says what to do about a pass between two rows. Taking the lock can cost as much as a cheap row,
// so that's left until there has been a wake. One from another thread only shows after a wait.
fn ask<Scene: Owned>(preview: port Scheduler<Scene>, pass: Pass, watch: tasks.Watch) -> Advice {
  if tasks.sleep(0s) is not :woke { return :drop }
  if watch.was_woken() { preview.advice(pass) } else { :go_on }
}
