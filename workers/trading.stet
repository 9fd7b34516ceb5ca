// The workers' side of the lock: how a worker trades the passes that it has done for new ones, and
// what it can ask meanwhile.
part of previews

// One refinement or some coarse passes, with all that a worker needs to do them without the lock.
// A worker keeps its Job, and trades the passes that it has done for new ones.
internal type Job<Scene: Owned> {
  settings: Options,
  wake: tasks.Notify,
  scene: Frozen<Scene>,
  generation: Size,
  passes: List<Pass> = [],

  // The worker's number in the scheduler's loans, while it has passes.
  loan: Size? = none,

  // The version that a refinement adds to, if its tile has any samples.
  base: Frozen<Tile>? = none,

  // There's one for each pass that's done.
  versions: List<Frozen<Tile>> = [],

  // What has been replaced, for the worker to free once it has let go of the lock.
  replaced: List<Frozen<Tile>> = [],
  traded_versions: List<Frozen<Tile>> = [],
  surplus_scene: Frozen<Scene>? = none,
  freeing: Freeing = :not_now,
}
  // The passes are of the job's own scene, and only coarse ones come several at a time.
  claim every pass in @passes {
    pass.generation == @generation and (@passes.size == 1 or pass.is_coarse())
  }

  // A tile that has samples comes with them.
  claim match @base {
    some(base) => @passes is [pass]
      and pass.first_sample > 0
      and not pass.is_coarse()
      and base.is_version(@settings, pass.tile, pass.first_sample)
    none => every pass in @passes { pass.first_sample == 0 }
  }

  claim @versions.size <= @passes.size
    and every at, version in @versions { is_result(version.value, @passes[at], @base, @settings) }

// Whether a version is what a pass should make of a base. It has its oldest samples' stamp.
spec fn is_result(version: Tile, pass: Pass, base: Frozen<Tile>?, settings: Options) -> Bool {
  version.is_version(settings, pass.tile, pass.first_sample + pass.samples)
    and version.generation == (base?.generation else pass.generation)
}

fn Job.free_leftovers(edit self) {
  @replaced.clear()
  @traded_versions.clear()
  @surplus_scene = none
}

// Which passes a worker will take next.
internal type Appetite =
  // `work` takes whatever is waiting, and `work_once` does so for one job.
  | any_pass
  | one_job

  // The worker has paused this refinement to make way. It takes only coarse passes, and only until
  // the refinement is outdated. It also trades when none is waiting, to be asked to free old
  // scenes.
  | coarse_during(Pass)

  // The worker is only handing back what it has.
  | no_more

internal fn Scheduler.empty_job(self) -> Job<Scene> {
  claim result.generation == @schedule.generation and identical(result.scene, @scene)

  Job { settings: @schedule.options, wake: @wake, scene: @scene, generation: @schedule.generation }
}

// Finishes as many of a job's passes as it has versions, gives back the rest, and refills it.
// allow(repeated-copy): a job holds one batch, and only pointers to pixels and scenes.
internal fn Scheduler.trade(edit self, edit job: Job<Scene>, appetite: Appetite) uses tasks {
  require options.match_but_for_quality(job.settings, @schedule.options)

  claim job.versions.is_empty() and job.generation == @schedule.generation
  claim identical(
    job.scene,
    if job.generation == old job.generation { old job.scene } else { @scene },
  )
  claim if job.base is not none { is_current(@schedule, job.passes[0].tile, job.base) }
  claim keeps_counts(@schedule, old @schedule, old job.passes)

  // A refinement reaches its worker at exactly the size that its tile is due.
  claim every pass in job.passes {
    pass.is_coarse()
      or pass.samples == schedule.due_size(@schedule.options, @schedule.samples_of(pass.tile))
  }

  // A willing worker gets work if there is any, and no refinement while a coarse pass is waiting.
  claim if appetite is :any_pass | :one_job and not @is_stopped and job.passes.is_empty() {
    every tile in 0..@schedule.tile_count() { not @schedule.is_waiting(tile) }
  }

  claim if job.passes.any(pass => not pass.is_coarse()) {
    every tile in 0..@schedule.tile_count() { not @schedule.awaits_coarse(tile) }
  }

  // A worker that has coarse passes isn't asked to free a scene first.
  claim if job.passes.any(pass => pass.is_coarse()) { job.freeing is :not_now }

  old_need = @schedule.need()
  if @loans.may_be_abandoned() { @take_back_abandoned() }
  @settle(edit job)
  @bring_up_to_date(edit job)
  if @should_refill(appetite) { @refill(edit job) }
  @loans.record(edit job.loan, job.passes, @wake)
  job.freeing = @assign_freeing(job.passes, appetite)
  if Int(@schedule.need()) > Int(old_need) { @wake.wake_all() }
}

// Gives an empty job the present quality and scene.
inline fn Scheduler.bring_up_to_date(edit self, edit job: Job<Scene>) {
  proved require job.passes.is_empty()

  job.settings = @schedule.options
  if job.generation == @schedule.generation { return }

  // The worker may be the last to have its scene.
  job.surplus_scene = @old_scenes.hold(job.generation, replace(edit job.scene, @scene))
  job.generation = @schedule.generation
}

fn Scheduler.should_refill(self, appetite: Appetite) -> Bool {
  match appetite {
    :any_pass | :one_job => not @is_stopped
    :coarse_during(paused) => @schedule.need() is :coarse and @advice(paused) is :make_way
    :no_more => false
  }
}

// Gives an empty job the next passes, if any are waiting.
inline fn Scheduler.refill(edit self, edit job: Job<Scene>) {
  proved require job.passes.is_empty() and job.generation == @schedule.generation
  proved require identical(job.settings, @schedule.options)

  length = @batching.length(@schedule.waiting_coarse(), @schedule.uncovered_tiles())
  job.passes = @schedule.hand_out_batch(length)
  first = job.passes.first() else return
  @batching.note_job_out()
  if first.first_sample > 0 { job.base = @shelf.base(first.tile) }
}

// What a worker should do about its pass, between two rows. A refinement makes way for coarse
// passes, and for freeing old scenes.
internal type Advice = go_on | make_way | drop

internal fn Scheduler.advice(self, pass: Pass) -> Advice uses tasks {
  // Only a stop, or a change to its own tile, costs a worker its pass.
  claim (result is :drop) == (@is_stopped or pass.generation < @schedule.changed_in(pass.tile))
  claim if result is :go_on and not pass.is_coarse() {
    every tile in 0..@schedule.tile_count() { not @schedule.awaits_coarse(tile) }
  }

  // A refinement only goes on if there's room for a burst of eight, or a worker is making some.
  claim if result is :go_on and not pass.is_coarse() and @old_scenes.freer is none {
    @old_scenes.held.size + 8 <= 16
  }

  if @is_stopped or @schedule.is_outdated(pass) { return :drop }
  if pass.is_coarse() { return :go_on }
  if @schedule.need() is :coarse or @needs_freer() { :make_way } else { :go_on }
}

// Whether there has been a stop, or any change at all since a generation.
internal fn Scheduler.is_stopped_or_changed(self, since: Size) -> Bool {
  @is_stopped or @schedule.generation != since
}

// Whether there has been a stop, or a change that restarted some tile since a generation.
internal fn Scheduler.is_stopped_or_restarted(self, since: Size) -> Bool {
  @is_stopped or since < @restarted_in
}

internal fn Scheduler.wake_key(self) -> tasks.Notify { @wake }

internal fn Scheduler.has_stopped(self) -> Bool { @is_stopped }

internal fn Scheduler.is_idle(self) -> Bool uses tasks {
  not @is_stopped
    and @schedule.need() is :nothing
    and not @loans.may_be_abandoned()
    and not @needs_freer()
}
