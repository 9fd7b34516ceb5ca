// The workers' side of the lock: how a worker trades the passes that it has done for new ones, and
// what it can ask meanwhile.
part of previews

// One refinement or some coarse passes, with all that a worker needs to do them without the lock.
// A worker keeps its Job, and trades the passes that it has done for new ones.
internal type Job<Scene: Owned> {
  settings: Options,
  wake: tasks.Notify,
  scene: Frozen<Scene>,
  generation: Size,
  passes: List<Pass> = [],

  // The worker's number in the scheduler's loans, while it has passes.
  loan: Size? = none,

  // The version that a refinement adds to, if its tile has any samples.
  base: Frozen<Tile>? = none,

  // There's one for each pass that's done.
  versions: List<Frozen<Tile>> = [],

  // What has been replaced, for the worker to free once it has let go of the lock.
  replaced: List<Frozen<Tile>> = [],
  traded_versions: List<Frozen<Tile>> = [],
  surplus_scene: Frozen<Scene>? = none,
  freeing: Freeing = :not_now,
}
  // The passes are of the job's own scene, and only coarse ones come several at a time.
  claim every pass in @passes {
    pass.generation == @generation and (@passes.size == 1 or pass.is_coarse())
  }

  // A tile that has samples comes with them.
  claim match @base {
    some(base) => @passes is [pass]
      and pass.first_sample > 0
      and not pass.is_coarse()
      and base.is_version(@settings, pass.tile, pass.first_sample)
    none => every pass in @passes { pass.first_sample == 0 }
  }

  claim @versions.size <= @passes.size
    and every at, version in @versions { is_result(version.value, @passes[at], @base, @settings) }

// Whether a version is what a pass should make of a base. It has its oldest samples' stamp.
spec fn is_result(version: Tile, pass: Pass, base: Frozen<Tile>?, settings: Options) -> Bool {
  version.is_version(settings, pass.tile, pass.first_sample + pass.samples)
    and version.generation == (base?.generation else pass.generation)
}

fn Job.free_leftovers(edit self) {
  @replaced.clear()
  @traded_versions.clear()
  @surplus_scene = none
}

// Which passes a worker will take next.
internal type Appetite =
  // `work` takes whatever is waiting, and `work_once` does so for one job.
  | any_pass
  | one_job

  // The worker has paused this refinement to make way. It takes only coarse passes, and only until
  // the refinement is outdated. It also trades when none is waiting, to be asked to free old
  // scenes.
  | coarse_during(Pass)

  // The worker is only handing back what it has.
  | no_more

internal fn Scheduler.empty_job(self) -> Job<Scene> {
  claim result.generation == @schedule.generation and identical(result.scene, @scene)

  Job { settings: @schedule.options, wake: @wake, scene: @scene, generation: @schedule.generation }
}

// Finishes as many of a job's passes as it has versions, gives back the rest, and refills it.
internal fn Scheduler.trade(edit self, edit job: Job<Scene>, appetite: Appetite) uses tasks {
  require options.match_but_for_quality(job.settings, @schedule.options)

  claim job.versions.is_empty() and job.generation == @schedule.generation
  claim identical(
    job.scene,
    if job.generation == old job.generation { old job.scene } else { @scene },
  )
  claim if job.base is not none { is_current(@schedule, job.passes[0].tile, job.base) }
  claim keeps_counts(@schedule, old @schedule, old job.passes)

  // A refinement reaches its worker at exactly the size that its tile is due.
  claim every pass in job.passes {
    pass.is_coarse()
      or pass.samples == schedule.due_size(@schedule.options, @schedule.samples_of(pass.tile))
  }

  // A willing worker gets work if there is any, and no refinement while a coarse pass is waiting.
  claim if appetite is :any_pass | :one_job and not @is_stopped and job.passes.is_empty() {
    every tile in 0..@schedule.tile_count() { not @schedule.is_waiting(tile) }
  }

  claim if job.passes.any(pass => not pass.is_coarse()) {
    every tile in 0..@schedule.tile_count() { not @schedule.awaits_coarse(tile) }
  }

  // A worker that has coarse passes isn't asked to free a scene first.
  claim if job.passes.any(pass => pass.is_coarse()) { job.freeing is :not_now }

  old_need = @schedule.need()
  if @loans.may_be_abandoned() { @take_back_abandoned() }
  @settle(edit job)
  @bring_up_to_date(edit job)
  if @should_refill(appetite) { @refill(edit job) }
  @loans.record(edit job.loan, job.passes, @wake)
  job.freeing = @assign_freeing(job.passes, appetite)
  if Int(@schedule.need()) > Int(old_need) { @wake.wake_all() }
}

// Gives an empty job the present quality and scene.
inline fn Scheduler.bring_up_to_date(edit self, edit job: Job<Scene>) {
  proved require job.passes.is_empty()

  job.settings = @schedule.options
  if job.generation == @schedule.generation { return }

  // The worker may be the last to have its scene.
  job.surplus_scene = @old_scenes.hold(job.generation, replace(edit job.scene, @scene))
  job.generation = @schedule.generation
}

fn Scheduler.should_refill(self, appetite: Appetite) -> Bool {
  match appetite {
    :any_pass | :one_job => not @is_stopped
    :coarse_during(paused) => @schedule.need() is :coarse and @advice(paused) is :make_way
    :no_more => false
  }
}

// Gives an empty job the next passes, if any are waiting.
inline fn Scheduler.refill(edit self, edit job: Job<Scene>) {
  proved require job.passes.is_empty() and job.generation == @schedule.generation
  proved require identical(job.settings, @schedule.options)

  length = @batching.length(@schedule.waiting_coarse(), @schedule.uncovered_tiles())
  job.passes = @schedule.hand_out_batch(length)
  first = job.passes.first() else return
  @batching.note_job_out()
  if first.first_sample > 0 { job.base = @shelf.base(first.tile) }
}

fn Scheduler.take_back_abandoned(edit self) {
  claim keeps_counts(@schedule, old @schedule, [])

  for passes in @loans.take_abandoned() {
    for pass in passes { @schedule.give_back(pass) }
    @batching.note_job_back(passes.size, 0, passes[0].is_coarse())
  }
}

fn Scheduler.settle(edit self, edit job: Job<Scene>) {
  proved require options.match_but_for_quality(job.settings, @schedule.options)

  claim job.passes.is_empty() and options.match_but_for_quality(job.settings, @schedule.options)
  claim keeps_counts(@schedule, old @schedule, old job.passes)

  // No pass stays out. Unless it's outdated, it's counted and offered or else given back.
  claim every at, pass in old job.passes {
    is_settled(@schedule, @shelf, pass, at < (old job.versions).size)
  }

  first = job.passes.first() else return

  // Other cores were the last to touch most of this, so it's all fetched at once.
  for pass in job.passes {
    @shelf.prefetch_slot(pass.tile)
    @schedule.prefetch(pass)
  }

  for pass in job.passes { @shelf.prefetch_offer(pass.tile) }

  if job.base.take() is some(base) {
    // No proof follows a job through the calls that others made while it was out.
    is_sound = @schedule.is_outdated(first)
      or @schedule.can_build_on(first.tile, base.samples, base.generation)
    if not is_sound { panic("only a change can outdate a base") }

    job.replaced.push(base)
  }

  var counted: Size = 0
  for at, edit version in job.versions {
    invariant @shelf.latest.size == @schedule.tile_count() and is_in_step(@schedule, @shelf)
    invariant every done in job.passes[..at] { is_settled(@schedule, @shelf, done, true) }
    invariant every later in at..job.versions.size {
      pass = job.passes[later]
      job.versions[later].is_version(job.settings, pass.tile, pass.first_sample + pass.samples)
        and (@schedule.is_outdated(pass)
          or job.versions[later].generation >= @schedule.changed_in(pass.tile))
    }

    pass = job.passes[at]
    noise = if pass.is_coarse() { 1.0 } else { version.noise() }
    prove version.is_version(@schedule.options, pass.tile, pass.first_sample + pass.samples)
    if @schedule.finish(pass, noise) {
      prove is_current(@schedule, pass.tile, version)
      is_base = version.samples > 0
      @shelf.publish(pass.tile, edit version, is_base, edit job.replaced)
      counted += 1
    } else if pass.is_coarse() {
      @batching.note_outrun()
    }
  }

  for at in job.versions.size..job.passes.size {
    invariant is_in_step(@schedule, @shelf) and @shelf.latest.size == @schedule.tile_count()

    @schedule.give_back(job.passes[at])
  }

  is_overtaken = @is_stopped_or_restarted(job.generation)
  @batching.note_job_back(job.passes.size, counted, first.is_coarse() and not is_overtaken)

  // A lone pass is dropped within a row of a change, but a batch only stops between its passes.
  if is_overtaken and job.passes.size > 1 { @schedule.note_stopped_batch() }

  job.passes.clear()
  job.traded_versions.clear()
  swap(edit job.versions, edit job.traded_versions)
}

// Whether a pass that came back is outdated, or its tile has the right count and is free for more.
spec fn is_settled(
  schedule: Schedule,
  shelf: Shelf<Frozen<Tile>>,
  pass: Pass,
  is_done: Bool,
) -> Bool {
  if pass.tile >= schedule.tile_count() { return false }
  if pass.generation < schedule.changed_in(pass.tile) { return true }

  samples = pass.first_sample + if is_done { pass.samples } else { 0 }
  schedule.samples_of(pass.tile) == samples
    and schedule.is_waiting(pass.tile) == not schedule.has_enough(pass.tile)
    and (not is_done or (schedule.is_covered(pass.tile) and shelf.offered.has(pass.tile)))
}

// What a worker should do about its pass, between two rows. A refinement makes way for coarse
// passes, and for freeing old scenes.
internal type Advice = go_on | make_way | drop

internal fn Scheduler.advice(self, pass: Pass) -> Advice uses tasks {
  // Only a stop, or a change to its own tile, costs a worker its pass.
  claim (result is :drop) == (@is_stopped or pass.generation < @schedule.changed_in(pass.tile))
  claim if result is :go_on and not pass.is_coarse() {
    every tile in 0..@schedule.tile_count() { not @schedule.awaits_coarse(tile) }
  }

  // A refinement only goes on if there's room for a burst of eight, or a worker is making some.
  claim if result is :go_on and not pass.is_coarse() and @old_scenes.freer is none {
    @old_scenes.held.size + 8 <= 16
  }

  if @is_stopped or @schedule.is_outdated(pass) { return :drop }
  if pass.is_coarse() { return :go_on }
  if @schedule.need() is :coarse or @needs_freer() { :make_way } else { :go_on }
}

// Whether there has been a stop, or any change at all since a generation.
internal fn Scheduler.is_stopped_or_changed(self, since: Size) -> Bool {
  @is_stopped or @schedule.generation != since
}

// Whether there has been a stop, or a change that restarted some tile since a generation.
internal fn Scheduler.is_stopped_or_restarted(self, since: Size) -> Bool {
  @is_stopped or since < @restarted_in
}

internal fn Scheduler.wake_key(self) -> tasks.Notify { @wake }

internal fn Scheduler.has_stopped(self) -> Bool { @is_stopped }

internal fn Scheduler.is_idle(self) -> Bool uses tasks {
  not @is_stopped
    and @schedule.need() is :nothing
    and not @loans.may_be_abandoned()
    and not @needs_freer()
}
