// Takes back the passes that a worker had, under the lock. It's the first half of a trade.
part of previews

// Gives back the passes of the workers that a panic or a limit has ended.
fn Scheduler.take_back_abandoned(edit self) {
  claim keeps_counts(@schedule, old @schedule, [])

  for passes in @loans.take_abandoned() {
    for pass in passes { @schedule.give_back(pass) }
    @batching.note_job_back(passes.size, 0, passes[0].is_coarse())
  }
}

// Counts the passes that a job has versions for, gives back the rest, and leaves it empty.
fn Scheduler.settle(edit self, edit job: Job<Scene>) {
  proved require options.match_but_for_quality(job.settings, @schedule.options)

  claim job.passes.is_empty() and options.match_but_for_quality(job.settings, @schedule.options)
  claim keeps_counts(@schedule, old @schedule, old job.passes)

  // No pass stays out. Unless it's outdated, it's counted and offered or else given back.
  claim every at, pass in old job.passes {
    is_settled(@schedule, @shelf, pass, at < (old job.versions).size)
  }

  first = job.passes.first() else return
  @prefetch_for(job.passes)
  if job.base.take() is some(base) {
    @check_base(first, base.value)
    job.replaced.push(base)
  }

  counted = @count_versions(job.passes, edit job.versions, edit job.replaced)
  for at in job.versions.size..job.passes.size {
    invariant is_in_step(@schedule, @shelf) and @shelf.latest.size == @schedule.tile_count()

    @schedule.give_back(job.passes[at])
  }

  @note_job_back(job.passes, job.generation, counted)
  job.passes.clear()
  job.traded_versions.clear()
  swap(edit job.versions, edit job.traded_versions)
}

// Other cores were the last to touch most of what settling needs, so it's all fetched at once.
inline fn Scheduler.prefetch_for(self, passes: [Pass]) {
  for pass in passes {
    @shelf.prefetch_slot(pass.tile)
    @schedule.prefetch(pass)
  }

  for pass in passes { @shelf.prefetch_offer(pass.tile) }
}

// No proof follows a job through the calls that others made while it was out.
inline fn Scheduler.check_base(self, pass: Pass, base: Tile) {
  is_sound =
    @schedule.is_outdated(pass) or @schedule.can_build_on(pass.tile, base.samples, base.generation)
  if not is_sound { panic("only a change can outdate a base") }
}

// Counts and publishes each version whose pass isn't outdated, and returns how many that was. What
// they replace is left in the two lists, for the worker to free.
inline fn Scheduler.count_versions(
  edit self,
  passes: [Pass],
  edit versions: [Frozen<Tile>],
  edit replaced: List<Frozen<Tile>>,
) -> Size {
  proved require versions.size <= passes.size
  proved require every pass in passes { passes.size == 1 or pass.is_coarse() }
  proved require every at, version in versions { is_fit_to_count(@schedule, passes[at], version) }

  var counted: Size = 0
  for at, edit version in versions {
    invariant @shelf.latest.size == @schedule.tile_count() and is_in_step(@schedule, @shelf)
    invariant every done in passes[..at] { is_settled(@schedule, @shelf, done, true) }
    invariant every later in at..versions.size {
      is_fit_to_count(@schedule, passes[later], versions[later])
    }

    pass = passes[at]
    noise = if pass.is_coarse() { 1.0 } else { version.noise() }
    prove version.is_version(@schedule.options, pass.tile, pass.first_sample + pass.samples)
    if @schedule.finish(pass, noise) {
      prove is_current(@schedule, pass.tile, version)
      is_base = version.samples > 0
      @shelf.publish(pass.tile, edit version, is_base, edit replaced)
      counted += 1
    } else if pass.is_coarse() {
      @batching.note_outrun()
    }
  }

  counted
}

// Whether a version has the samples of a pass, and none from before its tile's last change unless
// that has outdated the pass.
spec fn is_fit_to_count(schedule: Schedule, pass: Pass, version: Frozen<Tile>) -> Bool {
  version.is_version(schedule.options, pass.tile, pass.first_sample + pass.samples)
    and (schedule.is_outdated(pass) or version.generation >= schedule.changed_in(pass.tile))
}

// Tells the batching and the standings what became of a job that went out in a generation.
inline fn Scheduler.note_job_back(edit self, passes: [Pass], generation: Size, counted: Size) {
  was_interrupted = @is_stopped_or_restarted(generation)
  @batching.note_job_back(passes.size, counted, passes[0].is_coarse() and not was_interrupted)

  // A lone pass is dropped within a row of a change, but a batch only stops between its passes.
  if was_interrupted and passes.size > 1 { @schedule.note_stopped_batch() }
}

// Whether a pass that came back is outdated, or its tile has the right count and is free for more.
spec fn is_settled(
  schedule: Schedule,
  shelf: Shelf<Frozen<Tile>>,
  pass: Pass,
  is_done: Bool,
) -> Bool {
  if pass.tile >= schedule.tile_count() { return false }
  if pass.generation < schedule.changed_in(pass.tile) { return true }

  samples = pass.first_sample + if is_done { pass.samples } else { 0 }
  schedule.samples_of(pass.tile) == samples
    and schedule.is_waiting(pass.tile) == not schedule.has_enough(pass.tile)
    and (not is_done or (schedule.is_covered(pass.tile) and shelf.offered.has(pass.tile)))
}
