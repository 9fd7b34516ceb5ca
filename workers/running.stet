// The workers' loop, which runs outside the lock.
part of previews

// Does jobs for as long as it's given some, and returns whether there were any.
fn run_jobs<Scene: Owned, E>(
  preview: port Scheduler<Scene>,
  appetite: Appetite,
  sampler: fn(Scene, Row, edit [Rgb]) fails E,
) -> Bool fails E {
  var job = preview.empty_job(), has_worked = false
  wake = job.wake
  loop {
    is_sated = tasks.is_canceled() or (has_worked and appetite is :one_job)

    // The watch begins before the passes are handed out, so it misses nothing that affects them.
    wake.watch(watch => {
      trade_and_free(preview, edit job, if is_sated { :no_more } else { appetite })
      if job.passes.is_empty() { return }

      // Freeing takes a while, and a change that came meanwhile shouldn't wait for a row as well.
      if job.freeing is not :not_now and preview.is_stopped_or_changed(job.generation) { return }

      // allow(may-not-terminate): only a refinement runs other jobs, and those are all coarse.
      sample_passes(preview, edit job, watch, sampler) catch e {
        trade_and_free(preview, edit job, :no_more)
        fail e
      }
    })

    if job.passes.is_empty() { return has_worked }
    has_worked = true
  }
}

// Trades, and then frees what the trade has left to the worker, outside the lock.
fn trade_and_free<Scene: Owned>(
  preview: port Scheduler<Scene>,
  edit job: Job<Scene>,
  appetite: Appetite,
) {
  preview.trade(edit job, appetite)
  job.free_leftovers()
  free_old_scenes(preview, job)
}

// Makes a version for each of a job's passes, until one is dropped.
fn sample_passes<Scene: Owned, E>(
  preview: port Scheduler<Scene>,
  edit job: Job<Scene>,
  watch: tasks.Watch,
  sampler: fn(Scene, Row, edit [Rgb]) fails E,
) fails E {
  require job.versions.is_empty()

  claim identical(job, Job { ..old job, versions: job.versions })

  // A cancel from another task only arrives at a wait. `yield_now` waits at most once a
  // millisecond, which will do here, since a cancel that it misses only costs the first row, or a
  // batch's first pass. It also lets a display that shares the worker's thread run.
  if not tasks.yield_now() { return }

  var scratch = List<Rgb>()
  for pass in job.passes {
    // A batch's rows are mostly so short that asking after each would add half to its time.
    version = if pass.is_coarse() {
      tile.sample_coarsely(
        pass,
        job.settings,
        edit scratch,
        () => job.passes.size > 1 or ask(preview, pass, watch) is :go_on,
        (row, edit colors) => sampler(job.scene.value, row, edit colors),
      )
    } else {
      refine(preview, job, pass, watch, sampler)
    }

    // This look mustn't miss a cancel, since a canceled sampler may just return and leave its row
    // black. `sleep(0s)` always waits, which also lets in the wake that's asked about below.
    if tasks.sleep(0s) is not :woke { return }
    job.versions.push(Frozen.of(version else return))
    if watch.was_woken() and preview.is_stopped_or_restarted(job.generation) { return }
  }
}

// Returns the tile's next version, or none if the pass was dropped between two rows.
fn refine<Scene: Owned, E>(
  preview: port Scheduler<Scene>,
  job: Job<Scene>,
  pass: Pass,
  watch: tasks.Watch,
  sampler: fn(Scene, Row, edit [Rgb]) fails E,
) -> Tile? fails E {
  proved require job.passes == [pass]

  claim if succeeds and result is some(version) { is_result(version, pass, job.base, job.settings) }

  var draft = match job.base {
    some(base) => Draft.continuing(pass, base.value)
    none => Draft.blank(pass, job.settings)
  }

  loop {
    draft.sample_row((row, edit colors) => sampler(job.scene.value, row, edit colors))
    if draft.is_done() { return draft.into_tile() }

    loop {
      match ask(preview, pass, watch) {
        :go_on => break
        :drop => return none

        // Without this, a change would get no response while every worker was refining a tile that
        // it didn't affect, and its old scene wouldn't be freed.
        :make_way => _ = run_jobs(preview, :coarse_during(pass), sampler)
      }
    }
  }
}

// Says what to do about a pass between two rows. Taking the lock can cost as much as a cheap row,
// so that's left until there has been a wake. One from another thread only shows after a wait.
fn ask<Scene: Owned>(preview: port Scheduler<Scene>, pass: Pass, watch: tasks.Watch) -> Advice {
  if tasks.sleep(0s) is not :woke { return :drop }
  if watch.was_woken() { preview.advice(pass) } else { :go_on }
}
