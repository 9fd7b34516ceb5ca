// When old scenes are freed, and by whom.
part of previews

// When a worker that has traded should free the scheduler's old scenes.
type Freeing = not_now | at_once | after_lull

// A burst of changes is over once there has been none for this long.
const lull = 1ms

fn Scheduler.has_responded(self) -> Bool { @is_stopped or @progress().is_covered() }

// Old scenes wait for the response. But if the next burst wouldn't fit, a worker that can do
// nothing for the response may make room.
fn Scheduler.may_free(self) -> Bool {
  @has_responded() or (@schedule.need() is not :coarse and not @old_scenes.has_room_for_burst())
}

fn Scheduler.is_time_to_free(self) -> Bool { @may_free() and @old_scenes.needs_freer() }

// Returns an old scene for the worker that's freeing them, or none to end its turn at that. A
// change since that generation ends it too.
internal fn Scheduler.take_old_scene(edit self, generation: Size) -> Frozen<Scene>? uses tasks {
  // None is freed while a coarse pass is waiting, or before the response if there's room for a
  // burst.
  claim if not @is_stopped and any tile in 0..@schedule.tile_count() {
    @schedule.awaits_coarse(tile)
      or (not @schedule.is_covered(tile) and (old @old_scenes).held.size <= 8)
  } {
    result is none and identical(@old_scenes.held, old @old_scenes.held)
  }

  is_quiet = @is_stopped or generation == @schedule.generation
  if is_quiet and @may_free() and @old_scenes.take_one() is some(scene) { return scene }

  @old_scenes.end_freeing()
  if @is_time_to_free() { @wake.wake_all() }
  none
}

fn Scheduler.assign_freeing(edit self, appetite: Appetite) -> Freeing {
  if not @is_time_to_free() { return :not_now }

  @old_scenes.begin_freeing()

  // A worker can answer a burst's first change before its second has come. If it then began to free
  // a scene, there might be nobody to answer the rest.
  is_staying = appetite is :any_pass | :coarse_during(_)
  should_wait = is_staying and not @loans.has_other_worker() and not @old_scenes.is_full()
  if should_wait { :after_lull } else { :at_once }
}

// Frees what a trade has left to the worker, outside the lock.
fn tidy_up<Scene: Owned>(preview: port Scheduler<Scene>, edit job: Job<Scene>) {
  job.free_leftovers()
  match job.freeing {
    :not_now => return
    :at_once => {}
    :after_lull => _ = job.wake.wait_until(lull, () => not preview.is_at(job.generation))
  }

  while preview.take_old_scene(job.generation) is not none {}
}
