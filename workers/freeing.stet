// When old scenes are freed, and by whom. Freeing a large one takes far longer than answering a
// change, so the response comes first.
//
// 1. `change` leaves the scene that it replaces in `old_scenes`. Beyond 16, it frees the oldest.
// 2. The scenes wait there until `may_free` allows it.
// 3. Then an idle worker wakes, or one that's refining makes way, since `needs_freer` is true.
// 4. The first worker to trade and get no coarse pass becomes the freer, by `assign_freeing`.
// 5. It runs `free_old_scenes` outside the lock, while the others are left to answer a change.
part of previews

// When a worker that has traded should free the scheduler's old scenes.
type Freeing = not_now | at_once | after_lull

// A burst of changes is over once there has been none for this long.
const lull = 1ms

// Old scenes wait until the response is out, or there has been a stop. But if the next burst
// wouldn't fit, a worker that can do nothing for the response may make room.
fn Scheduler.may_free(self) -> Bool {
  @is_stopped
    or @progress().is_covered()
    or (@schedule.need() is not :coarse and not @old_scenes.has_room_for_burst())
}

fn Scheduler.needs_freer(self) -> Bool { @may_free() and @old_scenes.needs_freer() }

// Makes the worker that has just been given these passes the freer, if one is needed.
fn Scheduler.assign_freeing(edit self, passes: [Pass], appetite: Appetite) -> Freeing {
  is_responding = passes.first() is some(pass) and pass.is_coarse()
  if is_responding or not @needs_freer() { return :not_now }

  @old_scenes.begin_freeing()

  // A worker can answer a burst's first change before its second has come. If it then began to free
  // a scene, there might be nobody to answer the rest.
  is_staying = appetite is :any_pass | :coarse_during(_)
  should_wait = is_staying and not @loans.has_other_worker() and not @old_scenes.is_full()
  if should_wait { :after_lull } else { :at_once }
}

// If the job's worker is the freer, frees scenes until there are none left or a change comes.
fn free_old_scenes<Scene: Owned>(preview: port Scheduler<Scene>, job: Job<Scene>) {
  match job.freeing {
    :not_now => return
    :at_once => {}
    :after_lull =>
      _ = job.wake.wait_until(lull, () => preview.is_stopped_or_changed(job.generation))
  }

  while preview.take_old_scene(job.generation) is not none {}
}

// Returns an old scene for the freer to drop, or none once it's no longer the freer. A change since
// that generation ends its freeing too.
internal fn Scheduler.take_old_scene(edit self, generation: Size) -> Frozen<Scene>? uses tasks {
  // None is freed while a coarse pass is waiting, or before the response if there's room for a
  // burst.
  claim if not @is_stopped and any tile in 0..@schedule.tile_count() {
    @schedule.awaits_coarse(tile)
      or (not @schedule.is_covered(tile) and (old @old_scenes).held.size <= 8)
  } {
    result is none and identical(@old_scenes.held, old @old_scenes.held)
  }

  is_quiet = @is_stopped or generation == @schedule.generation
  if is_quiet and @may_free() and @old_scenes.take_one() is some(scene) { return scene }

  @old_scenes.end_freeing()
  if @needs_freer() { @wake.wake_all() }
  none
}
