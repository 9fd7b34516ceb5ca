// Who frees old scenes. That takes no time in a test, so these make the workers' calls themselves.
// The tests that only make a caller's calls are in tests/.
import sim

locked port Preview = Scheduler<Int>

with Preview = new(Options { width: 3, height: 1, tile_size: 1 }, 0)

// Covers the picture, and then makes a change that needs no response.
fn leave_old_scene() {
  while not Preview.progress().is_covered() {
    _ = work_once(Preview, (_, _, edit _colors) => {})
  }

  Preview.change(1, [])
}

fn next_job() -> Job<Int> {
  var job = Preview.empty_job()
  Preview.trade(edit job, :any_pass)
  job
}

test "one worker frees old scenes at a time, and a change ends its freeing" {
  leave_old_scene()
  expect next_job().freeing is :after_lull
  Preview.change(2, [])
  expect next_job().freeing is :not_now

  expect Preview.take_old_scene(1) is none
  expect next_job().freeing is :after_lull
}

test "a worker frees old scenes without waiting for a lull, while another is there to answer" {
  leave_old_scene()
  _ = next_job()
  while Preview.take_old_scene(1) is not none {}

  Preview.change(2, [])
  expect tasks.isolated(() => next_job().freeing) is :at_once
}

test "a lone worker doesn't wait for a lull if the next change would have to free a scene" {
  leave_old_scene()
  changes = each(15, 16)
  for scene in 2..=changes { Preview.change(scene, []) }
  expect next_job().freeing == if changes == 16 { :at_once } else { :after_lull }
}

test "another worker takes over the freeing from one that was ended" {
  sim.allow_panics(1)
  leave_old_scene()
  expect tasks.isolated(() => {
    if next_job().freeing is not :not_now { panic("it's ended while it's the freer") }
  }) fails tasks.StopReport { reason: :panic, .. }

  expect next_job().freeing is :after_lull
}
