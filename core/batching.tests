// A row of a refinement is as long as 16 coarse passes.
const usual = Options { width: 1, height: 1 }

fn Batching.run(edit self, passes: Size, counted: Size) {
  @note_job_out()
  @note_job_back(passes, counted, true)
}

test "batches grow while none is wasted, and start again when one is" {
  var batching = Batching(usual)
  batching.run(63, 63)
  expect batching.wanted(1000) == 0
  batching.run(137, 137)
  expect batching.wanted(1000) == 50
  batching.run(9000, 9000)
  expect batching.wanted(1000) == 128
  batching.run(128, 127)
  expect batching.wanted(1000) == 0
}

test "a long batch leaves a share for each worker, but a refinement's fate doesn't shorten it" {
  var batching = Batching(usual)
  batching.run(9000, 9000)
  for _ in 0..5 { batching.note_job_out() }
  batching.note_job_back(1, 0, false)
  expect batching.wanted(300) == 60 and batching.wanted(20) == 16
}

test "once a change has outrun a batch, they grow from a single pass, and shrink to one at the end" {
  var batching = Batching(usual)
  batching.note_outrun()
  batching.run(16, 0)
  expect batching.wanted(1000) == 1
  batching.run(20, 20)
  expect batching.wanted(1000) == 5
  batching.run(9000, 9000)
  for _ in 0..5 { batching.note_job_out() }
  expect batching.wanted(1000) == 128 and batching.wanted(20) == 4 and batching.wanted(3) == 1
}
