// A row of a refinement is as long as 16 coarse passes.
const usual = Options { width: 1, height: 1 }

fn Batching.run(edit self, passes: Size, counted: Size) {
  @note_job_out()
  @note_job_back(passes, counted, true)
}

test "batches grow while none is wasted, and start again when one is" {
  var batching = Batching(usual)
  batching.run(63, 63)
  expect batching.wanted(1000) == 0
  batching.run(137, 137)
  expect batching.wanted(1000) == 50
  batching.run(9000, 9000)
  expect batching.wanted(1000) == 128
  batching.run(128, 127)
  expect batching.wanted(1000) == 0
}

test "a long batch leaves a share for each worker, but a refinement's fate doesn't shorten it" {
  var batching = Batching(usual)
  batching.run(9000, 9000)
  for _ in 0..5 { batching.note_job_out() }
  batching.note_job_back(1, 0, false)
  expect batching.wanted(300) == 60 and batching.wanted(20) == 16
}
