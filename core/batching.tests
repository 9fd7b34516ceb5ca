// A row of a refinement is as long as 16 coarse passes.
const usual = Options { width: 1, height: 1 }

fn Batching.run(edit self, passes: Size, counted: Size) {
  @note_job_out()
  @note_job_back(passes, counted, true)
}

// The length of a batch when no other coarse pass is out.
fn Batching.length_for(self, waiting: Size) -> Size { @length(waiting, waiting) }

test "a batch starts at a row or a sixteenth of the uncovered tiles, but is never empty" {
  batching = Batching(usual)
  expect batching.length(2, 1000) == 16 and batching.length(2, 255) == 15
  expect batching.length(2, 15) == 1

  // A row of these is shorter than a coarse pass.
  expect Batching(Options { ..usual, block_size: 1 }).length_for(1000) == 1
}

test "batches grow while none is wasted, and start again when one is" {
  var batching = Batching(usual)
  batching.run(63, 63)
  expect batching.length_for(1000) == 16 and batching.length_for(100) == 6
  batching.run(137, 137)
  expect batching.length_for(1000) == 50
  batching.run(9000, 9000)
  expect batching.length_for(1000) == 128
  batching.run(128, 127)
  expect batching.length_for(1000) == 16 and batching.length_for(100) == 6
}

test "a long batch leaves a share for each worker, but a refinement's fate doesn't shorten it" {
  var batching = Batching(usual)
  batching.run(9000, 9000)
  for _ in 0..5 { batching.note_job_out() }
  batching.note_job_back(1, 0, false)
  expect batching.length_for(300) == 60 and batching.length_for(20) == 16
}

test "once a change has outrun one, batches grow from a single pass, and shrink to one at the end" {
  var batching = Batching(usual)
  batching.note_outrun()
  batching.run(16, 0)
  expect batching.length_for(1000) == 1
  batching.run(20, 20)
  expect batching.length_for(1000) == 5
  batching.run(9000, 9000)
  for _ in 0..5 { batching.note_job_out() }
  expect batching.length_for(1000) == 128
    and batching.length_for(20) == 4
    and batching.length_for(3) == 1
}
