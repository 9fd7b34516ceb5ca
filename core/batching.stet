// Decides when a batch of coarse passes should be longer or shorter than usual.
//
// Each turn at the lock costs as much as several cheap coarse passes, so long batches are quicker.
// But a change can waste a whole batch, and a drag that outran them would never be drawn. So they
// only grow while no pass is wasted, and start again from a single pass when one is. They also
// start again with each change, since quick passes of one scene say nothing about the next.
import ./options { Options }

// A refinement of a default tile is four times as long as this.
const most_rows = 8

// Returns how many coarse passes take no more samples than one row of a refinement can.
pub fn passes_in_row(options: Options) -> Size {
  blocks_across = options.tile_size.ceil_div(options.block_size)
  row_samples = options.tile_size * min(options.samples_per_pass, options.max_samples)
  row_samples / (blocks_across * blocks_across)
}

pub type Batching {
  in_row: Size,

  // The coarse passes that have been counted since the last one that wasn't, or the last restart.
  streak: Size = 0,

  // Whether a change has ever wasted a coarse pass. From then on, even the usual length is earned.
  was_outrun: Bool = false,

  // The most jobs that have been out at once stands in for the number of workers.
  jobs_out: Size = 0,
  most_jobs_out: Size = 1,
}

pub fn Batching.new(options: Options) -> Batching { Batching { in_row: passes_in_row(options) } }

// A row's length depends on `max_samples`.
pub fn Batching.note_new_quality(edit self, options: Options) { @in_row = passes_in_row(options) }

// Notes that a change has restarted some tiles.
pub fn Batching.note_restart(edit self) { @streak = 0 }

pub fn Batching.note_job_out(edit self) {
  @jobs_out += 1
  @most_jobs_out = max(@most_jobs_out, @jobs_out)
}

// Only coarse passes that went out since the last restart have a part in the streak.
pub fn Batching.note_job_back(edit self, passes: Size, counted: Size, is_in_streak: Bool) {
  @jobs_out -= 1
  if is_in_streak {
    @streak = if counted == passes { @streak + counted } else { 0 }
  }
}

// Notes that a coarse pass was done, but was outdated by the time that it came back.
pub fn Batching.note_outrun(edit self) { @was_outrun = true }

// Returns how many of the waiting passes the next batch can have, or 0 if it should be as usual.
pub fn Batching.wanted(self, waiting: Size) -> Size {
  // All of the workers' batches together are at most a quarter of the streak.
  earned = @streak / (4 * @most_jobs_out)
  share = min(min(earned, waiting / @most_jobs_out), most_rows * @in_row)
  if @was_outrun { return max(share, 1) }
  if earned < @in_row { 0 } else { max(share, @in_row) }
}
