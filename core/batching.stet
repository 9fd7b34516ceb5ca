// Decides how many coarse passes go out in a batch.
//
// Each visit to the lock costs as much as several cheap coarse passes, so long batches are quicker.
// But a change can waste a whole batch, and a drag that outran them would never be drawn. So they
// only grow while no pass is wasted, and start again when one is. They also start again with each
// change, since quick passes of one scene say nothing about the next.
import ./options { Options }

// A refinement of a default tile is four times as long as this.
const most_rows = 8

// A batch starts with at most one in so many of the tiles that aren't covered, which leaves plenty
// for the other workers.
const starting_shares = 16

// Returns how many coarse passes take no more samples than one row of a refinement can.
fn passes_in_row(options: Options) -> Size {
  blocks_across = options.tile_size.ceil_div(options.block_size)
  row_samples = options.tile_size * min(options.samples_per_pass, options.max_samples)
  row_samples / (blocks_across * blocks_across)
}

pub type Batching {
  in_row: Size,

  // The coarse passes that have been counted since the last one that wasn't, or the last restart.
  streak: Size = 0,

  // Whether a coarse pass has ever been finished, only to be outdated when it came back. From then
  // on, batches start from a single pass. One that's dropped between rows doesn't count.
  was_outrun: Bool = false,

  // The most jobs that have been out at once stands in for the number of workers.
  jobs_out: Size = 0,
  most_jobs_out: Size = 1,
}

pub fn Batching.new(options: Options) -> Batching { Batching { in_row: passes_in_row(options) } }

// A row's length depends on `max_samples`.
pub fn Batching.note_new_quality(edit self, options: Options) { @in_row = passes_in_row(options) }

// Notes that a change has restarted some tiles.
pub fn Batching.note_restart(edit self) { @streak = 0 }

pub fn Batching.note_job_out(edit self) {
  @jobs_out += 1
  @most_jobs_out = max(@most_jobs_out, @jobs_out)
}

// Only coarse passes that went out since the last restart have a part in the streak.
pub fn Batching.note_job_back(edit self, passes: Size, counted: Size, is_in_streak: Bool) {
  @jobs_out -= 1
  if is_in_streak {
    @streak = if counted == passes { @streak + counted } else { 0 }
  }
}

// Notes that a coarse pass was done, but was outdated by the time that it came back.
pub fn Batching.note_outrun(edit self) { @was_outrun = true }

// Returns the most passes that the next batch can have. `waiting` counts the tiles that are in line
// for a coarse pass, and `uncovered` also counts those whose coarse pass is out.
pub fn Batching.length(self, waiting: Size, uncovered: Size) -> Size {
  claim result >= 1

  // All of the workers' batches together are at most a quarter of the streak.
  earned = @streak / (4 * @most_jobs_out)
  share = min(min(earned, waiting / @most_jobs_out), most_rows * @in_row)
  if @was_outrun { return max(share, 1) }

  // Until more has been earned, a batch is no longer than a row.
  passes = if earned < @in_row {
    min(@in_row, uncovered / starting_shares)
  } else {
    max(share, @in_row)
  }

  max(passes, 1)
}
