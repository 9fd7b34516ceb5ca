// Interrupts a worker between any two of its sampler's calls, on a picture whose coarse passes go
// out in batches. The proofs take one call at a time, and this puts them together.
import previews
import random
import ./helpers/failures { OutOfRays }
import ./helpers/session { Session }
import ./helpers/stripes { Preview, is_pure, sample_stripes, tall }

fn check_display(edit session: Session) {
  for tile in session.display() { expect is_pure(tile.value, session.shade_of(tile.value)) }

  // The display now has all that the scheduler has counted.
  tiles = session.up_to_date()
  expect Preview.progress().covered_tiles == tiles.size
  expect Preview.progress().complete_tiles == tiles.count(tile => tile.samples == 4)
}

test "no change, failure or other worker mixes scenes, or hides or repeats a version" (seed: u64) {
  set_time_limit(120s)
  var rng = random.new(seed), session = Session()
  with Preview = previews.new(tall, session.scene()) {
    for _ in 0..120 {
      _ = previews.work_once(Preview, (scene, row, edit colors) => {
        match rng.below(200) {
          0..=1 => if session.scenes.size < 8 { session.change(rng.below(3)) }
          2..=9 => fail OutOfRays {}
          10..=19 => check_display(edit session)
          20..=39 => _ = previews.work_once(Preview, sample_stripes)
          else => {}
        }

        sample_stripes(scene, row, edit colors)
      }) catch OutOfRays {} {
        true
      }
    }

    while previews.work_once(Preview, sample_stripes) {}
    check_display(edit session)
    expect Preview.progress().is_complete()
  }
}
