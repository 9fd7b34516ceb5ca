// Checks on real threads that a worker hears of a change before its very next row. It hears by a
// wake from another thread, and simulated threads can't show how soon that arrives.
import cores
import previews { Options, Region, Row }
import shading { Rgb }
import tasks

// With this many samples, neither of the two tiles is ever complete.
const options = Options { width: 64, height: 32, max_samples: 1 << 20, samples_per_pass: 1 }
const change_count = 500

// A scene is its generation.
locked port Preview = previews.Scheduler<Int>

// The worker takes a turn to ask for a change, and the editor takes one once it's made.
type Counter { count: Int = 0 }

fn Counter.add(edit self) { @count += 1 }

fn Counter.total(self) -> Int { @count }

locked port Turns = Counter { add, total }

fn edit_scene() {
  for generation in 1..=change_count {
    while Turns.total() < 2 * generation - 1 and tasks.sleep(20us) is :woke {}

    // This is the worker's own tile about half of the time.
    left = generation % 2 * 32
    Preview.change(generation, [Region { left, top: 0, right: left + 1, bottom: 1 }])
    Turns.add()
  }
}

// In the middle of a refinement, it stands still until the other thread has made a change.
fn work() {
  var requests = 0, is_due = false
  previews.work(Preview, (scene: Int, row: Row, edit colors: [Rgb]) => {
    is_coarse = colors.size == 4
    if is_due and not (is_coarse and scene == requests) { panic("a worker went on for a row") }

    is_due = false
    if is_coarse or row.y != 5 { return }
    if requests == change_count { return Preview.stop() }

    requests += 1
    Turns.add()
    while Turns.total() < 2 * requests {}
    is_due = true
  })
}

fn main() {
  with Preview = previews.new(options, 0), Turns = Counter {} {
    cores.each(2, core => if core == 0 { edit_scene() } else { work() })
  }
}
