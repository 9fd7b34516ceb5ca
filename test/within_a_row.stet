// Checks on real threads that a worker hears of a change, a stop or a coarse pass that was given
// back before its very next row. It hears by a wake from another thread, and simulated threads
// can't show how soon that arrives.
import cores
import previews { Options, Region, Row }
import shading { Rgb }
import tasks
import ../tests/helpers/failures { OutOfRays }

// With this many samples, neither of the two tiles is ever complete.
const options = Options { width: 64, height: 32, max_samples: 65_536, samples_per_pass: 1 }
const change_count = 500
const rounds = 100

// A scene is its generation.
locked port Preview = previews.Scheduler<Int>

// The worker takes a turn to ask for something, and the other thread takes one once it's done.
type Counter { count: Int = 0 }

fn Counter.add(edit self) { @count += 1 }

fn Counter.total(self) -> Int { @count }

locked port Turns = Counter { add, total }

fn sleep_until_turn(turn: Int) {
  while Turns.total() < turn and tasks.sleep(20us) is :woke {}
}

// Asks, and spins until the other thread has answered. A wait would let a wake in by itself.
fn stand_still() {
  answered = Turns.total() + 2
  Turns.add()
  while Turns.total() < answered {}
}

fn edit_scene() {
  for generation in 1..=change_count {
    sleep_until_turn(2 * generation - 1)

    // This is the worker's own tile about half of the time.
    left = generation % 2 * 32
    Preview.change(generation, [Region { left, top: 0, right: left + 1, bottom: 1 }])
    Turns.add()
  }
}

// In the middle of a refinement, it stands still until the other thread has made a change.
fn work() {
  var requests = 0, is_due = false
  previews.work(Preview, (scene: Int, row: Row, edit colors: [Rgb]) => {
    is_coarse = colors.size == 4
    if is_due and not (is_coarse and scene == requests) { panic("a worker went on for a row") }

    is_due = false
    if is_coarse or row.y != 5 { return }
    if requests == change_count { return Preview.stop() }

    requests += 1
    stand_still()
    is_due = true
  })
}

fn check_changes() {
  with Preview = previews.new(options, 0), Turns = Counter {} {
    cores.each(2, core => if core == 0 { edit_scene() } else { work() })
  }
}

// Stops a worker from another thread during one of its sampler's calls, and returns how many more
// it made.
fn calls_after_stop(settings: Options, stopped_call: Int) -> Int {
  with Preview = previews.new(settings, 0), Turns = Counter {} {
    cores.each(2, core => {
      if core == 0 {
        sleep_until_turn(1)
        Preview.stop()
        return Turns.add()
      }

      var calls = 0
      previews.work(Preview, (_: Int, _: Row, edit _colors: [Rgb]) => {
        if calls == stopped_call { stand_still() }
        if calls > stopped_call { Turns.add() }
        calls += 1
      })
    })

    Turns.total() - 2
  }
}

const large = Options { width: 1920, height: 1080 }
const calls_in_coarse_pass = 4

fn check_stop(round: Int) {
  // The first 8 calls are in two lone coarse passes, and the rest are in refinements.
  if calls_after_stop(options, round) > 0 { panic("a worker went on for a row after a stop") }

  // By this call, batches are eight rows long.
  if calls_after_stop(large, 6000 + 5 * round) >= calls_in_coarse_pass {
    panic("a batch went on for a pass after a stop")
  }
}

// Holds a coarse pass until the other worker is in the middle of a refinement, and then fails.
fn give_back_coarse_pass() {
  previews.work(Preview, (_: Int, _: Row, edit _colors: [Rgb]) => {
    Turns.add()
    sleep_until_turn(2)
    fail OutOfRays {}
  }) catch OutOfRays {} {}

  Turns.add()
}

// Nothing has woken this worker during its second refinement, so only the pass's return can.
fn refine_until_given(row_y: Int) {
  sleep_until_turn(1)
  var is_due = false
  previews.work(Preview, (_: Int, row: Row, edit colors: [Rgb]) => {
    if is_due {
      if colors.size != 4 {
        panic("a worker went on for a row while a coarse pass waited")
      }

      Preview.stop()
    } else if row.sample == 1 and row.y == row_y {
      stand_still()
      is_due = true
    }
  })
}

fn check_giving_back(round: Int) {
  // With a third tile, a refinement is waiting when the pass comes back.
  settings = Options { ..options, width: if round < rounds / 2 { 64 } else { 96 } }
  with Preview = previews.new(settings, 0), Turns = Counter {} {
    cores.each(2, core => if core == 0 {
      give_back_coarse_pass()
    } else {
      refine_until_given(round % 32)
    })
  }
}

fn main() {
  check_changes()
  for round in 0..rounds {
    check_stop(round)
    check_giving_back(round)
  }
}
