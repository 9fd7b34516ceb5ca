// Ends a worker on a real thread, by a panic or a limit, while the others are asleep. They hear of
// it from the runtime, which simulated threads only imitate.
import cores
import previews { Options, Row }
import shading { Rgb, gray }
import tasks

// The coarse passes take 400 calls of the sampler, and each sample of the whole picture 3,200.
const options = Options { width: 320, height: 320, max_samples: 4 }

locked port Preview = previews.Scheduler<Int>

type Ending = by_panic | by_limit

fn sample(_scene: Int, row: Row, edit colors: [Rgb]) { colors.fill(gray(F32(row.sample))) }

fn work_until_ended(last_call: Int, ending: Ending) {
  var call = 0
  previews.work(Preview, (scene: Int, row: Row, edit colors: [Rgb]) => {
    if call == last_call {
      // This tells the other workers to start.
      Preview.change(scene, [])
      _ = tasks.sleep(100ms)
      if ending is :by_panic { panic("this worker is meant to panic") }
      loop { sample(scene, row, edit colors) }
    }

    call += 1
    sample(scene, row, edit colors)
  })
}

fn check_ending(last_call: Int, ending: Ending) {
  with Preview = previews.new(options, 0) {
    cores.each(3, core => {
      if core != 1 {
        while Preview.progress().generation == 0 and tasks.sleep(1ms) is :woke {}
        return previews.work(Preview, sample)
      }

      limits = tasks.Limits { cpu: :per_slice(500ms) }
      tasks.isolated(limits: limits, () => work_until_ended(last_call, ending)) catch _ {}
      deadline = Clock.monotonic() + 30s
      while not Preview.progress().is_complete() and tasks.sleep(1ms) is :woke {
        if Clock.monotonic() > deadline { panic("the picture was never completed") }
      }

      Preview.stop()
    })

    right = Preview.take_finished().count(tile => {
      tile.samples == 4 and tile.color_at(tile.region.left, tile.region.top) == gray(1.5)
    })

    if right != 100 { panic("a tile lost or repeated a sample") }
  }
}

fn main() {
  for last_call in [100, 1000, 5000] {
    for ending in Ending.all { check_ending(last_call, ending) }
  }
}
