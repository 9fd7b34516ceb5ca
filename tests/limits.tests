// The limits that README.md warns of, where a picture or a call doesn't finish.
import previews { Options, Point, Row }
import shading { Rgb }
import sim
import tasks
import ./helpers/failures { OutOfRays }
import ./helpers/pictures { quick_pair, right_tile }

shared port Preview = previews.Scheduler<Int>

test "a sampler that always fails in one tile stops the whole picture, until it's replaced" {
  with Preview = previews.new(quick_pair, 0) {
    Preview.set_focus(Point { x: 0, y: 0 })
    for _ in 0..100 {
      expect previews.work_once(Preview, (_, row, edit _colors) => {
        if row.x(0) < 32 { fail OutOfRays {} }
      }) fails OutOfRays {}
    }

    expect Preview.progress().covered_tiles == 0
    while previews.work_once(Preview, (_, _, edit _colors) => {}) {}
    expect Preview.take_finished().map(tile => tile.samples) == [2, 2]
  }
}

fn sample_slowly(_scene: Int, _row: Row, edit _colors: [Rgb]) { _ = tasks.sleep(1ms) }

test "work in time slices only completes a tile if each pass fits in a slice" {
  sim.set_max_delay(0ms)
  usual = Options { width: 32, height: 32, max_samples: 16 }
  (options, samples) = each((usual, 4), (Options { ..usual, samples_per_pass: 2 }, 16))
  with Preview = previews.new(options, 0) {
    for _ in 0..20 {
      _ = tasks.within(100ms, () => previews.work(Preview, sample_slowly))
    }

    expect Preview.take_finished().map(tile => tile.samples) == [samples]
    expect Preview.progress().is_complete() == (samples == 16)
  }
}

test "one call of `work_once` lasts for a whole drag that comes while it has a refinement" {
  with Preview = previews.new(quick_pair, 0) {
    Preview.set_focus(Point { x: 0, y: 0 })
    while not Preview.progress().is_covered() { _ = previews.work_once(Preview, sample_slowly) }

    // The left tile is being refined, and each row outdates the right one's coarse pass.
    expect previews.work_once(Preview, (_, _, edit _colors) => {
      moves = Preview.progress().generation
      if moves < 1000 { Preview.change(0, [right_tile]) }
    })

    expect Preview.progress().generation == 1000 and Preview.progress().is_covered()
  }
}
