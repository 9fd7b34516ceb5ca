// How soon one change is answered, in simulated time.
import previews { Point, Region }
import sim
import tasks
import ./costs { Cost, Preview, everything, full_hd, object }

// When the display could take the first tile, the one under the focus, and the last.
data Response { first: Duration, watched: Duration?, covered: Duration }

fn time_response(
  preview: port previews.Scheduler<costs.Costs>,
  workers: Size,
  focus: Point?,
) -> Response {
  sim.set_max_delay(0ms)
  preview.set_focus(focus)
  costs.with_workers(preview, workers, () => {
    start = Clock.monotonic()
    var first: Duration? = none, watched: Duration? = none
    loop {
      _ = tasks.sleep(1ms)
      now = Clock.monotonic() - start
      for tile in preview.take_finished() {
        first = first else now
        if focus is some(point) and tile.region.has(point.x, point.y) { watched = watched else now }
      }

      if preview.progress().is_covered() {
        return Response { first: first else panic("a tile was drawn"), watched, covered: now }
      }
    }
  })
}

test "a slow object under the focus is drawn early, and shared among the workers" {
  set_time_limit(120s)
  with Preview = previews.new(full_hd, costs.Costs()) {
    costs.complete(Preview)
    Preview.change([object], [everything])
    response = time_response(Preview, 3, Point { x: 976, y: 528 })
    expect response.watched is some(watched) and watched <= 500ms
    expect response.covered <= 1200ms
  }
}

test "so is a change of a few slow tiles" {
  set_time_limit(120s)
  with Preview = previews.new(full_hd, costs.Costs()) {
    costs.complete(Preview)
    Preview.change(
      [Cost { region: everything, sample: 1ms }],
      [Region { left: 640, top: 320, right: 768, bottom: 448 }],
    )

    response = time_response(Preview, 3, none)
    expect response.first <= 50ms and response.covered <= 150ms
  }
}
