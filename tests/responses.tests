// How soon one change is answered, in simulated time.
import previews { Options, Point, Region }
import sim
import ./helpers/costs { Cost, Preview, everything, full_hd, object }

// When the display could take the first tile, the one under the focus, and the last.
data Response { first: Duration, watched: Duration?, covered: Duration }

fn time_response(
  preview: port previews.Scheduler<costs.Costs>,
  workers: Size,
  focus: Point?,
) -> Response {
  sim.set_max_delay(0ms)
  preview.set_focus(focus)
  costs.with_workers(preview, workers, () => {
    start = Clock.monotonic()
    var first: Duration? = none, watched: Duration? = none
    loop {
      costs.wait(1ms)
      now = costs.time_since(start)
      for tile in preview.take_finished() {
        first = first else now
        if focus is some(point) and tile.region.has(point.x, point.y) { watched = watched else now }
      }

      if preview.progress().is_covered() {
        return Response { first: first else panic("a tile was drawn"), watched, covered: now }
      }
    }
  })
}

test "a slow object under the focus is drawn early, and shared among the workers" {
  set_time_limit(120s)
  with Preview = previews.new(full_hd, costs.Costs()) {
    costs.complete(Preview)
    Preview.change([object], [everything])
    response = time_response(Preview, 3, Point { x: 976, y: 528 })
    expect response.watched is some(watched) and watched <= 500ms
    expect response.covered <= 1200ms
  }
}

test "a change of a few slow tiles is answered early, and shared among the workers" {
  set_time_limit(120s)
  with Preview = previews.new(full_hd, costs.Costs()) {
    costs.complete(Preview)
    Preview.change(
      [Cost { region: everything, sample: 1ms }],
      [Region { left: 640, top: 320, right: 768, bottom: 448 }],
    )

    response = time_response(Preview, 3, none)
    expect response.first <= 50ms and response.covered <= 150ms
  }
}

type Tiles = Int where 1 <= it <= 30
type Workers = Int where 1 <= it <= 4

// The change is of the picture's top left corner, and the new scheduler has just that much.
test "whatever came before it, a change is answered about as soon as a new picture is" (
  columns: Tiles,
  rows: Tiles,
  object_side: Tiles,
  middle: (u8, u8),
  is_watched: Bool,
  workers: Workers,
  is_amid_other_work: Bool,
) {
  set_time_limit(120s)
  area = Region { left: 0, top: 0, right: 32 * columns, bottom: 32 * rows }
  (x, y) = (Int(middle.0) % columns * 32 + 16, Int(middle.1) % rows * 32 + 16)
  reach = 16 * object_side
  region = Region { left: x - reach, top: y - reach, right: x + reach, bottom: y + reach }
  scene: costs.Costs = [Cost { region, sample: 1ms }]
  focus: Point? = if is_watched { Point { x, y } } else { none }

  new_picture = Options { ..full_hd, width: area.right, height: area.bottom }
  fresh = with Preview = previews.new(new_picture, scene) { time_response(Preview, workers, focus) }
  with Preview = previews.new(full_hd, costs.Costs()) {
    costs.complete(Preview)
    if is_amid_other_work {
      // The change comes in the last row of a long batch, which it doesn't touch.
      Preview.change([], [Region { ..everything, left: area.right }])
      var has_changed = false
      while not has_changed {
        _ = previews.work_once(Preview, (_, row, edit _colors) => {
          if row.y == 1079 and row.x(0) >= 1888 {
            Preview.change(scene, [area])
            has_changed = true
          }
        })
      }

      _ = Preview.take_finished()
    } else {
      Preview.change(scene, [area])
    }

    // This allows for one more pass. But a focus's scores round by the number of tiles, so then the
    // two pictures' batches differ, and either may end with one more of those.
    slack = if is_watched { 16ms * 16 } else { 16ms }
    response = time_response(Preview, workers, focus)
    expect response.first <= fresh.first + 16ms and response.covered <= fresh.covered + slack
    if fresh.watched is some(limit) {
      expect response.watched is some(watched) and watched <= limit + 16ms
    }
  }
}
