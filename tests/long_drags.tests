// Long drags over a complete picture, in simulated time.
import previews { Options, Point, Region }
import sim
import ./costs { Cost, Costs, Preview, everything, full_hd }

// A change that comes a while after each move.
data Aside { after: Duration, regions: List<Region> }

data Drag {
  options: Options = full_hd,
  scene: Costs,
  area: Region = everything,
  workers: Size = 1,
  focus: Point? = none,
  steps: Size,
  asides: List<Aside> = [],
}

const step = 16ms

// Returns the tiles of the dragged area that the display takes after each step.
fn Drag.play(self) -> List<List<Region>> {
  sim.set_max_delay(0ms)
  with Preview = previews.new(@options, Costs()) {
    costs.complete(Preview)
    Preview.set_focus(@focus)
    costs.with_workers(Preview, @workers, () => List.filled_by(@steps, _ => {
      start = Clock.monotonic()
      Preview.change(@scene, [@area])
      for aside in @asides.sorted_by(aside => aside.after) {
        _ = Timer.sleep(start + aside.after - Clock.monotonic())
        Preview.change(@scene, aside.regions)
      }

      _ = Timer.sleep(start + step - Clock.monotonic())
      taken = Preview.take_finished().map(tile => tile.region)
      taken.filter(tile => @area.has(tile.left, tile.top))
    }))
  }
}

fn count_reached(drawn: [List<Region>]) -> Size { Set.of(drawn.flat_map(tiles => tiles)).size }

const off_picture = Region { left: -50, top: 0, right: -1, bottom: 10 }

test "a change off the picture between the moves leaves no tile of a drag undrawn" {
  set_time_limit(120s)
  (side, workers) = each((8, 1), (12, 3))
  aside = each(
    Aside { after: 8ms, regions: [off_picture] },
    Aside { after: 8ms, regions: [] },
    Aside { after: 3ms, regions: [off_picture] },
  )

  area = Region { left: 640, top: 320, right: 640 + 32 * side, bottom: 320 + 32 * side }
  scene: Costs = [Cost { region: everything, sample: 600us }]
  drag = Drag { scene, area, workers, steps: 200, asides: [aside] }
  expect count_reached(drag.play()) == side * side
}
