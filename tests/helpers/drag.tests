// Plays a drag over a scene of costs, in simulated time.
import previews { Options, Point, Region }
import sim
import ./costs { Costs, Preview, everything, full_hd }

// A change that comes a while after each move.
pub data Aside { after: Duration, regions: List<Region> }

pub data Drag {
  options: Options = full_hd,
  scene: Costs,
  area: Region = everything,
  workers: Size = 1,
  focus: Point? = none,
  step: Duration = 16ms,
  steps: Size,
  asides: List<Aside> = [],

  // Whether the drag starts on a new picture, and not a complete one.
  is_picture_new: Bool = false,

  // The drag begins with a step for each of these scenes, whose tiles aren't returned.
  earlier: List<Costs> = [],

  // The picture has to be covered this long after the last step.
  rest: Duration? = none,
}

// Returns, for each step, the tiles of the dragged area that were drawn for it in time.
pub fn Drag.play(self) -> List<List<Region>> {
  sim.set_max_delay(0ms)
  with Preview = previews.new(@options, if @is_picture_new { @scene } else { Costs() }) {
    if not @is_picture_new { costs.complete(Preview) }
    Preview.set_focus(@focus)
    costs.with_workers(Preview, @workers, () => {
      for scene in @earlier { _ = @take_step(Preview, scene) }
      drawn = List.filled_by(@steps, _ => @take_step(Preview, @scene))
      if @rest is some(time) {
        costs.wait(time)
        expect Preview.progress().is_covered()
      }

      drawn
    })
  }
}

fn Drag.take_step(self, preview: port previews.Scheduler<Costs>, scene: Costs) -> List<Region> {
  start = Clock.monotonic()
  preview.change(scene, [@area])
  move = preview.progress().generation
  for aside in @asides.sorted_by(aside => aside.after) {
    costs.wait(aside.after - costs.time_since(start))
    preview.change(scene, aside.regions)
  }

  costs.wait(@step - costs.time_since(start))
  preview.take_finished()
    .filter(tile => tile.generation >= move and @area.has(tile.region.left, tile.region.top))
    .map(tile => tile.region)
}
