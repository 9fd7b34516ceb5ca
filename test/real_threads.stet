// Changes a full HD picture 300 times under real threads, as fast as it can respond, and then 100
// more without waiting. It checks every tile that the display gets. Simulated threads can't show a
// fault that needs true overlap.
import cores
import previews { Options, Point, Region, Row, Tile }
import random
import shading { Rgb, rgb }
import tasks

const options = Options { width: 1920, height: 1080, max_samples: 8 }
const patient_changes = 300
const change_count = 400

// The picture is divided into cells that don't line up with the tiles. A scene has, for each cell,
// the generation in which it last changed.
const cell_size = 120
const cells_across = 16
const cells_down = 9
type Cells = [u16; cells_across * cells_down]

locked port Preview = previews.Scheduler<Cells>

fn cell_at(x: Int, y: Int) -> Int { y / cell_size * cells_across + x / cell_size }

fn sample(cells: Cells, row: Row, edit colors: [Rgb]) {
  for at, edit color in colors {
    color = rgb(F32(cells[cell_at(row.x(at), row.y)]), F32(row.sample), 0)
  }
}

// Cells and tiles are both made of whole blocks, so this holds of coarse tiles too.
fn is_picture_of(tile: Tile, cells: Cells) -> Bool {
  mean_number = F32(max(tile.samples - 1, 0)) / 2.0
  for y in tile.region.top..tile.region.bottom by 7 {
    for x in tile.region.left..tile.region.right by 7 {
      color = tile.color_at(x, y)
      if color.r != F32(cells[cell_at(x, y)]) or color.g != mean_number { return false }
    }
  }

  true
}

// Returns the scene of each generation, and the region that changed to make each but the first.
fn plan_changes() -> (List<Cells>, List<Region>) {
  var rng = random.new(7), scenes: List<Cells> = [[0; cells_across * cells_down]]
  var regions = List<Region>()
  for generation in 1..=change_count {
    (left, top) = (rng.below(cells_across) * cell_size, rng.below(cells_down) * cell_size)
    var cells = scenes[generation - 1]
    cells[cell_at(left, top)] = u16(generation)
    scenes.push(cells)
    regions.push(Region { left, top, right: left + cell_size, bottom: top + cell_size })
  }

  (scenes, regions)
}

fn edit_scene(scenes: [Cells], regions: [Region]) {
  for at, region in regions {
    is_patient = at < patient_changes
    while is_patient and not Preview.progress().is_covered() and tasks.sleep(50us) is :woke {}
    Preview.set_focus(Point { x: region.left, y: region.top })

    // The wider changes come in the middle of long batches, and outdate only part of each.
    Preview.change(scenes[at + 1], [
      if is_patient { region } else { Region { ..region, left: 0, top: 0 } },
    ])
    _ = tasks.sleep(100us * (at % 10))
  }
}

fn display(scenes: [Cells]) {
  var shown = Map<(Int, Int), Frozen<Tile>>()
  deadline = Clock.monotonic() + 2m
  loop {
    progress = Preview.progress()
    for tile in Preview.take_finished() {
      if not is_picture_of(tile.value, scenes[tile.generation]) { panic("a tile mixes two scenes") }
      corner = (tile.region.left, tile.region.top)
      if shown.get(corner) is some(before)
          and (tile.generation, tile.samples) <= (before.generation, before.samples) {
        panic("a version came twice, or after a later one")
      }

      shown[corner] = tile
    }

    if progress.generation == change_count and progress.is_complete() { break }
    if Clock.monotonic() > deadline or tasks.sleep(1ms) is not :woke {
      panic("the picture was never completed")
    }
  }

  is_final = shown.all((_, tile) => {
    tile.samples == options.max_samples and is_picture_of(tile.value, scenes[change_count])
  })

  if shown.size != 60 * 34 or not is_final { panic("the display doesn't end with the last scene") }
  Preview.stop()
}

fn main() {
  (scenes, regions) = plan_changes()
  with Preview = previews.new(options, scenes[0]) {
    cores.each(6, core => match core {
      0 => edit_scene(scenes, regions)
      1 => display(scenes)
      else => previews.work(Preview, sample)
    })
  }
}
