// Follows an exposure slider at 3840 by 2160. It times offering a complete picture again, and then
// does that all through a render under real threads, and checks each take.
import cores
import previews { Options, Quality, Region, Row, Tile }
import shading { Rgb, rgb }
import tasks

const options = Options { width: 3840, height: 2160, max_samples: 1 }
const tile_count = 120 * 68
const change_count = 20

locked port Preview = previews.Scheduler<Int>

// Each scene is its generation.
fn sample(scene: Int, row: Row, edit colors: [Rgb]) {
  for at, edit color in colors { color = rgb(F32(row.x(at)), F32(row.y), F32(scene)) }
}

fn expect_whole_picture(generation: Size) {
  var screen = List.filled(options.width * options.height, rgb(-1, -1, -1))
  tiles = Preview.take_finished()
  if tiles.size != tile_count { panic("the take doesn't have each tile once") }
  for tile in tiles { tile.draw(edit screen, options.width, color => color) }
  for at, color in screen {
    if color != rgb(F32(at % options.width), F32(at / options.width), F32(generation)) {
      panic("a pixel didn't come back")
    }
  }
}

// One quick try is enough, so that load doesn't fail this. Each comes after the whole picture has
// been drawn, which leaves little in the cache.
fn check_time() {
  for _ in 0..20 {
    start = Clock.monotonic()
    Preview.offer_again()
    time = Clock.monotonic() - start
    Log.line("offered again in {time}")
    expect_whole_picture(0)
    if time < 2ms { return }
  }

  panic("offering the picture again should take under 2 ms")
}

fn edit_scene() {
  Preview.set_quality(Quality { ..options.quality(), max_samples: 4 })
  for scene in 1..=change_count {
    _ = tasks.sleep(2ms * scene)
    Preview.change(scene, [Region { left: 0, top: 0, right: 3840, bottom: 2160 }])
    Preview.offer_again()
  }
}

fn display() {
  var shown = Map<Region, (Size, Size)>()
  deadline = Clock.monotonic() + 2m
  loop {
    progress = Preview.progress()
    Preview.offer_again()
    var seen = Set<Region>()
    for tile in Preview.take_finished() {
      if not seen.add(tile.region) { panic("a tile came twice in one take") }
      stamp = (tile.generation, tile.samples)
      if shown.get(tile.region) is some(before) and stamp < before { panic("a tile went back") }
      shown[tile.region] = stamp
    }

    if progress.generation == change_count and progress.is_complete() { break }
    if Clock.monotonic() > deadline or tasks.sleep(1ms) is not :woke {
      panic("the picture was never completed")
    }
  }

  Preview.stop()
}

fn main() {
  with Preview = previews.new(options, 0) {
    while previews.work_once(Preview, sample) {}
    expect_whole_picture(0)
    check_time()
    cores.each(5, core => match core {
      0 => edit_scene()
      1 => display()
      else => previews.work(Preview, sample)
    })

    Preview.offer_again()
    expect_whole_picture(change_count)
  }
}
