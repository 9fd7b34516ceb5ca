// Interrupts a worker between any two of its sampler's calls, on a picture whose coarse passes go
// out in batches. The proofs take one call at a time, and this puts them together.
import previews { Region }
import random
import ./helpers/failures { OutOfRays }
import ./helpers/stripes { Preview, Stripes, is_pure, sample_stripes, tall }

// A stripe's shade counts its changes. `shown` has the shade and samples of each displayed tile.
type Session { scenes: List<Stripes> = [[0, 0, 0]], shown: Map<Region, (u8, Size)> = Map() }

fn Session.scene(self) -> Stripes { @scenes[@scenes.size - 1] }

fn Session.change(edit self, stripe: Size) {
  var shades = @scene()
  shades[stripe] += 1
  @scenes.push(shades)
  Preview.change(shades, [Region { left: 4 * stripe, top: 0, right: 4 * stripe + 4, bottom: 64 }])
}

fn Session.display(edit self) {
  tiles = Preview.take_finished()
  expect Set.of(tiles.map(tile => tile.region)).size == tiles.size
  for tile in tiles {
    shade = @scenes[tile.generation][tile.region.left / 4]
    expect is_pure(tile.value, shade)

    // No version comes twice, and a tile loses samples only to a change of its own.
    if @shown.get(tile.region) is some(before) { expect (shade, tile.samples) > before }
    @shown[tile.region] = (shade, tile.samples)
  }

  // The display now has all that the scheduler has counted.
  current = @shown.filter_map((region, (shade, samples)) => {
    if shade == @scene()[region.left / 4] { samples } else { none }
  })

  expect Preview.progress().covered_tiles == current.size
  expect Preview.progress().complete_tiles == current.count(samples => samples == 4)
}

test "no change, failure or other worker mixes scenes, or hides or repeats a version" (seed: u64) {
  set_time_limit(120s)
  var rng = random.new(seed), session = Session {}
  with Preview = previews.new(tall, session.scene()) {
    for _ in 0..120 {
      _ = previews.work_once(Preview, (scene, row, edit colors) => {
        match rng.below(200) {
          0..=1 => if session.scenes.size < 8 { session.change(rng.below(3)) }
          2..=9 => fail OutOfRays {}
          10..=19 => session.display()
          20..=39 => _ = previews.work_once(Preview, sample_stripes)
          else => {}
        }

        sample_stripes(scene, row, edit colors)
      }) catch OutOfRays {} {
        true
      }
    }

    while previews.work_once(Preview, sample_stripes) {}
    session.display()
    expect Preview.progress().is_complete()
  }
}
