// Plays sessions on pictures of any shape, with changes that don't line up with the tiles. It uses
// only what a caller can, and works out the tiles' edges for itself.
import previews { Options, Point, Region, Row, Tile }
import random
import shading { Rgb, rgb }

// A scene is the regions that have changed so far, one for each generation.
type Scene = List<Region>

shared port Preview = previews.Scheduler<Scene>

fn shade_at(scene: [Region], x: Int, y: Int) -> F32 { F32(scene.count(region => region.has(x, y))) }

fn sample(scene: Scene, row: Row, edit colors: [Rgb]) {
  for at, edit color in colors {
    color = rgb(shade_at(scene, row.x(at), row.y), F32(row.sample), F32(row.y * 100 + row.x(at)))
  }
}

fn any_options(edit rng: random.Rng) -> Options {
  Options {
    width: 1 + rng.below(70),
    height: 1 + rng.below(40),
    tile_size: [32, 4 + rng.below(70)][rng.below(2)],
    block_size: [8, 1 + rng.below(40)][rng.below(2)],
    max_samples: 1 + rng.below(7),
    samples_per_pass: 1 + rng.below(3),
  }
}

fn any_region(edit rng: random.Rng) -> Region {
  (left, top) = (rng.below(70) - 20, rng.below(40) - 20)
  Region { left, top, right: left + rng.below(50) - 5, bottom: top + rng.below(50) - 5 }
}

// Each pixel has to have each of its samples once, all from the scene of the tile's stamp.
fn expect_pure(tile: Tile, scene: Scene, block_size: Int) {
  Region { left, top, right, bottom } = tile.region
  step = if tile.samples == 0 { block_size } else { 1 }
  for y in top..bottom {
    for x in left..right {
      from = Point {
        x: min(x - (x - left) % step + step / 2, right - 1),
        y: min(y - (y - top) % step + step / 2, bottom - 1),
      }

      shade = shade_at(scene[..tile.generation], from.x, from.y)
      mean_number = F32(max(tile.samples - 1, 0)) / 2.0
      expect tile.color_at(x, y) == rgb(shade, mean_number, F32(from.y * 100 + from.x))
    }
  }
}

test "any picture shows no mixed tile, and ends with every pixel of the last scene" (seed: u64) {
  set_time_limit(120s)
  var rng = random.new(seed), scene: Scene = []
  options = any_options(edit rng)
  var screen = List.filled(options.width * options.height, shading.white)
  with Preview = previews.new(options, scene) {
    while previews.work_once(Preview, (sampled, row, edit colors) => {
      if scene.size < 4 and rng.below(60) == 0 {
        region = any_region(edit rng)
        scene.push(region)
        Preview.change(scene, [region])
      }

      sample(sampled, row, edit colors)
    }) {
      for tile in Preview.take_finished() {
        expect_pure(tile.value, scene, options.block_size)
        tile.draw(edit screen, options.width, color => color)
      }
    }
  }

  for at, color in screen {
    (x, y) = (at % options.width, at / options.width)
    expect color == rgb(shade_at(scene, x, y), F32(options.max_samples - 1) / 2.0, F32(y * 100 + x))
  }
}
