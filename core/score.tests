import ./grid { Region }

const tile = Region { left: 100, top: 100, right: 132, bottom: 132 }

// The plain version, which measures from one tile.
fn plain_closeness(focus: Point, region: Region, radius: Side) -> Level {
  across = distance_outside(focus.x, region.left, region.right) / F64(radius)
  down = distance_outside(focus.y, region.top, region.bottom) / F64(radius)
  level_of(1.0 / (1.0 + across * across + down * down))
}

fn closeness_at(x: Int, y: Int) -> Level { plain_closeness(Point { x, y }, tile, 50) }

test closeness_at {
  100, 100                         => 65_536
  131, 131                         => 65_536
  50, 110                          => 32_768
  110, 181                         => 32_768
  70, 60                           => 32_768
  281, 110                         => 6553
  Int.min_value(), Int.max_value() => 0
}

type Small = Int where 1 <= it <= 30

test "each tile's closeness is the plain one" (sizes: [Small; 4], focus: Point?) {
  options = Options {
    width: sizes[0],
    height: sizes[1],
    tile_size: sizes[2],
    focus_radius: sizes[3],
  }

  scorer = Scorer(options, focus)
  for row in 0..scorer.rows() {
    for column in 0..scorer.columns() {
      region = options.grid().region_of(row * scorer.columns() + column)
      plain = focus.map(point => plain_closeness(point, region, options.focus_radius))
      expect scorer.closeness(column, row) == (plain else 0)
    }
  }
}

test level_of {
  0.0            => 0
  0.25           => 16_384
  7.0            => 65_536
  F64.infinity() => 65_536
  0.0 / 0.0      => 65_536
}

test "a weight counts rounds of all the tiles" {
  options = Options { width: 1, height: 1, noise_weight: 8, focus_weight: 3 }
  expect head_start(options, 10, full / 4, 0) == 20
  expect head_start(options, 10, 0, full) == 30
  expect head_start(options, 10, full / 4, full) == 50
}

test "the largest weights leave room for 2^30 tiles, and the default ones for 2^40" {
  heaviest = Options { width: 1, height: 1, noise_weight: 65_535, focus_weight: 65_535 }
  expect can_score(heaviest, 1 << 30) and head_start(heaviest, 1 << 30, full, full) == 131_070 << 30
  expect not can_score(heaviest, 1 << 31)
  expect can_score(Options { width: 1, height: 1 }, 1 << 40)
}
