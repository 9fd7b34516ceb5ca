const tile = Region { left: 100, top: 100, right: 132, bottom: 132 }

fn closeness_at(x: Int, y: Int) -> Level { closeness(Point { x, y }, tile, 50) }

test closeness_at {
  100, 100                         => 65_536
  131, 131                         => 65_536
  50, 110                          => 32_768
  110, 181                         => 32_768
  70, 60                           => 32_768
  281, 110                         => 6553
  Int.min_value(), Int.max_value() => 0
}

test level_of {
  0.0            => 0
  0.25           => 16_384
  7.0            => 65_536
  F64.infinity() => 65_536
  0.0 / 0.0      => 65_536
}

test "a weight counts rounds of all the tiles" {
  options = Options { width: 1, height: 1, noise_weight: 8, focus_weight: 3 }
  expect head_start(options, 10, full / 4, 0) == 20
  expect head_start(options, 10, 0, full) == 30
  expect head_start(options, 10, full / 4, full) == 50
}
