type Small = Int where 1 <= it <= 12
type Edge = Int where -3 <= it <= 15

fn pixels_of(grid: Grid) -> List<Point> {
  List.filled_by(grid.width * grid.height, at => Point { x: at % grid.width, y: at / grid.width })
}

fn tiles_with(grid: Grid, pixel: Point) -> List<Size> {
  tiles = List<Size>.filled_by(grid.tile_count(), tile => tile)
  tiles.filter(tile => grid.region_of(tile).has(pixel.x, pixel.y))
}

fn Grid.numbers_in(self, region: Region) -> List<Size> {
  Region { left, top, right, bottom } = @tiles_in(region)
  var numbers = List<Size>()
  for row in top..bottom {
    for column in left..right { numbers.push(row * @columns() + column) }
  }

  numbers
}

test "the last tiles are cut short at the picture's edges" {
  grid = Grid { width: 70, height: 40, tile_size: 32 }
  expect grid.tile_count() == 6
  expect grid.region_of(1) == Region { left: 32, top: 0, right: 64, bottom: 32 }
  expect grid.region_of(5) == Region { left: 64, top: 32, right: 70, bottom: 40 }
}

test "each pixel is in exactly one tile" (width: Small, height: Small, tile_size: Small) {
  grid = Grid { width, height, tile_size }
  for pixel in pixels_of(grid) { expect tiles_with(grid, pixel).size == 1 }
}

test "a region's tiles are those of its pixels" (sizes: [Small; 3], edges: [Edge; 4]) {
  grid = Grid { width: sizes[0], height: sizes[1], tile_size: sizes[2] }
  region = Region { left: edges[0], top: edges[1], right: edges[2], bottom: edges[3] }
  inside = pixels_of(grid).filter(pixel => region.has(pixel.x, pixel.y))
  var expected = inside.flat_map(pixel => tiles_with(grid, pixel)).sorted()
  expected.dedup()
  expect grid.numbers_in(region) == expected
}

test "a region may be as large as an Int allows, or inside out" {
  grid = Grid { width: 64, height: 64, tile_size: 32 }
  (low, high) = (Int.min_value(), Int.max_value())
  expect grid.numbers_in(Region { left: low, top: low, right: high, bottom: high }) == [0, 1, 2, 3]
  expect grid.numbers_in(Region { left: high, top: high, right: low, bottom: low }).is_empty()
}

test "a region that ends at a tile's edge leaves the next tile alone" {
  grid = Grid { width: 96, height: 96, tile_size: 32 }
  expect grid.numbers_in(Region { left: 32, top: 32, right: 64, bottom: 64 }) == [4]
  expect grid.numbers_in(Region { left: 31, top: 32, right: 65, bottom: 33 }) == [3, 4, 5]
}
