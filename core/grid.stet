// Divides a picture into square tiles, which are numbered in reading order.

// A length in pixels. Samplers work in F32, which can't tell pixels apart beyond this limit.
pub type Side = Int where 1 <= it <= 1 << 24

// A pixel's position, from the picture's top left corner. It may be outside the picture.
pub data Point { x: Int, y: Int }

// The pixels in the columns left..right and the rows top..bottom, so those at `right` and `bottom`
// are outside it. It may reach outside the picture, and it's empty if either range is.
pub data Region { left: Int, top: Int, right: Int, bottom: Int }

pub fn Region.has(self, x: Int, y: Int) -> Bool { @left <= x < @right and @top <= y < @bottom }

pub data Grid { width: Side, height: Side, tile_size: Side }

fn Grid.columns(self) -> Side { @width.ceil_div(@tile_size) }

pub fn Grid.tile_count(self) -> Size { @columns() * @height.ceil_div(@tile_size) }

// Returns a tile's pixels. Tiles are cut short at the picture's right and bottom edges.
pub fn Grid.region_of(self, tile: Size) -> Region {
  require tile < @tile_count()

  left = tile % @columns() * @tile_size
  top = tile / @columns() * @tile_size
  Region {
    left,
    top,
    right: min(left + @tile_size, @width),
    bottom: min(top + @tile_size, @height),
  }
}

// Returns the tiles that have a pixel in the region.
pub fn Grid.tiles_in(self, region: Region) -> List<Size> {
  left = max(region.left, 0)
  top = max(region.top, 0)
  right = min(region.right, @width)
  bottom = min(region.bottom, @height)
  if left >= right or top >= bottom { return [] }

  var tiles = List<Size>()
  for row in top / @tile_size..bottom.ceil_div(@tile_size) {
    for column in left / @tile_size..right.ceil_div(@tile_size) {
      tiles.push(row * @columns() + column)
    }
  }

  tiles
}
