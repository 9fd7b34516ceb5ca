// Divides a picture into square tiles, which are numbered in reading order.

// A length in pixels. Samplers work in F32, which can't tell pixels apart beyond this limit.
pub type Side = Int where 1 <= it <= 1 << 24

// A pixel's position, from the picture's top left corner. It may be outside the picture.
pub data Point { x: Int, y: Int }

// The pixels in the columns left..right and the rows top..bottom, so those at `right` and `bottom`
// are outside it. It may reach outside the picture, and it's empty if either range is.
pub data Region { left: Int, top: Int, right: Int, bottom: Int }

pub fn Region.has(self, x: Int, y: Int) -> Bool { @left <= x < @right and @top <= y < @bottom }

// Whether some pixel is in both.
pub spec fn Region.overlaps(self, other: Region) -> Bool {
  max(@left, other.left) < min(@right, other.right)
    and max(@top, other.top) < min(@bottom, other.bottom)
}

pub data Grid { width: Side, height: Side, tile_size: Side }

pub fn Grid.columns(self) -> Side { @width.ceil_div(@tile_size) }

pub fn Grid.tile_count(self) -> Size { @columns() * @height.ceil_div(@tile_size) }

// Returns a tile's pixels. Tiles are cut short at the picture's right and bottom edges.
pub fn Grid.region_of(self, tile: Size) -> Region {
  require tile < @tile_count()

  left = tile % @columns() * @tile_size
  top = tile / @columns() * @tile_size
  Region {
    left,
    top,
    right: min(left + @tile_size, @width),
    bottom: min(top + @tile_size, @height),
  }
}

pub spec fn Grid.is_region_of(self, tile: Int, region: Region) -> Bool {
  opaque
  0 <= tile < @tile_count() and region == @region_of(tile)
}

// Returns the columns and rows of the tiles that have a pixel in the region.
pub fn Grid.tiles_in(self, region: Region) -> Region {
  claim 0 <= result.left <= result.right <= @columns()
  claim 0 <= result.top <= result.bottom <= @height.ceil_div(@tile_size)
  claim every tile in 0..@tile_count() {
    result.has(tile % @columns(), tile / @columns()) == @region_of(tile).overlaps(region)
  }

  left = max(region.left, 0)
  top = max(region.top, 0)
  right = min(region.right, @width)
  bottom = min(region.bottom, @height)
  if left >= right or top >= bottom { return Region { left: 0, top: 0, right: 0, bottom: 0 } }

  tiles = Region {
    left: left / @tile_size,
    top: top / @tile_size,
    right: right.ceil_div(@tile_size),
    bottom: bottom.ceil_div(@tile_size),
  }

  columns = @columns()
  prove every tile in 0..@tile_count() {
    tiles.has(tile % columns, tile / columns) == @region_of(tile).overlaps(region)
  } by {
    spans_overlap(tile % columns, @tile_size, left, right)
    spans_overlap(tile / columns, @tile_size, top, bottom)
  }

  tiles
}

// Along one axis, says which tiles have a pixel in start..end.
proof fn spans_overlap(at: Size, tile_size: Side, start: Size, end: Side) {
  claim (start / tile_size <= at) == (start < at * tile_size + tile_size)
  claim (at < end.ceil_div(tile_size)) == (at * tile_size < end)
}
