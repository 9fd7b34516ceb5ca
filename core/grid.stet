// Divides a picture into square tiles, which are numbered in reading order.

// A length in pixels. Samplers work in F32, which can't tell pixels apart beyond this limit.
pub type Side = Int where 1 <= it <= 1 << 24

// A pixel's position, from the picture's top left corner. It may be outside the picture.
pub data Point { x: Int, y: Int }

// The pixels in the columns left..right and the rows top..bottom, so those at `right` and `bottom`
// are outside it. It may reach outside the picture, and it's empty if either range is.
pub data Region { left: Int, top: Int, right: Int, bottom: Int }

pub fn Region.has(self, x: Int, y: Int) -> Bool { @left <= x < @right and @top <= y < @bottom }

// Whether some pixel is in both.
pub spec fn Region.overlaps(self, other: Region) -> Bool {
  max(@left, other.left) < min(@right, other.right)
    and max(@top, other.top) < min(@bottom, other.bottom)
}

pub data Grid { width: Side, height: Side, tile_size: Side }

fn Grid.columns(self) -> Side { @width.ceil_div(@tile_size) }

pub fn Grid.tile_count(self) -> Size { @columns() * @height.ceil_div(@tile_size) }

// Returns a tile's pixels. Tiles are cut short at the picture's right and bottom edges.
pub fn Grid.region_of(self, tile: Size) -> Region {
  require tile < @tile_count()

  left = tile % @columns() * @tile_size
  top = tile / @columns() * @tile_size
  Region {
    left,
    top,
    right: min(left + @tile_size, @width),
    bottom: min(top + @tile_size, @height),
  }
}

// Returns the tiles that have a pixel in the region.
pub fn Grid.tiles_in(self, region: Region) -> List<Size> {
  claim every tile in result { tile < @tile_count() }
  claim every tile in 0..@tile_count() { result.has(tile) == @region_of(tile).overlaps(region) }

  left = max(region.left, 0)
  top = max(region.top, 0)
  right = min(region.right, @width)
  bottom = min(region.bottom, @height)
  if left >= right or top >= bottom { return [] }

  columns = @columns()
  (first_row, end_row) = (top / @tile_size, bottom.ceil_div(@tile_size))
  (first_column, end_column) = (left / @tile_size, right.ceil_div(@tile_size))
  var tiles = List<Size>()
  for row in first_row..end_row {
    invariant every tile in 0..@tile_count() {
      tiles.has(tile)
        == (first_row <= tile / columns < row and first_column <= tile % columns < end_column)
    }

    for column in first_column..end_column {
      invariant every tile in 0..@tile_count() {
        tiles.has(tile)
          == ((first_row <= tile / columns < row and first_column <= tile % columns < end_column)
            or (tile / columns == row and first_column <= tile % columns < column))
      }

      tiles.push(row * columns + column)
    }
  }

  prove every tile in 0..@tile_count() { tiles.has(tile) == @region_of(tile).overlaps(region) } by {
    spans_overlap(tile % columns, @tile_size, left, right)
    spans_overlap(tile / columns, @tile_size, top, bottom)
  }

  tiles
}

// Along one axis, says which tiles have a pixel in start..end.
proof fn spans_overlap(at: Size, tile_size: Side, start: Size, end: Side) {
  claim (start / tile_size <= at) == (start < at * tile_size + tile_size)
  claim (at < end.ceil_div(tile_size)) == (at * tile_size < end)
}
