// An editor and a display for a picture of stripes. A stripe's shade counts its changes.
import previews { Region, Tile }
import ./stripes { Preview, Stripes, stripe, tall }

pub type Session {
  // The scene of each generation.
  pub readonly scenes: List<Stripes> = [[0, 0, 0]],
  pub readonly shown: Map<Region, Frozen<Tile>> = Map(),
}

pub fn Session.new() -> Session { Session {} }

pub fn Session.scene(self) -> Stripes { @scenes[@scenes.size - 1] }

// Returns the shade that a version should have, by its generation.
pub fn Session.shade_of(self, tile: Tile) -> u8 { @scenes[tile.generation][tile.region.left / 4] }

// Changes a stripe, all the way down the picture.
pub fn Session.change(edit self, at: Size) {
  var shades = @scene()
  shades[at] += 1
  @scenes.push(shades)
  Preview.change(shades, [Region { ..stripe(at), bottom: tall.height }])
}

// Takes the finished tiles, shows them and returns them.
pub fn Session.display(edit self) -> List<Frozen<Tile>> {
  tiles = Preview.take_finished()
  expect Set.of(tiles.map(tile => tile.region)).size == tiles.size
  for tile in tiles {
    // No version comes twice, and a tile loses samples only to a change of its own.
    if @shown.get(tile.region) is some(before) {
      expect (@shade_of(tile.value), tile.samples) > (@shade_of(before.value), before.samples)
    }

    @shown[tile.region] = tile
  }

  tiles
}

// Returns the tiles on display that no change has touched since.
pub fn Session.up_to_date(self) -> List<Frozen<Tile>> {
  @shown.values().filter(tile => @shade_of(tile.value) == @scene()[tile.region.left / 4])
}
