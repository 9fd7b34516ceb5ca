// Holds each tile's latest version, for its next refinement and for the display. It drops none,
// since freeing one could keep the lock for long.

pub type Shelf<Version: Owned + Copy> {
  slots: List<Slot<Version>>,

  // The versions that the display hasn't taken, and how many it has.
  untaken: List<Version> = [],
  taken: Size = 0,

  // The tile of each untaken version, and the last version that was published for each tile.
  pub readonly offered: ProofOnly<List<Size>> = proof_only([]),
  pub readonly latest: ProofOnly<List<Version?>>,
}
  claim @offered.size == @untaken.size and @latest.size == @slots.size
  claim every at, tile in @offered {
    tile < @slots.size
      and @slots[tile].number == @taken + at + 1
      and @latest[tile] is some(version)
      and identical(@untaken[at], version)
  }

  claim every tile, slot in @slots {
    slot.number <= @taken or @offered.get(slot.number - @taken - 1) == tile
  }

  claim every tile, slot in @slots {
    if slot.is_base_latest {
      slot.base is not none and identical(slot.base, @latest[tile])
    }
  }

  // Only publishing alters a tile's latest version.
  claim every method except [publish] { identical(@latest, old @latest) }

type Slot<Version: Owned + Copy> {
  // The version that the tile's next refinement adds to. It stays here while that's out, in case it
  // never comes back. After a change it's outdated, but isn't freed until there's a new one.
  // Freeing it after the coarse pass would double the time to respond.
  base: Version? = none,
  is_base_latest: Bool = false,

  // The tile's last version is `untaken[number - taken - 1]`, unless the display has taken it.
  number: Size = 0,
}

pub spec fn Shelf.base_of(self, tile: Int) -> Version? {
  if 0 <= tile < @slots.size { @slots[tile].base } else { none }
}

pub spec fn Shelf.is_base_latest(self, tile: Int) -> Bool {
  0 <= tile < @slots.size and @slots[tile].is_base_latest
}

spec fn Shelf.keeps_bases(self, before: Shelf<Version>) -> Bool {
  every tile: Size {
    identical(@base_of(tile), before.base_of(tile))
      and @is_base_latest(tile) == before.is_base_latest(tile)
  }
}

pub fn Shelf.new(tile_count: Size) -> Shelf<Version> {
  claim result.latest.size == tile_count and result.offered.size == 0
  claim every tile, latest in result.latest { latest is none and not result.is_base_latest(tile) }

  slots = List.filled(tile_count, Slot<Version> {})
  Shelf { slots, latest: proof_only(slots.map(slot => slot.base)) }
}

// Offers a version to the display. If that hadn't taken the tile's last one, they change places.
// `is_base` says whether a refinement may add to it. If so, the old base goes to `replaced`.
pub inline fn Shelf.publish(
  edit self,
  tile: Size,
  edit version: Version,
  is_base: Bool,
  edit replaced: List<Version>,
) {
  require tile < @slots.size

  claim identical(@latest, (old @latest).with_item_at(tile, old version))
  claim @offered == if (old @offered).has(tile) { old @offered } else { old @offered + [tile] }
  claim identical(@base_of(tile), if is_base { old version } else { (old self).base_of(tile) })
  claim every other: Size {
    other == tile or identical(@base_of(other), (old self).base_of(other))
  }

  claim every other: Size {
    @is_base_latest(other) == if other == tile { is_base } else { (old self).is_base_latest(other) }
  }

  @latest = proof_only(@latest.with_item_at(tile, version))
  edit slot = @slots[tile]
  if is_base {
    if slot.base.take() is some(outdated) { replaced.push(outdated) }
    slot.base = version
  }

  slot.is_base_latest = is_base
  if slot.number > @taken {
    swap(edit version, edit @untaken[slot.number - @taken - 1])
  } else {
    @untaken.push(version)
    slot.number = @taken + @untaken.size
    @offered = proof_only(@offered + [tile])
  }
}

// Offers each base again, unless it's on offer already. One that a later version has followed is
// left out, since the display would go back in time.
pub fn Shelf.offer_again(edit self) {
  claim (old @offered).is_prefix_of(@offered) and @keeps_bases(old self)
  claim every tile: Size {
    @offered.has(tile) == ((old @offered).has(tile) or @is_base_latest(tile))
  }

  for tile, edit slot in @slots {
    if slot.is_base_latest and slot.number <= @taken and slot.base is some(version) {
      @untaken.push(version)
      slot.number = @taken + @untaken.size
      @offered = proof_only(@offered + [tile])
    }
  }
}

// Returns the latest version of each tile that was offered since the last call, once.
pub fn Shelf.take_offered(edit self) -> List<Version> {
  claim (old @offered).all_distinct(tile => tile) and @offered.size == 0
  claim result.size == (old @offered).size
  claim every at, tile in old @offered {
    @latest[tile] is some(version) and identical(result[at], version)
  }

  claim @keeps_bases(old self)

  @taken += @untaken.size
  @offered = proof_only([])
  replace(edit @untaken, [])
}

pub inline fn Shelf.base(self, tile: Size) -> Version? { @slots[tile].base }

// These start to fetch what publishing needs from memory. The second has to read the slot.
pub inline fn Shelf.prefetch_slot(self, tile: Size) { @slots.prefetch(tile) }

pub inline fn Shelf.prefetch_offer(self, tile: Size) {
  @untaken.prefetch(@slots[tile].number - @taken - 1)
}
