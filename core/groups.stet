// Finds the tile with the highest rank, of those that are waiting for a refinement.
//
// Moving the focus alters every tile's rank, so ranks aren't kept. There's only a bound for each
// group of neighbors in a row, and a group's tiles are ranked when its bound is the highest.
part proofs/groups

import ./ranking { Ranking }
import ./score { Scorer, Wait }

const group_size = 16

// No rank is as low as this.
const no_rank = -(1 << 60)

pub type Groups {
  columns: Size,
  groups_across: Size,

  // No waiting tile's rank is above its group's bound, and nor is its rank without the focus above
  // the other. Both may be too high, and are put right when that matters.
  bounds: Ranking,
  unfocused_bounds: List<Int>,

  // While this is true, `bounds` has yet to be worked out for the present focus.
  has_focus_moved: Bool = false,
}
  claim @columns >= 1 and @groups_across == @columns.ceil_div(group_size)
  claim @unfocused_bounds.size == @bounds.size
  claim every bound in @unfocused_bounds { no_rank <= bound <= 1 << 56 }
  claim every method {
    @columns == old @columns and @bounds.size == old @bounds.size
  }

pub spec fn Groups.has_shape(self, columns: Int, rows: Int) -> Bool {
  @columns == columns and @bounds.size == @groups_across * rows
}

spec fn group_of(columns: Int, tile: Int) -> Int {
  opaque
  if columns < 1 { return 0 }
  tile / columns * columns.ceil_div(group_size) + tile % columns / group_size
}

// Whether a waiting tile's ranks are within its group's bounds.
pub spec fn Groups.covers(self, scorer: Scorer, tile: Int, wait: Wait) -> Bool {
  group = group_of(@columns, tile)
  0 <= group < @bounds.size
    and scorer.exact_unfocused_rank(wait) <= @unfocused_bounds[group]
    and (@has_focus_moved or scorer.exact_rank(wait, tile) <= @bounds.rank_of(group))
}

pub fn Groups.new(columns: Size, rows: Size) -> Groups {
  require columns >= 1, rows >= 1

  claim result.has_shape(columns, rows)

  groups_across = columns.ceil_div(group_size)
  unfocused_bounds = List.filled(groups_across * rows, no_rank)
  Groups { columns, groups_across, bounds: Ranking(unfocused_bounds), unfocused_bounds }
}

pub fn Groups.note_new_focus(edit self) { @has_focus_moved = true }

// Notes that a tile has begun to wait.
pub inline fn Groups.add(edit self, scorer: Scorer, tile: Size, wait: Wait) {
  proved require @has_shape(scorer.columns(), scorer.rows()) and tile < scorer.tile_count

  claim @covers(scorer, tile, wait)
  claim every other: Size {
    every its_wait: Wait {
      if (old self).covers(scorer, other, its_wait) { @covers(scorer, other, its_wait) }
    }
  }

  (column, row) = (tile % @columns, tile / @columns)
  group = row * @groups_across + column / group_size
  prove group == group_of(@columns, tile)
  unfocused = scorer.unfocused_rank(wait)
  if unfocused > @unfocused_bounds[group] { @unfocused_bounds[group] = unfocused }
  if @has_focus_moved { return }

  rank = scorer.rank(wait, column, row)
  if rank > @bounds.rank_of(group) { @bounds.set(group, rank) }
}

// Notes that no tile is waiting in some columns of a row. This only saves looking at them later.
pub fn Groups.note_empty(edit self, row: Size, left: Size, right: Size) {
  proved require left <= right <= @columns

  spec start = row * old @columns

  claim identical(@bounds, old @bounds) and @has_focus_moved == old @has_focus_moved
  claim every tile: Size {
    group = group_of(@columns, tile)
    if 0 <= group < @bounds.size and not (start + left <= tile < start + right) {
      @unfocused_bounds[group] == (old @unfocused_bounds)[group]
    }
  }

  for at in left.ceil_div(group_size)..right / group_size {
    invariant every tile: Size {
      group = group_of(@columns, tile)
      if 0 <= group < @bounds.size and not (start + left <= tile < start + right) {
        @unfocused_bounds[group] == (old @unfocused_bounds)[group]
      }
    }

    proof group_is_a_run(@columns, row, at)
    @unfocused_bounds[row * @groups_across + at] = no_rank
  }
}

// Returns a tile that has the highest rank, and takes it to be no longer waiting. `wait_of` returns
// none for the tiles that aren't waiting.
pub fn Groups.pop<T: Plain>(
  edit self,
  scorer: Scorer,
  tiles: [T],
  wait_of: fn(T) -> Wait?,
) -> Size {
  proved require @has_shape(scorer.columns(), scorer.rows()) and tiles.size == scorer.tile_count
  proved require any state in tiles { wait_of(state) is not none }
  proved require every tile, state in tiles {
    if wait_of(state) is some(wait) { @covers(scorer, tile, wait) }
  }

  claim never panics
  claim terminates
  claim result < tiles.size
    and wait_of(tiles[result]) is some(its_wait)
    and every tile, state in tiles {
      if wait_of(state) is some(wait) {
        scorer.exact_rank(wait, tile) <= scorer.exact_rank(its_wait, result)
      }
    }

  claim every tile, state in tiles {
    if tile != result and wait_of(state) is some(wait) { @covers(scorer, tile, wait) }
  }

  if @has_focus_moved { @bound_for_focus(scorer) }

  loop {
    invariant every tile, state in tiles {
      if wait_of(state) is some(wait) { @covers(scorer, tile, wait) }
    }

    // A turn that doesn't return lowers a bound.
    decreases @bounds.ranks().sum(rank => max(rank - no_rank, 0))

    group = @bounds.top_item()
    bound = @bounds.rank_of(group)
    (row, left) = (group / @groups_across, group % @groups_across * group_size)
    spec start = row * @columns
    proof group_is_a_run(@columns, row, group % @groups_across)
    prove row < scorer.rows() and start + @columns <= tiles.size
    var best = no_rank, best_tile: Size = 0, second = no_rank, unfocused = no_rank
    for column in left..min(left + group_size, @columns) {
      invariant no_rank <= second <= best <= bound and no_rank <= unfocused <= 1 << 56
      invariant best == no_rank
        or (start + left <= best_tile < start + column
          and wait_of(tiles[best_tile]) is some(wait)
          and best == scorer.exact_rank(wait, best_tile))
      invariant every tile in start + left..start + column {
        if wait_of(tiles[tile]) is some(wait) {
          scorer.exact_rank(wait, tile) <= (if tile == best_tile { best } else { second })
            and scorer.exact_unfocused_rank(wait) <= unfocused
        }
      }

      tile = row * @columns + column
      wait = wait_of(tiles[tile]) else continue
      rank = scorer.rank(wait, column, row)
      unfocused = max(unfocused, scorer.unfocused_rank(wait))
      second = max(second, min(best, rank))
      if rank > best { (best, best_tile) = (rank, tile) }
    }

    // If the bound was too high, another group may have a better tile.
    @unfocused_bounds[group] = unfocused
    @bounds.set(group, if best == bound { second } else { best })
    if best == bound { return best_tile }
  }
}

// Bounds each group by its best tile, as if that were also its closest to the focus.
fn Groups.bound_for_focus(edit self, scorer: Scorer) {
  proved require @has_shape(scorer.columns(), scorer.rows())

  claim never panics
  claim terminates
  claim not @has_focus_moved
  claim every tile in 0..scorer.tile_count {
    every wait: Wait {
      if (old self).covers(scorer, tile, wait) { @covers(scorer, tile, wait) }
    }
  }

  nearest = List.filled_by(@groups_across, at => {
    scorer.nearest_column(at * group_size, min(at * group_size + group_size, @columns))
  })

  prove every column in 0..@columns { scorer.is_as_near(nearest[column / group_size], column) }
  prove every column in nearest { column < @columns }

  var bounds = copy @unfocused_bounds
  prove bounds.size / @groups_across == scorer.rows()
  for row in 0..bounds.size / @groups_across {
    invariant bounds.size == @unfocused_bounds.size
    invariant every group, bound in @unfocused_bounds {
      bounds[group]
        == if group < row * @groups_across { raised(scorer, nearest, group, bound) } else { bound }
    }

    for at, edit bound in bounds.chunk(row, @groups_across) {
      if bound != no_rank { bound += scorer.most_from_focus(nearest[at], row) }
    }
  }

  prove every tile in 0..scorer.tile_count {
    every wait: Wait {
      group = group_of(@columns, tile)
      if @covers(scorer, tile, wait) { scorer.exact_rank(wait, tile) <= bounds[group] }
    }
  } by {
    bound_covers(scorer, nearest, tile, wait, @unfocused_bounds[group_of(@columns, tile)])
  }

  @bounds = Ranking(bounds)
  @has_focus_moved = false
}
