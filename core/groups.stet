// Finds the tile with the highest rank, of those that are waiting for a refinement.
//
// Moving the focus alters every tile's rank, so ranks aren't kept. There's only a bound for each
// group of neighbors in a row, and a group's tiles are ranked when its bound is the highest.
import ./ranking { Ranking }
import ./score { Scorer, Wait }

const group_size = 16

// A rank is the difference of two Sizes, so none is as low as this.
const no_rank = -(1 << 60)

pub type Groups {
  columns: Size,
  groups_across: Size,

  // No waiting tile's rank is above its group's bound, and nor is its rank without the focus above
  // the other. Both may be too high, and are put right when that matters.
  bounds: Ranking,
  unfocused_bounds: List<Int>,

  // While this is true, `bounds` has yet to be worked out for the present focus.
  has_focus_moved: Bool = false,
}

pub spec fn Groups.has_shape(self, columns: Int, rows: Int) -> Bool {
  @columns == columns
    and @groups_across == columns.ceil_div(group_size)
    and @bounds.size == @groups_across * rows
    and @unfocused_bounds.size == @bounds.size
}

// Whether a waiting tile's ranks are within its group's bounds.
pub spec fn Groups.covers(self, scorer: Scorer, tile: Size, wait: Wait) -> Bool {
  group = tile / @columns * @groups_across + tile % @columns / group_size
  scorer.unfocused_rank(wait) <= @unfocused_bounds[group]
    and (@has_focus_moved or scorer.rank_of(wait, tile) <= @bounds.rank_of(group))
}

pub fn Groups.new(columns: Size, rows: Size) -> Groups {
  groups_across = columns.ceil_div(group_size)
  unfocused_bounds = List.filled(groups_across * rows, no_rank)
  Groups { columns, groups_across, bounds: Ranking(unfocused_bounds), unfocused_bounds }
}

pub fn Groups.note_new_focus(edit self) { @has_focus_moved = true }

// Notes that a tile has begun to wait.
pub inline fn Groups.add(edit self, scorer: Scorer, tile: Size, wait: Wait) {
  (column, row) = (tile % @columns, tile / @columns)
  group = row * @groups_across + column / group_size
  unfocused = scorer.unfocused_rank(wait)
  if unfocused > @unfocused_bounds[group] { @unfocused_bounds[group] = unfocused }
  if @has_focus_moved { return }

  rank = scorer.rank(wait, column, row)
  if rank > @bounds.rank_of(group) { @bounds.set(group, rank) }
}

// Notes that no tile is waiting in some columns of a row. This only saves looking at them later.
pub fn Groups.note_empty(edit self, row: Size, left: Size, right: Size) {
  for at in left.ceil_div(group_size)..right / group_size {
    @unfocused_bounds[row * @groups_across + at] = no_rank
  }
}

// Returns a tile that has the highest rank, and takes it to be no longer waiting. `wait_of` returns
// none for the tiles that aren't waiting, and at least one has to be.
pub fn Groups.pop(edit self, scorer: Scorer, wait_of: fn(Size) -> Wait?) -> Size {
  if @has_focus_moved { @bound_for_focus(scorer) }

  // allow(may-not-terminate): each turn makes one group's bound exact, and an exact one returns.
  loop {
    group = @bounds.top_item()
    bound = @bounds.rank_of(group)
    if bound == no_rank { panic("no tile is waiting") }

    (row, left) = (group / @groups_across, group % @groups_across * group_size)
    var best = no_rank, best_tile: Size = 0, second = no_rank, unfocused = no_rank
    for column in left..min(left + group_size, @columns) {
      tile = row * @columns + column
      wait = wait_of(tile) else continue
      rank = scorer.rank(wait, column, row)
      unfocused = max(unfocused, scorer.unfocused_rank(wait))
      second = max(second, min(best, rank))
      if rank > best { (best, best_tile) = (rank, tile) }
    }

    // If the bound was too high, another group may have a better tile.
    @unfocused_bounds[group] = unfocused
    @bounds.set(group, if best == bound { second } else { best })
    if best == bound { return best_tile }
  }
}

// Bounds each group by its best tile, as if that were also its closest to the focus.
fn Groups.bound_for_focus(edit self, scorer: Scorer) {
  nearest = List.filled_by(@groups_across, at => {
    scorer.nearest_column(at * group_size, min(at * group_size + group_size, @columns))
  })

  var bounds = copy @unfocused_bounds
  for row in 0..bounds.size / @groups_across {
    for at, edit bound in bounds.chunk(row, @groups_across) {
      if bound != no_rank { bound += scorer.most_from_focus(nearest[at], row) }
    }
  }

  @bounds = Ranking(bounds)
  @has_focus_moved = false
}
