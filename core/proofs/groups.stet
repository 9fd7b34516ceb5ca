// Lemmas about how tiles are grouped.
part of groups

// Returns what `bound_for_focus` makes of a group's unfocused bound.
spec fn raised(scorer: Scorer, nearest: [Size], group: Int, bound: Int) -> Int {
  opaque

  claim result >= bound

  if bound == no_rank or nearest.size == 0 or group < 0 { return bound }
  tile = group / nearest.size * scorer.columns() + nearest[group % nearest.size]
  bound + scorer.exact_most_from_focus(tile)
}

// A raised bound allows for each of its group's tiles.
proof fn bound_covers(scorer: Scorer, nearest: [Size], tile: Int, wait: Wait, bound: Int) {
  require 0 <= tile < scorer.tile_count, nearest.size == scorer.columns().ceil_div(group_size)
  require every column in 0..scorer.columns() {
    scorer.is_as_near(nearest[column / group_size], column)
  }

  require scorer.exact_unfocused_rank(wait) <= bound

  claim scorer.exact_rank(wait, tile)
    <= raised(scorer, nearest, group_of(scorer.columns(), tile), bound)

  (column, row) = (tile % scorer.columns(), tile / scorer.columns())
  score.focus_adds_at_most(scorer, wait, column, nearest[column / group_size], row)
}

// Says which tiles are in the group that's `at` in its row.
proof fn group_is_a_run(columns: Int, row: Int, at: Int) {
  require columns >= 1, row >= 0, 0 <= at < columns.ceil_div(group_size)

  claim every tile: Size {
    (group_of(columns, tile) == row * columns.ceil_div(group_size) + at)
      == (at * group_size <= tile - row * columns < min(at * group_size + group_size, columns))
  }
}
