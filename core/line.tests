// With few values, ranks often tie.
type Few = Int where -6 <= it <= 6
type Step = push(Few) | pop | negate_ranks

test "the tile that leaves has the highest rank that a search finds" (steps: List<Step>) {
  var line = Line(), ranks = Map<Size, Int>()
  for tile, step in steps {
    match step {
      :push(rank) => {
        line.push(tile, rank)
        ranks[tile] = rank
      }
      :pop => if not line.is_empty() {
        highest = ranks.values().max()
        expect ranks.swap_remove(line.pop()) == highest
      }
      :negate_ranks => {
        for _, edit rank in ranks { rank = -rank }
        line.rerank(waiting => ranks.get(waiting) else panic("it has left"))
      }
    }

    expect line.is_empty() == ranks.is_empty()
  }
}

test "a line that never empties stays short" {
  var line = Line()
  line.push(0, 0)
  for tile in 1..1000 {
    line.push(tile, -tile)
    expect line.pop() == tile - 1 and line.entries.size < 8
  }
}
