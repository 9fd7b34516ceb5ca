// With few values, ranks often tie.
type Few = Int where -6 <= it <= 6
type Ranks = List<Few> where it.size >= 1

test "the top is what a search finds" (start: Ranks, edits: List<(u8, Few)>) {
  var plain = start.map(rank => Int(rank)), ranking = Ranking.new(plain)
  expect plain[ranking.top_tile()] == plain.max()
  for (pick, rank) in edits {
    tile = Int(pick) % plain.size
    plain[tile] = rank
    ranking.set(tile, rank)
    expect plain[ranking.top_tile()] == plain.max() and ranking.top_rank() == plain.max()
  }
}
