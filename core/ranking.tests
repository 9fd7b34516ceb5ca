// With few values, ranks often tie.
type Few = Int where -6 <= it <= 6
type Ranks = List<Few> where it.size >= 1

test "a ranking's top item is what a search finds" (start: Ranks, edits: List<(u8, Few)>) {
  var plain = start.map(rank => Int(rank)), ranking = Ranking.new(plain)
  expect plain[ranking.top_item()] == plain.max()
  for (pick, rank) in edits {
    item = Int(pick) % plain.size
    plain[item] = rank
    ranking.set(item, rank)
    expect plain[ranking.top_item()] == plain.max()
    expect ranking.rank_of(ranking.top_item()) == plain.max()
  }
}
