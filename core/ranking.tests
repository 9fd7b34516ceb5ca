// With few values, ranks often tie.
type Few = Int where -2 <= it <= 2
type Pair = (Few, Few)
type Pairs = List<Pair> where it.size >= 1

fn rank_of(pair: Pair) -> Rank { Rank { tier: pair.0, score: pair.1 } }

test "a higher tier beats any score" {
  ranking = Ranking.new([
    Rank { tier: 1, score: Int.max_value() },
    Rank { tier: 2, score: Int.min_value() },
    Rank { tier: 1, score: 0 },
  ])

  expect ranking.top_tile() == 1
}

test "the top is what a sort puts last" (start: Pairs, edits: List<(u8, Pair)>) {
  var plain: List<Pair> = start, ranking = Ranking.new(start.map(rank_of))
  expect plain[ranking.top_tile()] == plain.sorted().last()
  for (pick, pair) in edits {
    tile = Int(pick) % plain.size
    plain[tile] = pair
    ranking.set(tile, rank_of(pair))
    expect plain[ranking.top_tile()] == plain.sorted().last()
    expect ranking.top_rank() == rank_of(plain[ranking.top_tile()])
  }
}
