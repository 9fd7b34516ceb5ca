// Keeps a rank for each of a fixed number of tiles, and finds the highest.
//
// It's a tournament in one list. Tile t's rank is at nodes[size + t], each node n before those
// holds the higher of nodes[2n] and nodes[2n + 1], and so nodes[1] holds the highest of all. Unlike
// a heap, it can change any tile's rank in log(size) steps without leaving stale entries behind.

pub type Ranking { pub readonly size: Size, nodes: List<Int> }
  where size >= 1 and nodes.size == 2 * size

pub fn Ranking.new(ranks: [Int]) -> Ranking {
  require ranks.size >= 1

  var nodes = List.filled(ranks.size, 0)
  nodes.extend(ranks)
  for node in reverse 1..ranks.size { nodes[node] = max(nodes[2 * node], nodes[2 * node + 1]) }
  Ranking { size: ranks.size, nodes }
}

pub fn Ranking.set(edit self, tile: Size, rank: Int) {
  require tile < @size

  var node = @size + tile
  @nodes[node] = rank
  while node > 1 {
    node /= 2
    winner = max(@nodes[2 * node], @nodes[2 * node + 1])

    // The nodes above are right already, and other cores can keep them in their caches.
    if @nodes[node] == winner { return }
    @nodes[node] = winner
  }
}

pub fn Ranking.top_rank(self) -> Int { @nodes[1] }

// Returns a tile that has the top rank.
pub fn Ranking.top_tile(self) -> Size {
  var node = 1
  while node < @size {
    node = 2 * node + Int(@nodes[2 * node + 1] > @nodes[2 * node])
  }

  node - @size
}
