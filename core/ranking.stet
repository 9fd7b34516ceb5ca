// Keeps a rank for each of a fixed number of items, and finds the highest.
//
// It's a tournament in one list. Item i's rank is at nodes[size + i], each node n before those
// holds the higher of nodes[2n] and nodes[2n + 1], and so nodes[1] holds the highest of all. Unlike
// a heap, it can change any item's rank in log(size) steps without leaving stale entries behind.

pub type Ranking { pub readonly size: Size, nodes: List<Int> }
  where size >= 1 and nodes.size == 2 * size
  claim every node in 1..@size { is_decided(@nodes, node) }

spec fn is_decided(nodes: [Int], node: Int) -> Bool {
  nodes[node] == max(nodes[2 * node], nodes[2 * node + 1])
}

pub fn Ranking.rank_of(self, item: Int) -> Int {
  require 0 <= item < @size

  claim never panics

  @nodes[@size + item]
}

pub spec fn Ranking.ranks(self) -> [Int] { @nodes[@size..] }

pub fn Ranking.new(ranks: [Int]) -> Ranking {
  require ranks.size >= 1

  claim result.size == ranks.size
  claim every item, rank in ranks { result.rank_of(item) == rank }

  var nodes = List.filled(ranks.size, 0)
  nodes.extend(ranks)
  for node in reverse 1..ranks.size { nodes[node] = max(nodes[2 * node], nodes[2 * node + 1]) }

  Ranking { size: ranks.size, nodes }
}

pub fn Ranking.set(edit self, item: Size, rank: Int) {
  require item < @size

  claim @size == old @size and @ranks() == (old self).ranks().with_item_at(item, rank)
  claim every other in 0..@size {
    @rank_of(other) == if other == item { rank } else { (old self).rank_of(other) }
  }

  var node = @size + item
  @nodes[node] = rank
  while node > 1 {
    // Only the parent of the node that just changed can be out of date.
    invariant every other in 1..@size { other == node / 2 or is_decided(@nodes, other) }

    node /= 2
    winner = max(@nodes[2 * node], @nodes[2 * node + 1])

    // The nodes above are right already, and other cores can keep them in their caches.
    if @nodes[node] == winner { return }
    @nodes[node] = winner
  }
}

// Returns an item that has the top rank.
pub fn Ranking.top_item(self) -> Size {
  claim result < @size and @rank_of(result) == @nodes[1]
  claim every item in 0..@size { @rank_of(item) <= @rank_of(result) }

  prove every item in 0..@size { @rank_of(item) <= @nodes[1] } by {
    root_is_highest(self, @size + item)
  }

  // Other cores keep changing the nodes, so waiting for each in turn would take most of the time.
  for line in 0..8 { @nodes.prefetch(8 * line) }

  var node = 1
  while node < @size {
    // Each step goes to the child that won. A project that imports this doesn't find that by
    // itself.
    invariant 1 <= node < 2 * @size and @nodes[node] == @nodes[1]

    @nodes.prefetch(8 * node)
    @nodes.prefetch(8 * node + 7)
    node = 2 * node + Int(@nodes[2 * node + 1] > @nodes[2 * node])
  }

  node - @size
}

proof fn root_is_highest(ranking: Ranking, node: Int) {
  require 1 <= node < 2 * ranking.size

  claim ranking.nodes[node] <= ranking.nodes[1]

  if node > 1 { root_is_highest(ranking, node / 2) }
}
