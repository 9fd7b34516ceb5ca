// The tiles that are waiting for a coarse pass, highest rank first.
//
// They arrive by the thousand and leave one by one, so it's quicker to sort them once than to keep
// them in a tree. The sort is put off until one has to leave.
import ./score { Rank }

data Entry { rank: Rank, tile: Size }

// The entries before `first` have left. Those from there to `sorted_end` are in order, and the rest
// have yet to be merged with them.
pub type Line { entries: List<Entry> = [], first: Size = 0, sorted_end: Size = 0 }
  where first <= sorted_end <= entries.size
  claim is_in_order(@entries, @first, @sorted_end)
  claim @waiting().all_distinct(entry => entry.tile)

spec fn is_in_order(entries: [Entry], start: Int, end: Int) -> Bool {
  every later in start..end {
    every earlier in start..later { entries[earlier].rank >= entries[later].rank }
  }
}

spec fn Line.waiting(self) -> [Entry] { @entries[@first..] }

pub fn Line.size(self) -> Size { @entries.size - @first }

// Returns a tile's rank, or none if it isn't in line.
pub spec fn Line.rank_of(self, tile: Int) -> Int? { rank_in(@waiting(), tile) }

spec fn rank_in(entries: [Entry], tile: Int) -> Int? {
  opaque

  claim (result is none) == every entry in entries { entry.tile != tile }
  claim if result is some(rank) {
    any entry in entries { entry.tile == tile and entry.rank == rank }
  }

  at = entries.find_where(entry => entry.tile == tile) else return none
  entries[at].rank
}

pub fn Line.new() -> Line {
  claim result.size() == 0 and every tile: Size { result.rank_of(tile) is none }

  Line {}
}

pub fn Line.is_empty(self) -> Bool { @first == @entries.size }

pub inline fn Line.push(edit self, tile: Size, rank: Rank) {
  proved require @rank_of(tile) is none

  claim @size() == (old self).size() + 1
  claim every other: Size {
    @rank_of(other) == if other == tile { rank } else { (old self).rank_of(other) }
  }

  @entries.push(Entry { rank, tile })
}

// Gives every tile a new rank.
pub fn Line.rerank(edit self, new_rank: fn(Size) -> Rank) {
  claim @size() == (old self).size()
  claim every tile: Size {
    @rank_of(tile) == if (old self).rank_of(tile) is none { none } else { new_rank(tile) }
  }

  for edit entry in @entries[@first..] { entry.rank = new_rank(entry.tile) }
  @sorted_end = @first
}

// Removes a tile that has the highest rank.
pub inline fn Line.pop(edit self) -> Size {
  require not @is_empty()

  claim (old self).rank_of(result) is some(highest) and every tile: Size {
    if (old self).rank_of(tile) is some(rank) { rank <= highest }
  }

  claim @size() == (old self).size() - 1
  claim every tile: Size {
    @rank_of(tile) == if tile == result { none } else { (old self).rank_of(tile) }
  }

  if @sorted_end < @entries.size { @sort() }
  tile = @entries[@first].tile
  @first += 1
  if @first == @entries.size {
    (@first, @sorted_end) = (0, 0)
    @entries.clear()
  }

  tile
}

// Returns the tile that has `ahead` others before it, unless some have joined since the last `pop`.
pub inline fn Line.peek(self, ahead: Size) -> Size? { @entries.get(@first + ahead)?.tile }

fn Line.sort(edit self) {
  claim @size() == (old self).size() and @sorted_end == @entries.size
  claim every tile: Size { @rank_of(tile) == (old self).rank_of(tile) }

  // A line that never empties would otherwise grow without end.
  if @first > @entries.size / 2 {
    gone = @first
    (@first, @sorted_end) = (0, @sorted_end - gone)
    @entries.remove_range(0, gone)
  }

  spec unsorted = @entries[@first..]
  prove unsorted == (old self).waiting()
  @entries[@sorted_end..].sort_by_int(entry => -entry.rank)
  spec unmerged = @entries[@first..]
  prove is_permutation(unmerged, unsorted)
  proof keeps_ranks(unmerged, unsorted)
  if @first < @sorted_end { merge(edit @entries[@first..], @sorted_end - @first) }
  proof keeps_ranks(@waiting(), unmerged)
  @sorted_end = @entries.size
}

// Reordering the entries changes no tile's rank.
proof fn keeps_ranks(after: [Entry], before: [Entry]) {
  require is_permutation(after, before), before.all_distinct(entry => entry.tile)

  claim after.all_distinct(entry => entry.tile)
  claim every tile: Size { rank_in(after, tile) == rank_in(before, tile) }
}

// Merges two sorted parts. It works from the back, since newcomers mostly belong near there.
fn merge(edit entries: [Entry], middle: Size) {
  proved require middle <= entries.size
  proved require is_in_order(entries, 0, middle) and is_in_order(entries, middle, entries.size)

  claim is_in_order(entries, 0, entries.size) and is_permutation(entries, old entries)

  newcomers = copy entries[middle..]
  var unmoved = middle
  for at, newcomer in reverse newcomers {
    invariant is_merging(entries, old entries, middle, unmoved, at)
    invariant is_permutation(
      entries[..unmoved] + newcomers[..at] + entries[unmoved + at..],
      old entries,
    )

    while unmoved > 0 and entries[unmoved - 1].rank < newcomer.rank {
      invariant is_merging(entries, old entries, middle, unmoved, at + 1)
      invariant is_permutation(
        entries[..unmoved] + newcomers[..at + 1] + entries[unmoved + at + 1..],
        old entries,
      )

      entries[unmoved + at] = entries[unmoved - 1]
      unmoved -= 1
    }

    entries[unmoved + at] = newcomer
  }
}

// Whether `merge` has put all but `unmoved` of the first part and `left` of the second in their
// final places, at the back.
spec fn is_merging(
  entries: [Entry],
  before: [Entry],
  middle: Int,
  unmoved: Int,
  left: Int,
) -> Bool {
  unmoved <= middle
    and (every at in 0..unmoved { entries[at] == before[at] })
    and is_in_order(entries, unmoved + left, entries.size)
    and every at in unmoved + left..entries.size {
      (unmoved == 0 or before[unmoved - 1].rank >= entries[at].rank)
        and (left == 0 or before[middle + left - 1].rank >= entries[at].rank)
    }
}
