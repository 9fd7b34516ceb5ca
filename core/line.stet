// The tiles that are waiting for a coarse pass, highest rank first.
//
// They arrive by the thousand and leave one by one, so it's quicker to sort them once than to keep
// them in a tree. The sort is put off until one has to leave.

data Entry { rank: Int, tile: Size }

// The entries before `first` have left. Those from there to `sorted_end` are in order, and the rest
// have yet to be merged with them.
pub type Line { entries: List<Entry> = [], first: Size = 0, sorted_end: Size = 0 }
  where first <= sorted_end <= entries.size

pub fn Line.size(self) -> Size { @entries.size - @first }

pub spec fn Line.has(self, tile: Int, rank: Int) -> Bool {
  any entry in @entries[@first..] { entry.tile == tile and entry.rank == rank }
}

pub fn Line.new() -> Line { Line {} }

pub fn Line.is_empty(self) -> Bool { @first == @entries.size }

pub inline fn Line.push(edit self, tile: Size, rank: Int) { @entries.push(Entry { rank, tile }) }

// Gives every tile a new rank.
pub fn Line.rerank(edit self, rank_of: fn(Size) -> Int) {
  for edit entry in @entries[@first..] { entry.rank = rank_of(entry.tile) }
  @sorted_end = @first
}

// Removes a tile that has the highest rank.
pub inline fn Line.pop(edit self) -> Size {
  require not @is_empty()

  if @sorted_end < @entries.size { @sort() }
  tile = @entries[@first].tile
  @first += 1
  if @first == @entries.size {
    (@first, @sorted_end) = (0, 0)
    @entries.clear()
  }

  tile
}

// Returns the tile that has `ahead` others before it, unless some have joined since the last `pop`.
pub inline fn Line.peek(self, ahead: Size) -> Size? { @entries.get(@first + ahead)?.tile }

fn Line.sort(edit self) {
  claim @size() == (old self).size()

  // A line that never empties would otherwise grow without end.
  if @first > @entries.size / 2 {
    gone = @first
    (@first, @sorted_end) = (0, @sorted_end - gone)
    @entries.remove_range(0, gone)
  }

  @entries[@sorted_end..].sort_by_int(entry => -entry.rank)
  if @first < @sorted_end { merge(edit @entries[@first..], @sorted_end - @first) }
  @sorted_end = @entries.size
}

// Merges two sorted parts. It works from the back, since newcomers mostly belong near there.
fn merge(edit entries: [Entry], middle: Size) {
  newcomers = copy entries[middle..]
  var unmoved = middle
  for at, newcomer in reverse newcomers {
    while unmoved > 0 and entries[unmoved - 1].rank < newcomer.rank {
      entries[unmoved + at] = entries[unmoved - 1]
      unmoved -= 1
    }

    entries[unmoved + at] = newcomer
  }
}
