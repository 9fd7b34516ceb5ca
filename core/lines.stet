// The tiles that are waiting for a coarse pass, in one line for each standing.
import ./line { Line }
import ./score { Rank }

// How a tile's coarse passes have gone since it last finished one. A change has `cut_short` the
// last one, which had less than a whole step of the drag.
pub type Standing = usual | cut_short

pub type Lines { usual: Line = Line(), cut_short: Line = Line() }

pub fn Lines.new() -> Lines { Lines {} }

pub inline fn Lines.of(self, standing: Standing) -> edit Line {
  match standing {
    :usual => @usual
    :cut_short => @cut_short
  }
}

pub fn Lines.size(self) -> Size { @usual.size() + @cut_short.size() }

// Gives every tile a new rank.
pub fn Lines.rerank(edit self, new_rank: fn(Size) -> Rank) {
  @usual.rerank(new_rank)
  @cut_short.rerank(new_rank)
}
