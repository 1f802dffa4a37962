// Says what's in front, and stacks a frame's pieces, each of which was drawn by itself.
import ./grid { Bounds, Cell, Grid }

// The size that decides what's in front: the cells of a piece's whole region, with what's set into
// it. It's the region's and not the piece's, so a small piece of a face is still behind its eye.
pub type Bulk = Size

// Where a track's piece comes in the stack.
pub data Depth { bulk: Bulk, track: Size }

// Which of two tracks with the same bulk is in front.
pub type Tie = later_track | earlier_track

// What has less bulk is in front, so that details end up on top.
pub fn Depth.is_in_front_of(self, other: Depth, tie: Tie = :later_track) -> Bool {
  if @bulk != other.bulk { return @bulk < other.bulk }
  match tie {
    :later_track => @track > other.track
    :earlier_track => @track < other.track
  }
}

// A track's piece as it's drawn in one frame. Lists of these go by track.
pub data Layer { cells: List<Cell>, bulk: Bulk }

// Each cell of a piece shows that piece, or another that's drawn there and has no more bulk.
pub spec fn hide_only_by_covering(owners: Grid<Size?>, pieces: [Layer]) -> Bool {
  every piece in pieces {
    every cell in piece.cells {
      owners.get(cell) is some(some(top))
        and top < pieces.size
        and pieces[top].cells.has(cell)
        and pieces[top].bulk <= piece.bulk
    }
  }
}

spec fn show_only_where_drawn(owners: Grid<Size?>, pieces: [Layer]) -> Bool {
  every cell: Cell {
    if owners.get(cell) is some(some(top)) { top < pieces.size and pieces[top].cells.has(cell) }
  }
}

// Returns the track that shows in each cell.
pub fn stack(pieces: [Layer], area: Bounds) -> Grid<Size?> {
  claim result.width == area.width() and result.rows.size == area.height()
  claim hide_only_by_covering(result, pieces) and show_only_where_drawn(result, pieces)

  var owners = Grid.filled_by<Size?>(area.width(), area.height(), _ => none)
  for index in 0..pieces.size {
    invariant show_only_where_drawn(owners, pieces)
    invariant every at in 0..index {
      every cell in pieces[at].cells {
        owners.get(cell) is some(some(top)) and pieces[top].bulk <= pieces[at].bulk
      }
    }

    paint(edit owners, pieces, index)
  }

  owners
}

// Whether a track would show in a cell of the stage, if it were drawn there too.
pub fn would_show(owners: Grid<Size?>, pieces: [Layer], index: Size, cell: Cell) -> Bool {
  top = owners.at(cell) else return true
  depth_of(pieces, index).is_in_front_of(depth_of(pieces, top))
}

fn depth_of(pieces: [Layer], track: Size) -> Depth { Depth { bulk: pieces[track].bulk, track } }

// Adds one track to the stack, behind whatever is in front of it.
pub fn paint(edit owners: Grid<Size?>, pieces: [Layer], index: Size) {
  claim owners.width == old owners.width and owners.rows.size == old owners.rows.size
  claim every cell in pieces[index].cells {
    owners.get(cell) is some(some(top)) and pieces[top].bulk <= pieces[index].bulk
  }

  claim every cell: Cell {
    owners.get(cell) == (old owners).get(cell)
      or (pieces[index].cells.has(cell)
        and owners.get(cell) == some(some(index))
        and if (old owners).get(cell) is some(some(under)) {
          under < pieces.size and pieces[index].bulk <= pieces[under].bulk
        })
  }

  for cell in pieces[index].cells {
    if would_show(owners, pieces, index, cell) { owners.set(cell, index) }
  }
}

// Shows the backdrop, if there is one, wherever no piece does.
pub fn put_behind(owners: Grid<Size?>, backdrop: Size?) -> Grid<Size?> {
  claim every cell: Cell {
    result.get(cell)
      == if owners.get(cell) is some(none) { some(backdrop) } else { owners.get(cell) }
  }

  Grid.filled_by(owners.width, owners.height(), cell => owners.at(cell) else backdrop)
}
