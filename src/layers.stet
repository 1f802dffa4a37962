// Stacks a frame's pieces, each of which was drawn by itself.
import ./grid { Bounds, Cell, Grid }

// Each cell of a piece shows that piece, or another that's drawn there and has no more bulk.
pub spec fn hide_only_by_covering(owners: Grid<Size?>, pieces: [List<Cell>], bulks: [Int]) -> Bool {
  bulks.size == pieces.size and every index, cells in pieces {
    every cell in cells {
      owners.get(cell) is some(some(top))
        and top < pieces.size
        and pieces[top].has(cell)
        and bulks[top] <= bulks[index]
    }
  }
}

// Returns the piece that shows in each cell. Bulkier ones go down first, so details end up on top.
pub fn stack(pieces: [List<Cell>], bulks: [Int], area: Bounds) -> Grid<Size?> {
  require bulks.size == pieces.size
  claim result.width == area.width() and result.rows.size == area.height()
  claim hide_only_by_covering(result, pieces, bulks)
  claim every cell: Cell {
    if result.get(cell) is some(some(top)) { top < pieces.size and pieces[top].has(cell) }
  }

  var owners = Grid.filled_by<Size?>(area.width(), area.height(), _ => none)
  indexes = List.filled_by(pieces.size, index => index)
  order = indexes.sorted_by(index => -bulks[index])

  for done, index in order {
    invariant every cell: Cell {
      if owners.get(cell) is some(some(top)) { top < pieces.size and pieces[top].has(cell) }
    }

    invariant every at in 0..done {
      every cell in pieces[order[at]] {
        owners.get(cell) is some(some(top)) and bulks[top] <= bulks[order[at]]
      }
    }

    paint(edit owners, pieces[index], index)
  }

  owners
}

// Shows the backdrop, if there is one, wherever no piece does.
pub fn put_behind(owners: Grid<Size?>, backdrop: Size?) -> Grid<Size?> {
  claim every cell: Cell {
    result.get(cell)
      == if owners.get(cell) is some(none) { some(backdrop) } else { owners.get(cell) }
  }

  Grid.filled_by(owners.width, owners.height(), cell => owners.at(cell) else backdrop)
}

fn paint(edit owners: Grid<Size?>, cells: [Cell], index: Size) {
  claim owners.width == old owners.width and owners.rows.size == old owners.rows.size
  claim every cell in cells { owners.get(cell) is some(some(top)) and top == index }
  claim every cell: Cell {
    cells.has(cell) or owners.get(cell) == (old owners).get(cell)
  }

  for cell in cells { owners.set(cell, index) }
}
