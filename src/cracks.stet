// Pieces are warped one by one, so thin gaps open between them that neither figure has.
import ./grid { Cell, Grid }

// A larger drawing has wider cracks.
fn widest_crack(owners: Grid<Size?>) -> Int { max(max(owners.width, owners.height()) / 16, 2) }

// Gives each cell of a crack to the nearer piece. `is_solid` says whether that piece takes the
// cell to be inside the figure, which tells a crack from the space between two legs.
pub fn close(owners: Grid<Size?>, is_solid: fn(Size, Cell) -> Bool) -> Grid<Size?> {
  claim every cell: Cell {
    if owners.get(cell) is some(some(_)) { result.get(cell) == owners.get(cell) }
  }

  claim every cell: Cell {
    if result.get(cell) is some(some(owner)) {
      result.get(cell) == owners.get(cell) or is_solid(owner, cell)
    }
  }

  Grid.filled_by(owners.width, owners.height(), cell => {
    if owners.at(cell) is some(owner) { return some(owner) }

    for (right, down) in [(0, 1), (1, 0)] {
      one = wall(owners, cell, right, down) else continue
      other = wall(owners, cell, -right, -down) else continue
      if one.distance + other.distance - 1 > widest_crack(owners) { continue }
      for side in [one, other] {
        if side.distance == min(one.distance, other.distance) and is_solid(side.owner, cell) {
          return some(side.owner)
        }
      }
    }

    none
  })
}

data Wall { owner: Size, distance: Int }

// Looks a short way in one direction for a painted cell.
fn wall(owners: Grid<Size?>, cell: Cell, right: Int, down: Int) -> Wall? {
  for distance in 1..=widest_crack(owners) {
    next = try owners.get(cell.moved(right * distance, down * distance))
    if next is some(owner) { return Wall { owner, distance } }
  }

  none
}
