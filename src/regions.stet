// Finds the parts of a figure.
import ./grid { Cell, Grid, blank }

// Cells of one letter that touch at sides or corners. The first is the first in reading order.
pub data Region { letter: u8, cells: List<Cell> }

// A figure's regions in reading order, and the index of the one that each cell belongs to.
pub data Regions { all: List<Region>, owners: Grid<Size?> }

pub fn find(letters: Grid<u8>) -> Regions {
  claim every region in result.all { grid.shows_letter(letters, region.letter) }

  var all = List<Region>()
  var owners = Grid.filled_by<Size?>(letters.width, letters.height(), _ => none)
  for first in letters.cells() {
    letter = letters.at(first)
    if letter == blank or owners.at(first) is not none { continue }

    cells = grid.flood(first, Cell.neighbors, cell => letters.get(cell) == letter).keys()
    for cell in cells { owners.set(cell, all.size) }
    all.push(Region { letter, cells })
  }

  Regions { all, owners }
}

// Returns a region's cells, and those of the regions that are set into it, as an eye is into a
// face. The face is drawn whole and the eye on top, so no hole shows when the eye moves.
pub fn Regions.body(self, index: Size) -> List<Cell> {
  cells = @all[index].cells
  box = grid.bounds(cells).grown(1)
  outside = grid.flood(box.low, Cell.beside, cell => box.has(cell) and @owner(cell) != index)

  // A region can slip out between two cells that only touch at a corner, and then it isn't set in.
  exposed = Set.of(outside.filter_map(cell => @owner(cell)))
  grid
    .flood(cells[0], Cell.neighbors, cell => {
      @owner(cell) is some(other) and not exposed.has(other)
    })
    .keys()
}

fn Regions.owner(self, cell: Cell) -> Size? { try @owners.get(cell) }
