// Finds the parts of a figure.
import ./grid { Cell, Grid, blank }

// Cells of one letter that touch at sides or corners. The first is the first in reading order.
pub data Region { letter: u8, cells: List<Cell> }

// A figure's regions in reading order, and the index of the one that each cell belongs to.
pub data Regions { all: List<Region>, owners: Grid<Size?> }

pub fn find(letters: Grid<u8>) -> Regions {
  var all = List<Region>()
  var owners = Grid.filled_by<Size?>(letters.width, letters.height(), _ => none)
  for first in letters.cells() {
    letter = letters.at(first)
    if letter == blank or owners.at(first) is not none { continue }

    var cells: List<Cell> = [first], visited = 0
    owners.set(first, all.size)
    while visited < cells.size {
      for next in cells[visited].neighbors() {
        if letters.get(next) == letter and owners.at(next) is none {
          owners.set(next, all.size)
          cells.push(next)
        }
      }

      visited += 1
    }

    all.push(Region { letter, cells })
  }

  Regions { all, owners }
}
