// Finds the parts of a figure.
import ./grid { Cell, Grid, blank }

// Cells of one letter that touch at sides or corners. The first is the first in reading order.
pub data Region { letter: u8, cells: List<Cell> }

// A figure's regions in reading order, and the index of the one that each cell belongs to.
pub type Regions { pub readonly all: List<Region>, owners: Grid<Size?> }
  claim every region in @all {
    grid.is_one_part(region.cells) and grid.are_distinct(region.cells)
  }

  // So no cell is in two regions.
  claim every index, region in @all {
    every cell in region.cells { @owners.get(cell) is some(owner) and owner == index }
  }
  claim every cell: Cell {
    if @owners.get(cell) is some(some(index)) { index < @all.size and @all[index].cells.has(cell) }
  }

// The cells have one letter and are in one part, and no more of that letter touch them.
pub spec fn Region.is_in(self, letters: Grid<u8>) -> Bool {
  @letter != blank and @cells.size > 0 and grid.is_one_part(@cells) and every cell in @cells {
    letters.get(cell) == @letter and every next: Cell {
      if grid.touch(cell, next) and letters.get(next) == @letter { @cells.has(next) }
    }
  }
}

// These are the figure's regions, and no painted cell is left out.
pub spec fn Regions.make_up(self, letters: Grid<u8>) -> Bool {
  (every region in @all { region.is_in(letters) }) and every cell: Cell {
    @owner(cell) is not none or (letters.get(cell) else blank) == blank
  }
}

fn region_at(first: Cell, letters: Grid<u8>) -> Region {
  require letters.has(first), letters.at(first) != blank
  claim result.is_in(letters) and result.cells[0] == first and grid.are_distinct(result.cells)

  letter = letters.at(first)
  Region { letter, cells: grid.flood(first, :corners, cell => letters.get(cell) == letter) }
}

pub fn find(letters: Grid<u8>) -> Regions {
  claim result.make_up(letters)
  claim every region in result.all { grid.shows_letter(letters, region.letter) }

  var all = List<Region>()
  var owners = Grid.filled_by<Size?>(letters.width, letters.height(), _ => none)
  cells = letters.cells()
  for done, first in cells {
    invariant every region in all { region.is_in(letters) and grid.are_distinct(region.cells) }
    invariant every index, region in all {
      every cell in region.cells { owners.has(cell) and owners.at(cell) == index }
    }

    invariant every at in 0..done {
      letters.at(cells[at]) == blank or owners.at(cells[at]) is not none
    }

    if letters.at(first) == blank or owners.at(first) is not none { continue }

    region = region_at(first, letters)
    prove every other in all {
      every cell in region.cells { not other.cells.has(cell) }
    } by {
      stays_outside(region, other, letters, region.cells.size)
    }

    spec before = owners
    for count, cell in region.cells {
      invariant every other: Cell {
        if owners.has(other) {
          owners.at(other)
            == if region.cells[..count].has(other) { some(all.size) } else { before.at(other) }
        }
      }

      owners.set(cell, all.size)
    }

    all.push(region)
  }

  Regions { all, owners }
}

// A region that starts outside another never enters it, as its first `count` cells show.
proof fn stays_outside(one: Region, other: Region, letters: Grid<u8>, count: Int) {
  require one.is_in(letters), other.is_in(letters), not other.cells.has(one.cells[0])
  require 1 <= count <= one.cells.size
  claim every at in 0..count { not other.cells.has(one.cells[at]) }

  if count > 1 { stays_outside(one, other, letters, count - 1) }
}

pub fn Regions.owner(self, cell: Cell) -> Size? { try @owners.get(cell) }
