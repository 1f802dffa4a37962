// The grid that all frames share. Each figure stands at the bottom, in the middle.
import ./grid { Bounds, Cell, Grid, blank }
import ./moves { Move }
import ./scenes { Figure }
import ./sides { Side }

// The size of a stage, in cells.
pub data Room { width: Size, height: Size }

pub fn Room.fits(self, letters: Grid<u8>) -> Bool {
  letters.width <= @width and letters.height() <= @height
}

pub fn Room.is_size_of(self, letters: Grid<u8>) -> Bool {
  letters.width == @width and letters.height() == @height
}

// Returns a stage that's as wide as the widest figure, and as tall as the tallest.
pub fn room_for(figures: [Figure]) -> Room {
  claim every figure in figures { result.fits(figure.letters) }
  claim figures.size == 0
    or ((any figure in figures { figure.letters.width == result.width })
      and any figure in figures { figure.letters.height() == result.height })

  Room {
    width: figures.map(figure => figure.letters.width).max() else 0,
    height: figures.map(figure => figure.letters.height()).max() else 0,
  }
}

pub fn width(move: Move) -> Size { move.room.width }

pub fn height(move: Move) -> Size { move.room.height }

pub fn area(move: Move) -> Bounds {
  Bounds { low: Cell { x: 0, y: 0 }, high: Cell { x: width(move) - 1, y: height(move) - 1 } }
}

// Returns where a figure's top left cell is on the stage.
pub fn corner(move: Move, side: Side) -> Cell {
  letters = move.figures.on(side).letters
  Cell { x: (width(move) - letters.width) / 2, y: height(move) - letters.height() }
}

// The cell of the stage is where this cell of a figure stands.
pub spec fn is_at(on_stage: Cell, move: Move, side: Side, cell: Cell) -> Bool {
  letters = move.figures.on(side).letters
  on_stage.x == cell.x + (width(move) - letters.width) / 2
    and on_stage.y == cell.y + height(move) - letters.rows.size
}

pub spec fn covers(cells: [Cell], move: Move, side: Side, cell: Cell) -> Bool {
  any on_stage in cells { is_at(on_stage, move, side, cell) }
}

// These are just the cells of the stage where those of a figure stand, in the same order.
pub spec fn are_at(on_stage: [Cell], move: Move, side: Side, cells: [Cell]) -> Bool {
  on_stage.size == cells.size and every at, cell in cells { is_at(on_stage[at], move, side, cell) }
}

pub fn place(move: Move, side: Side, cell: Cell) -> Cell {
  claim is_at(result, move, side, cell)

  offset = corner(move, side)
  cell.moved(offset.x, offset.y)
}

// Returns the cell of the second figure that stands where this cell of the first does.
pub fn same_place(move: Move, cell: Cell) -> Cell {
  offset = corner(move, :to)
  place(move, :from, cell).moved(-offset.x, -offset.y)
}

// The figure is there cell for cell, at the bottom and in the middle, and all else is blank.
pub spec fn shows(frame: Grid<u8>, figure: Grid<u8>) -> Bool {
  left = (frame.width - figure.width) / 2
  top = frame.rows.size - figure.rows.size
  frame.width >= figure.width and top >= 0 and every y in 0..frame.rows.size {
    every x in 0..frame.width {
      frame.rows[y][x]
        == if y >= top and left <= x < left + figure.width {
          figure.rows[y - top][x - left]
        } else {
          blank
        }
    }
  }
}

// A figure only has one place on a stage.
pub proof fn stands_in_one_place(one: Grid<u8>, other: Grid<u8>, figure: Grid<u8>, room: Room) {
  require shows(one, figure), shows(other, figure), room.is_size_of(one), room.is_size_of(other)
  claim one == other
}

// Whether the stage has a blank cell while one of the figures is on it.
pub fn has_blank(move: Move) -> Bool {
  from = move.figures.from.letters
  to = move.figures.to.letters
  not move.room.is_size_of(from)
    or not move.room.is_size_of(to)
    or from.rows.any(row => row.has(blank))
    or to.rows.any(row => row.has(blank))
}

// Every cell has a letter that's in one of the two figures. Blank counts as a letter, since it's
// drawn in a color too, but a figure that's smaller than the stage has blanks around it.
pub spec fn keeps_to_colors(frame: Grid<u8>, move: Move) -> Bool {
  from = move.figures.from.letters
  to = move.figures.to.letters
  has_margin = not move.room.is_size_of(from) or not move.room.is_size_of(to)
  every row in frame.rows {
    every letter in row { move.has_letter(letter) or (letter == blank and has_margin) }
  }
}

// Returns what a key's frame shows, which is the stage with just that figure on it.
pub fn key_frame(move: Move, side: Side) -> Grid<u8> {
  claim shows(result, move.figures.on(side).letters) and move.room.is_size_of(result)
  claim keeps_to_colors(result, move)

  letters = move.figures.on(side).letters
  offset = corner(move, side)
  Grid.filled_by(width(move), height(move), cell => {
    letters.get(cell.moved(-offset.x, -offset.y)) else blank
  })
}
