// The grid that all frames share. It's as wide as the wider figure and as tall as the taller, and
// each figure stands at the bottom, in the middle.
import ./grid { Bounds, Cell, Grid, blank }
import ./scene { Scene }
import ./sides { Side }

pub fn width(typed: Scene) -> Size {
  max(typed.figures.from.letters.width, typed.figures.to.letters.width)
}

pub fn height(typed: Scene) -> Size {
  max(typed.figures.from.letters.height(), typed.figures.to.letters.height())
}

pub fn area(typed: Scene) -> Bounds {
  Bounds { low: Cell { x: 0, y: 0 }, high: Cell { x: width(typed) - 1, y: height(typed) - 1 } }
}

// Returns where a figure's top left cell is on the stage.
pub fn corner(typed: Scene, side: Side) -> Cell {
  letters = typed.figures.on(side).letters
  Cell { x: (width(typed) - letters.width) / 2, y: height(typed) - letters.height() }
}

// The cell of the stage is where this cell of a figure stands.
pub spec fn is_at(on_stage: Cell, typed: Scene, side: Side, cell: Cell) -> Bool {
  letters = typed.figures.on(side).letters
  on_stage.x == cell.x + (width(typed) - letters.width) / 2
    and on_stage.y == cell.y + height(typed) - letters.rows.size
}

pub spec fn covers(cells: [Cell], typed: Scene, side: Side, cell: Cell) -> Bool {
  any on_stage in cells { is_at(on_stage, typed, side, cell) }
}

pub fn place(typed: Scene, side: Side, cell: Cell) -> Cell {
  claim is_at(result, typed, side, cell)

  offset = corner(typed, side)
  cell.moved(offset.x, offset.y)
}

// The figure is there cell for cell, at the bottom and in the middle, and all else is blank.
pub spec fn shows(frame: Grid<u8>, figure: Grid<u8>) -> Bool {
  left = (frame.width - figure.width) / 2
  top = frame.rows.size - figure.rows.size
  frame.width >= figure.width and top >= 0 and every y in 0..frame.rows.size {
    every x in 0..frame.width {
      frame.rows[y][x]
        == if y >= top and left <= x < left + figure.width {
          figure.rows[y - top][x - left]
        } else {
          blank
        }
    }
  }
}

// Whether the stage has a blank cell while one of the figures is on it.
pub fn has_blank(typed: Scene) -> Bool {
  from = typed.figures.from.letters
  to = typed.figures.to.letters
  from.width != to.width
    or from.height() != to.height()
    or from.rows.any(row => row.has(blank))
    or to.rows.any(row => row.has(blank))
}

// Every cell has a letter that's in one of the two figures. Blank counts as a letter, since it's
// drawn in a color too, but figures of different sizes have blanks around them.
pub spec fn keeps_to_colors(frame: Grid<u8>, typed: Scene) -> Bool {
  from = typed.figures.from.letters
  to = typed.figures.to.letters
  has_margin = from.width != to.width or from.rows.size != to.rows.size
  every row in frame.rows {
    every letter in row { typed.has_letter(letter) or (letter == blank and has_margin) }
  }
}

// Returns the stage with one figure on it.
pub fn still(typed: Scene, side: Side) -> Grid<u8> {
  claim shows(result, typed.figures.on(side).letters)
  claim keeps_to_colors(result, typed)

  letters = typed.figures.on(side).letters
  offset = corner(typed, side)
  Grid.filled_by(width(typed), height(typed), cell => {
    letters.get(cell.moved(-offset.x, -offset.y)) else blank
  })
}
