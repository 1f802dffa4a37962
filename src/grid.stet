// Rectangles of cells. Figures and frames are grids of letters.

// The letter of a cell that has no color.
pub const blank: u8 = '.'

// A cell's column and row, counted from 0 at the top left.
pub data Cell { x: Int, y: Int }

pub type Grid<T: Plain> { pub readonly width: Size, pub readonly rows: List<List<T>> }
  claim every row in @rows { row.size == @width }

pub fn Grid.filled_by<T: Plain>(width: Size, height: Size, value: fn(Cell) -> T) -> Grid<T> {
  Grid {
    width,
    rows: List.filled_by(height, y => List.filled_by(width, x => value(Cell { x, y }))),
  }
}

pub fn Grid.height(self) -> Size { @rows.size }

pub fn Grid.has(self, cell: Cell) -> Bool { 0 <= cell.x < @width and 0 <= cell.y < @rows.size }

pub fn Grid.at(self, cell: Cell) -> T {
  require @has(cell)

  @rows[cell.y][cell.x]
}

// Returns none for a cell that's off the grid.
pub fn Grid.get(self, cell: Cell) -> T? {
  if @has(cell) { @at(cell) } else { none }
}

// Makes a grid of letters. Rows that are shorter than the longest end in blanks.
pub fn of_rows(rows: [Str]) -> Grid<u8> {
  width = rows.map(row => row.size).max() else 0
  Grid.filled_by(width, rows.size, cell => rows[cell.y].get(cell.x) else blank)
}

// Returns the letters as they would be typed, with a newline after each row.
pub fn to_text(letters: Grid<u8>) -> Text {
  var text = ""
  for row in letters.rows { text.add("{row.utf8_lossy()}\n") }
  text
}

expect to_text(of_rows(["a", ".bb"])) == "a..\n.bb\n"
expect of_rows(["ab"]).get(Cell { x: 1, y: 0 }) == 'b'
expect of_rows(["ab"]).get(Cell { x: each(-1, 2), y: 0 }) is none
