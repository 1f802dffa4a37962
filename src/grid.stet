// Rectangles of cells. Figures and frames are grids of letters.
import vectors { vec2 }

// The letter of a cell that has no color.
pub const blank: u8 = '.'

// A cell's column and row, counted from 0 at the top left.
pub data Cell { x: Int, y: Int }

// A position in the same units as a Cell. The middle of a cell is at whole numbers.
pub type Point = vectors.Vec2<F64>

pub fn Cell.point(self) -> Point { vec2(F64(@x), F64(@y)) }

// The eight cells that touch this one at a side or a corner.
pub fn Cell.neighbors(self) -> [Cell; 8] {
  claim every cell: Cell { result.has(cell) == (touch(self, cell) and cell != self) }

  [
    @moved(0, -1),
    @moved(-1, 0),
    @moved(1, 0),
    @moved(0, 1),
    @moved(-1, -1),
    @moved(1, -1),
    @moved(-1, 1),
    @moved(1, 1),
  ]
}

pub fn Cell.moved(self, right: Int, down: Int) -> Cell { Cell { x: @x + right, y: @y + down } }

// The two cells are the same, or share a side or a corner.
pub spec fn touch(a: Cell, b: Cell) -> Bool { -1 <= a.x - b.x <= 1 and -1 <= a.y - b.y <= 1 }

// Each cell but the first touches an earlier one, so they're all in one part.
pub spec fn is_one_part(cells: [Cell]) -> Bool {
  every later in 1..cells.size {
    any earlier in 0..later { touch(cells[earlier], cells[later]) }
  }
}

pub spec fn are_distinct(cells: [Cell]) -> Bool {
  every later in 0..cells.size {
    every earlier in 0..later { cells[earlier] != cells[later] }
  }
}

// Whether a flood only crosses the sides of cells, or their corners too.
pub type Reach = sides | corners

// Lists the cells that can be reached from `start`, nearest first.
pub fn flood(start: Cell, reach: Reach, can_enter: fn(Cell) -> Bool) -> List<Cell> {
  claim result.size > 0 and result[0] == start and is_one_part(result)
  claim are_distinct(result)
  claim every at in 1..result.size { can_enter(result[at]) }
  claim if reach is :corners {
    every cell in result {
      every next: Cell {
        if touch(cell, next) and can_enter(next) { result.has(next) }
      }
    }
  }

  var reached: List<Cell> = [start], seen = Set.of([start]), done = 0
  while done < reached.size {
    invariant every cell: Cell { seen.has(cell) == reached.has(cell) }
    invariant if reach is :corners {
      every at in 0..done {
        every next: Cell {
          if touch(reached[at], next) and can_enter(next) { seen.has(next) }
        }
      }
    }

    here = reached[done]
    around = here.neighbors()
    for tried, next in around {
      invariant is_one_part(reached) and are_distinct(reached)

      invariant if reach is :corners {
        every at in 0..tried {
          if can_enter(around[at]) { seen.has(around[at]) }
        }
      }

      if reach is :sides and next.x != here.x and next.y != here.y { continue }
      if not seen.has(next) and can_enter(next) {
        seen.add(next)
        reached.push(next)
      }
    }

    done += 1
  }

  reached
}

// What has a part's first cell, and each cell that touches one it has, has the first `count` too.
pub proof fn spreads_through(part: [Cell], reached: [Cell], count: Int) {
  require is_one_part(part), 1 <= count <= part.size, reached.has(part[0])
  require every cell in reached {
    every next in part {
      if touch(cell, next) { reached.has(next) }
    }
  }

  claim every at in 0..count { reached.has(part[at]) }

  if count > 1 { spreads_through(part, reached, count - 1) }
}

// Counts the steps from `start` to each cell of a shape that can be reached without leaving it.
pub fn steps_from(start: Cell, shape: [Cell]) -> Map<Cell, Int> {
  inside = Set.of(shape)
  var steps = Map<Cell, Int>()
  for cell in flood(start, :corners, next => inside.has(next)) {
    // The flood lists nearer cells first, so only the start has no neighbor that's been counted.
    nearest = cell.neighbors().filter_map(next => steps.get(next)).min()
    steps[cell] = if nearest is some(count) { count + 1 } else { 0 }
  }

  steps
}

pub fn mean(points: [Point]) -> Point {
  require points.size > 0

  var total: Point = vec2(0.0, 0.0)
  for point in points { total += point }
  total / F64(points.size)
}

pub fn center(cells: [Cell]) -> Point { mean(cells.map(cell => cell.point())) }

// Returns the root mean square distance from a shape's center. Each cell counts as a square, so
// even one cell has a radius.
pub fn radius(cells: [Cell]) -> F64 {
  middle = center(cells)
  (cells.sum(cell => (cell.point() - middle).length_squared()) / F64(cells.size) + 1.0 / 6.0).sqrt()
}

// The smallest rectangle that holds some cells. Both corners are part of it.
pub data Bounds { low: Cell, high: Cell }

pub fn bounds(cells: [Cell]) -> Bounds {
  require cells.size > 0
  claim every cell in cells { result.has(cell) }

  var low = cells[0], high = cells[0]
  for cell in cells {
    low = Cell { x: min(low.x, cell.x), y: min(low.y, cell.y) }
    high = Cell { x: max(high.x, cell.x), y: max(high.y, cell.y) }
  }

  Bounds { low, high }
}

pub fn Bounds.has(self, cell: Cell) -> Bool {
  @low.x <= cell.x <= @high.x and @low.y <= cell.y <= @high.y
}

// Returns the cell of the rectangle that's nearest to a point.
pub fn Bounds.nearest(self, point: Point) -> Cell {
  Cell {
    x: point.x.round().to_int_clamped(@low.x, @high.x),
    y: point.y.round().to_int_clamped(@low.y, @high.y),
  }
}

pub fn Bounds.grown(self, margin: Int) -> Bounds {
  Bounds { low: @low.moved(-margin, -margin), high: @high.moved(margin, margin) }
}

pub fn Bounds.width(self) -> Int { @high.x - @low.x + 1 }
pub fn Bounds.height(self) -> Int { @high.y - @low.y + 1 }
pub fn Bounds.area(self) -> Int { @width() * @height() }

// Returns how far across and down the rectangle a point is, from 0 to 1.
pub fn Bounds.relative(self, point: Point) -> Point {
  (point - @low.point() + 0.5) / vec2(F64(@width()), F64(@height()))
}

pub type Grid<T: Plain> { pub readonly width: Size, pub readonly rows: List<List<T>> }
  claim every row in @rows { row.size == @width }

pub fn Grid.filled_by<T: Plain>(width: Size, height: Size, value: fn(Cell) -> T) -> Grid<T> {
  Grid {
    width,
    rows: List.filled_by(height, y => List.filled_by(width, x => value(Cell { x, y }))),
  }
}

pub fn Grid.height(self) -> Size { @rows.size }

pub fn Grid.has(self, cell: Cell) -> Bool { 0 <= cell.x < @width and 0 <= cell.y < @rows.size }

pub fn Grid.at(self, cell: Cell) -> T {
  require @has(cell)

  @rows[cell.y][cell.x]
}

// Returns none for a cell that's off the grid.
pub fn Grid.get(self, cell: Cell) -> T? {
  if @has(cell) { @at(cell) } else { none }
}

pub fn Grid.set(edit self, cell: Cell, value: T) {
  require @has(cell)
  claim @width == old @width and @rows.size == old @rows.size
  claim every other: Cell {
    if @has(other) {
      identical(@at(other), if other == cell { value } else { (old self).at(other) })
    }
  }

  @rows[cell.y][cell.x] = value
}

// Lists every cell, in reading order.
pub fn Grid.cells(self) -> List<Cell> {
  claim every cell: Cell { result.has(cell) == @has(cell) }

  var cells = List<Cell>()
  for y in 0..@rows.size {
    for x in 0..@width {
      invariant every cell: Cell {
        cells.has(cell) == (@has(cell) and (cell.y < y or (cell.y == y and cell.x < x)))
      }

      cells.push(Cell { x, y })
    }
  }

  cells
}

pub spec fn shows_letter(letters: Grid<u8>, letter: u8) -> Bool {
  any row in letters.rows { row.has(letter) }
}

// Makes a grid of letters. Rows that are shorter than the longest end in blanks.
pub fn of_rows(rows: [Str]) -> Grid<u8> {
  width = rows.map(row => row.size).max() else 0
  Grid.filled_by(width, rows.size, cell => rows[cell.y].get(cell.x) else blank)
}

// Returns the letters as they would be typed, with a newline after each row.
pub fn to_text(letters: Grid<u8>) -> Text {
  var text = ""
  for row in letters.rows { text.add("{row.utf8_lossy()}\n") }
  text
}

expect to_text(of_rows(["a", ".bb"])) == "a..\n.bb\n"
expect of_rows(["ab"]).get(Cell { x: 1, y: 0 }) == 'b'
expect of_rows(["ab"]).get(Cell { x: each(-1, 2), y: 0 }) is none

expect bounds([Cell { x: 3, y: 1 }, Cell { x: 0, y: 2 }])
  == Bounds { low: Cell { x: 0, y: 1 }, high: Cell { x: 3, y: 2 } }
