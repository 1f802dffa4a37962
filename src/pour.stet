// Turns a blended distance field into cells. Cutting the field at 0 would let thin limbs break up
// and fade, so a set number of cells is poured into it, and they settle where it's lowest.
import ./grid { Bounds, Cell }

data Opening { level: F64, cell: Cell }

fn is_lower(a: Opening, b: Opening) -> Bool {
  (a.level, a.cell.y, a.cell.x) < (b.level, b.cell.y, b.cell.x)
}

// Returns `count` cells of `area` that all touch, in the order that they filled.
pub fn pour(count: Size, start: Cell, area: Bounds, level: fn(Cell) -> F64) -> List<Cell> {
  require area.has(start)

  var filled = List<Cell>(), seen = Set.of([start]), rim = Heap<Opening>()
  rim.push(Opening { level: level(start), cell: start }, is_lower)
  while filled.size < count {
    lowest = rim.pop(is_lower) else panic("a piece is larger than the stage")
    filled.push(lowest.cell)
    for cell in lowest.cell.neighbors() {
      if area.has(cell) and not seen.has(cell) {
        seen.add(cell)
        rim.push(Opening { level: level(cell), cell }, is_lower)
      }
    }
  }

  filled
}

test "cells run downhill, stay in the area, and don't jump a ridge" {
  levels = [-9.0, 5.0, 1.0, 2.0, 0.0]
  row = Bounds { low: Cell { x: 0, y: 0 }, high: Cell { x: 4, y: 0 } }
  expect pour(4, Cell { x: 3, y: 0 }, row, cell => levels[cell.x]).map(cell => cell.x)
    == [3, 4, 2, 1]
}
