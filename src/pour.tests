// Pours into one row, and returns the columns in the order that they filled.
fn columns(count: Size, springs: [Int], levels: [F64]) -> List<Int> {
  row = Bounds { low: Cell { x: 0, y: 0 }, high: Cell { x: levels.size - 1, y: 0 } }
  pour(count, springs.map(x => Cell { x, y: 0 }), row, cell => levels[cell.x]).map(cell => cell.x)
}

test "cells run downhill, stay in the area, and don't jump a ridge" {
  expect columns(4, [3], [-9.0, 5.0, 1.0, 2.0, 0.0]) == [3, 4, 2, 1]
}

test "a strand crosses a ridge to a spring before the rest overflows" {
  expect columns(5, [0, 4], [-1.0, 5.0, 5.0, -0.5, -2.0, 0.5, 0.5]) == [4, 3, 2, 1, 0]
}

test "a strand goes around a high ridge by a low one" {
  area = Bounds { low: Cell { x: 0, y: 0 }, high: Cell { x: 2, y: 2 } }
  levels = [[-2.0, 9.0, -1.0], [0.1, 9.0, 0.1], [9.0, 0.1, 9.0]]
  cells = pour(5, [Cell { x: 0, y: 0 }, Cell { x: 2, y: 0 }], area, cell => levels[cell.y][cell.x])
  expect cells.map(cell => (cell.x, cell.y)) == [(0, 0), (0, 1), (1, 2), (2, 1), (2, 0)]
}

test "an edge that's nearly level fills in one run" {
  area = Bounds { low: Cell { x: 0, y: 0 }, high: Cell { x: 8, y: 1 } }
  cells = pour(12, [Cell { x: 0, y: 1 }], area, cell => {
    if cell.y == 1 { -1.0 } else { 0.01 * F64(cell.x % 2) }
  })

  expect grid.bounds(cells.filter(cell => cell.y == 0)).width() == 3
}

test "a landmark that would be left dry is reached, unless there are too few cells" {
  levels = [-9.0, -9.0, -9.0, -9.5, 5.0, 5.0, 5.0]
  row = Bounds { low: Cell { x: 0, y: 0 }, high: Cell { x: 6, y: 0 } }
  (count, filled) = each((4, [3, 4, 5, 6][..]), (2, [3, 2][..]))
  cells = pour(count, [Cell { x: 3, y: 0 }], row, cell => levels[cell.x], [Cell { x: 6, y: 0 }])
  expect cells.map(cell => cell.x) == filled
}
