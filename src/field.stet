// Signed distance fields: how far each point is from a shape's outline, negative on the inside.
import vectors { vec2 }
import ./grid { Cell, Grid, Point }

// Distances are stored for the shape's bounds and this many cells around them.
const margin = 2

pub type Field { corner: Cell, distances: Grid<F64> }

pub fn of(shape: [Cell]) -> Field {
  box = grid.bounds(shape)
  corner = box.low.moved(-margin, -margin)
  var is_inside = Grid.filled_by(box.width() + 2 * margin, box.height() + 2 * margin, _ => false)
  for cell in shape { is_inside.set(cell.moved(-corner.x, -corner.y), true) }

  to_inside = column_gaps(is_inside, true)
  to_outside = column_gaps(is_inside, false)

  // The outline runs halfway between a cell of the shape and one that isn't.
  distances = Grid.filled_by(is_inside.width, is_inside.height(), cell => {
    if is_inside.at(cell) {
      0.5 - nearest(to_outside, cell)
    } else {
      nearest(to_inside, cell) - 0.5
    }
  })

  Field { corner, distances }
}

// Returns how far up or down each cell is from one that has the wanted value, or else infinity.
fn column_gaps(is_inside: Grid<Bool>, wanted: Bool) -> Grid<F64> {
  var gaps = Grid.filled_by(is_inside.width, is_inside.height(), cell => {
    if is_inside.at(cell) == wanted { 0.0 } else { F64.infinity() }
  })

  cells = gaps.cells()
  for cell in cells {
    if gaps.get(cell.moved(0, -1)) is some(above) { gaps.set(cell, min(gaps.at(cell), above + 1)) }
  }

  for cell in reverse cells {
    if gaps.get(cell.moved(0, 1)) is some(below) { gaps.set(cell, min(gaps.at(cell), below + 1)) }
  }

  gaps
}

// Tries columns outward from the cell's own, until they're too far away to hold anything nearer.
fn nearest(gaps: Grid<F64>, cell: Cell) -> F64 {
  var best_squared = F64.infinity()
  for reach in 0..gaps.width {
    across_squared = F64(reach * reach)
    if across_squared >= best_squared { break }
    for right in [-reach, reach] {
      gap = gaps.get(cell.moved(right, 0)) else continue
      best_squared = min(best_squared, across_squared + gap * gap)
    }
  }

  best_squared.sqrt()
}

// Interpolates between cells. Beyond the margin, it adds the distance to the margin's edge.
pub fn Field.at(self, point: Point) -> F64 {
  local = point - @corner.point()
  last = Cell { x: @distances.width - 1, y: @distances.height() - 1 }
  inner = local.max(vec2(0.0, 0.0)).min(last.point())
  cell = Cell {
    x: inner.x.floor().to_int_clamped(0, last.x - 1),
    y: inner.y.floor().to_int_clamped(0, last.y - 1),
  }

  part = inner - cell.point()
  top = mix(@distances.at(cell), @distances.at(cell.moved(1, 0)), part.x)
  bottom = mix(@distances.at(cell.moved(0, 1)), @distances.at(cell.moved(1, 1)), part.x)
  mix(top, bottom, part.y) + (local - inner).length()
}

pub fn mix(from: F64, to: F64, fraction: F64) -> F64 { from + (to - from) * fraction }
