// Colors can't be mixed, since that would make new ones. So the change of color runs down the whole
// figure as one rounded wave.
import vectors { vec2 }
import ./grid { Cell }
import ./timing { Time }

// Returns those of the cells that have taken their new color: none in the first frame, and all in
// the last.
pub fn reached(cells: Set<Cell>, time: Time) -> Set<Cell> {
  if cells.is_empty() { return Set() }

  all = cells.keys()
  box = grid.bounds(all)
  source = vec2(grid.center([box.low, box.high]).x, F64(box.low.y - box.height() / 2))
  nearest_first = all.sorted_by(cell => (cell.point() - source).length_squared())
  Set.of(nearest_first[..all.size * time.weight(:to) / Int(time.steps)])
}

test "the wave runs down a column at an even pace" {
  column = List.filled_by(8, y => Cell { x: 3, y })
  step = each(0..=4)
  expect reached(Set.of(column), Time { step: u32(step), steps: 4 }) == Set.of(column[..2 * step])
}
