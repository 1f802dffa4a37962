// Turns a blended distance field into cells. Cutting the field at 0 would let thin limbs break up
// and fade, so a set number of cells is poured into it, and they settle where it's lowest.
import ./grid { Bounds, Cell }

// A spring counts as this much lower than it is, so limbs are reached before the rest fattens.
const spring_depth = 0.3

// No strand is run while the rim is lower than this. A typed shape's own cells are all lower once
// they're on the rim, so one that isn't blended yet comes out exactly.
const lowest_strand_level = -0.5

// Each filled neighbor lowers a cell by this much, so that an edge fills in a run and not in teeth.
// With a spring's depth, eight of these have to be under 1, the step across a typed outline.
const cohesion = 0.05

data Opening { level: F64, cell: Cell }

fn is_lower(a: Opening, b: Opening) -> Bool {
  (a.level, a.cell.y, a.cell.x) < (b.level, b.cell.y, b.cell.x)
}

// Returns `count` cells of `area` that all touch. It starts at the lowest of the springs, and runs
// a thin strand to any other that would be left dry, so that no limb is dropped.
// If a landmark would still be missed, all of them are reached first, as long as the cells suffice.
pub fn pour(
  count: Size,
  springs: [Cell],
  area: Bounds,
  level: fn(Cell) -> F64,
  landmarks: [Cell] = [],
) -> List<Cell> {
  require springs.all(spring => area.has(spring)), landmarks.all(landmark => area.has(landmark))
  claim result.size == count and grid.are_distinct(result)

  wet = Set.of(springs)
  settled = fill(count, springs, [], area, cell => level(cell) - depth(cell, wet))
  if reaches(settled, landmarks) { return settled }

  stretched = fill(count, springs, landmarks, area, cell => level(cell) - depth(cell, wet))
  if reaches(stretched, landmarks) { stretched } else { settled }
}

fn depth(cell: Cell, springs: Set<Cell>) -> F64 {
  if springs.has(cell) { spring_depth } else { 0.0 }
}

// Whether each landmark is one of the cells, or next to one.
fn reaches(cells: [Cell], landmarks: [Cell]) -> Bool {
  landmarks.all(landmark => {
    cells.any(cell => (cell.x - landmark.x).abs() <= 1 and (cell.y - landmark.y).abs() <= 1)
  })
}

// Strands are run to the `urgent` cells before any other is filled.
fn fill(
  count: Size,
  springs: [Cell],
  urgent: [Cell],
  area: Bounds,
  level: fn(Cell) -> F64,
) -> List<Cell> {
  claim result.size == count and grid.are_distinct(result)

  var rim = Heap<Opening>()
  for cell in urgent { rim.push(Opening { level: -F64.infinity(), cell }, is_lower) }
  for cell in springs {
    rim.push(Opening { level: max(level(cell), lowest_strand_level), cell }, is_lower)
  }

  var filled = Set<Cell>(), levels = Map<Cell, F64>()
  var due: List<Cell> = [springs.min_by(level) else panic("there's no spring")]
  while filled.size < count {
    cell = due.pop() else {
      lowest = rim.pop(is_lower) else panic("a piece is larger than the stage")
      if not filled.has(lowest.cell) { due = strand(lowest.cell, filled, area, level) }
      continue
    }

    filled.add(cell)
    for next in cell.neighbors() {
      if filled.has(next) or not area.has(next) { continue }
      edit lowered = levels.get_or_insert_by(next, () => level(next))
      lowered -= cohesion
      rim.push(Opening { level: lowered, cell: next }, is_lower)
    }
  }

  filled.keys()
}

// Returns the lowest way from a cell to one that touches the filled cells, which may be itself.
fn strand(start: Cell, filled: Set<Cell>, area: Bounds, level: fn(Cell) -> F64) -> List<Cell> {
  if start.neighbors().any(next => filled.has(next)) { return [start] }

  var came_from = Map.of_pairs([(start, start)]), waiting = Heap<Opening>()
  var here = Opening { level: 0.0, cell: start }
  while not here.cell.neighbors().any(next => filled.has(next)) {
    for next in here.cell.neighbors() {
      if came_from.has(next) or not area.has(next) { continue }
      came_from[next] = here.cell

      // Every step costs a little, to keep the way short where it's level.
      length = (next.point() - here.cell.point()).length()
      climb = length * max(level(next) - lowest_strand_level, 0.01)
      waiting.push(Opening { level: here.level + climb, cell: next }, is_lower)
    }

    here = waiting.pop(is_lower) else panic("nothing is filled")
  }

  var way: List<Cell> = [here.cell], cell = here.cell
  while cell != start {
    cell = came_from.get(cell) else panic("a step came from nowhere")
    way.push(cell)
  }

  way.reversed()
}
