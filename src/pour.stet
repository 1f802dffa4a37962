// Turns a blended distance field into cells. Cutting the field at 0 would let thin limbs break up
// and fade, so a set number of cells is poured into it, and they settle where it's lowest.
import ./grid { Bounds, Cell }

// A spring that's cut off behind a ridge is reached only if it's lower than the rim by this much.
const strand_cost = 0.2

// Nor is it reached while the rim is lower than this. A typed shape's own cells are all lower, so
// one that isn't blended yet comes out exactly.
const lowest_strand_level = -0.25

data Opening { level: F64, cell: Cell }

fn is_lower(a: Opening, b: Opening) -> Bool {
  (a.level, a.cell.y, a.cell.x) < (b.level, b.cell.y, b.cell.x)
}

// Returns `count` cells of `area` that all touch. It starts at the lowest of the springs, and runs
// a thin strand to any other that would be left dry, so that no limb is dropped.
pub fn pour(count: Size, springs: [Cell], area: Bounds, level: fn(Cell) -> F64) -> List<Cell> {
  require springs.all(spring => area.has(spring))

  var rim = Heap<Opening>()
  for cell in springs {
    rim.push(Opening { level: max(level(cell) + strand_cost, lowest_strand_level), cell }, is_lower)
  }

  start = springs.min_by(level) else panic("there's no spring")
  var filled = Set<Cell>(), seen = Set<Cell>(), goal = start
  while filled.size < count {
    while filled.has(goal) {
      goal = (rim.pop(is_lower) else panic("the stage is too small")).cell
    }

    cell = next_toward(goal, filled)
    filled.add(cell)
    for next in cell.neighbors() {
      if area.has(next) and not seen.has(next) {
        seen.add(next)
        rim.push(Opening { level: level(next), cell: next }, is_lower)
      }
    }
  }

  filled.keys()
}

// Returns the goal if it touches a filled cell or is the first, and otherwise a step on the way.
fn next_toward(goal: Cell, filled: Set<Cell>) -> Cell {
  if goal.neighbors().any(cell => filled.has(cell)) { return goal }
  from = filled.keys().min_by(cell => (cell.point() - goal.point()).length()) else return goal
  from.moved((goal.x - from.x).sign(), (goal.y - from.y).sign())
}
