// Shares out a region that splits, or that several others join into.
import ./grid { Cell }

// One partner's stake in the region: the cells that it must get, and its size beside the others.
pub data Stake { seeds: List<Cell>, weight: F64 }

// A piece as it grows, with the cells that it could take next and their distances from its seeds.
data Growth { stake: Stake, cells: List<Cell>, rim: Heap<(Int, Int, Int)> }

// Returns a piece for each stake, which together cover the body. Each piece's cells all touch, so
// pieces overlap where one's seeds can only be joined across another's.
pub fn divide(body: [Cell], stakes: [Stake]) -> List<List<Cell>> {
  var free = Set.of(body), growths = List<Growth>()
  for stake in stakes {
    var growth = Growth { stake, cells: [], rim: Heap() }
    for cell in join_up(stake.seeds, body) { growth.annex(cell, edit free) }
    growths.push(growth)
  }

  // The piece that's furthest below its share always goes next.
  while not free.is_empty() {
    edit growth = growths.min_by(
      each => (each.rim.is_empty(), F64(each.cells.size) / each.stake.weight)
    ) else panic("a region has no stakes")
    (_, y, x) = growth.rim.pop((a, b) => a < b) else panic("a body's cells don't all touch")
    if free.has(Cell { x, y }) { growth.annex(Cell { x, y }, edit free) }
  }

  growths.map(growth => growth.cells)
}

fn Growth.annex(edit self, cell: Cell, edit free: Set<Cell>) {
  _ = free.swap_remove(cell)
  @cells.push(cell)
  for next in cell.neighbors() {
    if not free.has(next) { continue }
    squares = @stake.seeds.map(seed => (seed.x - next.x).pow(2) + (seed.y - next.y).pow(2))
    @rim.push((squares.min() else panic("a stake has no seed"), next.y, next.x), (a, b) => a < b)
  }
}

// Returns the seeds, and a shortest path through the body from each to the first.
fn join_up(seeds: [Cell], body: [Cell]) -> Set<Cell> {
  var path = Set.of([seeds[0]])
  if seeds.size == 1 { return path }

  steps = grid.steps_from(seeds[0], body)
  for seed in seeds {
    var cell = seed
    while not path.has(cell) {
      path.add(cell)
      cell = cell.neighbors().min_by(next => steps.get(next) else Int.max_value())
        else panic("a cell has no neighbors")
    }
  }

  path
}
