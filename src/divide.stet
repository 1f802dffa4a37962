// Shares out a region that splits, or that several others join into.
import ./grid { Cell }

// One partner's stake in the region: the cells that it must get, and its size beside the others.
pub data Stake { seeds: List<Cell>, weight: F64 }

// A piece as it grows, with the cells that it could take next and their distances from its seeds.
data Growth { stake: Stake, cells: List<Cell>, rim: Heap<(Int, Int, Int)> }

// Returns a piece for each stake, which together cover the body. Each piece's cells all touch, so
// pieces overlap where one's seeds can only be joined across another's.
pub fn divide(body: [Cell], stakes: [Stake]) -> List<List<Cell>> {
  claim result.size == stakes.size
  claim every cell in body {
    any piece in result { piece.has(cell) }
  }

  claim every index, stake in stakes {
    every seed in stake.seeds { result[index].has(seed) }
  }

  var free = Set.of(body), growths = List<Growth>()
  for done, stake in stakes {
    invariant growths.size == done and have_seeds(growths, stakes)

    var growth = Growth { stake, cells: [], rim: Heap() }
    path = join_up(stake.seeds, body).keys()
    for count, cell in path {
      invariant growth.cells == path[..count]
      invariant every other in body {
        free.has(other) or growth.cells.has(other) or any each in growths { each.cells.has(other) }
      }

      growth.annex(cell, edit free)
    }

    growths.push(growth)
  }

  // The piece that's furthest below its share always goes next.
  while not free.is_empty() {
    invariant growths.size == stakes.size and have_seeds(growths, stakes)
    invariant every cell in body {
      free.has(cell) or any each in growths { each.cells.has(cell) }
    }

    edit growth = growths.min_by(
      each => (each.rim.is_empty(), F64(each.cells.size) / each.stake.weight)
    ) else panic("a region has no stakes")
    (_, y, x) = growth.rim.pop((a, b) => a < b) else panic("a body's cells don't all touch")
    if free.has(Cell { x, y }) { growth.annex(Cell { x, y }, edit free) }
  }

  growths.map(growth => growth.cells)
}

spec fn have_seeds(growths: [Growth], stakes: [Stake]) -> Bool {
  growths.size <= stakes.size and every index, growth in growths {
    every seed in stakes[index].seeds { growth.cells.has(seed) }
  }
}

fn Growth.annex(edit self, cell: Cell, edit free: Set<Cell>) {
  claim @cells == old @cells + [cell]
  claim every other: Cell { free.has(other) == ((old free).has(other) and other != cell) }

  _ = free.swap_remove(cell)
  @cells.push(cell)
  for next in cell.neighbors() {
    if not free.has(next) { continue }
    squares = @stake.seeds.map(seed => (seed.x - next.x).pow(2) + (seed.y - next.y).pow(2))
    @rim.push((squares.min() else panic("a stake has no seed"), next.y, next.x), (a, b) => a < b)
  }
}

// Returns the seeds, and a shortest path through the body from each to the first.
fn join_up(seeds: [Cell], body: [Cell]) -> Set<Cell> {
  claim every seed in seeds { result.has(seed) }

  var path = Set.of([seeds[0]])
  if seeds.size == 1 { return path }

  steps = grid.steps_from(seeds[0], body)
  for done, seed in seeds {
    var cell = seed
    while not path.has(cell) {
      invariant every at in 0..done { path.has(seeds[at]) }
      invariant cell == seed or path.has(seed)

      path.add(cell)
      cell = cell.neighbors().min_by(next => steps.get(next) else Int.max_value())
        else panic("a cell has no neighbors")
    }
  }

  path
}
