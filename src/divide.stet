// Shares out a region that splits, or that several others join into.
import ./bodies { Body }
import ./grid { Cell, Point }
import ./matching { Link }
import ./sides { Both, Side }

// Returns each link's cells on one side: its region's body, or a part if the region has more links.
pub fn share_out(
  links: [Link],
  landmarks: [List<Both<Cell>>],
  bodies: Both<List<Body>>,
  side: Side,
) -> List<List<Cell>> {
  proved require landmarks.size == links.size and every index, link in links {
    link.on(side) < bodies.on(side).size and every placed in landmarks[index] {
      bodies.on(side)[link.on(side)].cells.has(placed.on(side))
    }
  }

  proved require every body in bodies.on(side) { grid.are_distinct(body.cells) }
  claim hold_landmarks(result, landmarks, side)
  claim cover(result, links, bodies.on(side), side)
  claim every share in result { grid.are_distinct(share) }
  claim every index, link in links {
    if matching.is_only_link(links, side, index) {
      result[index] == bodies.on(side)[link.on(side)].cells
    }
  }

  var shares = List.filled(links.size, List<Cell>())
  indexes = List.filled_by(links.size, index => index)
  groups = indexes.group_by(index => links[index].on(side))
  for region, siblings in groups {
    invariant shares.size == links.size
    invariant every index, link in links {
      _rest.has(link.on(side))
        or every placed in landmarks[index] { shares[index].has(placed.on(side)) }
    }

    invariant every link in links {
      _rest.has(link.on(side)) or is_covered(link, shares, links, bodies.on(side), side)
    }

    invariant every share in shares { grid.are_distinct(share) }
    invariant every index, link in links {
      if not _rest.has(link.on(side)) and matching.is_only_link(links, side, index) {
        shares[index] == bodies.on(side)[link.on(side)].cells
      }
    }

    body = bodies.on(side)[region].cells
    if siblings.size == 1 {
      shares[siblings[0]] = body
      continue
    }

    partners = siblings.map(index => bodies.on(side.other())[links[index].on(side.other())].cells)
    spread = grid.bounds(partners.flat_map(partner => partner))
    stakes = List.filled_by(siblings.size, sibling => {
      paired = landmarks[siblings[sibling]].map(landmark => landmark.on(side))
      place = spread.relative(grid.center(partners[sibling]))
      Stake {
        seeds: if paired.is_empty() { [cell_at(place, body)] } else { paired },
        weight: F64(partners[sibling].size),
      }
    })

    pieces = divide(body, stakes)
    prove every a in 0..siblings.size {
      every b in 0..a { siblings[b] < siblings[a] }
    }

    spec before = shares
    for sibling, piece in pieces {
      invariant shares.size == links.size
      invariant every share in shares { grid.are_distinct(share) }
      invariant every at in 0..sibling { shares[siblings[at]] == pieces[at] }
      invariant every index, link in links {
        link.on(side) == region or shares[index] == before[index]
      }

      shares[siblings[sibling]] = piece
    }
  }

  shares
}

// Each cell of a linked body is in the share of one of its links.
pub spec fn cover(shares: [List<Cell>], links: [Link], bodies: [Body], side: Side) -> Bool {
  shares.size == links.size
    and every link in links { is_covered(link, shares, links, bodies, side) }
}

spec fn is_covered(
  link: Link,
  shares: [List<Cell>],
  links: [Link],
  bodies: [Body],
  side: Side,
) -> Bool {
  shares.size == links.size
    and link.on(side) < bodies.size
    and every cell in bodies[link.on(side)].cells {
      any index, sibling in links {
        sibling.on(side) == link.on(side) and shares[index].has(cell)
      }
    }
}

pub spec fn hold_landmarks(
  shares: [List<Cell>],
  landmarks: [List<Both<Cell>>],
  side: Side,
) -> Bool {
  shares.size == landmarks.size and every index, own in landmarks {
    every placed in own { shares[index].has(placed.on(side)) }
  }
}

// Returns the shape's cell that's nearest to a place, which is relative to the shape's bounds.
fn cell_at(place: Point, shape: [Cell]) -> Cell {
  box = grid.bounds(shape)
  shape.min_by(cell => (box.relative(cell.point()) - place).length()) else panic("a shape is empty")
}

// One partner's stake in the region: the cells that it must get, and its size beside the others.
data Stake { seeds: List<Cell>, weight: F64 }

// A piece as it grows, with the cells that it could take next and their distances from its seeds.
data Growth { stake: Stake, cells: List<Cell>, rim: Heap<(Int, Int, Int)> }

// Returns a piece for each stake, which together cover the body. Each piece's cells all touch, so
// pieces overlap where one's seeds can only be joined across another's.
fn divide(body: [Cell], stakes: [Stake]) -> List<List<Cell>> {
  claim result.size == stakes.size and every piece in result { grid.are_distinct(piece) }
  claim every cell in body {
    any piece in result { piece.has(cell) }
  }

  claim every index, stake in stakes {
    every seed in stake.seeds { result[index].has(seed) }
  }

  var free = Set.of(body), growths = List<Growth>()
  for done, stake in stakes {
    invariant growths.size == done and have_seeds(growths, stakes)
    invariant every growth in growths { growth.has_taken(free) }

    var growth = Growth { stake, cells: [], rim: Heap() }
    path = join_up(stake.seeds, body).keys()
    for count, cell in path {
      invariant growth.cells == path[..count] and growth.has_taken(free)
      invariant every each in growths { each.has_taken(free) }
      invariant every other in body {
        free.has(other) or growth.cells.has(other) or any each in growths { each.cells.has(other) }
      }

      growth.annex(cell, edit free)
    }

    growths.push(growth)
  }

  // The piece that's furthest below its share always goes next.
  while not free.is_empty() {
    invariant growths.size == stakes.size and have_seeds(growths, stakes)
    invariant every each in growths { each.has_taken(free) }
    invariant every cell in body {
      free.has(cell) or any each in growths { each.cells.has(cell) }
    }

    edit growth = growths.min_by(
      each => (each.rim.is_empty(), F64(each.cells.size) / each.stake.weight)
    ) else panic("a region has no stakes")
    (_, y, x) = growth.rim.pop((a, b) => a < b) else panic("a body's cells don't all touch")
    if free.has(Cell { x, y }) { growth.annex(Cell { x, y }, edit free) }
  }

  growths.map(growth => growth.cells)
}

spec fn have_seeds(growths: [Growth], stakes: [Stake]) -> Bool {
  growths.size <= stakes.size and every index, growth in growths {
    every seed in stakes[index].seeds { growth.cells.has(seed) }
  }
}

// It has each of its cells once, and none of them is still free.
spec fn Growth.has_taken(self, free: Set<Cell>) -> Bool {
  grid.are_distinct(@cells) and every cell in @cells { not free.has(cell) }
}

fn Growth.annex(edit self, cell: Cell, edit free: Set<Cell>) {
  claim @cells == old @cells + [cell]
  claim every other: Cell { free.has(other) == ((old free).has(other) and other != cell) }

  _ = free.swap_remove(cell)
  @cells.push(cell)
  for next in cell.neighbors() {
    if not free.has(next) { continue }
    squares = @stake.seeds.map(seed => (seed.x - next.x).pow(2) + (seed.y - next.y).pow(2))
    @rim.push((squares.min() else panic("a stake has no seed"), next.y, next.x), (a, b) => a < b)
  }
}

// Returns the seeds, and a shortest path through the body from each to the first.
fn join_up(seeds: [Cell], body: [Cell]) -> Set<Cell> {
  claim every seed in seeds { result.has(seed) }

  var path = Set.of([seeds[0]])
  if seeds.size == 1 { return path }

  steps = grid.steps_from(seeds[0], body)
  for done, seed in seeds {
    var cell = seed
    while not path.has(cell) {
      invariant every at in 0..done { path.has(seeds[at]) }
      invariant cell == seed or path.has(seed)

      path.add(cell)
      cell = cell.neighbors().min_by(next => steps.get(next) else Int.max_value())
        else panic("a cell has no neighbors")
    }
  }

  path
}
