// Keeps a lone piece on the neighbor that it shrinks into or grows from. Its pose only brings it
// near, since the neighbor's outline is a blend, and both are rounded to cells.
import ./grid { Bounds, Cell, Grid }
import ./layers { Layer }
import ./rig { Guest, Rig }

const no_shift = Cell { x: 0, y: 0 }

// Returns the pieces, with each lone one that has come loose moved back by the shortest way.
pub fn hold_on(puppet: Rig, drawn: [Layer]) -> List<Layer> {
  claim result.size == drawn.size
  claim every index, piece in drawn {
    result[index].bulk == piece.bulk
      and result[index].cells.size == piece.cells.size
      and if grid.are_distinct(piece.cells) { grid.are_distinct(result[index].cells) }
  }

  claim every index, track in puppet.tracks {
    if index < drawn.size and track.is_paired() { result[index] == drawn[index] }
  }

  guests = puppet.guests()
  if guests.is_empty() { return drawn }

  var settled = copy drawn
  for index, _ in guests { settled[index].cells.clear() }
  var pile = Pile { puppet, owners: layers.stack(settled, puppet.area), pieces: settled }
  var shifts = List.filled(drawn.size, no_shift)
  for index, first in guests {
    invariant shifts.size == drawn.size
      and every at, shift in shifts { guests.has(at) or shift == no_shift }

    cells = drawn[index].cells
    if cells.is_empty() { continue }

    // What's on a lone piece goes along with it, and outlasts it on the next one down.
    var guest = first
    while drawn[guest.host].cells.is_empty() and guests.get(guest.host) is some(next) {
      guest = next
    }

    along = shifts[guest.host]
    start = if fits(grid.bounds(cells), along, puppet.area) { along } else { no_shift }
    way = pile.way_back(index, guest, moved(cells, start))
    shifts[index] = start.moved(way.x, way.y)
    pile.add(index, moved(cells, shifts[index]))
  }

  List.filled_by(drawn.size, index => Layer {
    cells: moved(drawn[index].cells, shifts[index]),
    bulk: drawn[index].bulk,
  })
}

fn moved(cells: [Cell], shift: Cell) -> List<Cell> {
  cells.map(cell => cell.moved(shift.x, shift.y))
}

fn fits(box: Bounds, shift: Cell, area: Bounds) -> Bool {
  area.has(box.low.moved(shift.x, shift.y)) and area.has(box.high.moved(shift.x, shift.y))
}

fn length(shift: Cell) -> F64 { shift.point().length() }

// The pieces that are in place so far, and the one that shows in each cell.
data Pile { puppet: read Rig, pieces: List<Layer>, owners: Grid<Size?> }

fn Pile.add(edit self, index: Size, take cells: List<Cell>) {
  @pieces[index].cells = cells
  layers.paint(edit @owners, @pieces, index)
}

fn Pile.would_show(self, index: Size, cell: Cell) -> Bool {
  @owners.has(cell) and layers.would_show(@owners, @pieces, index, cell)
}

// A host's region may be in several pieces, and any of them will do.
fn Pile.is_host(self, index: Size, guest: Guest) -> Bool {
  tracks = @puppet.tracks
  tracks[index].piece(guest.side)?.region == tracks[guest.host].piece(guest.side)?.region
}

fn Pile.shows_host(self, cell: Cell, guest: Guest) -> Bool {
  owner = @owners.get(cell) else return false
  (owner else @puppet.backdrop) is some(top) and @is_host(top, guest)
}

// Returns the least shift that has a piece seen to touch its host. It stays where it is if it's out
// of sight, or if no such shift keeps it on the stage.
fn Pile.way_back(self, index: Size, guest: Guest, cells: [Cell]) -> Cell {
  shown = Set.of(cells.filter(cell => @would_show(index, cell)))
  is_on = shown.any(cell => {
    @shows_host(cell, guest) or cell.neighbors().any(next => @shows_host(next, guest))
  })

  if is_on or shown.is_empty() { return no_shift }

  var seats = Set<Cell>()
  for other, piece in @pieces {
    if not @is_host(other, guest) { continue }
    for cell in piece.cells.filter(cell => @owners.at(cell) == other) {
      around = cell.neighbors().filter(next => not @shows_host(next, guest))
      seats.extend(around.filter(next => @would_show(index, next)))
    }
  }

  box = grid.bounds(cells)
  edge = shown.keys().filter(cell => cell.neighbors().any(next => not shown.has(next)))
  ways = seats.filter_map(seat => {
    shifts = edge.map(cell => seat.moved(-cell.x, -cell.y))
    shifts.filter(shift => fits(box, shift, @puppet.area)).min_by(length)
  })

  ways.min_by(length) else no_shift
}
