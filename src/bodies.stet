// Decides which cells move with each region, which are its body. A region takes along what's set
// into it: a face is drawn whole behind its eyes, so that no hole shows when they move. There are
// four exceptions.
// - A still region has just its own cells, since it keeps its shape whatever leaves it.
// - So does a lone one, if it would swell as what's inside it left.
// - So does an outline that gaps cut into short strokes in the other figure.
// - Any other outline with a gap takes its fill along as if it had none, or a solid shape at one
//   end would have to melt into a thin line at the other.
import ./cast { Cast }
import ./grid { Bounds, Cell }
import ./layers { Bulk }
import ./moves { Move }
import ./regions { Regions }
import ./sides { Both, Side }
import ./stage

// From here on, cells are the stage's. The bulk is the number of `cells`, except that a lone
// region's always counts what's set into it, so that it stays behind that.
pub data Body { region: Size, letter: u8, cells: List<Cell>, bulk: Bulk }

// Each region has a body, with its letter and all of its own cells, and no cell twice.
pub spec fn are_of(bodies: [Body], move: Move, roles: Cast, side: Side) -> Bool {
  all = roles.regions.on(side).all
  bodies.size == all.size and every index, body in bodies {
    body.region == index
      and body.letter == all[index].letter
      and grid.are_distinct(body.cells)
      and every cell in all[index].cells { stage.covers(body.cells, move, side, cell) }
  }
}

pub spec fn are_bare_if_still(bodies: [Body], move: Move, roles: Cast, side: Side) -> Bool {
  all = roles.regions.on(side).all
  bodies.size == all.size and every link in roles.links {
    if roles.is_still(link, move) {
      stage.are_at(bodies[link.on(side)].cells, move, side, all[link.on(side)].cells)
    }
  }
}

pub fn of(move: Move, roles: Cast) -> Both<List<Body>> {
  claim are_of(result.from, move, roles, :from) and are_of(result.to, move, roles, :to)
  claim are_bare_if_still(result.from, move, roles, :from)

  nests = Both.by(side => nests_of(roles, side))
  Both.by(side => on_side(move, roles, nests, side))
}

fn on_side(move: Move, roles: Cast, nests: Both<List<Nest>>, side: Side) -> List<Body> {
  proved require are_nests(nests.on(side), roles.regions.on(side))
  claim are_of(result, move, roles, side) and are_bare_if_still(result, move, roles, side)

  here = nests.on(side)
  closed = close_gaps(here, nests.on(side.other()))
  still = Set.of(roles.links.filter(link => roles.is_still(link, move)).map(link => link.on(side)))
  List.filled_by(here.size, region => {
    nest = here[region]
    (cells, bulk) = if still.has(region) {
      (nest.own[..], nest.own.size)
    } else if nest.is_lone() {
      (lone_cells(nest, here), closed[region].size)
    } else {
      (closed[region][..], closed[region].size)
    }

    letter = roles.regions.on(side).all[region].letter
    Body { region, letter, cells: cells.map(cell => stage.place(move, side, cell)), bulk }
  })
}

// A region as it's typed, with the regions that are set into it and its partners.
data Nest {
  own: List<Cell>,
  filled: List<Cell>,  // its own cells, and those of its insets
  box: Bounds,
  insets: Set<Size>,
  partners: List<Size>,
}

// These have all of the region's own cells, and none twice.
spec fn Nest.is_in(self, cells: [Cell]) -> Bool {
  grid.are_distinct(cells) and every cell in @own { cells.has(cell) }
}

spec fn are_nests(nests: [Nest], found: Regions) -> Bool {
  nests.size == found.all.size and every index, nest in nests {
    nest.own == found.all[index].cells and nest.is_in(nest.filled)
  }
}

fn nests_of(roles: Cast, side: Side) -> List<Nest> {
  claim are_nests(result, roles.regions.on(side))

  found = roles.regions.on(side)
  var nests = List.filled_by(found.all.size, region => {
    filled = with_insets(found, region)
    Nest {
      own: found.all[region].cells,
      box: grid.bounds(found.all[region].cells),
      insets: Set.of(filled.filter_map(cell => found.owner(cell)).filter(owner => owner != region)),
      filled,
      partners: [],
    }
  })

  for link in roles.links { nests[link.on(side)].partners.push(link.on(side.other())) }
  nests
}

// Returns a region's cells, and those of the regions that it surrounds and reaches without a blank.
fn with_insets(found: Regions, region: Size) -> List<Cell> {
  claim grid.are_distinct(result) and every cell in found.all[region].cells { result.has(cell) }

  own = found.all[region].cells
  box = grid.bounds(own).grown(1)
  outside = grid.flood(box.low, :sides, cell => box.has(cell) and found.owner(cell) != region)

  // A region can slip out between two cells that only touch at a corner, and then it isn't set in.
  exposed = Set.of(outside.filter_map(cell => found.owner(cell)))
  filled = grid.flood(own[0], :corners, cell => {
    found.owner(cell) is some(other) and not exposed.has(other)
  })

  proof grid.spreads_through(own, filled, own.size)
  filled
}

fn Nest.is_lone(self) -> Bool { @partners.is_empty() }

fn Nest.fill_size(self) -> Int { @filled.size - @own.size }

// The bar for an outline is low, at a quarter fill, since a gap in one that's missed floods its
// fill. A detail comes to less, as the belly does on the prince's tunic.
fn Nest.is_outline(self) -> Bool { 4 * @fill_size() >= @filled.size }

// The bar for leaving a lone region hollow is higher, at over half, since large eyes can come to
// more than a quarter of a face, and holes would open around them as it shrank.
fn Nest.is_mostly_fill(self) -> Bool { 2 * @fill_size() > @filled.size }

// A lone region is drawn whole behind what's set into it, unless uncovering that would make it
// swell. It would if something there has a partner to leave for, or if it's mostly fill.
fn lone_cells(nest: Nest, here: [Nest]) -> [Cell] {
  goes_as_one = nest.insets.all(inset => here[inset].is_lone())
  if goes_as_one and not nest.is_mostly_fill() { nest.filled } else { nest.own }
}

// Returns each region's cells with what's set into it, once gaps in either figure are allowed for.
fn close_gaps(here: [Nest], there: [Nest]) -> List<List<Cell>> {
  proved require every nest in here {
    grid.is_one_part(nest.own) and grid.are_distinct(nest.own) and nest.is_in(nest.filled)
  }

  claim result.size == here.size and every index, nest in here { nest.is_in(result[index]) }

  var closed = here.map(nest => nest.filled)

  // A region takes in all that each one inside it has. So it's larger, and is drawn behind them.
  indexes = List.filled_by(here.size, index => index)
  for region in indexes.sorted_by(index => here[index].box.area()) {
    nest = here[region]
    if is_cut_up(nest, here, there) {
      closed[region] = nest.own
      continue
    }

    grown = nest.insets.keys().filter(inset => closed[inset].size > here[inset].filled.size)
    added = behind_gaps(nest, here, there) + grown
    if added.is_empty() { continue }

    inside = Set.of(nest.filled + added.flat_map(inner => closed[inner]))
    closed[region] = grid.flood(nest.own[0], :corners, cell => inside.has(cell))
    proof grid.spreads_through(nest.own, closed[region], nest.own.size)
  }

  closed
}

// Whether gaps cut an outline into strokes that are each smaller than a fill which has a partner.
// What's smaller goes in front, so they can't stay behind it, and the outline moves as a line at
// both ends.
fn is_cut_up(nest: Nest, here: [Nest], there: [Nest]) -> Bool {
  if nest.partners.size < 2 or nest.partners.any(stroke => not there[stroke].insets.is_empty()) {
    return false
  }

  longest = nest.partners.map(stroke => there[stroke].filled.size).max() else panic("no strokes")
  nest.insets.any(fill => here[fill].filled.size > longest and not here[fill].is_lone())
}

// Lists the regions that would be set into this one but for a gap: they fill its partner in the
// other figure, and here they're within it.
fn behind_gaps(nest: Nest, here: [Nest], there: [Nest]) -> List<Size> {
  outlines = nest.partners.filter(partner => {
    there[partner].is_outline() and not is_cut_up(there[partner], there, here)
  })

  fills = outlines.flat_map(outline => there[outline].insets.keys())
  Set.of(fills.flat_map(fill => there[fill].partners))
    .keys()
    .filter(inner => not nest.insets.has(inner) and here[inner].is_within(nest))
}

// Over half of its cells have to be inside the other's bounds. That lets a fill poke out through
// the gap, but not one that has mostly left. Its own bounds have to be smaller, so that no two
// regions are each within the other.
fn Nest.is_within(self, outer: Nest) -> Bool {
  @box.area() < outer.box.area()
    and 2 * @own.count(cell => outer.box.grown(-1).has(cell)) > @own.size
}
