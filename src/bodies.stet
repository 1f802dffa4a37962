// Decides which cells move with each region. A face is drawn whole behind its eyes, and an outline
// behind its fill, so a gap in one figure mustn't leave a solid shape to melt into a thin line.
import ./cast { Cast }
import ./grid { Bounds, Cell }
import ./regions { Regions }
import ./sides { Both, Side }

// A region in its own figure, with the others that are set into it as it's typed, and its partners
// in the other figure.
data Nest {
  cells: List<Cell>,
  box: Bounds,
  body: List<Cell>,
  insets: Set<Size>,
  partners: List<Size>,
}

// Returns the cells of each region's body, in its own figure.
pub fn of(roles: Cast) -> Both<List<List<Cell>>> {
  claim hold(result.from, roles.regions.from) and hold(result.to, roles.regions.to)

  nests = Both.by(side => nests_of(roles, side))
  Both.by(side => on_side(nests.on(side), nests.on(side.other())))
}

// Each body has all of its region's own cells.
pub spec fn hold(bodies: [List<Cell>], found: Regions) -> Bool {
  bodies.size == found.all.size and every index, region in found.all {
    every cell in region.cells { bodies[index].has(cell) }
  }
}

fn nests_of(roles: Cast, side: Side) -> List<Nest> {
  claim result.size == roles.regions.on(side).all.size
  claim every index, nest in result {
    nest.cells == roles.regions.on(side).all[index].cells
      and every cell in nest.cells { nest.body.has(cell) }
  }

  found = roles.regions.on(side)
  var nests = List.filled_by(found.all.size, region => {
    body = found.body(region)
    Nest {
      cells: found.all[region].cells,
      box: grid.bounds(found.all[region].cells),
      insets: Set.of(body.filter_map(cell => found.owner(cell)).filter(owner => owner != region)),
      body,
      partners: [],
    }
  })

  for link in roles.links { nests[link.on(side)].partners.push(link.on(side.other())) }
  nests
}

fn on_side(here: [Nest], there: [Nest]) -> List<List<Cell>> {
  proved require every nest in here {
    grid.is_one_part(nest.cells) and every cell in nest.cells { nest.body.has(cell) }
  }

  claim result.size == here.size and every index, nest in here {
    every cell in nest.cells { result[index].has(cell) }
  }

  var bodies = here.map(nest => nest.body)

  // A body takes in all of each body that's inside it. So it's larger, and is drawn behind them.
  indexes = List.filled_by(here.size, index => index)
  for region in indexes.sorted_by(index => here[index].box.area()) {
    nest = here[region]
    if is_cut_up(nest, here, there) {
      bodies[region] = nest.cells
      continue
    }

    grown = nest.insets.keys().filter(inset => bodies[inset].size > here[inset].body.size)
    added = behind_gaps(nest, here, there) + grown
    if added.is_empty() { continue }

    inside = Set.of(nest.body + added.flat_map(inner => bodies[inner]))
    bodies[region] = grid.flood(nest.cells[0], :corners, cell => inside.has(cell))
    proof grid.spreads_through(nest.cells, bodies[region], nest.cells.size)
  }

  bodies
}

// Whether gaps cut an outline into strokes that are each smaller than a fill which has a partner.
// They can't all go behind it, so the outline moves as a line at both ends.
fn is_cut_up(nest: Nest, here: [Nest], there: [Nest]) -> Bool {
  if nest.partners.size < 2 or nest.partners.any(stroke => not there[stroke].insets.is_empty()) {
    return false
  }

  longest = nest.partners.map(stroke => there[stroke].body.size).max() else panic("no strokes")
  nest.insets.any(fill => here[fill].body.size > longest and not here[fill].partners.is_empty())
}

// Lists the regions that would be set into this one but for a gap: they fill its partner in the
// other figure, and here they're still mostly within its bounds.
fn behind_gaps(nest: Nest, here: [Nest], there: [Nest]) -> List<Size> {
  outlines = nest.partners.filter(partner => {
    there[partner].is_outline() and not is_cut_up(there[partner], there, here)
  })

  fills = outlines.flat_map(outline => there[outline].insets.keys())
  Set.of(fills.flat_map(fill => there[fill].partners)).keys().filter(inner => {
    cells = here[inner].cells
    not nest.insets.has(inner)
      and here[inner].box.area() < nest.box.area()
      and 2 * cells.count(cell => nest.box.grown(-1).has(cell)) > cells.size
  })
}

// A quarter or more of an outline's body is its fill. A face's eyes and mouth come to less.
fn Nest.is_outline(self) -> Bool { 4 * @cells.size <= 3 * @body.size }
