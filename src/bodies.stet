// Decides which cells move with each region. A face is drawn whole behind its eyes, and an outline
// behind its fill, so a gap in one figure mustn't leave a solid shape to melt into a thin line.
import ./cast { Cast }
import ./grid { Bounds, Cell }
import ./regions { Regions }
import ./sides { Both, Side }

// A region in its own figure, with the others that are set into it as it's typed, and its partners
// in the other figure.
data Host {
  cells: List<Cell>,
  box: Bounds,
  body: List<Cell>,
  insets: Set<Size>,
  partners: List<Size>,
}

// Returns the cells of each region's body, in its own figure.
pub fn of(roles: Cast) -> Both<List<List<Cell>>> {
  claim hold(result.from, roles.regions.from) and hold(result.to, roles.regions.to)

  hosts = Both.by(side => hosts_of(roles, side))
  Both.by(side => on_side(hosts.on(side), hosts.on(side.other())))
}

// Each body has all of its region's own cells.
pub spec fn hold(bodies: [List<Cell>], found: Regions) -> Bool {
  bodies.size == found.all.size and every index, region in found.all {
    every cell in region.cells { bodies[index].has(cell) }
  }
}

fn hosts_of(roles: Cast, side: Side) -> List<Host> {
  claim result.size == roles.regions.on(side).all.size
  claim every index, host in result {
    host.cells == roles.regions.on(side).all[index].cells
      and every cell in host.cells { host.body.has(cell) }
  }

  found = roles.regions.on(side)
  var hosts = List.filled_by(found.all.size, region => {
    body = found.body(region)
    Host {
      cells: found.all[region].cells,
      box: grid.bounds(found.all[region].cells),
      insets: Set.of(body.filter_map(cell => found.owner(cell)).filter(owner => owner != region)),
      body,
      partners: [],
    }
  })

  for link in roles.links { hosts[link.on(side)].partners.push(link.on(side.other())) }
  hosts
}

fn on_side(here: [Host], there: [Host]) -> List<List<Cell>> {
  proved require every host in here {
    grid.is_one_part(host.cells) and every cell in host.cells { host.body.has(cell) }
  }

  claim result.size == here.size and every index, host in here {
    every cell in host.cells { result[index].has(cell) }
  }

  var bodies = here.map(host => host.body)

  // A body takes in all of each body that's inside it. So it's larger, and is drawn behind them.
  indexes = List.filled_by(here.size, index => index)
  for region in indexes.sorted_by(index => here[index].box.area()) {
    host = here[region]
    if is_cut_up(host, here, there) {
      bodies[region] = host.cells
      continue
    }

    grown = host.insets.keys().filter(inset => bodies[inset].size > here[inset].body.size)
    added = behind_gaps(host, here, there) + grown
    if added.is_empty() { continue }

    inside = Set.of(host.body + added.flat_map(inner => bodies[inner]))
    bodies[region] = grid.flood(host.cells[0], :corners, cell => inside.has(cell))
    proof grid.spreads_through(host.cells, bodies[region], host.cells.size)
  }

  bodies
}

// Whether gaps cut an outline into strokes that are each smaller than a fill which has a partner.
// They can't all go behind it, so the outline moves as a line at both ends.
fn is_cut_up(host: Host, here: [Host], there: [Host]) -> Bool {
  if host.partners.size < 2 or host.partners.any(stroke => not there[stroke].insets.is_empty()) {
    return false
  }

  longest = host.partners.map(stroke => there[stroke].body.size).max() else panic("no strokes")
  host.insets.any(fill => here[fill].body.size > longest and not here[fill].partners.is_empty())
}

// Lists the regions that would be set into this one but for a gap: they fill its partner in the
// other figure, and here they're still mostly within its bounds.
fn behind_gaps(host: Host, here: [Host], there: [Host]) -> List<Size> {
  outlines = host.partners.filter(partner => {
    there[partner].is_outline() and not is_cut_up(there[partner], there, here)
  })

  fills = outlines.flat_map(outline => there[outline].insets.keys())
  Set.of(fills.flat_map(fill => there[fill].partners)).keys().filter(inner => {
    cells = here[inner].cells
    not host.insets.has(inner)
      and here[inner].box.area() < host.box.area()
      and 2 * cells.count(cell => host.box.grown(-1).has(cell)) > cells.size
  })
}

// A quarter or more of an outline's body is its fill. A face's eyes and mouth come to less.
fn Host.is_outline(self) -> Bool { 4 * @cells.size <= 3 * @body.size }
