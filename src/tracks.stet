// Turns matched regions into the pieces that move: one track for each link, and one for each region
// that has no partner. From here on, cells are the stage's.
import ./cast { Cast }
import ./divide { Stake, divide }
import ./field { Field }
import ./grid { Cell, Point }
import ./matching { Link }
import ./scene { Scene }
import ./sides { Both, Side }
import ./stage

// One end of a track. Its cells all touch.
pub data Piece {
  region: Size,
  letter: u8,
  cells: List<Cell>,
  center: Point,
  radius: F64,
  distances: Field,
  body_size: Size,  // of the whole region
}

pub type Track = paired(ends: Both<Piece>, landmarks: List<Both<Cell>>) | lone(Side, Piece)

pub fn Track.piece(self, side: Side) -> read Piece? {
  match self {
    :paired(ends, _) => ends.on(side)
    :lone(own_side, piece) => if own_side == side { piece } else { none }
  }
}

// A lone track has the same letter all the way.
pub fn Track.letter(self, side: Side) -> u8 {
  match self {
    :paired(ends, _) => ends.on(side).letter
    :lone(_, piece) => piece.letter
  }
}

pub fn Track.changes_color(self) -> Bool { @letter(:from) != @letter(:to) }

pub spec fn have_letters_of(tracks: [Track], typed: Scene) -> Bool {
  every track in tracks {
    match track {
      :paired(ends, _) => typed.has_letter(ends.from.letter) and typed.has_letter(ends.to.letter)
      :lone(_, piece) => typed.has_letter(piece.letter)
    }
  }
}

// The first tracks are those of the cast's links, in the same order.
pub fn of(typed: Scene, roles: Cast) -> List<Track> {
  proved require roles.has_letters_of(typed)
  claim have_letters_of(result, typed)

  bodies = Both.by(side => bodies_on_stage(typed, roles, side))
  landmarks = roles.links.map(link => {
    roles.landmarks_of(link, typed.landmarks)
      .map(landmark => Both.by(side => stage.place(typed, side, landmark.cells.on(side))))
  })

  shares = Both.by(side => share_out(roles.links, landmarks, bodies, side))

  var tracks = List<Track>()
  for index, link in roles.links {
    ends = Both.by(side => bodies.on(side)[link.on(side)].piece(shares.on(side)[index]))
    tracks.push(:paired(ends, landmarks[index]))
  }

  for side in Side.all {
    for region in roles.loners(side) {
      body = bodies.on(side)[region]
      tracks.push(:lone(side, body.piece(body.cells)))
    }
  }

  tracks
}

// A region with all that's set into it.
data Body { region: Size, letter: u8, cells: List<Cell> }

fn bodies_on_stage(typed: Scene, roles: Cast, side: Side) -> List<Body> {
  proved require roles.has_letters_of(typed)
  claim every body in result { typed.has_letter(body.letter) }

  found = roles.regions.on(side)
  List.filled_by(found.all.size, region => Body {
    region,
    letter: found.all[region].letter,
    cells: found.body(region).map(cell => stage.place(typed, side, cell)),
  })
}

fn Body.piece(self, cells: [Cell]) -> Piece {
  Piece {
    region: @region,
    letter: @letter,
    cells,
    center: grid.center(cells),
    radius: grid.radius(cells),
    distances: field.of(cells),
    body_size: @cells.size,
  }
}

// Returns each link's cells on one side: its region's body, or a part if the region has more links.
fn share_out(
  links: [Link],
  landmarks: [List<Both<Cell>>],
  bodies: Both<List<Body>>,
  side: Side,
) -> List<List<Cell>> {
  var shares = links.map(link => bodies.on(side)[link.on(side)].cells)
  indexes = List.filled_by(links.size, index => index)
  for region, siblings in indexes.group_by(index => links[index].on(side)) {
    if siblings.size == 1 { continue }

    body = bodies.on(side)[region].cells
    partners = siblings.map(index => bodies.on(side.other())[links[index].on(side.other())].cells)
    spread = grid.bounds(partners.flat_map(partner => partner))
    stakes = List.filled_by(siblings.size, sibling => {
      marked = landmarks[siblings[sibling]].map(landmark => landmark.on(side))
      place = spread.relative(grid.center(partners[sibling]))
      Stake {
        seeds: if marked.is_empty() { [cell_at(place, body)] } else { marked },
        weight: F64(partners[sibling].size),
      }
    })

    for sibling, piece in divide(body, stakes) { shares[siblings[sibling]] = piece }
  }

  shares
}

// Returns the shape's cell that's nearest to a place, which is relative to the shape's bounds.
fn cell_at(place: Point, shape: [Cell]) -> Cell {
  box = grid.bounds(shape)
  shape.min_by(cell => (box.relative(cell.point()) - place).length()) else panic("a shape is empty")
}

// Returns the way from the piece's center to a point, in units of its radius.
pub fn Piece.offset(self, point: Point) -> Point { (point - @center) / @radius }

// Returns the cell that's furthest from the outline.
pub fn Piece.core(self) -> Cell {
  @cells.min_by(cell => @distances.at(cell.point())) else panic("a piece has no cells")
}
