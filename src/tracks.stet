// Turns matched regions into the pieces that move: one track for each link, and one for each region
// that has no partner.
import ./bodies { Body }
import ./cast { Cast }
import ./divide
import ./field { Field }
import ./grid { Cell, Point }
import ./layers { Bulk }
import ./matching { Link }
import ./moves { Move }
import ./scenes { Landmark }
import ./sides { Both, Side }
import ./stage

// One end of a track. Its cells all touch.
pub type Piece {
  pub readonly region: Size,
  pub readonly letter: u8,
  pub readonly cells: List<Cell>,
  pub readonly center: Point,
  pub readonly radius: F64,
  pub readonly distances: Field,
  pub readonly bulk: Bulk,
}
  claim grid.are_distinct(@cells)

// A track that has a partner is paired, and is either still or moving. `Cast.is_still` says which.
pub type Track =
  | still(ends: Both<Piece>, landmarks: List<Both<Cell>>)
  | moving(ends: Both<Piece>, landmarks: List<Both<Cell>>)
  | lone(Side, Piece)

pub fn Track.is_still(self) -> Bool { self is :still(_, _) }
pub fn Track.is_paired(self) -> Bool { self is not :lone(_, _) }

pub fn Track.landmarks(self) -> [Both<Cell>] {
  match self {
    :still(_, landmarks) | :moving(_, landmarks) => landmarks
    :lone(_, _) => []
  }
}

pub fn Track.piece(self, side: Side) -> read Piece? {
  match self {
    :still(ends, _) | :moving(ends, _) => ends.on(side)
    :lone(own_side, piece) => if own_side == side { piece } else { none }
  }
}

// A lone track has the same letter all the way.
pub fn Track.letter(self, side: Side) -> u8 {
  match self {
    :still(ends, _) | :moving(ends, _) => ends.on(side).letter
    :lone(_, piece) => piece.letter
  }
}

pub fn Track.changes_color(self) -> Bool { @letter(:from) != @letter(:to) }

pub spec fn have_letters_of(tracks: [Track], move: Move) -> Bool {
  every track in tracks {
    match track {
      :still(ends, _) | :moving(ends, _) =>
        move.has_letter(ends.from.letter) and move.has_letter(ends.to.letter)
      :lone(_, piece) => move.has_letter(piece.letter)
    }
  }
}

// The piece names this region, has its letter, and isn't empty.
pub spec fn Piece.is_from(self, roles: Cast, side: Side, region: Int) -> Bool {
  all = roles.regions.on(side).all
  @region == region and @region < all.size and @letter == all[@region].letter and @cells.size > 0
}

// The cells of the stage where a landmark starts and ends.
pub spec fn is_on_stage(placed: Both<Cell>, landmark: Landmark, move: Move) -> Bool {
  stage.is_at(placed.from, move, :from, landmark.cells.from)
    and stage.is_at(placed.to, move, :to, landmark.cells.to)
}

// The track goes from one of the link's regions to the other. It has each landmark that pairs them,
// and its two ends have that landmark's two cells.
pub spec fn Track.follows(self, link: Link, roles: Cast, move: Move) -> Bool {
  (self is :still(ends, landmarks) | :moving(ends, landmarks))
    and ends.from.is_from(roles, :from, link.from)
    and ends.to.is_from(roles, :to, link.to)
    and (every placed in landmarks {
      ends.from.cells.has(placed.from) and ends.to.cells.has(placed.to)
    })
    and every landmark in move.landmarks {
      if roles.pairs(link, landmark) {
        any placed in landmarks { is_on_stage(placed, landmark, move) }
      }
    }
}

// A still track has its region's own cells, and no others.
pub spec fn keep_still(tracks: [Track], roles: Cast, move: Move) -> Bool {
  all = roles.regions.from.all
  every track in tracks {
    if track is :still(ends, _) {
      ends.from.region < all.size
        and stage.are_at(ends.from.cells, move, :from, all[ends.from.region].cells)
    }
  }
}

// The track has the whole of a region that's in no link.
pub spec fn Track.is_loner(self, roles: Cast, move: Move) -> Bool {
  self is :lone(side, piece)
    and piece.is_from(roles, side, piece.region)
    and (every link in roles.links { link.on(side) != piece.region })
    and every cell in roles.regions.on(side).all[piece.region].cells {
      stage.covers(piece.cells, move, side, cell)
    }
}

// The first tracks are those of the links, in the same order, and the rest are of lone regions.
pub spec fn play(tracks: [Track], roles: Cast, move: Move) -> Bool {
  tracks.size >= roles.links.size
    and (every index, link in roles.links { tracks[index].follows(link, roles, move) })
    and every index in roles.links.size..tracks.size { tracks[index].is_loner(roles, move) }
}

// Every cell of every region of this figure is in one of that region's tracks.
pub spec fn leave_none_out(tracks: [Track], roles: Cast, move: Move, side: Side) -> Bool {
  every index, region in roles.regions.on(side).all {
    every cell in region.cells {
      any track in tracks { track.carries(cell, index, move, side) }
    }
  }
}

pub spec fn Track.carries(self, cell: Cell, region: Int, move: Move, side: Side) -> Bool {
  @piece(side) is some(piece)
    and piece.region == region
    and stage.covers(piece.cells, move, side, cell)
}

pub fn of(move: Move, roles: Cast) -> List<Track> {
  proved require roles.has_letters_of(move) and roles.is_of(move)
  claim have_letters_of(result, move)
  claim play(result, roles, move) and keep_still(result, roles, move)
  claim every side: Side { leave_none_out(result, roles, move, side) }

  whole = bodies.of(move, roles)
  paired_tracks(move, roles, whole)
    + lone_tracks(move, roles, whole.from, :from)
    + lone_tracks(move, roles, whole.to, :to)
}

fn paired_tracks(move: Move, roles: Cast, whole: Both<List<Body>>) -> List<Track> {
  proved require roles.is_of(move)
  proved require bodies.are_of(whole.from, move, roles, :from)
    and bodies.are_of(whole.to, move, roles, :to)
  proved require bodies.are_bare_if_still(whole.from, move, roles, :from)
  claim result.size == roles.links.size and keep_still(result, roles, move)
  claim every index, link in roles.links { result[index].follows(link, roles, move) }
  claim carry_links(result, roles, move, :from) and carry_links(result, roles, move, :to)

  landmarks = roles.links.map(link => landmarks_on_stage(link, roles, move))

  // With `Both.by`, the proof is a long search.
  shares = Both {
    from: divide.share_out(roles.links, landmarks, whole, :from),
    to: divide.share_out(roles.links, landmarks, whole, :to),
  }

  // Each link's share has its landmarks.
  prove divide.hold_landmarks(shares.from, landmarks, :from)
    and divide.hold_landmarks(shares.to, landmarks, :to)

  var tracks = List<Track>()
  for index, link in roles.links {
    // Each link so far has its track. Without this, the proof is a long search.
    invariant tracks.size == index
      and every at in 0..index { tracks[at].follows(roles.links[at], roles, move) }

    ends = Both.by(side => piece_of(whole.on(side)[link.on(side)], shares.on(side)[index]))

    // So the track's ends have them too. Without these two steps, the proof is a long search.
    prove ends.from.cells == shares.from[index] and ends.to.cells == shares.to[index]
    if roles.is_still(link, move) {
      tracks.push(:still(ends, landmarks[index]))
    } else {
      tracks.push(:moving(ends, landmarks[index]))
    }
  }

  proof shares_carry_links(tracks, shares.from, whole.from, roles, move, :from)
  proof shares_carry_links(tracks, shares.to, whole.to, roles, move, :to)
  tracks
}

spec fn carry_links(tracks: [Track], roles: Cast, move: Move, side: Side) -> Bool {
  all = roles.regions.on(side).all
  every link in roles.links {
    link.on(side) < all.size and every cell in all[link.on(side)].cells {
      any track in tracks { track.carries(cell, link.on(side), move, side) }
    }
  }
}

proof fn shares_carry_links(
  tracks: [Track],
  shares: [List<Cell>],
  whole: [Body],
  roles: Cast,
  move: Move,
  side: Side,
) {
  require bodies.are_of(whole, move, roles, side), divide.cover(shares, roles.links, whole, side)
  require tracks.size == shares.size
  require every index, link in roles.links {
    tracks[index].piece(side) is some(piece)
      and piece.region == link.on(side)
      and piece.cells == shares[index]
  }

  claim carry_links(tracks, roles, move, side)
}

// Returns the landmarks that made a link, as cells of the stage.
fn landmarks_on_stage(link: Link, roles: Cast, move: Move) -> List<Both<Cell>> {
  claim every landmark in move.landmarks {
    if roles.pairs(link, landmark) {
      any placed in result { is_on_stage(placed, landmark, move) }
    }
  }

  claim every placed in result {
    any landmark in move.landmarks {
      roles.pairs(link, landmark) and is_on_stage(placed, landmark, move)
    }
  }

  roles.landmarks_of(link, move.landmarks)
    .map(landmark => Both.by(side => stage.place(move, side, landmark.cells.on(side))))
}

fn lone_tracks(move: Move, roles: Cast, whole: [Body], side: Side) -> List<Track> {
  proved require bodies.are_of(whole, move, roles, side)
  claim every track in result { track.is_loner(roles, move) }
  claim every index, region in roles.regions.on(side).all {
    (any link in roles.links { link.on(side) == index }) or every cell in region.cells {
      any track in result { track.carries(cell, index, move, side) }
    }
  }

  roles.loners(side).map(region => :lone(side, piece_of(whole[region], whole[region].cells)))
}

fn piece_of(body: Body, cells: [Cell]) -> Piece {
  proved require grid.are_distinct(cells)
  claim result.region == body.region
    and result.letter == body.letter
    and result.cells == cells
    and cells.size > 0

  Piece {
    region: body.region,
    letter: body.letter,
    cells,
    center: grid.center(cells),
    radius: grid.radius(cells),
    distances: field.of(cells),
    bulk: body.bulk,
  }
}

// Returns the way from the piece's center to a point, in units of its radius.
pub fn Piece.offset(self, point: Point) -> Point { (point - @center) / @radius }

// Returns the cell that's furthest from the outline.
pub fn Piece.core(self) -> Cell {
  @cells.min_by(cell => @distances.at(cell.point())) else panic("a piece has no cells")
}
