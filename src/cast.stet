// The regions of a move's two figures, and what becomes of each.
import vectors { vec3 }
import ./grid
import ./matching { Link, Traits }
import ./moves { Move }
import ./regions { Regions }
import ./scenes { Landmark }
import ./sides { Both, Side }
import ./stage

pub data Cast { regions: Both<Regions>, links: List<Link> }

pub spec fn Cast.has_letters_of(self, move: Move) -> Bool {
  (every region in @regions.from.all { move.has_letter(region.letter) })
    and every region in @regions.to.all { move.has_letter(region.letter) }
}

// The regions are those of the move's figures, and each link is between two of them.
pub spec fn Cast.is_of(self, move: Move) -> Bool {
  @regions.from.make_up(move.figures.from.letters)
    and @regions.to.make_up(move.figures.to.letters)
    and every link in @links {
      link.from < @regions.from.all.size and link.to < @regions.to.all.size
    }
}

// The link's region in one figure has the landmark's cell there.
pub spec fn Cast.holds(self, link: Link, side: Side, landmark: Landmark) -> Bool {
  all = @regions.on(side).all
  link.on(side) < all.size and all[link.on(side)].cells.has(landmark.cells.on(side))
}

pub spec fn Cast.pairs(self, link: Link, landmark: Landmark) -> Bool {
  @holds(link, :from, landmark) and @holds(link, :to, landmark)
}

// Each landmark's two regions are linked, and a region that holds one has no link but those.
pub spec fn Cast.obeys(self, landmarks: [Landmark]) -> Bool {
  (every landmark in landmarks {
    any link in @links { @pairs(link, landmark) }
  })
    and every link in @links {
      every landmark in landmarks {
        if @holds(link, :from, landmark) or @holds(link, :to, landmark) {
          any cause in landmarks { @pairs(link, cause) }
        }
      }
    }
}

pub fn of(move: Move) -> Cast {
  claim result.is_of(move) and result.obeys(move.landmarks)
  claim result.has_letters_of(move)
  claim stage.has_blank(move) or result.links.size > 0

  found = Both.by(side => regions.find(move.figures.on(side).letters))
  traits = Both.by(side => traits_of(found.on(side), move))
  var by_hand = List<Link>()
  for done, landmark in move.landmarks {
    invariant by_hand.size == done
      and every at in 0..done { is_link_of(by_hand[at], move.landmarks[at], found) }

    by_hand.push(link_of(landmark, found))
  }

  var links = matching.match_up(traits, by_hand)

  // A full stage needs a background to show through its gaps, and a lone region would swell there.
  if links.is_empty() and not stage.has_blank(move) {
    links.push(Both.by(side => largest(found.on(side))))
  }

  Cast { links, regions: found }
}

// Returns the region with the most cells, and the first in reading order on a tie.
fn largest(found: Regions) -> Size {
  claim result < found.all.size and every index, region in found.all {
    most = found.all[result].cells.size
    if index < result { region.cells.size < most } else { region.cells.size <= most }
  }

  found.all.find_max_by(region => region.cells.size) else panic("a full stage has no regions")
}

fn link_of(landmark: Landmark, found: Both<Regions>) -> Link {
  claim is_link_of(result, landmark, found)

  Both.by(side => {
    found.on(side).owner(landmark.cells.on(side)) else panic("a landmark is on a blank cell")
  })
}

fn is_link_of(link: Link, landmark: Landmark, found: Both<Regions>) -> Bool {
  found.from.owner(landmark.cells.from) == link.from
    and found.to.owner(landmark.cells.to) == link.to
}

// Returns the landmarks that made a link. An automatic link has none.
pub fn Cast.landmarks_of(self, link: Link, landmarks: [Landmark]) -> List<Landmark> {
  claim every landmark in landmarks {
    if @pairs(link, landmark) { result.has(landmark) }
  }

  claim every landmark in result { landmarks.has(landmark) and @pairs(link, landmark) }

  landmarks.filter(landmark => is_link_of(link, landmark, @regions))
}

// A region is still if it has the same letter and cells of the stage in both figures, it's its own
// only partner, and no pair sends one of its cells elsewhere.
pub fn Cast.is_still(self, link: Link, move: Move) -> Bool {
  claim every index, own in @links {
    if result and own == link { matching.is_only_link(@links, :from, index) }
  }

  from = @regions.from.all[link.from]
  to = @regions.to.all[link.to]
  from.letter == to.letter
    and from.cells.size == to.cells.size
    and from.cells.all(cell => @regions.to.owner(stage.same_place(move, cell)) == link.to)
    and @links.count(other => other.from == link.from or other.to == link.to) == 1
    and @landmarks_of(link, move.landmarks)
      .all(landmark => stage.same_place(move, landmark.cells.from) == landmark.cells.to)
}

// Lists the regions that have no partner.
pub fn Cast.loners(self, side: Side) -> List<Size> {
  matching.unlinked(@regions.on(side).all.size, @links, side)
}

fn traits_of(found: Regions, move: Move) -> List<Traits> {
  claim result.size <= found.all.size

  painted = found.all.flat_map(region => region.cells)
  if painted.is_empty() { return [] }

  box = grid.bounds(painted)
  found.all.map(region => {
    (lightness, a, b) = move.ink(region.letter).color.to_oklab()
    Traits {
      color: vec3(lightness, a, b),
      share: F64(region.cells.size) / F64(painted.size),
      place: box.relative(grid.center(region.cells)),
    }
  })
}
