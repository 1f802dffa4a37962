// The regions of a scene's two figures, and what becomes of each.
import vectors { vec3 }
import ./grid
import ./matching { Link, Traits }
import ./regions { Regions }
import ./scene { Landmark, Scene }
import ./sides { Both, Side }

pub data Cast { regions: Both<Regions>, links: List<Link> }

pub spec fn Cast.has_letters_of(self, typed: Scene) -> Bool {
  (every region in @regions.from.all { typed.has_letter(region.letter) })
    and every region in @regions.to.all { typed.has_letter(region.letter) }
}

pub fn of(typed: Scene) -> Cast {
  claim result.has_letters_of(typed)

  found = Both.by(side => regions.find(typed.figures.on(side).letters))
  traits = Both.by(side => traits_of(found.on(side), typed))
  by_hand = typed.landmarks.map(landmark => link_of(landmark, found))
  Cast { links: matching.match_up(traits, by_hand), regions: found }
}

fn link_of(landmark: Landmark, found: Both<Regions>) -> Link {
  Both.by(side => {
    found.on(side).owners.at(landmark.cells.on(side)) else panic("a landmark is on a blank cell")
  })
}

// Returns the landmarks that made a link. An automatic link has none.
pub fn Cast.landmarks_of(self, link: Link, landmarks: [Landmark]) -> List<Landmark> {
  landmarks.filter(landmark => link_of(landmark, @regions) == link)
}

// Lists the regions that have no partner.
pub fn Cast.loners(self, side: Side) -> List<Size> {
  matching.unlinked(@regions.on(side).all.size, @links, side)
}

fn traits_of(found: Regions, typed: Scene) -> List<Traits> {
  painted = found.all.flat_map(region => region.cells)
  if painted.is_empty() { return [] }

  box = grid.bounds(painted)
  found.all.map(region => {
    (lightness, a, b) = typed.ink(region.letter).color.to_oklab()
    Traits {
      color: vec3(lightness, a, b),
      share: F64(region.cells.size) / F64(painted.size),
      place: box.relative(grid.center(region.cells)),
    }
  })
}
