// Turns matched regions into the pieces that move: one track for each link, and one for each region
// that has no partner. From here on, cells are the stage's.
import ./cast { Cast }
import ./field { Field }
import ./grid { Cell }
import ./scene { Scene }
import ./sides { Both, Side }
import ./stage

// One end of a track. Its cells all touch.
pub data Piece {
  region: Size,
  letter: u8,
  cells: List<Cell>,
  distances: Field,
  body_size: Size,  // of the whole region
}

pub type Track = paired(Both<Piece>) | lone(Side, Piece)

// The first tracks are those of the cast's links, in the same order.
pub fn of(typed: Scene, roles: Cast) -> List<Track> {
  var tracks = List<Track>()
  for link in roles.links {
    tracks.push(:paired(Both.by(side => whole_piece(typed, roles, side, link.on(side)))))
  }

  for side in Side.all {
    for region in roles.loners(side) {
      tracks.push(:lone(side, whole_piece(typed, roles, side, region)))
    }
  }

  tracks
}

fn whole_piece(typed: Scene, roles: Cast, side: Side, region: Size) -> Piece {
  found = roles.regions.on(side)
  cells = found.body(region).map(cell => stage.place(typed, side, cell))
  letter = found.all[region].letter
  Piece { region, letter, distances: field.of(cells), body_size: cells.size, cells }
}

// Returns the cell that's furthest from the outline.
pub fn Piece.core(self) -> Cell {
  @cells.min_by(cell => @distances.at(cell.point())) else panic("a piece has no cells")
}
