// Finds where the pieces of a figure touch each other.
import ./grid { Cell, Point }
import ./layers { Depth }
import ./sides { Side }
import ./tracks { Track }

// The middle of the border between two pieces, and how many pairs of cells touch along it.
pub data Contact { point: Point, length: Size }

// Returns each track's contacts in one figure, by the index of the other track.
pub fn find(tracks: [Track], side: Side) -> List<Map<Size, Contact>> {
  // Where pieces overlap, a cell belongs to the one in front. But a tie, as between two pieces of
  // one region, goes to the earlier track here and to the later in a frame. Making them agree
  // would move some joints, and so change in-betweens.
  var owners = Map<Cell, Depth>()
  for index, track in tracks {
    piece = track.piece(side) else continue
    depth = Depth { bulk: piece.bulk, track: index }
    for cell in piece.cells {
      edit owner = owners.get_or_insert(cell, depth)
      if depth.is_in_front_of(owner, tie: :earlier_track) { owner = depth }
    }
  }

  var borders = List.filled(tracks.size, Map<Size, List<Point>>())
  for cell, owner in owners {
    for next in cell.neighbors() {
      other = owners.get(next) else continue
      if other.track != owner.track {
        borders[owner.track].get_or_insert(other.track, []).push(grid.center([cell, next]))
      }
    }
  }

  borders.map(border => Map.of_pairs(border.map((other, points) => {
    (other, Contact { point: grid.mean(points), length: points.size })
  })))
}
