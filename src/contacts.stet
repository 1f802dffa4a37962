// Finds where the pieces of a figure touch each other.
import ./grid { Cell, Point }
import ./sides { Side }
import ./tracks { Track }

// The middle of the border between two pieces, and how many pairs of cells touch along it.
pub data Contact { point: Point, length: Size }

// Returns each track's contacts in one figure, by the index of the other track.
pub fn find(tracks: [Track], side: Side) -> List<Map<Size, Contact>> {
  // Where pieces overlap, a cell belongs to the one that shows, which has the smaller body.
  var owners = Map<Cell, (Size, Size)>()
  for index, track in tracks {
    piece = track.piece(side) else continue
    for cell in piece.cells {
      edit owner = owners.get_or_insert(cell, (piece.body_size, index))
      if piece.body_size < owner.0 { owner = (piece.body_size, index) }
    }
  }

  var borders = List.filled(tracks.size, Map<Size, List<Point>>())
  for cell, (_, owner) in owners {
    for next in cell.neighbors() {
      (_, other) = owners.get(next) else continue
      if other != owner {
        borders[owner].get_or_insert(other, []).push(grid.center([cell, next]))
      }
    }
  }

  borders.map(border => Map.of_pairs(border.map((other, points) => {
    (other, Contact { point: grid.mean(points), length: points.size })
  })))
}
