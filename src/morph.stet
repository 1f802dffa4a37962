// Draws the frames.
import ./cast { Cast }
import ./field { mix }
import ./grid { Bounds, Cell, Grid, Point, blank }
import ./pour { pour }
import ./scene { Scene }
import ./sides { Both, Side }
import ./stage
import ./timing { FrameCount, Time }
import ./tracks { Piece, Track }

// What one track paints in one frame. Larger layers are painted first, so details end up on top.
data Blob { layer: F64, cells: List<(Cell, u8)> }

pub fn frames(typed: Scene, roles: Cast, count: FrameCount) -> List<Grid<u8>> {
  all_tracks = tracks.of(typed, roles)
  List.filled_by(count, step => {
    if step == 0 { return stage.still(typed, :from) }
    if step == count - 1 { return stage.still(typed, :to) }
    draw(typed, all_tracks, Time { step: u16(step), steps: u16(count - 1) })
  })
}

fn draw(typed: Scene, all_tracks: [Track], time: Time) -> Grid<u8> {
  var letters = Grid.filled_by(stage.width(typed), stage.height(typed), _ => blank)
  area = stage.area(typed)
  blobs = all_tracks.map(track => match track {
    :paired(ends) => paired_blob(ends, area, time)
    :lone(side, piece) => lone_blob(side, piece, area, time)
  })

  for blob in blobs.sorted_by(blob => -blob.layer) {
    for (cell, letter) in blob.cells { letters.set(cell, letter) }
  }

  letters
}

// Slides both ends to the same place, and blends their distances from the outline.
fn paired_blob(ends: Both<Piece>, area: Bounds, time: Time) -> Blob {
  progress = time.share(:to)
  centers = Both.by(side => grid.center(ends.on(side).cells))
  shifts = Both.by(side => centers.from.mix(centers.to, progress) - centers.on(side))
  nearer: Side = if progress < 0.5 { :from } else { :to }
  start = area.nearest(ends.on(nearer).core().point() + shifts.on(nearer))
  size = time.paired_size(Both.by(side => ends.on(side).cells.size))
  cells = pour(size, start, area, cell => {
    distances = Both.by(side => ends.on(side).distances.at(cell.point() - shifts.on(side)))
    mix(distances.from, distances.to, progress)
  })

  // Colors can't be mixed, so the new one spreads from the core outward.
  changed = (F64(size) * progress).round()
  Blob {
    layer: mix(F64(ends.from.body_size), F64(ends.to.body_size), progress),
    cells: List.filled_by(size, index => {
      (cells[index], if F64(index) < changed { ends.to.letter } else { ends.from.letter })
    }),
  }
}

// Scales the piece down toward its center.
fn lone_blob(side: Side, piece: Piece, area: Bounds, time: Time) -> Blob {
  size = time.lone_size(piece.cells.size, side)
  if size == 0 { return Blob { layer: 0.0, cells: [] } }

  scale = time.share(side)
  center = grid.center(piece.cells)
  start = area.nearest(center.mix(piece.core().point(), scale))
  cells = pour(size, start, area, cell => piece.distances.at(center.mix(cell.point(), 1.0 / scale)))
  Blob { layer: F64(size), cells: cells.map(cell => (cell, piece.letter)) }
}
