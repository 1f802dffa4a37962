// Draws the frames.
import ./cast { Cast }
import ./field { mix }
import ./grid { Bounds, Cell, Grid, blank }
import ./pose { Pose }
import ./pour { pour }
import ./rig { Rig }
import ./scene { Scene }
import ./sides { Both, Side }
import ./stage
import ./timing { FrameCount, Time }
import ./tracks { Piece }

// What one track paints in one frame. Larger layers are painted first, so details end up on top.
data Blob { layer: F64, cells: List<(Cell, u8)> }

pub fn frames(typed: Scene, roles: Cast, count: FrameCount) -> List<Grid<u8>> {
  puppet = rig.of(typed, roles)
  List.filled_by(count, step => {
    if step == 0 { return stage.still(typed, :from) }
    if step == count - 1 { return stage.still(typed, :to) }
    draw(puppet, Time { step: u16(step), steps: u16(count - 1) })
  })
}

fn draw(puppet: Rig, time: Time) -> Grid<u8> {
  area = puppet.area
  var letters = Grid.filled_by(area.width(), area.height(), _ => blank)
  poses = puppet.poses(time)
  blobs = List.filled_by(poses.size, index => match puppet.tracks[index] {
    :paired(ends, _) => paired_blob(ends, poses[index], area, time)
    :lone(side, piece) => lone_blob(side, piece, poses[index], area, time)
  })

  for blob in blobs.sorted_by(blob => -blob.layer) {
    for (cell, letter) in blob.cells { letters.set(cell, letter) }
  }

  letters
}

// Warps both ends to the same place, and blends their distances from the outline.
fn paired_blob(ends: Both<Piece>, place: Pose, area: Bounds, time: Time) -> Blob {
  progress = time.share(:to)
  springs = Side.all.map(side => place.carry(side, ends.on(side).core().point())) + place.points()
  size = time.paired_size(Both.by(side => ends.on(side).cells.size))
  cells = pour(size, springs.map(point => area.nearest(point)), area, cell => {
    sources = place.sources(cell.point())
    mix(ends.from.distances.at(sources.from), ends.to.distances.at(sources.to), progress)
  })

  // Colors can't be mixed, so the new one spreads from the core outward.
  changed = (F64(size) * progress).round()
  Blob {
    layer: mix(F64(ends.from.body_size), F64(ends.to.body_size), progress),
    cells: List.filled_by(size, index => {
      (cells[index], if F64(index) < changed { ends.to.letter } else { ends.from.letter })
    }),
  }
}

fn lone_blob(side: Side, piece: Piece, place: Pose, area: Bounds, time: Time) -> Blob {
  size = time.lone_size(piece.cells.size, side)
  if size == 0 { return Blob { layer: 0.0, cells: [] } }

  spring = area.nearest(place.carry(side, piece.core().point()))
  cells =
    pour(size, [spring], area, cell => piece.distances.at(place.sources(cell.point()).on(side)))
  Blob { layer: F64(size), cells: cells.map(cell => (cell, piece.letter)) }
}
