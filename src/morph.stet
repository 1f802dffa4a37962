// Draws the frames.
import ./cracks
import ./field { Field, mix }
import ./grid { Bounds, Cell, Grid, blank }
import ./pose { Pose }
import ./pour { pour }
import ./rig { Rig }
import ./scene { Scene }
import ./sides { Both, Side }
import ./stage
import ./tide
import ./timing { FrameCount, Time }
import ./tracks { Track }

// What a frame shows, and the index of the track that each painted cell belongs to.
pub data Frame { letters: Grid<u8>, owners: Grid<Size?> }

pub fn frames(typed: Scene, puppet: Rig, count: FrameCount) -> List<Frame> {
  proved require tracks.have_letters_of(puppet.tracks, typed)
  claim result.size == count
  claim every frame in result { stage.keeps_to_colors(frame.letters, typed) }
  claim stage.shows(result[0].letters, typed.figures.from.letters)
  claim stage.shows(result[count - 1].letters, typed.figures.to.letters)

  var all =
    List.filled_by(count, step => draw(puppet, Time { step: u16(step), steps: u16(count - 1) }))

  // The blend gives these too, but a copy doesn't depend on any rounding.
  all[0].letters = stage.still(typed, :from)
  all[count - 1].letters = stage.still(typed, :to)
  all
}

fn draw(puppet: Rig, time: Time) -> Frame {
  claim every typed: Scene {
    if tracks.have_letters_of(puppet.tracks, typed) { stage.keeps_to_colors(result.letters, typed) }
  }

  poses = puppet.poses(time)
  owners = cracks.close(paint(puppet, poses, time), (index, cell) => {
    // A lone piece fills no cracks, or it would grow while it should be shrinking.
    puppet.tracks[index] is :paired(_, _)
      and puppet.outlines is some(outlines)
      and blend(outlines, poses[index], cell, time) < 0.0
  })

  changing = owners.cells().filter(cell => {
    owners.at(cell) is some(index) and puppet.tracks[index].changes_color()
  })

  changed = tide.reached(Set.of(changing), time)
  letters = Grid.filled_by(owners.width, owners.height(), cell => {
    index = owners.at(cell) else return blank
    puppet.tracks[index].letter(if changed.has(cell) { :to } else { :from })
  })

  Frame { letters, owners }
}

// Returns the track that shows in each cell. Larger regions go down first, so details end up on
// top.
fn paint(puppet: Rig, poses: [Pose], time: Time) -> Grid<Size?> {
  var owners = Grid.filled_by<Size?>(puppet.area.width(), puppet.area.height(), _ => none)
  indexes = List.filled_by(poses.size, index => index)
  for index in indexes.sorted_by(index => -bulk(puppet.tracks[index], time)) {
    for cell in shape(puppet.tracks[index], poses[index], puppet.area, time) {
      owners.set(cell, index)
    }
  }

  owners
}

fn bulk(track: Track, time: Time) -> Int {
  match track {
    :paired(ends, _) => time.paired_size(Both.by(side => ends.on(side).body_size))
    :lone(_, piece) => piece.body_size  // Even while it's small, it stays under what's set into it.
  }
}

fn blend(fields: Both<Field>, place: Pose, cell: Cell, time: Time) -> F64 {
  sources = place.sources(cell.point())
  mix(fields.from.at(sources.from), fields.to.at(sources.to), time.share(:to))
}

// Warps a track's ends to the same place, and blends their distances from the outline.
fn shape(track: Track, place: Pose, area: Bounds, time: Time) -> List<Cell> {
  claim if track is :paired(ends, _) {
    result.size >= min(ends.from.cells.size, ends.to.cells.size)
  }

  claim if track is :lone(side, piece) { result.size == time.lone_size(piece.cells.size, side) }

  match track {
    :paired(ends, _) => {
      size = time.paired_size(Both.by(side => ends.on(side).cells.size))
      fields = Both.by(side => ends.on(side).distances)
      cores = Side.all.map(side => place.carry(side, ends.on(side).core().point()))
      pour(
        size,
        (cores + place.points()).map(point => area.nearest(point)),
        area,
        cell => blend(fields, place, cell, time),
      )
    }
    :lone(side, piece) => {
      size = time.lone_size(piece.cells.size, side)
      if size == 0 { return [] }

      core = area.nearest(place.carry(side, piece.core().point()))
      pour(size, [core], area, cell => piece.distances.at(place.sources(cell.point()).on(side)))
    }
  }
}
