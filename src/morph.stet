// Draws the frames.
import ./cling
import ./cracks
import ./exposure { Exposure }
import ./field { Field, mix }
import ./grid { Bounds, Cell, Grid, blank }
import ./layers { Bulk, Layer }
import ./moves { Move }
import ./pose { Pose }
import ./pour { pour }
import ./rig { Rig }
import ./sides { Both, Side }
import ./stage
import ./tide
import ./timing { Ease, FrameCount, Time }
import ./tracks { Track }

// What a frame shows, and the index of the track that each painted cell belongs to. For proofs, it
// also has each track's piece from before they were stacked.
pub data Frame { letters: Grid<u8>, owners: Grid<Size?>, pieces: ProofOnly<List<Layer>> }

// Each track was drawn at its size, and is only hidden where another is drawn in front of it. A
// lone track shows nowhere else, nor does a still one unless it's the backdrop. The others only do
// where nothing was drawn.
pub spec fn Frame.stacks(self, puppet: Rig, time: Time) -> Bool {
  tracks = puppet.tracks
  @pieces.size == tracks.size
    and (every index, track in tracks { is_piece_of(@pieces[index], track, time) })
    and layers.hide_only_by_covering(@owners, @pieces)
    and every cell: Cell {
      if @owners.get(cell) is some(some(top)) {
        top < tracks.size
          and (@pieces[top].cells.has(cell)
            or tracks[top] is :moving(_, _)
            or (tracks[top].is_still() and puppet.backdrop == top))
      }
    }
}

// Each cell has a letter of the track that shows there, and is blank if none does.
pub spec fn Frame.is_colored_by(self, tracks: [Track]) -> Bool {
  every cell: Cell {
    match @owners.get(cell) {
      some(some(top)) => top < tracks.size
        and @letters.get(cell) is some(letter)
        and (letter == tracks[top].letter(:from) or letter == tracks[top].letter(:to))
      some(none) => @letters.get(cell) == blank
      none => @letters.get(cell) is none
    }
  }
}

// The drawings are spaced by the ease. The first and the last have the figures' own letters.
pub spec fn animate(frames: [Frame], puppet: Rig, ease: Ease, exposed: Exposure) -> Bool {
  2 <= frames.size <= 65_535
    and (every step, frame in frames {
      frame.stacks(puppet, exposed.time(step, frames.size, ease))
    })
    and every step in 0..frames.size - 1 {
      exposed.shown(step, frames.size) == 0 or frames[step].is_colored_by(puppet.tracks)
    }
}

spec fn is_piece_of(piece: Layer, track: Track, time: Time) -> Bool {
  has_size_of(piece.cells, track, time) and piece.bulk == exact_bulk(track, time)
}

spec fn has_size_of(cells: [Cell], track: Track, time: Time) -> Bool {
  grid.are_distinct(cells) and match track {
    :still(ends, _) => cells == ends.from.cells
    :moving(ends, _) => min(ends.from.cells.size, ends.to.cells.size)
      <= cells.size
      <= max(ends.from.cells.size, ends.to.cells.size)
    :lone(side, piece) => cells.size == time.exact_lone_size(piece.cells.size, side)
  }
}

spec fn exact_bulk(track: Track, time: Time) -> Int {
  match track {
    :still(ends, _) | :moving(ends, _) => time.exact_paired_size(ends.from.bulk, ends.to.bulk)
    :lone(_, piece) => piece.bulk
  }
}

pub fn frames(
  move: Move,
  puppet: Rig,
  count: FrameCount,
  ease: Ease = :steady,
  exposed: Exposure = Exposure {},
) -> List<Frame> {
  proved require puppet.has_colors_of(move) and puppet.area == stage.area(move)
  claim result.size == count and animate(result, puppet, ease, exposed)
  claim every frame in result { stage.keeps_to_colors(frame.letters, move) }
  claim every step, frame in result {
    frame.letters == letters_at(move, puppet, exposed.time(step, count, ease))
  }

  claim every frame in result { move.room.is_size_of(frame.letters) }
  claim stage.shows(result[0].letters, move.figures.from.letters)
  claim stage.shows(result[count - 1].letters, move.figures.to.letters)

  var all = List<Frame>()
  for step in 0..count {
    invariant all.size == step
    invariant every at, frame in all {
      frame.stacks(puppet, exposed.time(at, count, ease))
        and frame.letters == letters_at(move, puppet, exposed.time(at, count, ease))
        and stage.keeps_to_colors(frame.letters, move)
        and move.room.is_size_of(frame.letters)
        and (exposed.shown(at, count) == 0 or at == count - 1 or frame.is_colored_by(puppet.tracks))
    }

    if exposed.shown(step, count) < step {
      proof exposure.repeats_the_frame_before(exposed, step, count)
      all.push(all[step - 1])
      continue
    }

    var frame = draw(puppet, timing.of_frame(step, count, ease))

    // The blend gives these too, but a copy doesn't depend on any rounding.
    if step == 0 { frame.letters = stage.key_frame(move, :from) }
    if step == count - 1 { frame.letters = stage.key_frame(move, :to) }
    all.push(frame)
  }

  all
}

// What a frame shows once the melt has gone this far. It's for claims, and knows of no ease or
// length.
pub fn letters_at(move: Move, puppet: Rig, time: Time) -> Grid<u8> {
  if time.step == 0 { return stage.key_frame(move, :from) }
  if time.step == time.steps { return stage.key_frame(move, :to) }
  draw(puppet, time).letters
}

fn draw(puppet: Rig, time: Time) -> Frame {
  claim every move: Move {
    if puppet.has_colors_of(move) { stage.keeps_to_colors(result.letters, move) }
  }

  claim result.stacks(puppet, time) and result.is_colored_by(puppet.tracks)
  claim result.letters.width == puppet.area.width()
    and result.letters.height() == puppet.area.height()

  poses = puppet.poses(time)
  pieces = pieces_at(puppet, poses, time)
  stacked = layers.stack(pieces, puppet.area)
  closed = cracks.close(stacked, (index, cell) => {
    // A lone piece fills no cracks, or it would grow while it should be shrinking. Nor does a still
    // one, which keeps its shape.
    puppet.tracks[index] is :moving(_, _)
      and puppet.outlines is some(outlines)
      and blend(outlines, poses[index], cell, time) < 0.0
  })

  owners = layers.put_behind(closed, puppet.backdrop)
  prove layers.hide_only_by_covering(owners, pieces)

  changing = owners.cells().filter(cell => {
    owners.at(cell) is some(index) and puppet.tracks[index].changes_color()
  })

  changed = tide.reached(Set.of(changing), time)
  letters = Grid.filled_by(owners.width, owners.height(), cell => {
    index = owners.at(cell) else return blank
    puppet.tracks[index].letter(if changed.has(cell) { :to } else { :from })
  })

  Frame { letters, owners, pieces: proof_only(pieces) }
}

fn pieces_at(puppet: Rig, poses: [Pose], time: Time) -> List<Layer> {
  claim result.size == puppet.tracks.size
  claim every index, track in puppet.tracks { is_piece_of(result[index], track, time) }

  drawn = List.filled_by(puppet.tracks.size, index => {
    track = puppet.tracks[index]
    Layer { cells: shape(track, poses[index], puppet.area, time), bulk: bulk(track, time) }
  })

  cling.hold_on(puppet, drawn)
}

fn bulk(track: Track, time: Time) -> Bulk {
  claim result == exact_bulk(track, time)

  match track {
    :still(ends, _) | :moving(ends, _) => time.paired_size(Both.by(side => ends.on(side).bulk))
    :lone(_, piece) => piece.bulk  // Even while it's small, it stays under what's set into it.
  }
}

fn blend(fields: Both<Field>, place: Pose, cell: Cell, time: Time) -> F64 {
  sources = place.sources(cell.point())
  mix(fields.from.at(sources.from), fields.to.at(sources.to), time.share(:to))
}

// Warps a track's ends to the same place, and blends their distances from the outline.
fn shape(track: Track, place: Pose, area: Bounds, time: Time) -> List<Cell> {
  claim has_size_of(result, track, time)

  match track {
    :still(ends, _) => ends.from.cells
    :moving(ends, _) => {
      size = time.paired_size(Both.by(side => ends.on(side).cells.size))
      fields = Both.by(side => ends.on(side).distances)
      cores = Side.all.map(side => place.carry(side, ends.on(side).core().point()))
      pour(
        size,
        (cores + place.points()).map(point => area.nearest(point)),
        area,
        cell => blend(fields, place, cell, time),
        landmarks: place.landmark_points().map(point => area.nearest(point)),
      )
    }
    :lone(side, piece) => {
      size = time.lone_size(piece.cells.size, side)
      if size == 0 { return [] }

      core = area.nearest(place.carry(side, piece.core().point()))
      pour(size, [core], area, cell => piece.distances.at(place.sources(cell.point()).on(side)))
    }
  }
}
