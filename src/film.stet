// A move with all of its frames drawn, and its events found.
import ./cast { Cast }
import ./events { Event }
import ./exposure { Exposure }
import ./grid
import ./morph { Frame }
import ./moves { Move }
import ./rig { Rig }
import ./sides { Side }
import ./stage
import ./timing { Ease, FrameCount, Time }
import ./tracks

// Only `make` can build one, so these claims hold for whatever the command prints or saves.
pub type Film {
  pub readonly move: Move,
  pub readonly ease: Ease,
  pub readonly exposed: Exposure,
  pub readonly roles: Cast,
  pub readonly puppet: Rig,
  pub readonly frames: List<Frame>,
  pub readonly events: List<Event>,
}
  claim @roles.is_of(@move) and @roles.obeys(@move.landmarks)
  claim tracks.play(@puppet.tracks, @roles, @move)
  claim tracks.keep_still(@puppet.tracks, @roles, @move)
  claim every side: Side { tracks.leave_none_out(@puppet.tracks, @roles, @move, side) }
  claim @puppet.has_colors_of(@move) and morph.animate(@frames, @puppet, @ease, @exposed)
  claim identical(@puppet, rig_for(@move))
  claim every step, frame in @frames {
    frame.letters == morph.letters_at(@move, @puppet, @exposed.time(step, @frames.size, @ease))
  }

fn rig_for(move: Move) -> Rig { rig.of(move, cast.of(move)) }

pub fn make(
  move: Move,
  count: FrameCount,
  ease: Ease = :steady,
  exposed: Exposure = Exposure {},
) -> Film {
  claim identical(result.move, move) and result.frames.size == count
  claim result.ease == ease and result.exposed == exposed
  claim every frame in result.frames { stage.keeps_to_colors(frame.letters, move) }
  claim every frame in result.frames { move.room.is_size_of(frame.letters) }
  claim stage.shows(result.frames[0].letters, move.figures.from.letters)
  claim stage.shows(result.frames[count - 1].letters, move.figures.to.letters)

  roles = cast.of(move)
  puppet = rig.of(move, roles)
  frames = morph.frames(move, puppet, count, ease, exposed)
  Film {
    move,
    ease,
    exposed,
    roles,
    events: events.find(move, puppet.tracks, frames, exposed),
    frames,
    puppet,
  }
}

// How far the melt has gone in the drawing that a frame shows.
spec fn Film.time(self, step: Size) -> Time { @exposed.time(step, @frames.size, @ease) }

// Two films of one move have the same frame wherever they're equally far along.
pub proof fn timing_changes_no_drawing(one: Film, step: Size, other: Film, other_step: Size) {
  require identical(one.move, other.move), step < one.frames.size, other_step < other.frames.size
  require one.time(step).is_as_far_as(other.time(other_step))
  claim one.frames[step].letters == other.frames[other_step].letters

  timing.equally_far_is_equal(one.time(step), other.time(other_step))
}

spec fn Film.drawn_size(self, index: Int, step: Int) -> Int {
  if @frames.get(step) is some(frame) and frame.pieces.get(index) is some(piece) {
    piece.cells.size
  } else {
    0
  }
}

// A lone track goes from whole to nothing, or from nothing to whole, and never turns back.
pub proof fn lone_tracks_change_one_way(melt: Film, index: Size, earlier: Size, later: Size) {
  require index < melt.puppet.tracks.size, earlier <= later < melt.frames.size
  claim if melt.puppet.tracks[index] is :lone(:from, piece) {
    melt.drawn_size(index, 0) == piece.cells.size
      and melt.drawn_size(index, earlier) >= melt.drawn_size(index, later)
      and melt.drawn_size(index, melt.frames.size - 1) == 0
  }

  claim if melt.puppet.tracks[index] is :lone(:to, piece) {
    melt.drawn_size(index, 0) == 0
      and melt.drawn_size(index, earlier) <= melt.drawn_size(index, later)
      and melt.drawn_size(index, melt.frames.size - 1) == piece.cells.size
  }

  if melt.puppet.tracks[index] is :lone(side, piece) {
    count = melt.frames.size
    prove every step in 0..count {
      melt.drawn_size(index, step) == melt.time(step).exact_lone_size(piece.cells.size, side)
    }

    exposure.keeps_order(melt.exposed, earlier, later, count)
    timing.never_turns_back(
      melt.exposed.shown(earlier, count),
      melt.exposed.shown(later, count),
      count,
      melt.ease,
    )
    timing.lone_pieces_change_one_way(piece.cells.size, melt.time(earlier), melt.time(later))
  }
}

// A track with a partner is drawn in every frame. If it can't be seen, other tracks are drawn over
// all of it.
pub proof fn paired_tracks_never_fade(melt: Film, index: Size, step: Size) {
  require index < melt.roles.links.size, step < melt.frames.size
  claim melt.frames[step].pieces[index].cells.size > 0
  claim every cell in melt.frames[step].pieces[index].cells {
    melt.frames[step].owners.get(cell) is some(some(top))
      and melt.frames[step].pieces[top].cells.has(cell)
  }
}

// A still track is drawn on its region's own cells in every frame, and only another that's drawn
// there can hide it. It shows nowhere else, unless it's the background of a full stage.
pub proof fn still_tracks_stay_put(melt: Film, index: Size, step: Size) {
  require index < melt.roles.links.size, step < melt.frames.size
  require melt.puppet.tracks[index].is_still()

  spec region = melt.roles.regions.from.all[melt.roles.links[index].from]
  spec frame = melt.frames[step]
  claim stage.are_at(frame.pieces[index].cells, melt.move, :from, region.cells)
  claim every cell in frame.pieces[index].cells {
    frame.owners.get(cell) is some(some(top)) and frame.pieces[top].cells.has(cell)
  }

  claim every cell: grid.Cell {
    if frame.owners.get(cell) is some(some(top)) and top == index {
      frame.pieces[index].cells.has(cell) or melt.puppet.backdrop == index
    }
  }
}
