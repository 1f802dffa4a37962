// A whole morph, ready to be written out.
import ./cast { Cast }
import ./events { Event }
import ./morph { Frame }
import ./rig { Rig }
import ./scene { Scene }
import ./sides { Side }
import ./stage
import ./timing { Ease, FrameCount }
import ./tracks

// Only `make` can build one, so these claims hold for whatever the command prints or saves.
pub type Film {
  pub readonly typed: Scene,
  pub readonly ease: Ease,
  pub readonly roles: Cast,
  pub readonly puppet: Rig,
  pub readonly frames: List<Frame>,
  pub readonly events: List<Event>,
}
  claim @roles.is_of(@typed) and @roles.obeys(@typed.landmarks)
  claim tracks.play(@puppet.tracks, @roles, @typed)
  claim every side: Side { tracks.leave_none_out(@puppet.tracks, @roles, @typed, side) }
  claim @puppet.has_colors_of(@typed) and morph.animate(@frames, @puppet, @ease)

pub fn make(typed: Scene, count: FrameCount, ease: Ease = :steady) -> Film {
  claim identical(result.typed, typed) and result.ease == ease and result.frames.size == count
  claim every frame in result.frames { stage.keeps_to_colors(frame.letters, typed) }
  claim stage.shows(result.frames[0].letters, typed.figures.from.letters)
  claim stage.shows(result.frames[count - 1].letters, typed.figures.to.letters)

  roles = cast.of(typed)
  puppet = rig.of(typed, roles)
  frames = morph.frames(typed, puppet, count, ease)
  Film { typed, ease, roles, events: events.find(typed, puppet.tracks, frames), frames, puppet }
}

spec fn Film.drawn_size(self, index: Int, step: Int) -> Int {
  if @frames.get(step) is some(frame) and frame.pieces.get(index) is some(cells) {
    cells.size
  } else {
    0
  }
}

// A lone track goes steadily from whole to nothing, or from nothing to whole.
pub proof fn lone_tracks_change_one_way(shot: Film, index: Size, earlier: Size, later: Size) {
  require index < shot.puppet.tracks.size, earlier <= later < shot.frames.size
  claim if shot.puppet.tracks[index] is :lone(:from, piece) {
    shot.drawn_size(index, 0) == piece.cells.size
      and shot.drawn_size(index, earlier) >= shot.drawn_size(index, later)
      and shot.drawn_size(index, shot.frames.size - 1) == 0
  }

  claim if shot.puppet.tracks[index] is :lone(:to, piece) {
    shot.drawn_size(index, 0) == 0
      and shot.drawn_size(index, earlier) <= shot.drawn_size(index, later)
      and shot.drawn_size(index, shot.frames.size - 1) == piece.cells.size
  }

  if shot.puppet.tracks[index] is :lone(side, piece) {
    count = shot.frames.size
    prove every step in 0..count {
      shot.drawn_size(index, step)
        == timing.of_frame(step, count, shot.ease).exact_lone_size(piece.cells.size, side)
    }

    timing.lone_pieces_change_one_way(
      piece.cells.size,
      timing.of_frame(earlier, count, shot.ease),
      timing.of_frame(later, count, shot.ease),
    )
  }
}

// A track with a partner is drawn in every frame. If it can't be seen, other tracks are drawn over
// all of it.
pub proof fn paired_tracks_never_fade(shot: Film, index: Size, step: Size) {
  require index < shot.roles.links.size, step < shot.frames.size
  claim shot.frames[step].pieces[index].size > 0
  claim every cell in shot.frames[step].pieces[index] {
    shot.frames[step].owners.get(cell) is some(some(top))
      and shot.frames[step].pieces[top].has(cell)
  }
}
