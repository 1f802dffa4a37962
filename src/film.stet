// A whole morph, ready to be written out.
import ./cast { Cast }
import ./events { Event }
import ./grid { Grid }
import ./morph
import ./rig { Rig }
import ./scene { Scene }
import ./sides { Side }
import ./stage
import ./timing { FrameCount }
import ./tracks

// Only `make` can build one, so these claims hold for whatever the command prints or saves.
pub type Film {
  pub readonly typed: Scene,
  pub readonly roles: Cast,
  pub readonly puppet: Rig,
  pub readonly frames: List<Grid<u8>>,
  pub readonly events: List<Event>,
}
  claim @roles.is_of(@typed) and @roles.obeys(@typed.landmarks)
  claim tracks.play(@puppet.tracks, @roles, @typed)
  claim every side: Side { tracks.leave_none_out(@puppet.tracks, @roles, @typed, side) }

pub fn make(typed: Scene, count: FrameCount) -> Film {
  claim identical(result.typed, typed) and result.frames.size == count
  claim every frame in result.frames { stage.keeps_to_colors(frame, typed) }
  claim stage.shows(result.frames[0], typed.figures.from.letters)
  claim stage.shows(result.frames[count - 1], typed.figures.to.letters)

  roles = cast.of(typed)
  puppet = rig.of(typed, roles)
  frames = morph.frames(typed, puppet, count)
  Film {
    typed,
    roles,
    events: events.find(puppet.tracks, frames),
    frames: frames.map(frame => frame.letters),
    puppet,
  }
}
