// A whole morph, ready to be written out.
import ./cast { Cast }
import ./events { Event }
import ./grid { Grid }
import ./morph
import ./rig
import ./scene { Scene }
import ./stage
import ./timing { FrameCount }

pub data Film { typed: Scene, roles: Cast, frames: List<Grid<u8>>, events: List<Event> }

pub fn make(typed: Scene, count: FrameCount) -> Film {
  claim result.frames.size == count
  claim every frame in result.frames { stage.keeps_to_colors(frame, typed) }
  claim stage.shows(result.frames[0], typed.figures.from.letters)
  claim stage.shows(result.frames[count - 1], typed.figures.to.letters)

  roles = cast.of(typed)
  puppet = rig.of(typed, roles)
  frames = morph.frames(typed, puppet, count)
  Film {
    typed,
    roles,
    events: events.find(puppet.tracks, frames),
    frames: frames.map(frame => frame.letters),
  }
}
