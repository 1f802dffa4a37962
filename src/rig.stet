// All of a scene's tracks, with how each one moves.
import ./cast { Cast }
import ./scene { Scene }
import ./tracks { Track }
import ./warp { Warp }

// A lone track has no warp.
pub data Rig { tracks: List<Track>, warps: List<Warp?> }

pub fn of(typed: Scene, roles: Cast) -> Rig {
  all = tracks.of(typed, roles)
  warps = all.map(track => {
    if track is :paired(ends, landmarks) { some(warp.between(ends, landmarks)) } else { none }
  })

  Rig { tracks: all, warps }
}
