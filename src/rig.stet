// Ties the tracks together like a puppet, so that pieces that touch in both figures stay joined.
import ./cast { Cast }
import ./contacts { Contact }
import ./field { Field }
import ./grid { Bounds, Point }
import ./moves { Move }
import ./pose { Pose }
import ./sides { Both, Side }
import ./stage
import ./timing { Time }
import ./tracks { Piece, Track }
import ./warp { Joint, Warp }

type Motion =
  | warps(Warp, hinges: List<(Size, Both<Point>)>)  // and hangs from these other tracks
  | scales(Side, anchor: Point, host: Size?)        // toward a point that its host carries along

// The motions are by track, in an order where each comes after those that it hangs from.
pub type Rig {
  pub readonly tracks: List<Track>,
  pub readonly area: Bounds,
  pub readonly outlines: Both<Field>?,  // of the figures without scenery, unless one is empty
  pub readonly backdrop: Size?,  // the track that shows through gaps, if the figures have no blank
  motions: Map<Size, Motion>,
}
  claim keep_landmarks(@motions, @tracks)
  // A lone track has to shrink or grow, so it's never the backdrop.
  claim if @backdrop is some(index) { index < @tracks.size and @tracks[index].is_paired() }

spec fn keep_landmarks(motions: Map<Size, Motion>, all: [Track]) -> Bool {
  every index, motion in motions {
    index < all.size
      and if all[index].is_paired() {
        motion is :warps(path, _) and path.holds(all[index].landmarks())
      }
  }
}

// The tracks have the move's letters, and there's a backdrop just if the stage has no blank.
pub spec fn Rig.has_colors_of(self, move: Move) -> Bool {
  tracks.have_letters_of(@tracks, move) and (@backdrop is none) == stage.has_blank(move)
}

type Contacts = Both<List<Map<Size, Contact>>>

// The other tracks that one is joined to, and where they touch it in each figure.
type Joints = List<(Size, Both<Point>)>

pub fn of(move: Move, roles: Cast) -> Rig {
  proved require roles.has_letters_of(move) and roles.is_of(move)
  proved require stage.has_blank(move) or roles.links.size > 0
  claim result.has_colors_of(move) and result.area == stage.area(move)
  claim tracks.play(result.tracks, roles, move) and tracks.keep_still(result.tracks, roles, move)
  claim every side: Side { tracks.leave_none_out(result.tracks, roles, move, side) }

  all = tracks.of(move, roles)
  prove if roles.links.size > 0 { all[0].is_paired() }
  backdrop = if stage.has_blank(move) { none } else { some(backdrop_of(all)) }
  touching = Both.by(side => contacts.find(all, side))
  joined = List.filled_by(all.size, index => joints_of(index, all, touching, backdrop))
  var motions = Map<Size, Motion>()
  for index in hanging_order(all, touching, joined) {
    motions[index] = match all[index] {
      // It hangs from nothing, and only has a pose for the sake of what hangs from it.
      :still(ends, landmarks) => :warps(warp.between(ends, landmarks, []), [])
      :moving(ends, landmarks) => {
        shared = joined[index]
        joints =
          shared.map(((other, points)) => Joint { ends: points, is_hinge: motions.has(other) })
        :warps(warp.between(ends, landmarks, joints), shared.filter(joint => motions.has(joint.0)))
      }
      :lone(side, piece) => lone_motion(side, piece, all, touching.on(side)[index], motions)
    }
  }

  outlines = outlines_of(all, joined, backdrop)
  Rig { tracks: all, area: stage.area(move), outlines, backdrop, motions }
}

// Figures that fill the stage have their background painted in. It's taken to be the largest track
// that has a partner. Like a blank stage, it's joined to nothing.
fn backdrop_of(all: [Track]) -> Size {
  proved require any track in all { track.is_paired() }
  claim result < all.size and all[result].is_paired()

  all.find_max_by(track => match track {
    :still(ends, _) | :moving(ends, _) => ends.from.bulk + ends.to.bulk
    :lone(_, _) => -1
  }) else panic("a stage with no blank has no tracks")
}

// Scenery is left out, since the gap between it and a figure is no crack, even as they meet or
// part.
fn outlines_of(all: [Track], joined: [Joints], backdrop: Size?) -> Both<Field>? {
  figure = List.filled_by(all.size, index => index).filter(index => {
    is_scenery = index == backdrop or (all[index].is_still() and joined[index].is_empty())
    not is_scenery
  })

  cells = Both.by(side => figure.flat_map(index => all[index].piece(side)?.cells else []))
  if cells.from.is_empty() or cells.to.is_empty() { return none }
  Both.by(side => field.of(cells.on(side)))
}

// Lists the tracks that touch this one in both figures, and where they do, unless one of the two
// only slides along the other.
fn joints_of(index: Size, all: [Track], touching: Contacts, backdrop: Size?) -> Joints {
  touching.from[index].filter_map((other, from) => {
    if index == backdrop or other == backdrop { return none }

    to = try touching.to[index].get(other)
    points = Both { from: from.point, to: to.point }
    if slides(all[index], all[other], points) or slides(all[other], all[index], points) {
      return none
    }

    (other, points)
  })
}

// Whether a piece slides along a still one, as a box does along a floor. The place where they touch
// then travels with it, while an arm's stays at its shoulder.
fn slides(mover: Track, ground: Track, contact: Both<Point>) -> Bool {
  :moving(ends, _) = mover else return false
  shift = contact.to - contact.from
  travel = ends.to.center - ends.from.center
  ground.is_still() and (shift - travel).length() < shift.length()
}

// The kinds of track, in the order that they're hung. Still ones come first, since they hang from
// nothing, and lone ones last, since they may not be there to hang from. A track is attached once a
// track that it could hang from has been hung.
type Tier = still | moving_attached | moving_loose | lone_attached | lone_loose

data Waiting { tier: Tier, size: Int, index: Size }

fn Waiting.of(all: [Track], index: Size, is_attached: Bool) -> Waiting {
  tier: Tier = match all[index] {
    :still(_, _) => :still
    :moving(_, _) => if is_attached { :moving_attached } else { :moving_loose }
    :lone(_, _) => if is_attached { :lone_attached } else { :lone_loose }
  }

  Waiting { tier, size: Side.all.sum(side => all[index].piece(side)?.cells.size else 0), index }
}

// Within a tier, the largest goes first.
fn goes_before(a: Waiting, b: Waiting) -> Bool {
  (Int(a.tier), -a.size, a.index) < (Int(b.tier), -b.size, b.index)
}

// Lists the tracks so that each comes after those that it will hang from.
fn hanging_order(all: [Track], touching: Contacts, joined: [Joints]) -> List<Size> {
  var waiting = Heap<Waiting>(), order = Set<Size>()
  for index in 0..all.size {
    waiting.push(Waiting.of(all, index, is_attached: false), goes_before)
  }

  while waiting.pop(goes_before) is some(Waiting { index, .. }) {
    if order.has(index) { continue }
    order.add(index)
    loners = Side.all
      .flat_map(side => touching.on(side)[index].keys())
      .filter(other => not all[other].is_paired())
    for other in joined[index].map(joint => joint.0) + loners {
      waiting.push(Waiting.of(all, other, is_attached: true), goes_before)
    }
  }

  order.keys()
}

// A piece with no partner sinks into the neighbor that it touches most, or else into its own
// center.
fn lone_motion(
  side: Side,
  piece: Piece,
  all: [Track],
  touching: Map<Size, Contact>,
  placed: Map<Size, Motion>,
) -> Motion {
  hosts = touching.entry_list().filter(entry => placed.has(entry.key))
  host = hosts.max_by(entry => entry.value.length) else return :scales(side, piece.center, none)
  ground = all[host.key].piece(side) else panic("a host isn't in its guest's figure")
  middle = host.value.point
  if ground.distances.at(middle) < 0.5 { return :scales(side, middle, host.key) }

  // The middle of a curved border can be far from it, as that of an empty outline is.
  border = piece.cells.map(cell => cell.point()).filter(point => ground.distances.at(point) < 1.0)
  nearest = border.min_by(point => (point - middle).length()) else panic("a host isn't touched")
  :scales(side, nearest, host.key)
}

// A lone track's figure, and the track there that it shrinks into or grows from.
pub data Guest { side: Side, host: Size }

// Returns the lone tracks that have a host, each after its own.
pub fn Rig.guests(self) -> Map<Size, Guest> {
  claim every index, _ in result { index < @tracks.size and @tracks[index] is :lone(_, _) }

  Map.of_pairs(@motions.filter_map((index, motion) => {
    :scales(side, _, some(host)) = motion else return none
    (index, Guest { side, host })
  }))
}

// Returns each track's pose.
pub fn Rig.poses(self, time: Time) -> List<Pose> {
  // Whatever else moves a piece, its landmarks stay pinned to their partners.
  claim result.size == @tracks.size
  claim every index, track in @tracks { result[index].holds(track.landmarks()) }

  var poses = Map<Size, Pose>()
  for index, motion in @motions {
    invariant every done, place in poses {
      done < @tracks.size and place.holds(@tracks[done].landmarks())
    }

    var next = match motion {
      :warps(path, hinges) => {
        pose.of(path, time)
          .hung(hinges.map(((other, ends)) => (ends, posed(poses, other).locate(ends))))
      }
      :scales(side, anchor, host) => {
        now = if host is some(other) { posed(poses, other).carry(side, anchor) } else { anchor }
        pose.scaled(anchor, now, time.share(side))
      }
    }

    next.keep_within(@area)
    poses[index] = next
  }

  List.filled_by(@tracks.size, index => posed(poses, index))
}

fn posed(poses: Map<Size, Pose>, index: Size) -> read Pose {
  poses.get(index) else panic("a track hangs from one that isn't posed yet")
}
