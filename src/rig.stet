// Ties the tracks together like a puppet, so that pieces that touch in both figures stay joined.
import ./cast { Cast }
import ./contacts { Contact }
import ./field { Field }
import ./grid { Bounds, Point }
import ./moves { Move }
import ./pose { Pose }
import ./sides { Both, Side }
import ./stage
import ./timing { Time }
import ./tracks { Piece, Track }
import ./warp { Joint, Warp }

type Motion =
  | warps(Warp, hinges: List<(Size, Both<Point>)>)  // and hangs from these other tracks
  | scales(Side, anchor: Point, host: Size?)        // toward a point that its host carries along

// The motions are by track, in an order where each comes after those that it hangs from.
pub type Rig {
  pub readonly tracks: List<Track>,
  pub readonly area: Bounds,
  pub readonly outlines: Both<Field>?,  // of the figures without scenery, unless one is empty
  pub readonly backdrop: Size?,  // the track that shows through gaps, if the figures have no blank
  motions: Map<Size, Motion>,
}
  claim keep_landmarks(@motions, @tracks)
  claim every track in @tracks {
    if track is :paired(ends, _) and ends.from.is_still { grid.are_distinct(ends.from.cells) }
  }
  // A lone track has to shrink or grow, so it's never the backdrop.
  claim if @backdrop is some(index) { index < @tracks.size and @tracks[index] is :paired(_, _) }

spec fn keep_landmarks(motions: Map<Size, Motion>, all: [Track]) -> Bool {
  every index, motion in motions {
    index < all.size
      and if all[index] is :paired(_, landmarks) {
        motion is :warps(path, _) and path.holds(landmarks)
      }
  }
}

// The tracks have the move's letters, and there's a backdrop just if the stage has no blank.
pub spec fn Rig.has_colors_of(self, move: Move) -> Bool {
  tracks.have_letters_of(@tracks, move) and (@backdrop is none) == stage.has_blank(move)
}

type Contacts = Both<List<Map<Size, Contact>>>

// The other tracks that one is joined to, and where they touch it in each figure.
type Joints = List<(Size, Both<Point>)>

pub fn of(move: Move, roles: Cast) -> Rig {
  proved require roles.has_letters_of(move) and roles.is_of(move)
  proved require stage.has_blank(move) or roles.links.size > 0
  claim result.has_colors_of(move) and result.area == stage.area(move)
  claim tracks.play(result.tracks, roles, move) and tracks.keep_still(result.tracks, roles, move)
  claim every side: Side { tracks.leave_none_out(result.tracks, roles, move, side) }

  all = tracks.of(move, roles)
  prove if roles.links.size > 0 { all[0] is :paired(_, _) }
  backdrop = if stage.has_blank(move) { none } else { some(backdrop_of(all)) }
  touching = Both.by(side => contacts.find(all, side))
  joined = List.filled_by(all.size, index => joints_of(index, all, touching, backdrop))
  var motions = Map<Size, Motion>()
  for index in hanging_order(all, touching, joined) {
    motions[index] = match all[index] {
      :paired(ends, landmarks) => {
        shared: Joints = if all[index].is_still() { [] } else { joined[index] }
        joints =
          shared.map(((other, points)) => Joint { ends: points, is_hinge: motions.has(other) })
        :warps(warp.between(ends, landmarks, joints), shared.filter(joint => motions.has(joint.0)))
      }
      :lone(side, piece) => lone_motion(side, piece, all, touching.on(side)[index], motions)
    }
  }

  outlines = outlines_of(all, joined, backdrop)
  Rig { tracks: all, area: stage.area(move), outlines, backdrop, motions }
}

// Figures that fill the stage have their background painted in. It's taken to be the largest track
// that has a partner. Like a blank stage, it's joined to nothing.
fn backdrop_of(all: [Track]) -> Size {
  proved require any track in all { track is :paired(_, _) }
  claim result < all.size and all[result] is :paired(_, _)

  all.find_max_by(track => match track {
    :paired(ends, _) => ends.from.body_size + ends.to.body_size
    :lone(_, _) => -1
  }) else panic("a stage with no blank has no tracks")
}

// Scenery is left out, since the gap between it and a figure is no crack, even as they meet or
// part.
fn outlines_of(all: [Track], joined: [Joints], backdrop: Size?) -> Both<Field>? {
  figure = List.filled_by(all.size, index => index).filter(index => {
    is_scenery = index == backdrop or (all[index].is_still() and joined[index].is_empty())
    not is_scenery
  })

  cells = Both.by(side => figure.flat_map(index => all[index].piece(side)?.cells else []))
  if cells.from.is_empty() or cells.to.is_empty() { return none }
  Both.by(side => field.of(cells.on(side)))
}

// Lists the tracks that touch this one in both figures, and where they do, unless one of the two
// only slides along the other.
fn joints_of(index: Size, all: [Track], touching: Contacts, backdrop: Size?) -> Joints {
  touching.from[index].filter_map((other, from) => {
    if index == backdrop or other == backdrop { return none }

    to = try touching.to[index].get(other)
    points = Both { from: from.point, to: to.point }
    if slides(all[index], all[other], points) or slides(all[other], all[index], points) {
      return none
    }

    (other, points)
  })
}

// Whether a piece slides along a still one, as a box does along a floor. The place where they touch
// then travels with it, while an arm's stays at its shoulder.
fn slides(mover: Track, ground: Track, contact: Both<Point>) -> Bool {
  :paired(ends, _) = mover else return false
  shift = contact.to - contact.from
  travel = ends.to.center - ends.from.center
  ground.is_still() and (shift - travel).length() < shift.length()
}

// Starts with the still pieces, and goes on to the largest that's joined to one that's been listed,
// or else the largest of all. Pieces with a partner come first, since those without may not be
// there to hang from.
fn hanging_order(all: [Track], touching: Contacts, joined: [Joints]) -> List<Size> {
  ranks = all.map(track => match track {
    :paired(_, _) if track.is_still() => (false, Int.min_value())
    :paired(ends, _) => (false, -ends.from.cells.size - ends.to.cells.size)
    :lone(_, piece) => (true, -piece.cells.size)
  })

  var waiting = Heap<(Bool, Bool, Int, Size)>(), order = Set<Size>()
  for index, (is_lone, rank) in ranks {
    waiting.push((is_lone, not all[index].is_still(), rank, index), (a, b) => a < b)
  }

  while waiting.pop((a, b) => a < b) is some((_, _, _, index)) {
    if order.has(index) { continue }
    order.add(index)
    loners = Side.all
      .flat_map(side => touching.on(side)[index].keys())
      .filter(other => all[other] is :lone(_, _))
    for other in joined[index].map(joint => joint.0) + loners {
      (is_lone, rank) = ranks[other]
      waiting.push((is_lone, false, rank, other), (a, b) => a < b)
    }
  }

  order.keys()
}

// A piece with no partner sinks into the neighbor that it touches most, or else into its own
// center.
fn lone_motion(
  side: Side,
  piece: Piece,
  all: [Track],
  touching: Map<Size, Contact>,
  placed: Map<Size, Motion>,
) -> Motion {
  hosts = touching.entry_list().filter(entry => placed.has(entry.key))
  host = hosts.max_by(entry => entry.value.length) else return :scales(side, piece.center, none)
  ground = all[host.key].piece(side) else panic("a host isn't in its guest's figure")
  middle = host.value.point
  if ground.distances.at(middle) < 0.5 { return :scales(side, middle, host.key) }

  // The middle of a curved border can be far from it, as that of an empty outline is.
  border = piece.cells.map(cell => cell.point()).filter(point => ground.distances.at(point) < 1.0)
  nearest = border.min_by(point => (point - middle).length()) else panic("a host isn't touched")
  :scales(side, nearest, host.key)
}

// A lone track's figure, and the track there that it shrinks into or grows from.
pub data Guest { side: Side, host: Size }

// Returns the lone tracks that have a host, each after its own.
pub fn Rig.guests(self) -> Map<Size, Guest> {
  claim every index, _ in result { index < @tracks.size and @tracks[index] is :lone(_, _) }

  Map.of_pairs(@motions.filter_map((index, motion) => {
    :scales(side, _, some(host)) = motion else return none
    (index, Guest { side, host })
  }))
}

// Returns each track's pose.
pub fn Rig.poses(self, time: Time) -> List<Pose> {
  // Whatever else moves a piece, its landmarks stay pinned to their partners.
  claim result.size == @tracks.size
  claim every index, track in @tracks {
    if track is :paired(_, landmarks) { result[index].holds(landmarks) }
  }

  var poses = Map<Size, Pose>()
  for index, motion in @motions {
    invariant every done, place in poses {
      done < @tracks.size and if @tracks[done] is :paired(_, landmarks) { place.holds(landmarks) }
    }

    var next = match motion {
      :warps(path, hinges) => {
        pose.of(path, time)
          .hung(hinges.map(((other, ends)) => (ends, posed(poses, other).locate(ends))))
      }
      :scales(side, anchor, host) => {
        now = if host is some(other) { posed(poses, other).carry(side, anchor) } else { anchor }
        pose.scaled(anchor, now, time.share(side))
      }
    }

    next.keep_within(@area)
    poses[index] = next
  }

  List.filled_by(@tracks.size, index => posed(poses, index))
}

fn posed(poses: Map<Size, Pose>, index: Size) -> read Pose {
  poses.get(index) else panic("a track hangs from one that isn't posed yet")
}
