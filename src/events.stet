// Finds where pieces split, join, vanish and appear. It looks at the finished frames, so that a
// mark is where the animator sees the thing happen.
import graph
import ./exposure { Exposure }
import ./grid { Cell, Point }
import ./morph { Frame }
import ./moves { Move }
import ./sides { Side }
import ./timing { FrameCount }
import ./tracks { Track }

// The side is the figure that has the region.
pub table Kind | side: Side {
  splits       | :from
  joins        | :to
  vanishes     | :from
  appears      | :to
}

// The frame is the first that shows the change, counted from 0.
pub data Event { frame: Size, kind: Kind, region: Size, place: Point }

// Returns the events in the order that they happen.
pub fn find(
  move: Move,
  tracks: [Track],
  frames: [Frame],
  exposed: Exposure = Exposure {},
) -> List<Event> {
  events = Side.all.flat_map(side => {
    partings(move, tracks, frames, exposed, side) + endings(tracks, frames, side)
  })

  events.sorted_by(event => (event.frame, event.place.y, event.place.x))
}

// A join is a split played backward, and an appearance is a vanishing. So both are found by going
// from the far end of the film toward the side's own figure, to the first sign of how it began.
fn toward(side: Side, frames: [Frame]) -> List<Size> {
  List.filled_by(frames.size, step => if side is :from { frames.size - 1 - step } else { step })
}

// Played forward, a loss shows one frame after the thing was last seen.
fn first_frame_changed(side: Side, seen: Size) -> Size {
  if side is :from { seen + 1 } else { seen }
}

// Returns the middle of the cells. If the report would round that to some other cell, as when a
// ring is cut in two places, it returns the one that's nearest.
fn spot(cells: [Cell]) -> Point {
  middle = grid.center(cells)
  if cells.has(grid.bounds(cells).nearest(middle)) { return middle }

  cells.map(cell => cell.point()).min_by(point => (point - middle).length_squared())
    else panic("there are no cells to mark")
}

// Returns the cells where each track shows, for those that do.
fn showing(frame: Frame) -> Map<Size, List<Cell>> {
  var found = Map<Size, List<Cell>>()
  for cell in frame.owners.cells() {
    if frame.owners.at(cell) is some(index) { found.get_or_insert(index, []).push(cell) }
  }

  found
}

fn endings(tracks: [Track], frames: [Frame], side: Side) -> List<Event> {
  kind: Kind = if side is :from { :vanishes } else { :appears }
  var events = Map<Size, Event>()
  for seen in toward(side, frames) {
    for index, cells in showing(frames[seen]) {
      if tracks[index] is :lone(own_side, piece) and own_side == side and not events.has(index) {
        frame = first_frame_changed(side, seen)
        events[index] = Event { frame, kind, region: piece.region, place: spot(cells) }
      }
    }
  }

  events.values()
}

// A region that's shared among several partners has one event fewer than it has pieces.
fn partings(
  move: Move,
  tracks: [Track],
  frames: [Frame],
  exposed: Exposure,
  side: Side,
) -> List<Event> {
  kind: Kind = if side is :from { :splits } else { :joins }
  regions = tracks.map(track => track.piece(side)?.region)
  var events = List<Event>(), together = graph.UnionFind.new()

  // Pieces that end up side by side in one color are never seen to part, so their letters decide.
  steps = toward(side, frames)
  unparted = Set.of(seams(move, frames[steps[0]], regions, by_letter: Set()).keys())
  for seen in steps {
    for (one, other, region), cells in seams(move, frames[seen], regions, by_letter: unparted) {
      if together.union(one, other) {
        frame = first_frame_changed(side, seen)
        events.push(Event { frame, kind, region, place: spot(cells) })
      }
    }
  }

  // Nothing parts while the region's own figure is up, and the first figure may be repeated.
  figure_frames = if side is :from { exposed.second_drawing(FrameCount(frames.size)) } else { 1 }
  away = toward(side.other(), frames)[figure_frames..]

  // In a region with too few cells to go around, pieces hide each other, and show no seam. Going
  // away from its figure, they part on the first frame that shows both, at the smaller of them.
  pieces = regions.filter_map(region => region)
  total = pieces.size - Set.of(pieces).size
  for seen in away {
    if events.size == total { break }

    var largest = Map<Size, Size>()
    for entry in showing(frames[seen]).entry_list().sorted_by(entry => -entry.value.size) {
      region = regions[entry.key] else continue
      if together.union(largest.get_or_insert(region, entry.key), entry.key) {
        frame = first_frame_changed(side.other(), seen)
        events.push(Event { frame, kind, region, place: spot(entry.value) })
      }
    }
  }

  // A piece that's never seen beside the rest of its region is marked next to that region's figure.
  frame = first_frame_changed(side.other(), away[0])
  var first_tracks = Map<Size, Size>()
  for index, track in tracks {
    piece = track.piece(side) else continue
    if together.union(first_tracks.get_or_insert(piece.region, index), index) {
      events.push(Event { frame, kind, region: piece.region, place: spot(piece.cells) })
    }
  }

  events
}

// Two tracks, with the lower index first, and the region that they're both from.
type Seam = (Size, Size, Size)

// Finds where two tracks of one region touch in the same color, and so look like one piece. The
// seams in `by_letter` need the same letter too.
fn seams(
  move: Move,
  frame: Frame,
  regions: [Size?],
  by_letter: Set<Seam>,
) -> Map<Seam, List<Cell>> {
  var found = Map<Seam, List<Cell>>()
  for cell in frame.owners.cells() {
    one = frame.owners.at(cell) else continue
    region = regions[one] else continue
    for next in cell.neighbors() {
      some(some(other)) = frame.owners.get(next) else continue
      if one >= other or regions[other] != region { continue }

      seam = (one, other, region)
      (a, b) = (frame.letters.at(cell), frame.letters.at(next))
      if a == b or (move.ink(a).color == move.ink(b).color and not by_letter.has(seam)) {
        found.get_or_insert(seam, []).extend([cell, next])
      }
    }
  }

  found
}
