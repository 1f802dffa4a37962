// Works out which point of a piece goes to which point of its partner.
import graph
import ./grid { Cell, Point }
import ./sides { Both }
import ./tracks { Piece }
import ./turn { Guide }

// A point of the first figure and where it ends up. The smaller its blur, which is in cells, the
// more exactly the warp follows it.
pub data Pin { ends: Both<Point>, blur: F64 }

// Where a piece touches another in both figures. It's a hinge if this piece hangs from the other.
pub data Joint { ends: Both<Point>, is_hinge: Bool }

// The piece turns by `angle` around its center, and the pins do the rest.
pub data Warp { centers: Both<Point>, angle: F64, pins: List<Pin> }

// Larger pieces are warped by patches of several cells, to keep the assignment quick.
const max_patches = 200

// The blur of a pin that has to be obeyed, whatever the pins around it say.
pub const firm_blur = 0.25

// How much more these count than a patch's place in its piece.
const landmark_weight = 4.0
const remoteness_weight = 16.0
const thinness_weight = 32.0

// A limb turns to keep facing its hinge. Other points pull weakly on the turn, or raising one hand
// would tip the whole body over.
const hinge_pull = 0.15
const weak_pull = 0.02

// How many cells a patch's remoteness is measured from.
const max_stations = 24

// A firm pin goes from the landmark's first cell to its second.
pub spec fn is_pin_of(ends: Both<Point>, blur: F64, landmark: Both<Cell>) -> Bool {
  identical(blur, firm_blur)
    and identical(ends.from, landmark.from.point())
    and identical(ends.to, landmark.to.point())
}

pub spec fn Warp.holds(self, landmarks: [Both<Cell>]) -> Bool {
  every landmark in landmarks {
    any pin in @pins { is_pin_of(pin.ends, pin.blur, landmark) }
  }
}

// Cuts both pieces into equal numbers of patches, and pins each to one of the other's so that the
// whole moves as little as it can. That makes a limb flow to a limb, where a plain blend would
// shrink one and grow the other.
pub fn between(ends: Both<Piece>, landmarks: [Both<Cell>], joints: [Joint]) -> Warp {
  claim result.holds(landmarks)

  points = landmarks.map(landmark => Both.by(side => landmark.on(side).point()))
  guides = points.map(point => Guide { ends: point, pull: weak_pull }) + joints.map(joint => Guide {
    ends: joint.ends,
    pull: if joint.is_hinge { hinge_pull } else { weak_pull },
  })

  angle = turn.best_angle(ends, guides)
  count = min(min(ends.from.cells.size, ends.to.cells.size), max_patches)
  patches = Both.by(side => {
    patches_of(ends.on(side), count, landmarks.map(landmark => landmark.on(side)))
  })

  spin = turn.spin(angle)
  var costs = List<F64>()
  for from in patches.from {
    for to in patches.to { costs.push(effort(from, to, spin)) }
  }

  blur = (F64(max(ends.from.cells.size, ends.to.cells.size)) / F64(count)).sqrt()
  var pins = List<Pin>()
  for row, choice in graph.min_cost_assignment(count, count, to_whole_numbers(costs)) {
    column = choice else panic("a patch has no partner")
    centers = Both { from: patches.from[row].center, to: patches.to[Int(column)].center }
    pins.push(Pin { ends: centers, blur })
  }

  spec first = pins.size
  pins.append(points.map(point => Pin { ends: point, blur: firm_blur }))
  pins.append(joints.map(joint => Pin { ends: joint.ends, blur: blur / 2.0 }))
  prove every at, landmark in landmarks {
    is_pin_of(pins[first + at].ends, pins[first + at].blur, landmark)
  }

  Warp { centers: Both.by(side => ends.on(side).center), angle, pins }
}

// Some cells that move together. The distances are in units of the piece's radius.
data Patch {
  center: Point,
  offset: Point,     // from the piece's center
  remoteness: F64,   // the mean walk to the rest of the piece, which is longest from a limb's tip
  thinness: F64,     // the share of its cells' neighbors that are outside the piece
  walks: List<F64>,  // to each landmark, without leaving the piece
}

fn patches_of(piece: Piece, count: Size, landmarks: [Cell]) -> List<Patch> {
  stations = cut_up(piece.cells, min(piece.cells.size, max_stations)).map(cells => {
    middle = grid.center(cells)
    cells.min_by(cell => (cell.point() - middle).length()) else panic("a patch is empty")
  })

  inside = Set.of(piece.cells)
  to_stations = stations.map(station => grid.steps_from(station, piece.cells))
  to_landmarks = landmarks.map(landmark => grid.steps_from(landmark, piece.cells))
  cut_up(piece.cells, count).map(cells => Patch {
    center: grid.center(cells),
    offset: piece.offset(grid.center(cells)),
    remoteness: to_stations.sum(steps => mean_walk(steps, cells)) / F64(stations.size)
      / piece.radius,
    thinness: F64(cells.sum(cell => cell.neighbors().count(next => not inside.has(next))))
      / F64(8 * cells.size),
    walks: to_landmarks.map(steps => mean_walk(steps, cells) / piece.radius),
  })
}

fn mean_walk(steps: Map<Cell, Int>, cells: [Cell]) -> F64 {
  total = cells.sum(cell => steps.get(cell) else panic("a piece's cells don't all touch"))
  F64(total) / F64(cells.size)
}

// Halves the cells across their longer side, again and again, into groups of about equal size.
fn cut_up(cells: [Cell], count: Int) -> List<List<Cell>> {
  require 1 <= count <= cells.size

  if count == 1 { return [cells] }
  box = grid.bounds(cells)
  is_wide = box.width() > box.height()
  sorted = cells.sorted_by(cell => if is_wide { (cell.x, cell.y) } else { (cell.y, cell.x) })
  half = count / 2
  middle = cells.size * half / count
  cut_up(sorted[..middle], half) + cut_up(sorted[middle..], count - half)
}

// Remoteness and thinness send limbs to limbs. Comparing walks brings the whole leg along with a
// paired toe, and keeps it in order.
fn effort(from: Patch, to: Patch, spin: Point) -> F64 {
  var total = (from.offset.rotate(spin) - to.offset).length_squared()
  total += remoteness_weight * (from.remoteness - to.remoteness).powi(2)
  total += thinness_weight * (from.thinness - to.thinness).powi(2)
  for index, walk in from.walks { total += landmark_weight * (walk - to.walks[index]).powi(2) }

  total
}

// Scales costs to the solver's range.
fn to_whole_numbers(costs: [F64]) -> List<u32> {
  scale = 1e9 / (1.0 + (costs.max() else panic("there are no costs")))
  costs.map(cost => u32((cost * scale).to_int() else panic("a cost isn't a number")))
}

test "cells are cut into compact groups" {
  square = grid.Grid.filled_by(4, 4, _ => false).cells()
  expect cut_up(square, 4).map(cells => grid.bounds(cells).width()) == [2, 2, 2, 2]
  expect cut_up(square, 5).map(cells => cells.size) == [3, 3, 3, 3, 4]
}
