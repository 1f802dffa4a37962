// A warp at one moment: where its pins are, and so where every other point is.
import vectors { vec2 }
import ./grid { Bounds, Cell, Point }
import ./sides { Both, Side }
import ./timing { Time }
import ./turn
import ./warp { Warp }

const origin: Point = vec2(0.0, 0.0)

// A pin, and where it is in this frame.
data Placed { ends: Both<Point>, blur: F64, now: Point }

// Each spin turns its figure's piece to the way that it faces in this frame.
pub type Pose { progress: F64, spins: Both<Point>, pins: List<Placed> }

pub spec fn Pose.holds(self, landmarks: [Both<Cell>]) -> Bool {
  every landmark in landmarks {
    any pin in @pins { warp.is_pin_of(pin.ends, pin.blur, landmark) }
  }
}

pub fn of(path: Warp, time: Time) -> Pose {
  claim every landmarks: List<Both<Cell>> {
    if path.holds(landmarks) { result.holds(landmarks) }
  }

  progress = time.share(:to)
  center = path.centers.from.mix(path.centers.to, progress)
  spins = Both {
    from: turn.spin(path.angle * progress),
    to: turn.spin(path.angle * (progress - 1.0)),
  }

  pins = path.pins.map(pin => {
    arms = Both.by(side => (pin.ends.on(side) - path.centers.on(side)).rotate(spins.on(side)))
    Placed { ends: pin.ends, blur: pin.blur, now: center + arms.from.mix(arms.to, progress) }
  })

  Pose { progress, spins, pins }
}

// The pose of a piece that's only scaled around its anchor, which has moved to `now`.
pub fn scaled(anchor: Point, now: Point, scale: F64) -> Pose {
  Pose {
    progress: 0.0,  // Both ends are the same.
    spins: Both.by(_ => vec2(scale, 0.0)),
    pins: [Placed { ends: Both.by(_ => anchor), blur: 1.0, now }],
  }
}

// Moves the pose so that each hinge is at the given point. Between hinges, it stretches.
pub fn Pose.hung(self, hinges: [(Both<Point>, Point)]) -> Pose {
  claim every landmarks: List<Both<Cell>> {
    if @holds(landmarks) { result.holds(landmarks) }
  }

  if hinges.is_empty() { return self }

  pulls = hinges.map(((ends, goal)) => (@locate(ends), goal))
  pins = @pins.map(pin => {
    var shift = origin, total = 0.0
    for (point, goal) in pulls {
      weight = 1.0 / ((pin.now - point).length_squared() + 1.0)
      shift += (goal - point) * weight
      total += weight
    }

    Placed { ..pin, now: pin.now + shift / total }
  })

  Pose { ..self, pins }
}

// Squashes a limb that would swing off the stage.
pub fn Pose.keep_within(edit self, area: Bounds) {
  claim every landmarks: List<Both<Cell>> {
    if (old self).holds(landmarks) { @holds(landmarks) }
  }

  for edit pin in @pins {
    pin.now = pin.now.max(area.low.point()).min(area.high.point())
  }
}

pub fn Pose.points(self) -> List<Point> { @pins.map(pin => pin.now) }

pub fn Pose.landmark_points(self) -> List<Point> {
  @pins.filter(pin => pin.blur == warp.firm_blur).map(pin => pin.now)
}

// A point moves as the pins near it do. This falls by the fourth power of the distance, so that one
// limb's pins hardly drag the next.
fn influence(offset: Point, blur: F64) -> F64 {
  spread = offset.length_squared() + blur * blur
  1.0 / (spread * spread)
}

// Averages the pins, giving most weight to those whose `place` is near the point.
fn Pose.pin_near(self, point: Point, place: fn(Placed) -> Point) -> Placed {
  var from = origin, to = origin, now = origin, total = 0.0
  for pin in @pins {
    weight = influence(point - place(pin), pin.blur)
    from += pin.ends.from * weight
    to += pin.ends.to * weight
    now += pin.now * weight
    total += weight
  }

  Placed { ends: Both { from: from / total, to: to / total }, blur: 0.0, now: now / total }
}

// Returns where a point of one figure is in this frame.
pub fn Pose.carry(self, side: Side, point: Point) -> Point {
  near = @pin_near(point, pin => pin.ends.on(side))
  near.now + (point - near.ends.on(side)).rotate(@spins.on(side))
}

// Returns where a point that's known in both figures is in this frame.
pub fn Pose.locate(self, ends: Both<Point>) -> Point {
  @carry(:from, ends.from).mix(@carry(:to, ends.to), @progress)
}

// Returns where a point of this frame is in each figure.
pub fn Pose.sources(self, point: Point) -> Both<Point> {
  near = @pin_near(point, pin => pin.now)
  Both.by(side => near.ends.on(side) + (point - near.now).rotate(inverse(@spins.on(side))))
}

fn inverse(spin: Point) -> Point { vec2(spin.x, -spin.y) / spin.length_squared() }
