// A warp at one moment: where its pins are, and so where every other point is.
import vectors { vec2 }
import ./grid { Point }
import ./sides { Both, Side }
import ./timing { Time }
import ./warp { Warp }

// A pin, and where it is in this frame.
data Placed { ends: Both<Point>, blur: F64, now: Point }

pub type Pose { pins: List<Placed> }

pub fn of(path: Warp, time: Time) -> Pose {
  Pose {
    pins: path.pins.map(pin => Placed {
      ends: pin.ends,
      blur: pin.blur,
      now: pin.ends.from.mix(pin.ends.to, time.share(:to)),
    }),
  }
}

pub fn Pose.points(self) -> List<Point> { @pins.map(pin => pin.now) }

// A point moves as the pins near it do. This falls by the fourth power of the distance, so that one
// limb's pins hardly drag the next.
fn influence(offset: Point, blur: F64) -> F64 {
  spread = offset.length_squared() + blur * blur
  1.0 / (spread * spread)
}

// Returns where a point of one figure is in this frame.
pub fn Pose.carry(self, side: Side, point: Point) -> Point {
  var shift: Point = vec2(0.0, 0.0), total = 0.0
  for pin in @pins {
    weight = influence(point - pin.ends.on(side), pin.blur)
    shift += (pin.now - pin.ends.on(side)) * weight
    total += weight
  }

  point + shift / total
}

// Returns where a point of this frame is in each figure.
pub fn Pose.sources(self, point: Point) -> Both<Point> {
  var from: Point = vec2(0.0, 0.0), to: Point = vec2(0.0, 0.0), total = 0.0
  for pin in @pins {
    weight = influence(point - pin.now, pin.blur)
    from += (pin.ends.from - pin.now) * weight
    to += (pin.ends.to - pin.now) * weight
    total += weight
  }

  Both { from: point + from / total, to: point + to / total }
}
