// Decides how far a piece turns on its way. Points that went in straight lines would crumple a limb
// that ought to swing.
import vectors { vec2 }
import ./grid { Point }
import ./sides { Both }
import ./tracks { Piece }

// Two points that the turn should bring together, and how much that counts beside the outline.
pub data Guide { ends: Both<Point>, pull: F64 }

// A turn has to be clearly worth it, or a wide blob would roll over to become a tall one, and a
// figure would lean to fit one limb.
const cost_to_turn = 0.1
const cost_per_radian = 0.1

const degrees_between_tries = 5

// The most cells of a piece that are tried against its partner's outline.
const max_probes = 256

// Returns the cosine and sine of an angle, as `rotate` takes them.
pub fn spin(radians: F64) -> Point { vec2(radians.cos(), radians.sin()) }

// Returns the angle in radians, clockwise, at which the first piece best fits the second.
pub fn best_angle(ends: Both<Piece>, guides: [Guide]) -> F64 {
  probes = Both.by(side => {
    cells = ends.on(side).cells
    cells.chunks(cells.size.ceil_div(max_probes))
      .map(chunk => ends.on(side).offset(chunk[0].point()))
  })

  var angles: List<F64> = [0.0]
  for degrees in degrees_between_tries..=180 by degrees_between_tries {
    angles.extend([F64(degrees).to_radians(), -F64(degrees).to_radians()])
  }

  angles.min_by(angle => {
    outlines = overhang(probes.from, angle, ends.to) + overhang(probes.to, -angle, ends.from)
    strain = guides.sum(guide => {
      from = ends.from.offset(guide.ends.from).rotate(spin(angle))
      guide.pull * (from - ends.to.offset(guide.ends.to)).length_squared()
    })

    outlines
      + strain
      + if angle == 0.0 { 0.0 } else { cost_to_turn + cost_per_radian * angle.abs() }
  }) else panic("there are no angles")
}

// Returns the mean square of how far the turned probes stick out of a piece.
fn overhang(probes: [Point], angle: F64, piece: Piece) -> F64 {
  turned = spin(angle)
  total = probes.sum(probe => {
    distance = piece.distances.at(piece.center + probe.rotate(turned) * piece.radius)
    (max(distance, 0.0) / piece.radius).powi(2)
  })

  total / F64(probes.size)
}
