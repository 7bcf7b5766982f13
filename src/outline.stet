// Where the tool's compliance can lie when each mode's frequency is uncertain.
//
// One mode's compliance moves along an arc, and the tool's is a sum with a point from each arc. The
// sum that lies furthest in some heading is made of the points that do, so the convex outline of
// all the sums is found without trying any combinations.
import math { pi }
import ./complex { Complex }
import ./eigen
import ./job { Direction, Mode }

// How far a corner may stand clear of the sums, and how long a side may be, as shares of its
// distance from zero. Shares of the whole outline wouldn't do: a sharp resonance makes it huge,
// while the limit at some speeds comes from the part near zero.
const widest_gap = 0.002
const longest_side = 0.2

// Less than this share of a side is lost in rounding.
const noise = 1e-14

// An arc's tangents meet about twice as far from its chord as its middle is.
const past_tangents = 2.2

const compass = List.filled_by(4, i => complex.unit(F64(i) * pi / 2.0))

// A line that touches the sums at `point`, and has none of them beyond it in this heading.
data Tangent { heading: Complex, point: Complex }

// Returns points around all the compliances that arise when each mode is driven at a frequency of
// its own in this range. They go anticlockwise, and the last point is the first again.
//
// The outline mustn't cut even a small corner: where the eigenvalues meet, a thousandth of a
// compliance moves them by several percent.
pub fn around(modes: [Mode], direction: Direction, from_hz: F64, to_hz: F64) -> List<Complex> {
  arcs = modes.filter(mode => mode.direction == direction).map(mode => arc(mode, from_hz, to_hz))
  tangents = compass.map(heading => tangent(arcs, heading))
  var corners = List<Complex>()
  for i, from in tangents {
    add_corners(edit corners, arcs, from, tangents[(i + 1) % tangents.size])
  }

  corners.push(corners[0])
  corners.dedup()

  var points: List<Complex> = [corners[0]]
  for i in 1..corners.size { add_side(edit points, corners[i - 1], corners[i]) }
  points
}

// Returns points whose convex outline holds this stretch of the mode's compliance.
fn arc(mode: Mode, from_hz: F64, to_hz: F64) -> List<Complex> {
  var hz = from_hz, start = eigen.mode_compliance(mode, from_hz)
  var points: List<Complex> = [start]
  while hz < to_hz {
    step = 0.05 * (hz - mode.frequency_hz).hypot(mode.damping_ratio * mode.frequency_hz)
    next = min(hz + step, to_hz)
    middle = eigen.mode_compliance(mode, (hz + next) / 2.0)
    end = eigen.mode_compliance(mode, next)
    points.push(start.toward(end, 0.5).toward(middle, past_tangents))
    points.push(end)
    hz = next
    start = end
  }

  points
}

fn tangent(arcs: [List<Complex>], heading: Complex) -> Tangent {
  var sum = complex.zero
  for points in arcs {
    sum = sum.plus(points.max_by(point => point.dot(heading)) else panic("an arc has a start"))
  }

  Tangent { heading, point: sum }
}

// Adds the corner where two tangents meet. One that stands too far out is cut off by a third.
fn add_corners(edit corners: List<Complex>, arcs: [List<Complex>], from: Tangent, to: Tangent) {
  chord = to.point.minus(from.point)
  length = chord.magnitude()
  if length == 0.0 { return corners.push(from.point) }

  // These are the sines of the angles between the chord and the tangents.
  outward = Complex { re: chord.im, im: -chord.re }.scaled(1.0 / length)
  (leaving, arriving) = (from.heading.cross(outward), outward.cross(to.heading))
  if leaving < noise { return corners.push(to.point) }
  if arriving < noise { return corners.push(from.point) }

  to_corner = length * arriving / from.heading.cross(to.heading)
  nearest_zero =
    from.point.toward(to.point, (-from.point.dot(chord) / chord.dot(chord)).clamp(0.0, 1.0))
  if to_corner * leaving > widest_gap * nearest_zero.magnitude() {
    between = tangent(arcs, outward)
    add_corners(edit corners, arcs, from, between)
    add_corners(edit corners, arcs, between, to)
    return
  }

  along = Complex { re: -from.heading.im, im: from.heading.re }
  corners.push(from.point.plus(along.scaled(to_corner)))
}

fn add_side(edit points: List<Complex>, from: Complex, to: Complex) {
  length = to.minus(from).magnitude()
  var share = longest_side * from.magnitude() / length
  while share < 1.0 {
    point = from.toward(to, share)
    points.push(point)
    share += max(longest_side * point.magnitude() / length, noise)
  }

  points.push(to)
}
