// Where the tool's compliance can lie when each mode's frequency is uncertain.
//
// One mode's compliance moves along an arc, and the tool's is a sum with a point from each arc. The
// sum that lies furthest in some heading is made of the points that do, so the convex outline of
// all the sums is found without trying any combinations.
import ./complex { Complex }
import ./eigen
import ./job { Direction, Mode }

// How far a sum may lie outside a side, and how long a side may be, as shares of its distance from
// zero. Shares of the whole outline wouldn't do: a sharp resonance makes it huge, while the limit
// at some speeds comes from the part near zero.
const widest_gap = 0.001
const longest_side = 0.2

// Returns points around all the compliances that arise when each mode is driven at a frequency of
// its own in this range. They go anticlockwise, and the last point is the first again.
pub fn around(modes: [Mode], direction: Direction, from_hz: F64, to_hz: F64) -> List<Complex> {
  arcs = modes.filter(mode => mode.direction == direction).map(mode => arc(mode, from_hz, to_hz))
  left = furthest(arcs, Complex { re: -1.0, im: 0.0 })
  right = furthest(arcs, Complex { re: 1.0, im: 0.0 })

  var points: List<Complex> = [left]
  add_between(edit points, arcs, left, right)
  add_between(edit points, arcs, right, left)
  points
}

fn arc(mode: Mode, from_hz: F64, to_hz: F64) -> List<Complex> {
  var points = List<Complex>(), hz = from_hz
  while hz < to_hz {
    points.push(eigen.mode_compliance(mode, hz))
    hz += 0.05 * (hz - mode.frequency_hz).hypot(mode.damping_ratio * mode.frequency_hz)
  }

  points.push(eigen.mode_compliance(mode, to_hz))
  points
}

fn furthest(arcs: [List<Complex>], heading: Complex) -> Complex {
  var sum = complex.zero
  for points in arcs {
    sum = sum.plus(points.max_by(point => point.dot(heading)) else panic("an arc has two ends"))
  }

  sum
}

// Follows the outline from one corner to another, by way of each corner that sticks out between.
fn add_between(edit points: List<Complex>, arcs: [List<Complex>], from: Complex, to: Complex) {
  side = to.minus(from)
  length = side.magnitude()
  if length == 0.0 { return }

  outward = Complex { re: side.im, im: -side.re }.scaled(1.0 / length)
  corner = furthest(arcs, outward)
  nearest_zero = from.toward(to, (-from.dot(side) / side.dot(side)).clamp(0.0, 1.0))
  if corner.minus(from).dot(outward) > widest_gap * nearest_zero.magnitude() {
    add_between(edit points, arcs, from, corner)
    add_between(edit points, arcs, corner, to)
    return
  }

  var share = longest_side * from.magnitude() / length
  while share < 1.0 {
    point = from.toward(to, share)
    points.push(point)
    share += longest_side * point.magnitude() / length
  }

  points.push(to)
}
