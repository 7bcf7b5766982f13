// Where the tool's compliance can lie when each mode's frequency is uncertain.
//
// One mode's compliance moves along an arc, and the tool's is a sum with a point from each arc. The
// sum that lies furthest in some heading is made of the points that do, so the convex outline of
// all the sums is found without trying any combinations.
import math { tau }
import ./complex { Complex }
import ./eigen
import ./job { Direction, Mode }

const headings = List.filled_by(48, i => complex.unit(tau * F64(i) / 48.0))

// The longest side that an outline may have, as a share of its furthest point from zero.
const longest_side = 0.1

// Returns points around all the compliances that arise when each mode is driven at a frequency of
// its own in this range. The last point is the first again.
pub fn around(modes: [Mode], direction: Direction, from_hz: F64, to_hz: F64) -> List<Complex> {
  var corners = List.filled(headings.size, complex.zero)
  for mode in modes {
    if mode.direction != direction { continue }

    points = arc(mode, from_hz, to_hz)
    for i, heading in headings {
      furthest = points.max_by(point => point.dot(heading)) else panic("an arc has two ends")
      corners[i] = corners[i].plus(furthest)
    }
  }

  with_short_sides(corners)
}

fn arc(mode: Mode, from_hz: F64, to_hz: F64) -> List<Complex> {
  var points = List<Complex>(), hz = from_hz
  while hz < to_hz {
    points.push(eigen.mode_compliance(mode, hz))
    hz += 0.05 * (hz - mode.frequency_hz).hypot(mode.damping_ratio * mode.frequency_hz)
  }

  points.push(eigen.mode_compliance(mode, to_hz))
  points
}

// Closes the loop, drops repeated corners and cuts up long sides.
fn with_short_sides(corners: [Complex]) -> List<Complex> {
  var last = corners.last() else panic("there's a corner for each heading")
  var reach = 0.0, points: List<Complex> = [last]
  for corner in corners { reach = max(reach, corner.magnitude()) }

  for corner in corners {
    length = corner.minus(last).magnitude()
    if length == 0.0 { continue }

    parts = (length / (longest_side * reach)).ceil().to_int(1, 100)
      else panic("no side is much over twice the reach")
    for part in 1..=parts { points.push(last.toward(corner, F64(part) / F64(parts))) }
    last = corner
  }

  points
}
