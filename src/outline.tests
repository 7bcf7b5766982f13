import random
import ./samples

// How far a point lies outside a convex outline that runs anticlockwise.
fn distance_outside(points: [Complex], point: Complex) -> F64 {
  var furthest_out = 0.0
  for i in 1..points.size {
    side = points[i].minus(points[i - 1])
    furthest_out = max(furthest_out, point.minus(points[i - 1]).cross(side) / side.magnitude())
  }

  furthest_out
}

test "no compliance lies outside the outline by over 0.2% of its own size" (seed: u32) {
  var rng = random.new(u64(seed) + 1)
  modes = samples.drawn_harsh(seed).modes.map(mode => Mode { ..mode, direction: :x })
  (from_hz, to_hz) = (0.9 * modes[0].frequency_hz, 1.1 * modes[0].frequency_hz)
  points = around(modes, :x, from_hz, to_hz)
  expect points.size > 2 and points.first() == points.last()

  for _ in 0..50 {
    var sum = complex.zero
    for mode in modes {
      sum = sum.plus(eigen.mode_compliance(mode, samples.between(from_hz, to_hz, edit rng)))
    }

    expect distance_outside(points, sum) <= 0.002 * sum.magnitude()
  }
}

// The eigenvalues are only worked out at the points, so a long side could hide the worst of them.
test "no side is longer than a fifth of its start's distance from zero" (seed: u32) {
  modes = samples.drawn_harsh(seed).modes
  points =
    around(modes, modes[0].direction, 0.9 * modes[0].frequency_hz, 1.1 * modes[0].frequency_hz)
  for i in 1..points.size {
    expect points[i].minus(points[i - 1]).magnitude() <= 0.2001 * points[i - 1].magnitude()
  }
}

test "a rigid direction's outline is the one point zero" {
  expect around(samples.benchmark().modes, :y, 900.0, 950.0) == [complex.zero]
}
