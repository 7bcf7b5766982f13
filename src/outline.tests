import random
import ./samples

// How far a point lies outside a convex outline that runs anticlockwise. Looking along each side,
// as well as out from it, finds a point beyond the tip of a thin outline.
fn distance_outside(points: [Complex], point: Complex) -> F64 {
  var furthest_out = 0.0
  for i in 1..points.size {
    along = complex.unit(points[i].minus(points[i - 1]).angle())
    for heading in [along, Complex { re: along.im, im: -along.re }] {
      corner = points.max_by(other => other.dot(heading)) else panic("there are points")
      furthest_out = max(furthest_out, point.minus(corner).dot(heading))
    }
  }

  furthest_out
}

// Where the eigenvalues meet, they move by the square root of a change in a compliance.
test "no compliance lies outside the outline by over a millionth of its own size" (seed: u32) {
  var rng = random.new(u64(seed) + 1)
  modes = samples.drawn_harsh(seed).modes.map(mode => Mode { ..mode, direction: :x })
  (centre, width) =
    each((1.0, 0.1), (samples.between(0.5, 2.0, edit rng), samples.between(0.001, 0.1, edit rng)))
  centre_hz = centre * modes[0].frequency_hz
  (from_hz, to_hz) = ((1.0 - width) * centre_hz, (1.0 + width) * centre_hz)
  points = around(modes, :x, from_hz, to_hz)
  expect points.size > 2 and points.first() == points.last()

  for _ in 0..50 {
    var sum = complex.zero
    for mode in modes {
      sum = sum.plus(eigen.mode_compliance(mode, samples.between(from_hz, to_hz, edit rng)))
    }

    expect distance_outside(points, sum) <= 1e-6 * sum.magnitude()
  }
}

// The eigenvalues are only worked out at the points, so a long side could hide the worst of them.
test "no side is longer than a fifth of its start's distance from zero" (seed: u32) {
  modes = samples.drawn_harsh(seed).modes
  points =
    around(modes, modes[0].direction, 0.9 * modes[0].frequency_hz, 1.1 * modes[0].frequency_hz)
  for i in 1..points.size {
    expect points[i].minus(points[i - 1]).magnitude() <= 0.2001 * points[i - 1].magnitude()
  }
}

// At the top of this range the two modes cancel, so a side ends all but at zero.
test "an outline that ends at an antiresonance is finished" {
  modes = [
    Mode { direction: :x, frequency_hz: 10.0, damping_ratio: 1e-4, stiffness_n_per_um: 1e-4 },
    Mode { direction: :x, frequency_hz: 1e6, damping_ratio: 1e-4, stiffness_n_per_um: 33_000.0 },
  ]

  expect around(modes, :x, 9.06, 181_650.0).size < 2000
}

test "a side is finished however close to zero it passes" (seed: u32) {
  var rng = random.new(u64(seed)), points = List<Complex>()
  from = Complex { re: samples.between(1e-20, 1e4, edit rng), im: 0.0 }
  to = Complex { re: -samples.between(1e-20, 1e4, edit rng), im: each(-1e-12, -1e-24, 0.0) }
  add_side(edit points, from, to)
  expect points.size < 500 and points.last() == to
}

test "a rigid direction's outline is the one point zero" {
  expect around(samples.benchmark().modes, :y, 900.0, 950.0) == [complex.zero]
}
