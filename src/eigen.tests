import math { tau }
import ./samples

test "a mode gives way by 1/k at rest, and lags a quarter wave at resonance" {
  modes = [
    Mode { direction: :x, frequency_hz: 500.0, damping_ratio: 0.05, stiffness_n_per_um: 10.0 },
  ]
  expect compliance(modes, :x, 0.0).minus(Complex { re: 1e-4, im: 0.0 }).magnitude() < 1e-15
  expect compliance(modes, :x, 500.0).minus(Complex { re: 0.0, im: -1e-3 }).magnitude() < 1e-15
  expect compliance(modes, :y, 500.0) == complex.zero
}

// The Nyquist tests use `compliance` too, so they wouldn't notice a slip in it.
test "the compliance is the sum of every spring, mass and damper along its direction" {
  modes = samples.many_modes().modes
  (direction, hz) = (each(Direction.all), each(0.0, 415.0, 1900.0, 3800.0, 20_000.0))

  var sum = complex.zero
  for mode in modes.filter(mode => mode.direction == direction) {
    spring = 1000.0 * mode.stiffness_n_per_um
    mass = spring / (tau * mode.frequency_hz).powi(2)
    damper = 2.0 * mode.damping_ratio * (spring * mass).sqrt()
    (re, im) = (spring - mass * (tau * hz).powi(2), damper * tau * hz)
    sum.re += re / (re * re + im * im)
    sum.im -= im / (re * re + im * im)
  }

  expect compliance(modes, direction, hz).minus(sum).magnitude() < 1e-9 * sum.magnitude()
}

test "each depth and phase solves the characteristic equation" (tenths_of_hz: u16) {
  sample = samples.aluminium()
  matrix = forces.force_matrix(sample)
  hz = F64(tenths_of_hz) / 10.0
  (first, second) = eigenvalues(matrix, sample.modes, hz)
  expect first != second

  for eigenvalue in [first, second] {
    angle = tau * phase(eigenvalue)
    gain =
      Complex { re: 1.0 - angle.cos(), im: angle.sin() }.scaled(1.0 / inverse_depth(eigenvalue))
    x = gain.times(compliance(sample.modes, :x, hz))
    y = gain.times(compliance(sample.modes, :y, hz))
    one = Complex { re: 1.0, im: 0.0 }
    diagonal = one.minus(x.scaled(matrix.xx)).times(one.minus(y.scaled(matrix.yy)))
    expect diagonal.minus(x.times(y).scaled(matrix.xy * matrix.yx)).magnitude() < 1e-9
  }
}

test "a rigid direction has an eigenvalue of exactly zero" {
  sample = samples.aluminium()
  (first, second) = eigenvalues(forces.force_matrix(sample), sample.modes[..2], 930.0)
  expect first.magnitude() > 0.0 and second.magnitude() == 0.0
}
