import math { tau }
import ./samples

test "a mode gives way by 1/k at rest, and lags a quarter wave at resonance" {
  modes = [
    Mode { direction: :x, frequency_hz: 500.0, damping_ratio: 0.05, stiffness_n_per_um: 10.0 },
  ]
  expect compliance(modes, :x, 0.0).minus(Complex { re: 1e-4, im: 0.0 }).magnitude() < 1e-15
  expect compliance(modes, :x, 500.0).minus(Complex { re: 0.0, im: -1e-3 }).magnitude() < 1e-15
  expect compliance(modes, :y, 500.0) == complex.zero
}

test "each depth and phase solves the characteristic equation" (tenths_of_hz: u16) {
  sample = samples.aluminium()
  matrix = forces.force_matrix(sample)
  hz = F64(tenths_of_hz) / 10.0
  (first, second) = eigenvalues(matrix, sample.modes, hz)
  expect first != second

  for eigenvalue in [first, second] {
    angle = tau * phase(eigenvalue)
    gain =
      Complex { re: 1.0 - angle.cos(), im: angle.sin() }.scaled(1.0 / inverse_depth(eigenvalue))
    x = gain.times(compliance(sample.modes, :x, hz))
    y = gain.times(compliance(sample.modes, :y, hz))
    one = Complex { re: 1.0, im: 0.0 }
    diagonal = one.minus(x.scaled(matrix.xx)).times(one.minus(y.scaled(matrix.yy)))
    expect diagonal.minus(x.times(y).scaled(matrix.xy * matrix.yx)).magnitude() < 1e-9
  }
}

test "a rigid direction has an eigenvalue of exactly zero" {
  sample = samples.aluminium()
  (first, second) = eigenvalues(forces.force_matrix(sample), sample.modes[..2], 930.0)
  expect first.magnitude() > 0.0 and second.magnitude() == 0.0
}
