// The averaged cutting-force eigenvalue problem.
//
// With the force matrix A and the tool's compliance G(f), a cut of depth a is on the edge of
// chatter at frequency f when a (1 - exp(-2 pi i f T)) e = 1, for an eigenvalue e of A G(f) and the
// time T between teeth. The depth has to be real, which gives it and the phase from e alone.
import math { pi }
import ./complex { Complex }
import ./forces { ForceMatrix }
import ./job { Direction, Mode }

// How far the tool moves under a force that alternates at `hz`, in mm/N.
pub fn compliance(modes: [Mode], direction: Direction, hz: F64) -> Complex {
  var total = complex.zero
  for mode in modes {
    if mode.direction == direction { total = total.plus(mode_compliance(mode, hz)) }
  }

  total
}

pub fn mode_compliance(mode: Mode, hz: F64) -> Complex {
  ratio = hz / mode.frequency_hz
  shape = Complex { re: 1.0 - ratio * ratio, im: 2.0 * mode.damping_ratio * ratio }
  shape.scaled(1000.0 * mode.stiffness_n_per_um).reciprocal()
}

// Returns both eigenvalues, in 1/mm. One is exactly zero if the tool is rigid in one direction.
pub fn eigenvalues(forces: ForceMatrix, modes: [Mode], hz: F64) -> (Complex, Complex) {
  solve(forces, compliance(modes, :x, hz), compliance(modes, :y, hz))
}

// Returns both eigenvalues for these compliances along x and y.
pub fn solve(forces: ForceMatrix, x: Complex, y: Complex) -> (Complex, Complex) {
  mean = x.scaled(forces.xx).plus(y.scaled(forces.yy)).scaled(0.5)
  product = x.times(y).scaled(forces.xx * forces.yy - forces.xy * forces.yx)
  offset = mean.times(mean).minus(product).sqrt()

  // The smaller comes from the product, since subtracting would cancel its digits.
  larger = if mean.dot(offset) >= 0.0 { mean.plus(offset) } else { mean.minus(offset) }
  if larger.magnitude() == 0.0 { return (complex.zero, complex.zero) }
  (larger, product.times(larger.reciprocal()))
}

// The eigenvalues come in order of size, which changes where their curves cross. So to follow them
// over a short step, each is joined to the one that it's nearer to.
pub fn pair_up(from: (Complex, Complex), to: (Complex, Complex)) -> [(Complex, Complex); 2] {
  (a, b) = from
  (c, d) = to
  straight = a.minus(c).magnitude() + b.minus(d).magnitude()
  crossed = a.minus(d).magnitude() + b.minus(c).magnitude()
  if straight <= crossed { [(a, c), (b, d)] } else { [(a, d), (b, c)] }
}

// One over the depth in mm at which chatter starts. Unlike the depth, it passes smoothly through
// zero where a lobe goes to infinity. No depth chatters where it's negative.
pub fn inverse_depth(eigenvalue: Complex) -> F64 { 2.0 * eigenvalue.re }

// The part of a wave that's left between two teeth after the whole ones, as chatter starts.
pub fn phase(eigenvalue: Complex) -> F64 { 0.5 + eigenvalue.angle() / pi }
