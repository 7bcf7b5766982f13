// The complex arithmetic that a 2 by 2 eigenvalue problem needs.

pub data Complex { re: F64, im: F64 }

pub const zero = Complex { re: 0.0, im: 0.0 }

pub fn unit(angle: F64) -> Complex { Complex { re: angle.cos(), im: angle.sin() } }

pub fn Complex.plus(self, other: Complex) -> Complex {
  Complex { re: @re + other.re, im: @im + other.im }
}

pub fn Complex.minus(self, other: Complex) -> Complex {
  Complex { re: @re - other.re, im: @im - other.im }
}

pub fn Complex.scaled(self, factor: F64) -> Complex {
  Complex { re: @re * factor, im: @im * factor }
}

pub fn Complex.times(self, other: Complex) -> Complex {
  Complex { re: @re * other.re - @im * other.im, im: @re * other.im + @im * other.re }
}

// As vectors in the plane.
pub fn Complex.dot(self, other: Complex) -> F64 { @re * other.re + @im * other.im }
pub fn Complex.cross(self, other: Complex) -> F64 { @re * other.im - @im * other.re }

pub fn Complex.toward(self, other: Complex, share: F64) -> Complex {
  @plus(other.minus(self).scaled(share))
}

pub fn Complex.reciprocal(self) -> Complex {
  Complex { re: @re, im: -@im }.scaled(1.0 / (@re * @re + @im * @im))
}

pub fn Complex.magnitude(self) -> F64 { (@re * @re + @im * @im).sqrt() }

// In radians, from -pi to pi.
pub fn Complex.angle(self) -> F64 { @im.atan2(@re) }

// Returns the root whose real part isn't negative.
pub fn Complex.sqrt(self) -> Complex {
  larger = ((@magnitude() + @re.abs()) / 2.0).sqrt()
  if larger == 0.0 { return zero }

  smaller = @im.abs() / (2.0 * larger)
  if @re >= 0.0 {
    Complex { re: larger, im: smaller.copysign(@im) }
  } else {
    Complex { re: smaller, im: larger.copysign(@im) }
  }
}

test "a root squares to its number" (re: i16, im: i16) {
  number = Complex { re: F64(re), im: F64(im) }
  root = number.sqrt()
  expect root.re >= 0.0 and root.times(root).minus(number).magnitude() < 1e-9
}
