// The quantities that recommendations are made of. They're exact, so that no rounding can carry a
// setting past a limit. The upper bounds are far beyond any machine, and keep the arithmetic in
// range.

pub type Rpm = Int where 0 <= it <= 1_000_000
pub type Speed = Int where 1 <= it <= 1_000_000

pub type Thousandths = Decimal(3)
pub type Millimetres = Thousandths where 0 <= it <= 1_000_000
pub type NewtonMetres = Thousandths where 0 <= it <= 1_000_000
pub type Kilowatts = Thousandths where 0 <= it <= 1_000_000

// Each of `Percent`'s units is a ten-thousandth of the whole.
pub type Percent = Decimal(2) where 0 <= it < 100

pub fn to_float(value: Thousandths) -> F64 { F64(value.units) / 1000.0 }

// Writes a quantity as a person would enter it: 2.5 and 16, and not 2.500 and 16.000.
pub fn short_text<T: Shown>(quantity: T) -> Text { "{quantity}".without_trailing_zeros() }
