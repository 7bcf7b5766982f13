// What an engineer enters about one spindle, cutter and cut. Every range is checked as it's read.
import json { Json }
import ./units { Kilowatts, NewtonMetres, Rpm, Speed, Thousandths }

pub data Job {
  name: Text? = none,
  cutter: Cutter,
  modes: Modes,
  material: Material,
  cut: Cut,
  spindle: Spindle,
  sweep: Sweep? = none,
  stock: Stock? = none,
}
  where cut.width_mm <= cutter.diameter_mm, "the cut is wider than the cutter",
    can_cut_each_width(cutter, stock), "one of the stock's widths_mm is wider than the cutter"

pub Job is Json

pub type Length = Thousandths where 0 < it <= 10_000, "must be above 0 and at most 10000"
pub type Teeth = Int where 1 <= it <= 1000
pub data Cutter { diameter_mm: Length, teeth: Teeth, flute_length_mm: Length }

// The feed runs along x, and y is across it.
pub type Direction = x | y
pub type Frequency = F64 where 1.0 <= it <= 1e6, "must be 1 to 1000000"

pub type DampingRatio = F64
  where 1e-4 <= it < 1.0, "must be at least 0.0001 and below 1, so write 3% as 0.03"

pub type Stiffness = F64 where 1e-4 <= it <= 1e5, "must be 0.0001 to 100000 N/µm"

pub data Mode {
  direction: Direction,
  frequency_hz: Frequency,
  damping_ratio: DampingRatio,
  stiffness_n_per_um: Stiffness,
}

pub type Modes = List<Mode> where it.size > 0, "needs at least one mode"

pub type Coefficient = F64 where 0.0 <= it <= 1e5, "must be 0 to 100000"
pub type MainCoefficient = F64 where 1.0 <= it <= 1e5, "must be 1 to 100000 N/mm²"
pub type CuttingSpeed = Thousandths where 0 < it <= 100_000, "must be above 0 and at most 100000"

pub data Material {
  tangential_n_per_mm2: MainCoefficient,
  radial_n_per_mm2: Coefficient,
  edge_n_per_mm: Coefficient? = none,  // The tangential rubbing force, which only adds torque.
  max_speed_m_per_min: CuttingSpeed? = none,
}

pub type Milling = up | down
pub type Feed = F64 where 1e-5 <= it <= 100.0, "must be 0.00001 to 100"
pub data Cut { milling: Milling, width_mm: Length, feed_per_tooth_mm: Feed }

pub data TorquePoint { rpm: Rpm, torque_nm: NewtonMetres }

pub type TorqueCurve = List<TorquePoint>
  where it.size >= 2 and every i in 1..it.size { it[i - 1].rpm < it[i].rpm },
    "needs two or more points, in rising order of speed"

pub data Spindle {
  min_rpm: Speed,
  max_rpm: Speed,
  max_power_kw: Kilowatts? = none,
  torque_curve: TorqueCurve,
}
  where min_rpm <= max_rpm, "min_rpm is above max_rpm",
    torque_curve[0].rpm <= min_rpm and max_rpm <= torque_curve[torque_curve.size - 1].rpm,
    "the torque curve has to reach from min_rpm to max_rpm"

// The band of chatter frequencies in which the modes are trusted, such as that of the tap test.
pub data Sweep { from_hz: F64, to_hz: F64 }
  where 0.0 <= from_hz < to_hz, "from_hz has to be at least 0 and below to_hz"

// A block to clear in whole passes. Its length lies along the feed.
pub data Stock {
  length_mm: Length,
  width_mm: Length,
  depth_mm: Length,
  widths_mm: Widths? = none,   // Without these, the cut's own width is tried.
  millings: Millings? = none,  // And without these, its own milling.
  return_s: Seconds = 0,       // This is lost after every pass, or in a zigzag every level.
  zigzag: Bool = false,        // Whether every second pass of a level is cut on the way back.
}

pub type Widths = List<Length> where 1 <= it.size <= 20, "needs 1 to 20 widths"
pub type Millings = List<Milling> where it.size > 0, "needs at least one of up and down"
pub type Seconds = Thousandths where 0 <= it <= 3600

fn can_cut_each_width(cutter: Cutter, stock: Stock?) -> Bool {
  widths = stock?.widths_mm else return true
  widths.all(width => width <= cutter.diameter_mm)
}

// An unknown field is refused, since a misspelled limit would otherwise be dropped.
pub fn parse(source: [u8]) -> Job { json.decode_strict<Job>(source, accepts_non_finite: false) }
