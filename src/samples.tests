// Jobs that several modules' tests share.
import random
import ./advice { Advice, Limit, Row }
import ./complex { Complex }
import ./eigen
import ./forces
import ./job { Cut, Direction, Job, Mode, Spindle, TorquePoint }
import ./units { Millimetres, Thousandths }

pub const aluminium_json: Str = embed "../examples/aluminium.json"

pub fn aluminium() -> Job { job.parse(aluminium_json) }

// The one-mode slotting benchmark of Insperger and Stepan, "Updated semi-discretization method for
// periodic delay-differential equations with discrete delay" (2004).
pub fn benchmark() -> Job {
  job.parse(`
    {
      "cutter": {"diameter_mm": 10, "teeth": 2, "flute_length_mm": 10},
      "modes": [
        {"direction": "x", "frequency_hz": 922, "damping_ratio": 0.011, "stiffness_n_per_um": 1.34}
      ],
      "material": {"tangential_n_per_mm2": 600, "radial_n_per_mm2": 200},
      "cut": {"milling": "down", "width_mm": 10, "feed_per_tooth_mm": 0.1},
      "spindle": {
        "min_rpm": 5000, "max_rpm": 25000,
        "torque_curve": [{"rpm": 0, "torque_nm": 10}, {"rpm": 25000, "torque_nm": 10}]
      }
    }
    `)
}

// Each mode is a direction, a frequency, a damping ratio and a stiffness.
pub fn job_of(
  modes: [(Direction, F64, F64, F64)],
  teeth: job.Teeth,
  radial: F64,
  width: job.Length,
  milling: job.Milling,
) -> Job {
  var sample = aluminium()
  sample.modes = modes.map(((direction, frequency_hz, damping_ratio, stiffness_n_per_um)) => {
    Mode { direction, frequency_hz, damping_ratio, stiffness_n_per_um }
  })

  sample.cutter.teeth = teeth
  sample.material.radial_n_per_mm2 = radial
  sample.cut = Cut { ..sample.cut, milling, width_mm: width }
  sample
}

// A job that a real machine could have. Half of them have modes close enough to couple.
pub fn drawn(seed: u32) -> Job {
  var rng = random.new(u64(seed)), sample = aluminium(), modes = List<Mode>()
  spread_hz = if rng.below(2) == 0 { 60.0 } else { 2500.0 }
  for _ in 0..=rng.below(4) {
    modes.push(Mode {
      direction: if rng.below(2) == 0 { :x } else { :y },
      frequency_hz: 600.0 + spread_hz * rng.float(),
      damping_ratio: 0.005 + 0.06 * rng.float(),
      stiffness_n_per_um: 2.0 + 40.0 * rng.float(),
    })
  }

  sample.modes = modes
  sample.cutter.teeth = 1 + rng.below(6)
  sample.material.radial_n_per_mm2 = 600.0 * rng.float()
  sample.cut.milling = if rng.below(2) == 0 { :up } else { :down }
  sample.cut.width_mm = Thousandths.units(500 * (1 + rng.below(32)))
  sample
}

// Returns a number whose logarithm is evenly spread.
pub fn between(low: F64, high: F64, edit rng: random.Rng) -> F64 {
  low * (high / low).pow(rng.float())
}

// A job whose modes may be far sharper or flatter than a usual tool's, and far apart in stiffness.
pub fn drawn_harsh(seed: u32) -> Job {
  var rng = random.new(u64(seed)), sample = drawn(seed)
  for edit mode in sample.modes {
    mode.damping_ratio = between(0.0001, 0.3, edit rng)
    mode.stiffness_n_per_um = between(1.0, 300.0, edit rng)
  }

  sample
}

// A job with two ordinary modes, whose eigenvalues meet near a resonance, or nearly do. They turn
// a corner there, and the least change in a compliance moves them far.
pub fn drawn_meeting(seed: u32) -> Job {
  var rng = random.new(u64(seed))
  loop {
    sample = drawn(u32(rng.below(1_000_000)))
    y = Mode { ..sample.modes[0], direction: :y }
    hz = y.frequency_hz * (1.0 + y.damping_ratio * (6.0 * rng.float() - 3.0))
    wanted = meeting_ratio(forces.force_matrix(sample)).times(eigen.mode_compliance(y, hz))
    detuned_hz = hz * (1.0 + between(1e-9, 1e-3, edit rng))
    x = x_mode_with(wanted, detuned_hz, between(0.008, 0.06, edit rng)) else continue
    return Job { ..sample, modes: [y, x] }
  }
}

// A ratio of the compliance along x to that along y at which the discriminant is zero.
pub fn meeting_ratio(matrix: forces.ForceMatrix) -> Complex {
  (along, across) = (matrix.xx * matrix.yy, matrix.xy * matrix.yx)
  root = Complex { re: 4.0 * across * (across - along), im: 0.0 }.sqrt()
  root.plus(Complex { re: along - 2.0 * across, im: 0.0 }).scaled(1.0 / (matrix.xx * matrix.xx))
}

// Returns the mode that has this compliance at `hz`, if a real tool could have it.
fn x_mode_with(compliance: Complex, hz: F64, damping_ratio: F64) -> Mode? {
  stiffness = compliance.reciprocal().scaled(0.001)
  shift = damping_ratio * stiffness.re / stiffness.im
  ratio = shift.hypot(1.0) - shift
  stiffness_n_per_um = stiffness.im / (2.0 * damping_ratio * ratio)
  if not (0.3 < ratio < 3.0 and 1.0 < stiffness_n_per_um < 500.0) { return none }

  Mode { direction: :x, frequency_hz: hz / ratio, damping_ratio, stiffness_n_per_um }
}

// A job with twelve modes, of which the last ones are the weakest.
pub fn many_modes() -> Job {
  modes = List.filled_by(12, i => Mode {
    direction: if i % 2 == 0 { :x } else { :y },
    frequency_hz: 400.0 + 310.0 * F64(i),
    damping_ratio: 0.03,
    stiffness_n_per_um: 120.0 - 10.0 * F64(i),
  })

  Job { ..aluminium(), modes }
}

// Gives each mode a frequency error of its own. A third of the errors are at an extreme.
pub fn with_errors(sample: Job, tolerance_fraction: F64, edit rng: random.Rng) -> Job {
  modes = sample.modes.map(mode => {
    error = tolerance_fraction * (3.0 * rng.float() - 1.5).clamp(-1.0, 1.0)
    Mode { ..mode, frequency_hz: mode.frequency_hz * (1.0 + error) }
  })

  Job { ..sample, modes }
}

// A spindle whose torque rises and falls through 2 to 20 points, up to at least 1000 rpm.
pub fn drawn_spindle(seed: u32) -> Spindle {
  var rng = random.new(u64(seed)), torque_curve = List<TorquePoint>(), rpm = 0
  for _ in 0..2 + rng.below(19) {
    torque_curve.push(TorquePoint { rpm, torque_nm: Thousandths.units(rng.below(50_000)) })
    rpm += 1000 * (1 + rng.below(3))
  }

  Spindle {
    min_rpm: 250,
    max_rpm: torque_curve[torque_curve.size - 1].rpm,
    max_power_kw: if rng.below(2) == 0 { Thousandths.units(rng.below(30_000)) } else { none },
    torque_curve,
  }
}

// A row for each depth from 1000 rpm up, with the boundary twice as deep. Zero is unknown.
pub fn rows_of(depths: [Millimetres]) -> List<Row> {
  List.filled_by(depths.size, i => {
    depth = depths[i]
    limit = depth + depth
    known = Advice { chatter_limit: limit, tolerant_limit: limit, depth, limited_by: :chatter }
    Row { rpm: 1000 + i, motor_limit: 50, advice: if depth == 0 { none } else { known } }
  })
}

// Rows from 1000 rpm up whose four depths all differ, and of which about one in ten is unknown.
pub fn drawn_rows(seed: u32, count: Int) -> List<Row> {
  var rng = random.new(u64(seed)), rows = List<Row>()
  scale = between(10.0, 100_000.0, edit rng).to_int_clamped(10, 100_000)
  for i in 0..count {
    depth = Thousandths.units(1 + rng.below(scale))
    tolerant_limit = depth + Thousandths.units(1 + rng.below(scale))
    chatter_limit = tolerant_limit + Thousandths.units(1 + rng.below(scale))
    known = Advice { chatter_limit, tolerant_limit, depth, limited_by: :chatter }
    rows.push(Row {
      rpm: 1000 + i,
      motor_limit: depth + Thousandths.units(1 + rng.below(scale)),
      advice: if rng.below(10) == 0 { none } else { known },
    })
  }

  rows
}

// Reads the command's CSV, and panics at a line that isn't a known speed's or an unknown one's.
pub fn read_csv(text: Str) -> List<Row> {
  text.lines()[1..].map(line => read_row(line) else panic("a line of the CSV is malformed"))
}

fn read_row(line: Str) -> Row? {
  [speed, chatter, tolerant, motor, depth, limited_by] = line.split(',').list() else return none
  (rpm, motor_limit) = (try speed.to_int(), try Thousandths.read(motor))
  if [chatter, tolerant, depth, limited_by] == ["", "", "", "unknown"] {
    return Row { rpm, motor_limit, advice: none }
  }

  advice = Advice {
    chatter_limit: try Thousandths.read(chatter),
    tolerant_limit: try Thousandths.read(tolerant),
    depth: try Thousandths.read(depth),
    limited_by: try Limit.from_name(limited_by),
  }

  Row { rpm, motor_limit, advice }
}
