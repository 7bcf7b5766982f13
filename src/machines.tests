// Runs the command on drawn machines, and tries what it recommends for chatter, torque and power.
import math { tau }
import random
import server/scenarios { read_file, run_command }
import ./job
import ./main { with_job }
import ./nyquist
import ./plan_search { searched_plans }
import ./samples
import ./units { Percent }
import ./warnings { plan_warning, reach_warning }

// A hundred speeds of a drawn machine. Any of its torque, power, flutes or lobes may be the limit.
fn drawn_machine(seed: u32, edit rng: random.Rng) -> job.Job {
  var sample = samples.drawn(seed)
  torque_nm = units.Thousandths.units(500 + rng.below(10_000))
  min_rpm = 3000 + rng.below(25_000)
  sample.material.edge_n_per_mm = 0.0
  sample.cutter.flute_length_mm = units.Thousandths.units(1000 + rng.below(30_000))
  sample.spindle = job.Spindle {
    min_rpm,
    max_rpm: min_rpm + 99,
    max_power_kw: units.Thousandths.units(1000 + rng.below(15_000)),
    torque_curve: List.filled_by(7, i => job.TorquePoint { rpm: 5000 * i, torque_nm }),
  }

  sample
}

// The share of the motor that a cut takes, from the energy that each mm³ of chips needs.
fn share_of_motor(sample: job.Job, rpm: Int, depth_mm: F64) -> F64 {
  mm_per_second = sample.cut.feed_per_tooth_mm * F64(sample.cutter.teeth * rpm) / 60.0
  mm3_per_second = mm_per_second * units.to_float(sample.cut.width_mm) * depth_mm
  watts = sample.material.tangential_n_per_mm2 * mm3_per_second / 1000.0

  turning = units.to_float(sample.spindle.torque_curve[0].torque_nm) * F64(rpm) * tau / 60.0
  rating = sample.spindle.max_power_kw else panic("a drawn machine has a rating")
  watts / min(turning, 1000.0 * units.to_float(rating))
}

// This sees only what a customer does: a job, a command line, the CSV and the table.
test "a saved setting doesn't chatter, stall the motor or bury the flutes" (seed: u32)
    with scenarios {
  set_time_limit(120s)
  var rng = random.new(u64(seed) + 1)
  sample = drawn_machine(seed, edit rng)
  (margin, tolerance) = (rng.below(60), rng.below(9))

  with_job(sample, () => {
    printed = run_command("job.json --margin {margin} --tolerance {tolerance} --csv a").stdout
    rows = samples.read_csv(read_file("a") else panic("it was saved"))
    expect rows.map(row => row.rpm) == List.filled_by(100, i => sample.spindle.min_rpm + i)

    for row in rows {
      known = row.advice else panic("a full sweep covers every speed")
      depth_mm = units.to_float(known.depth)
      expect 0 < known.depth <= sample.cutter.flute_length_mm
      expect share_of_motor(sample, row.rpm, depth_mm) <= 1.0
      expect share_of_motor(sample, row.rpm, units.to_float(row.motor_limit) + 0.001) > 0.999

      if row.rpm % 10 == 0 {
        actual = samples.with_errors(sample, F64(tolerance) / 100.0, edit rng)
        expect not nyquist.chatters(actual, row.rpm, depth_mm * 100.0 / F64(100 - margin))
      }
    }

    best =
      rows.min_by(row => -(row.advice?.depth.units else 0) * row.rpm) else panic("there are rows")
    first_pick = printed.lines().first_where(line => line.starts_with("1 ")) else ""
    expect first_pick.words().list()[..3].join(" ") == "1 {best.rpm} {best.advice?.depth else 0}"
  })
}

fn drawn_stock(zigzag: Bool, edit rng: random.Rng) -> job.Stock {
  job.Stock {
    length_mm: units.Thousandths.units(1 + rng.below(500_000)),
    width_mm: units.Thousandths.units(1 + rng.below(60_000)),
    depth_mm: units.Thousandths.units(1 + rng.below(30_000)),
    widths_mm: List.filled_by(2, _ => units.Thousandths.units(500 + rng.below(15_501))),
    millings: [:up, :down],
    return_s: units.Thousandths.units(rng.below(2) * rng.below(5000)),
    zigzag,
  }
}

test "the plans are those of a plain search, and don't chatter, stall, bury or burn the cutter" (
  seed: u32,
) with scenarios {
  set_time_limit(120s)
  var rng = random.new(u64(seed) + 1)
  var sample = drawn_machine(seed, edit rng)
  margin = Percent.units(rng.below(6000))

  // The cutting speed may rule out all of the speeds, some of them or none.
  m_per_turn = 0.008 * tau
  limit = (m_per_turn * F64(sample.spindle.min_rpm + rng.below(150))).floor()
  sample.material.max_speed_m_per_min = units.Thousandths.read("{limit}") else panic("it's whole")
  stock = drawn_stock(each(false, true), edit rng)
  sample.stock = stock
  expected = searched_plans(sample, margin)

  for way in expected {
    with_margin_mm = way.depth_mm * 10_000.0 / F64(10_000 - margin.units)
    for milling in way.millings {
      pass = job.Job { ..sample, cut: job.Cut { ..way.cut, milling } }
      expect not nyquist.chatters(pass, way.rpm, with_margin_mm)
      expect share_of_motor(pass, way.rpm, way.depth_mm) <= 1.0
    }

    expect way.depth_mm <= units.to_float(sample.cutter.flute_length_mm)
    expect m_per_turn * F64(way.rpm) <= limit
  }

  with_job(sample, () => {
    printed = run_command("job.json --margin {margin} --tolerance 0").stdout
    lines = printed.cut_text("\n\nPlans for stock").1?.lines() else panic("it has a title")
    if expected.is_empty() {
      expect lines[1..] == ["No plan can be recommended."]
    } else {
      end = 3 + expected.size
      expect lines[3..end].map(line => line.words().list()[1..].join(" "))
        == expected.map(way => way.line)

      var warnings = List<Str>()
      if expected.any(way => way.line.ends_with("interrupted")) { warnings.push(plan_warning) }
      if sample.cutter.flute_length_mm < stock.depth_mm { warnings.push(reach_warning) }
      expect lines[end..] == warnings
    }
  })
}
