import math { tau }
import ./samples
import ./units { NewtonMetres }

// With this load, each newton metre drives one millimetre.
const unit_load = 1_000_000

fn unrated() -> Spindle {
  Spindle { ..samples.aluminium().spindle, max_power_kw: none }
}

test "the curve's own points are kept" {
  expect deepest_cut(unrated(), 3000, unit_load) == 11
  expect deepest_cut(unrated(), 8000, unit_load) == 11
  expect deepest_cut(unrated(), 20_000, unit_load) == 4.4
  expect deepest_cut(unrated(), 24_000, unit_load) == 3.2
}

test "between two points of equal power, the power is constant" {
  expect deepest_cut(unrated(), 11_000, unit_load) == 8
  expect deepest_cut(unrated(), 16_000, unit_load) == 5.5
}

test "without the point where the torque starts to fall, the next point's torque holds from 0 rpm" {
  var spindle = unrated()
  spindle.torque_curve = spindle.torque_curve.filter(point => point.rpm != 8000)
  expect deepest_cut(spindle, each(3000, 8000, 19_999), unit_load) == 4.4
}

test "a rising torque follows a straight line" {
  torque_curve = [TorquePoint { rpm: 0, torque_nm: 0 }, TorquePoint { rpm: 1000, torque_nm: 10 }]
  spindle = Spindle { min_rpm: 1, max_rpm: 1000, torque_curve }
  expect deepest_cut(spindle, 250, unit_load) == 2.5
}

test "the rated power caps the curve" {
  spindle = samples.aluminium().spindle
  expect deepest_cut(spindle, 3000, unit_load) == 11
  expect deepest_cut(spindle, 10_000, unit_load) == 8.594  // 9 kW at 1047.2 rad/s
}

test "a long curve is followed along each of its lines" {
  torques: List<NewtonMetres> = [0, 40, 40, 20, 30, 30, 15, 0]
  torque_curve = List.filled_by(8, i => TorquePoint { rpm: 1000 * i, torque_nm: torques[i] })
  spindle = Spindle { min_rpm: 1, max_rpm: 7000, torque_curve }
  expect List.filled_by(14, i => deepest_cut(spindle, 500 * (i + 1), unit_load))
    == [20, 40, 40, 40, 28, 20, 25, 30, 30, 30, 21.818, 15, 6.923, 0]
}

// The motor as the notes describe it, in newton metres and watts.
fn model_torque(spindle: Spindle, rpm: Int) -> F64 {
  below = spindle.torque_curve.last_where(point => point.rpm <= rpm) else panic("it's spanned")
  above = spindle.torque_curve.first_where(point => point.rpm >= rpm) else panic("it's spanned")
  share = if below == above { 0.0 } else { F64(rpm - below.rpm) / F64(above.rpm - below.rpm) }
  (low, high) = (units.to_float(below.torque_nm), units.to_float(above.torque_nm))

  var watts = (low * F64(below.rpm) * (1.0 - share) + high * F64(above.rpm) * share) * tau / 60.0
  if spindle.max_power_kw is some(rating) { watts = min(watts, 1000.0 * units.to_float(rating)) }
  min(low * (1.0 - share) + high * share, watts / (F64(rpm) * tau / 60.0))
}

test "a drawn motor gives the torque that a model in floating point does" (seed: u32) {
  spindle = samples.drawn_spindle(seed)
  for rpm in spindle.min_rpm..=spindle.max_rpm by 250 {
    model = model_torque(spindle, rpm)
    expect model - 0.002 <= units.to_float(deepest_cut(spindle, rpm, unit_load)) <= model + 1e-9
  }
}
