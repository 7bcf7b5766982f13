import ./samples

// With this load, each newton metre drives one millimetre.
const unit_load = 1_000_000

fn unrated() -> Spindle {
  Spindle { ..samples.aluminium().spindle, max_power_kw: none }
}

test "the curve's own points are kept" {
  expect deepest_cut(unrated(), 3000, unit_load) == 11
  expect deepest_cut(unrated(), 8000, unit_load) == 11
  expect deepest_cut(unrated(), 20_000, unit_load) == 4.4
  expect deepest_cut(unrated(), 24_000, unit_load) == 3.2
}

test "between two points of equal power, the power is constant" {
  expect deepest_cut(unrated(), 11_000, unit_load) == 8
  expect deepest_cut(unrated(), 16_000, unit_load) == 5.5
}

test "a rising torque follows a straight line" {
  torque_curve = [TorquePoint { rpm: 0, torque_nm: 0 }, TorquePoint { rpm: 1000, torque_nm: 10 }]
  spindle = Spindle { min_rpm: 1, max_rpm: 1000, torque_curve }
  expect deepest_cut(spindle, 250, unit_load) == 2.5
}

test "the rated power caps the curve" {
  spindle = samples.aluminium().spindle
  expect deepest_cut(spindle, 3000, unit_load) == 11
  expect deepest_cut(spindle, 10_000, unit_load) == 8.594  // 9 kW at 1047.2 rad/s
}
