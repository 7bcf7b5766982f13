import ./samples

fn advice_at(job: Job, margin: Percent, rpm: Speed) -> Advice {
  row_at(job, solve(job, 0), margin, rpm).advice else panic("the speed is covered")
}

test "the margin comes off the chatter limit" {
  expect advice_at(samples.benchmark(), 0, 15_960)
    == Advice { chatter_limit: 0.297, tolerant_limit: 0.297, depth: 0.297, limited_by: :chatter }
  expect advice_at(samples.benchmark(), 20, 15_960)
    == Advice { chatter_limit: 0.297, tolerant_limit: 0.297, depth: 0.237, limited_by: :chatter }
}

test "the motor and the flutes limit a cut that wouldn't chatter" {
  var sample = samples.benchmark()
  sample.modes[0].stiffness_n_per_um = 1000.0
  expect advice_at(sample, 20, 15_960) is Advice { depth: 10, limited_by: :flutes, .. }

  // Each millimetre takes 0.191 Nm, and the motor has 10.
  sample.cutter.flute_length_mm = 100
  advice = advice_at(sample, 20, 15_960)
  expect advice.depth == 52.359 and advice.limited_by == :motor
}

test "a speed that the sweep didn't cover has no advice" {
  sample = Job { ..samples.benchmark(), sweep: job.Sweep { from_hz: 925.0, to_hz: 950.0 } }
  all = rows(sample, solve(sample, 2), 20)
  expect all[16_000 - 5000].advice is not none
  expect all[24_000 - 5000].advice is none
}

// The benchmark's cutter reaches 500 m/min at 15,915.5 rpm.
test "a speed that's too fast loses its depth and nothing else, and an unknown one stays unknown" {
  var sample = Job { ..samples.benchmark(), sweep: job.Sweep { from_hz: 925.0, to_hz: 950.0 } }
  if each(false, true) { sample.spindle.max_power_kw = 0 }

  var expected = rows(sample, solve(sample, 2), 20)
  expect expected[15_915 - 5000..=15_916 - 5000].all(row => row.advice is not none)
  for edit row in expected[15_916 - 5000..] {
    row.advice = row.advice.map(known => Advice { ..known, depth: 0, limited_by: :wear })
  }

  sample.material.max_speed_m_per_min = 500
  expect rows(sample, solve(sample, 2), 20) == expected
}

test "the margin comes off the limit that frequency errors could bring" {
  sample = samples.benchmark()
  advice = row_at(sample, solve(sample, 2), 50, 13_000).advice else panic("the speed is covered")
  expect advice.tolerant_limit < advice.chatter_limit
  expect advice.depth.units == advice.tolerant_limit.units / 2
}

test "each wider tolerance costs more depth on a lobe's flank" {
  set_time_limit(120s)
  sample = samples.benchmark()
  tolerances: List<Percent> = [0, 0.5, 2, 2.5, 5, 10]
  limits = tolerances.map(tolerance => {
    advice = row_at(sample, solve(sample, tolerance), 0, 13_900).advice else panic("it's covered")
    advice.tolerant_limit
  })

  for i in 1..limits.size { expect limits[i] < limits[i - 1] }
}
