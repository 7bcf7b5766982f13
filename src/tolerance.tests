import random
import ./boundary { Boundary }
import ./job { Job }
import ./nyquist
import ./samples { job_of, with_errors }

fn shifted_lobes(job: Job, tolerance: Percent) -> Boundary {
  boundary.merge(trace(forces.force_matrix(job), job.modes, tolerance))
}

fn limit_mm(merged: Boundary, job: Job, rpm: units.Speed) -> F64 {
  piece = merged.lowest(lobes.tooth_period(job.cutter.teeth, rpm)) else panic("there's a lobe")
  units.to_float(piece.depth)
}

fn expect_steady(sample: Job, tolerance: Percent, trials: Int) {
  merged = shifted_lobes(sample, tolerance)
  var rng = random.new(1)
  for _ in 0..trials {
    rpm = 3000 + rng.below(21_001)
    actual = with_errors(sample, F64(tolerance.units) / 10_000.0, edit rng)
    expect not nyquist.chatters(actual, rpm, min(limit_mm(merged, sample, rpm), 500.0))
  }
}

test "a cut at the limit stays steady when each mode has an error of its own" (seed: u32) {
  set_time_limit(120s)
  expect_steady(samples.drawn(seed), 2, 20)
}

// Moving one mode at a time against the rest overstates these jobs' limits by up to 45%.
test "it stays steady where close modes make the worst error hard to guess" {
  set_time_limit(120s)
  expect_steady(samples.drawn(each(4, 64, 103, 134)), 2, 500)
}

test "it stays steady with a tiny tolerance, and with a large one" {
  set_time_limit(120s)
  expect_steady(samples.aluminium(), each(0.01, 15), 200)
}

test "it stays steady with many modes" {
  set_time_limit(120s)
  expect_steady(samples.many_modes(), 3, 100)
}

// Tries the speeds around `rpm`, on a tool that really has these frequencies.
fn expect_steady_near(sample: Job, tolerance: Percent, actual_hz: [F64], rpm: Int) {
  var actual = copy sample
  for i, hz in actual_hz {
    expect (hz / sample.modes[i].frequency_hz - 1.0).abs() <= F64(tolerance.units) / 10_000.0
    actual.modes[i].frequency_hz = hz
  }

  merged = shifted_lobes(sample, tolerance)
  for near in rpm - 50..=rpm + 50 by 5 {
    expect not nyquist.chatters(actual, near, limit_mm(merged, sample, near))
  }
}

// An outline that's only accurate at the resonance's peak puts this limit 50% too high.
test "it stays steady on the far flank of a sharp resonance" {
  set_time_limit(120s)
  sample = job_of([(:y, 395.4, 0.0015, 3.0), (:x, 542.8, 0.0016, 1.3)], 11, 549.0, 16, :up)
  expect_steady_near(sample, 10, [434.9, 495.7], 7778)
}

test "it stays steady where the two eigenvalues nearly meet" {
  sample = job_of([(:y, 328.5, 0.00107, 82.6), (:x, 435.8, 0.0028, 16.56)], 1, 12.0, 14, :up)
  expect_steady_near(sample, 0.3, [329.3, 434.5], 18_421)
}

test "it stays steady where a lobe only just gets into a slot of phase" {
  first = job_of([(:y, 1946.7, 0.00021, 255.0), (:y, 9558.5, 0.00174, 1773.0)], 7, 0.0, 9.5, :up)
  expect_steady_near(first, 2, [1907.8, 9749.6], 10_946)

  second =
    job_of([(:y, 9689.641, 0.0001186, 393.2), (:x, 2492.794, 0.000163, 343.5)], 6, 489.5, 3, :up)
  expect_steady_near(second, 0.01, [9690.582, 2492.732], 189_204)
}

test "it stays steady where the errors can make the two eigenvalues meet" {
  sample = job_of([(:y, 511.0, 0.012, 22.0), (:x, 461.276, 0.058, 333.176)], 3, 179.0, 16, :down)
  expect_steady_near(sample, 0.04, [511.2043, 461.092], 16_529)
}

test "it stays steady with several heavily damped modes" {
  modes: List<(job.Direction, F64, F64, F64)> = [
    (:x, 298.0, 0.237, 8.2),
    (:x, 380.0, 0.388, 2.5),
    (:y, 373.0, 0.188, 12.1),
    (:x, 376.0, 0.383, 11.2),
  ]

  sample = job_of(modes, 2, 258.0, 3.5, :down)
  expect_steady_near(sample, 2, [303.959, 387.599, 365.541, 383.519], 5742)
}

// Tracing the tool that has the errors is a quick way to find the speeds that are worth a trial.
test "it stays steady for harsh jobs, at drawn tolerances" (seed: u32) {
  set_time_limit(120s)
  var rng = random.new(u64(seed) + 1)
  sample = samples.drawn_harsh(seed)
  tolerance = Percent.units(samples.between(10.0, 1000.0, edit rng).to_int_clamped(10, 1000))
  merged = shifted_lobes(sample, tolerance)
  for _ in 0..4 {
    actual = with_errors(sample, F64(tolerance.units) / 10_000.0, edit rng)
    traced = boundary.merge(lobes.trace(forces.force_matrix(actual), actual.modes))
    speeds = List.filled_by(100, _ => 3000 + rng.below(60_000))
    closest = speeds.min_by(rpm => limit_mm(traced, actual, rpm) / limit_mm(merged, sample, rpm))
      else panic("there are speeds")
    expect not nyquist.chatters(actual, closest, min(limit_mm(merged, sample, closest), 500.0))
  }
}

// The pieces have to pass under each lobe that the actual tool has at this chatter frequency.
fn expect_under_lobes(pieces: [Piece], actual: Job, hz: F64) {
  (larger, smaller) = eigen.eigenvalues(forces.force_matrix(actual), actual.modes, hz)
  for eigenvalue in [larger, smaller].filter(found => eigen.inverse_depth(found) > 1.0 / 500.0) {
    period = eigen.phase(eigenvalue) / hz
    limit = pieces.filter(piece => piece.reaches(period)).map(piece => piece.depth).min()
      else panic("there's a lobe")
    expect units.to_float(limit) <= 1.0 / eigen.inverse_depth(eigenvalue)
  }
}

// This tries every band of chatter frequencies, which drawn speeds don't. The ends are the worst.
test "no point of a lobe that the errors allow lies under the limit" (seed: u32) {
  set_time_limit(120s)
  var rng = random.new(u64(seed) + 1)
  sample = each(samples.drawn(seed), samples.drawn_harsh(seed), samples.drawn_meeting(seed))
  matrix = forces.force_matrix(sample)
  tolerance_fraction = samples.between(0.0001, 0.03, edit rng)
  for band in bands(matrix, sample.modes, tolerance_fraction) {
    pieces = trace_band(matrix, sample.modes, tolerance_fraction, band)
    for hz in [band.from_hz, band.to_hz, (band.from_hz + band.to_hz) / 2.0].filter(hz => hz > 0.0) {
      expect_under_lobes(pieces, with_errors(sample, tolerance_fraction, edit rng), hz)
    }
  }
}

test "nor does one from a step that passes where the eigenvalues meet" {
  sample = job_of(
    [(:y, 1751.892, 0.01073, 13.83655), (:x, 1751.156, 0.01117, 6.48726)],
    5,
    126.653,
    1,
    :up,
  )
  var actual = copy sample
  actual.modes[0].frequency_hz = 1798.471
  actual.modes[1].frequency_hz = 1769.089

  band = Band { from_hz: 4073.77, to_hz: 4096.52 }
  pieces = trace_band(forces.force_matrix(sample), sample.modes, 0.026588, band)
  expect_under_lobes(pieces, actual, band.from_hz)
}

test "the limit isn't needlessly low: some error brings the boundary within 6% of it" {
  set_time_limit(120s)
  sample = each(samples.aluminium(), samples.benchmark())
  merged = shifted_lobes(sample, 2)
  var rng = random.new(1), left = List.filled_by(10, i => 6000 + 2000 * i)
  for _ in 0..300 {
    actual = with_errors(sample, 0.02, edit rng)
    left.retain(rpm => not nyquist.chatters(actual, rpm, 1.06 * limit_mm(merged, sample, rpm)))
  }

  expect left.is_empty()
}

fn expect_line_in_slots(start: Complex, end: Complex) {
  var worst = Worst {}
  worst.add_line(start, end)
  for step in 0..=200 {
    point = start.toward(end, F64(step) / 200.0)
    expect worst.inverse_depths[slot_of(point)] >= 2.0 * point.re - 1e-9
  }
}

// The offsets keep the line away from zero, where an eigenvalue has no phase.
test "each slot that a line crosses gets the worst point on it" (from: (i8, i8), to: (i8, i8)) {
  expect_line_in_slots(
    Complex { re: F64(from.0) + 0.3137, im: F64(from.1) + 0.1709 },
    Complex { re: F64(to.0) + 0.3137, im: F64(to.1) + 0.1709 },
  )
}

test "so does each slot of a line that comes round the far side of zero" {
  (start, end) = (Complex { re: -0.69, im: 0.17 }, Complex { re: 0.31, im: -0.83 })
  expect_line_in_slots(start, end)
  expect_line_in_slots(end, start)
}

// An outline's side can be a fifth of a compliance long, and may pass right through the meeting.
test "a step's eigenvalues stay within the allowances, however sharply they turn" (seed: u32) {
  var rng = random.new(u64(seed) + 1), worst = Worst {}
  matrix = forces.force_matrix(samples.drawn_meeting(seed))
  y = complex.unit(-pi * rng.float())
  meeting = samples.meeting_ratio(matrix).times(y)
  side = meeting.times(complex.unit(2.0 * pi * rng.float())).scaled(0.2)
  from = meeting.minus(side.scaled(rng.float()))
  worst.follow(matrix, [sample(matrix, from, y), sample(matrix, from.plus(side), y)])

  for share in [0.0, 1e-5, 1e-4, 1e-3, 0.01, 0.1] {
    (larger, smaller) = eigen.solve(matrix, meeting.toward(from, share), y)
    for eigenvalue in [larger, smaller].filter(found => found.re > 0.0) {
      near = [-drift, drift].map(waves => slot_of(eigenvalue.times(complex.unit(pi * waves))))
      seen = max(worst.inverse_depths[near[0]], worst.inverse_depths[near[1]])
      expect seen >= (1.0 - sag) * eigen.inverse_depth(eigenvalue)
    }
  }
}

test "any mode that a job may have is traced to the end" (mode: Mode, tolerance: Percent) {
  set_time_limit(120s)
  expect trace(forces.force_matrix(samples.aluminium()), [mode], tolerance).size < 3_000_000
}
