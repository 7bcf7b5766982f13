import random
import ./boundary { Boundary }
import ./job { Job }
import ./nyquist
import ./samples

fn shifted_lobes(job: Job, tolerance: Percent) -> Boundary {
  boundary.merge(trace(forces.force_matrix(job), job.modes, tolerance))
}

fn limit_mm(merged: Boundary, job: Job, rpm: units.Speed) -> F64 {
  piece = merged.lowest(lobes.tooth_period(job.cutter.teeth, rpm)) else panic("there's a lobe")
  units.to_float(piece.depth)
}

// A third of the errors are at an extreme.
fn with_errors(sample: Job, largest: F64, edit rng: random.Rng) -> Job {
  modes = sample.modes.map(mode => {
    error = largest * (3.0 * rng.float() - 1.5).clamp(-1.0, 1.0)
    Mode { ..mode, frequency_hz: mode.frequency_hz * (1.0 + error) }
  })

  Job { ..sample, modes }
}

fn expect_steady(sample: Job, tolerance: Percent, trials: Int) {
  merged = shifted_lobes(sample, tolerance)
  var rng = random.new(1)
  for _ in 0..trials {
    rpm = 3000 + rng.below(21_001)
    actual = with_errors(sample, F64(tolerance.units) / 10_000.0, edit rng)
    expect not nyquist.chatters(actual, rpm, min(limit_mm(merged, sample, rpm), 500.0))
  }
}

test "a cut at the limit stays steady when each mode has an error of its own" (seed: u32) {
  set_time_limit(120s)
  expect_steady(samples.drawn(seed), 2, 20)
}

// Moving one mode at a time against the rest overstates these jobs' limits by up to 45%.
test "it stays steady where close modes make the worst error hard to guess" {
  set_time_limit(120s)
  expect_steady(samples.drawn(each(4, 64, 103, 134)), 2, 500)
}

test "it stays steady with a tiny tolerance, and with a large one" {
  set_time_limit(120s)
  expect_steady(samples.aluminium(), each(0.01, 15), 200)
}

test "the limit isn't needlessly low: some error brings the boundary within 6% of it" {
  set_time_limit(120s)
  sample = each(samples.aluminium(), samples.benchmark())
  merged = shifted_lobes(sample, 2)
  var rng = random.new(1), left = List.filled_by(10, i => 6000 + 2000 * i)
  for _ in 0..300 {
    actual = with_errors(sample, 0.02, edit rng)
    left.retain(rpm => not nyquist.chatters(actual, rpm, 1.06 * limit_mm(merged, sample, rpm)))
  }

  expect left.is_empty()
}

test "any mode that a job may have is traced to the end" (mode: Mode, tolerance: Percent) {
  set_time_limit(120s)
  expect trace(forces.force_matrix(samples.aluminium()), [mode], tolerance).size < 3_000_000
}
