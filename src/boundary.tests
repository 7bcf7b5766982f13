import ./eigen
import ./forces
import ./job { Job }
import ./nyquist
import ./samples { job_of }
import ./simulation

fn boundary_of(job: Job) -> Boundary { merge(lobes.trace(forces.force_matrix(job), job.modes)) }

fn expect_real_limit(job: Job, boundary: Boundary, rpm: units.Speed) {
  limit = boundary.limit(lobes.tooth_period(job.cutter.teeth, rpm), none)
    else panic("a full sweep covers every speed")
  depth = min(units.to_float(limit), 500.0)
  for share in [0.3, 0.7, 1.0] { expect not nyquist.chatters(job, rpm, depth * share) }

  // A cut may be steady again above a thin lobe, so several depths are tried.
  if depth < 500.0 {
    expect [1.002, 1.004, 1.007].any(share => nyquist.chatters(job, rpm, (depth + 0.001) * share))
  }
}

test "the examples are steady up to the boundary, and chatter just over it" {
  sample = each(samples.aluminium(), samples.benchmark())
  boundary = boundary_of(sample)
  for rpm in 1000..=60_000 by 250 { expect_real_limit(sample, boundary, rpm) }
}

test "so are drawn jobs" (seed: u32) {
  sample = samples.drawn(seed)
  expect_real_limit(sample, boundary_of(sample), 2000 + Int(seed) * 7919 % 40_000)
}

test "so are harsh jobs, from slow speeds to very fast ones" (seed: u32) {
  set_time_limit(120s)
  sample = samples.drawn_harsh(seed)
  boundary = boundary_of(sample)
  for rpm in [700, 5000, 20_000, 90_000] {
    expect_real_limit(sample, boundary, rpm + Int(seed) % rpm)
  }
}

test "so is a tool with many modes" {
  sample = samples.many_modes()
  boundary = boundary_of(sample)
  for rpm in 3000..=90_000 by 1500 { expect_real_limit(sample, boundary, rpm) }
}

test "so is a tool that's the same in both directions" {
  var sample = samples.benchmark()
  sample.modes.push(job.Mode { ..sample.modes[0], direction: :y })
  sample.cut.width_mm = each(0.5, 2.0, 5.0, 10.0)
  boundary = boundary_of(sample)
  for rpm in 3000..=30_000 by 500 { expect_real_limit(sample, boundary, rpm) }
}

fn expect_limit_under_chatter(job: Job, rpm: units.Speed, depth: Millimetres) {
  expect nyquist.chatters(job, rpm, units.to_float(depth))
  limit = boundary_of(job).limit(lobes.tooth_period(job.cutter.teeth, rpm), none)
    else panic("a full sweep covers every speed")
  expect limit < depth
}

// At the tip of a turn only a thin band of depths chatters, and a deeper cut is steady again.
test "the boundary is under the last speed that a lobe reaches before it turns back" {
  modes: List<(job.Direction, F64, F64, F64)> = [
    (:y, 556.0, 0.01, 182.4),
    (:y, 512.0, 0.026, 3.6),
    (:y, 1496.0, 0.048, 12.6),
  ]
  expect_limit_under_chatter(job_of(modes, 2, 235.0, 11, :down), 25_331, 2.067)
}

test "it's under the sharp turn that a lobe takes where the two eigenvalues nearly meet" {
  sample = job_of([(:y, 807.0, 0.041, 88.8), (:x, 736.119, 0.012, 13.226127)], 3, 438.0, 4.5, :down)
  expect_limit_under_chatter(sample, each(35_160, 35_171), 16.95)
}

// Drawn speeds would almost never hit the tip of a turn. So this goes the other way: it solves at
// frequencies that the trace stepped over, and looks up the speeds that they chatter at.
test "no point of a lobe lies under the boundary" (seed: u32) {
  set_time_limit(120s)
  sample = each(samples.drawn(seed), samples.drawn_harsh(seed), samples.drawn_meeting(seed))
  (matrix, boundary) = (forces.force_matrix(sample), boundary_of(sample))
  for piece in boundary.pieces.first_items(1500).filter(piece => piece.depth < 500) {
    hz = 0.6 * piece.from.hz + 0.4 * piece.to.hz
    (larger, smaller) = eigen.eigenvalues(matrix, sample.modes, hz)
    for eigenvalue in [larger, smaller].filter(found => eigen.inverse_depth(found) > 1.0 / 500.0) {
      for waves in [0.0, 1.0] {
        lowest =
          boundary.lowest((waves + eigen.phase(eigenvalue)) / hz) else panic("there's a lobe")
        expect units.to_float(lowest.depth) <= 1.0 / eigen.inverse_depth(eigenvalue)
      }
    }
  }
}

// Four teeth in a slot push the same way at every angle, so here the averaged model is exact.
test "a simulated cut dies down 3% under the boundary, and builds up 3% over it" {
  var sample = samples.aluminium()
  sample.cutter.teeth = 4
  sample.cut.width_mm = sample.cutter.diameter_mm
  boundary = boundary_of(sample)
  for rpm in 6000..=24_000 by 1500 {
    limit = boundary.limit(lobes.tooth_period(4, rpm), none) else panic("it's covered")
    expect not simulation.grows(sample, rpm, 0.97 * units.to_float(limit))
    expect simulation.grows(sample, rpm, 1.03 * units.to_float(limit))
  }
}

test "a narrow sweep leaves speeds unknown, and changes no depth" {
  boundary = boundary_of(samples.benchmark())
  sweep = Sweep { from_hz: 925.0, to_hz: 950.0 }
  limit_in_sweep = boundary.limit(lobes.tooth_period(2, 16_000), sweep)
  expect limit_in_sweep is not none
  expect limit_in_sweep == boundary.limit(lobes.tooth_period(2, 16_000), none)
  expect boundary.limit(lobes.tooth_period(2, 24_000), sweep) is none
}

test "a sweep that misses the weakest mode doesn't pass off a higher lobe as the limit" {
  boundary = boundary_of(samples.aluminium())
  sweep = Sweep { from_hz: 1500.0, to_hz: 2500.0 }
  period = lobes.tooth_period(3, 12_000)
  expect boundary.pieces.any(piece => is_swept(piece, sweep) and piece.reaches(period))
  expect boundary.limit(period, sweep) is none
}
