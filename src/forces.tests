import random
import ./job { Milling }
import ./samples

const steps = 20_000

// Where a tooth points at each step of a revolution, leaving out those that miss the work.
fn cutting_tips(job: Job) -> List<(F64, F64)> {
  radius = units.to_float(job.cutter.diameter_mm) / 2.0
  edge_of_work = radius - units.to_float(job.cut.width_mm)
  side = if job.cut.milling == :up { 1.0 } else { -1.0 }
  List
    .filled_by(steps, step => tau * (F64(step) + 0.5) / F64(steps))
    .map(angle => (angle.sin(), angle.cos()))
    .filter(((x, y)) => x > 0.0 and side * y * radius >= edge_of_work)
}

// Adds up the force on one tooth around a revolution, when the tool has moved by (dx, dy).
fn summed_force(job: Job, dx: F64, dy: F64) -> (F64, F64) {
  var x = 0.0, y = 0.0
  for (tip_x, tip_y) in cutting_tips(job) {
    chip = dx * tip_x + dy * tip_y
    tangential = job.material.tangential_n_per_mm2 * chip
    radial = job.material.radial_n_per_mm2 * chip
    x += -tangential * tip_y - radial * tip_x
    y += tangential * tip_x - radial * tip_y
  }

  share = F64(job.cutter.teeth) / F64(steps)
  (x * share, y * share)
}

test "the force matrix is the mean of the forces on the teeth" {
  var sample = samples.aluminium()
  sample.cut.milling = each(Milling.all)
  sample.cut.width_mm = each(0.8, 4.0, 8.0, 13.0, 16.0)

  matrix = force_matrix(sample)
  (xx, yx) = summed_force(sample, 1.0, 0.0)
  (xy, yy) = summed_force(sample, 0.0, 1.0)
  expect matrix.xx.is_near(xx, 0.1) and matrix.yx.is_near(yx, 0.1)
  expect matrix.xy.is_near(xy, 0.1) and matrix.yy.is_near(yy, 0.1)
}

test "the load is the mean of the torques on the teeth" {
  var sample = samples.aluminium()
  sample.cut.milling = each(Milling.all)
  sample.cut.width_mm = each(0.8, 4.0, 8.0, 13.0, 16.0)

  var newtons_per_mm = 0.0
  for (tip_x, _) in cutting_tips(sample) { newtons_per_mm += 796.0 * 0.15 * tip_x + 27.0 }
  newton_metres_per_mm = 3.0 * 0.008 * newtons_per_mm / F64(steps)
  expect (F64(load(sample)) / 1e6).is_near(newton_metres_per_mm, 2e-4)
}

// Unlike the jobs above, these have other teeth, diameters, feeds and materials than the example.
fn drawn_cut(seed: u32) -> Job {
  var rng = random.new(u64(seed) + 1), sample = samples.drawn(seed)
  diameter = 10 * (100 + rng.below(20_000))
  sample.cut.width_mm = 0.001
  sample.cutter.diameter_mm = units.Thousandths.units(diameter)
  sample.cut.width_mm = units.Thousandths.units(diameter / 10 * (1 + rng.below(10)))
  sample.cutter.teeth = 1 + rng.below(40)
  sample.cut.feed_per_tooth_mm = samples.between(0.01, 2.0, edit rng)
  sample.material.tangential_n_per_mm2 = samples.between(100.0, 5000.0, edit rng)
  sample.material.edge_n_per_mm = 100.0 * rng.float()
  sample
}

test "a drawn cut's forces and load are the means over its teeth too" (seed: u32) {
  sample = drawn_cut(seed)
  job.Material { tangential_n_per_mm2, radial_n_per_mm2, edge_n_per_mm } = sample.material
  teeth = F64(sample.cutter.teeth)

  // The sums can be out by one step, where a tooth enters or leaves the work.
  step = teeth * (tangential_n_per_mm2 + radial_n_per_mm2) / F64(steps)
  matrix = force_matrix(sample)
  (xx, yx) = summed_force(sample, 1.0, 0.0)
  (xy, yy) = summed_force(sample, 0.0, 1.0)
  expect matrix.xx.is_near(xx, step) and matrix.yx.is_near(yx, step)
  expect matrix.xy.is_near(xy, step) and matrix.yy.is_near(yy, step)

  newtons_per_mm = cutting_tips(sample).sum(
    ((tip_x, _)) => tangential_n_per_mm2 * sample.cut.feed_per_tooth_mm * tip_x + edge_n_per_mm
  )
  radius_m = units.to_float(sample.cutter.diameter_mm) / 2000.0
  newton_metres_per_mm = teeth * radius_m * newtons_per_mm / F64(steps)
  expect (F64(load(sample)) / 1e6).is_near(newton_metres_per_mm, 1e-3 * newton_metres_per_mm)
}

// The benchmark's cut takes 600 J for each 1000 mm³, which is 190,985.9 nNm for each micrometre.
test "the load is rounded up" {
  var sample = samples.benchmark()
  expect load(sample) == 190_986

  sample.cut.feed_per_tooth_mm = 0.001
  sample.cutter.teeth = 10
  expect load(sample) == 9550  // 9549.3
}

test "any job has a load" (
  cutter: job.Cutter,
  material: job.Material,
  feed_per_tooth_mm: job.Feed,
) {
  cut = job.Cut { milling: :up, width_mm: each(0.001, cutter.diameter_mm), feed_per_tooth_mm }
  expect load(Job { ..samples.aluminium(), cutter, material, cut }) >= 1
}
