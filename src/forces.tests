import random
import ./job { Milling }
import ./samples

const steps = 20_000

// Where a tooth points at each step of a revolution, leaving out those that miss the work.
fn cutting_tips(job: Job) -> List<(F64, F64)> {
  radius = units.to_float(job.cutter.diameter_mm) / 2.0
  edge_of_work = radius - units.to_float(job.cut.width_mm)
  side = if job.cut.milling == :up { 1.0 } else { -1.0 }
  List
    .filled_by(steps, step => tau * (F64(step) + 0.5) / F64(steps))
    .map(angle => (angle.sin(), angle.cos()))
    .filter(((x, y)) => x > 0.0 and side * y * radius >= edge_of_work)
}

// Adds up the force on one tooth around a revolution, when the tool has moved by (dx, dy).
fn summed_force(job: Job, dx: F64, dy: F64) -> (F64, F64) {
  var x = 0.0, y = 0.0
  for (tip_x, tip_y) in cutting_tips(job) {
    chip = dx * tip_x + dy * tip_y
    tangential = job.material.tangential_n_per_mm2 * chip
    radial = job.material.radial_n_per_mm2 * chip
    x += -tangential * tip_y - radial * tip_x
    y += tangential * tip_x - radial * tip_y
  }

  share = F64(job.cutter.teeth) / F64(steps)
  (x * share, y * share)
}

test "the force matrix is the mean of the forces on the teeth" {
  var sample = samples.aluminium()
  sample.cut.milling = each(Milling.all)
  sample.cut.width_mm = each(0.8, 4.0, 8.0, 13.0, 16.0)

  matrix = force_matrix(sample)
  (xx, yx) = summed_force(sample, 1.0, 0.0)
  (xy, yy) = summed_force(sample, 0.0, 1.0)
  expect matrix.xx.is_near(xx, 0.1) and matrix.yx.is_near(yx, 0.1)
  expect matrix.xy.is_near(xy, 0.1) and matrix.yy.is_near(yy, 0.1)
}

test "the load is the mean of the torques on the teeth" {
  var sample = samples.aluminium()
  sample.cut.milling = each(Milling.all)
  sample.cut.width_mm = each(0.8, 4.0, 8.0, 13.0, 16.0)

  var newtons_per_mm = 0.0
  for (tip_x, _) in cutting_tips(sample) { newtons_per_mm += 796.0 * 0.15 * tip_x + 27.0 }
  newton_metres_per_mm = 3.0 * 0.008 * newtons_per_mm / F64(steps)
  expect (F64(load(sample)) / 1e6).is_near(newton_metres_per_mm, 2e-4)
}

// Unlike the jobs above, these have other teeth, diameters, feeds and materials than the example.
fn drawn_cut(seed: u32) -> Job {
  var rng = random.new(u64(seed) + 1), sample = samples.drawn(seed)
  diameter = 10 * (100 + rng.below(20_000))
  sample.cut.width_mm = 0.001
  sample.cutter.diameter_mm = units.Thousandths.units(diameter)
  sample.cut.width_mm = units.Thousandths.units(diameter / 10 * (1 + rng.below(10)))
  sample.cutter.teeth = 1 + rng.below(40)
  sample.cut.feed_per_tooth_mm = samples.between(0.01, 2.0, edit rng)
  sample.material.tangential_n_per_mm2 = samples.between(100.0, 5000.0, edit rng)
  sample.material.edge_n_per_mm = 100.0 * rng.float()
  sample
}

test "a drawn cut's forces and load are the means over its teeth too" (seed: u32) {
  sample = drawn_cut(seed)
  job.Material { tangential_n_per_mm2, radial_n_per_mm2, .. } = sample.material
  edge_n_per_mm = sample.material.edge_n_per_mm else panic("it's drawn")
  teeth = F64(sample.cutter.teeth)

  // The sums can be out by one step, where a tooth enters or leaves the work.
  step = teeth * (tangential_n_per_mm2 + radial_n_per_mm2) / F64(steps)
  matrix = force_matrix(sample)
  (xx, yx) = summed_force(sample, 1.0, 0.0)
  (xy, yy) = summed_force(sample, 0.0, 1.0)
  expect matrix.xx.is_near(xx, step) and matrix.yx.is_near(yx, step)
  expect matrix.xy.is_near(xy, step) and matrix.yy.is_near(yy, step)

  newtons_per_mm = cutting_tips(sample).sum(
    ((tip_x, _)) => tangential_n_per_mm2 * sample.cut.feed_per_tooth_mm * tip_x + edge_n_per_mm
  )
  radius_m = units.to_float(sample.cutter.diameter_mm) / 2000.0
  newton_metres_per_mm = teeth * radius_m * newtons_per_mm / F64(steps)
  expect (F64(load(sample)) / 1e6).is_near(newton_metres_per_mm, 1e-3 * newton_metres_per_mm)
}

// The benchmark's cut takes 600 J for each 1000 mm³, which is 190,985.9 nNm for each micrometre.
test "the load is rounded up" {
  var sample = samples.benchmark()
  expect load(sample) == 190_986

  sample.cut.feed_per_tooth_mm = 0.001
  sample.cutter.teeth = 10
  expect load(sample) == 9550  // 9549.3
}

test "any job has a load" (
  cutter: job.Cutter,
  material: job.Material,
  feed_per_tooth_mm: job.Feed,
) {
  cut = job.Cut { milling: :up, width_mm: each(0.001, cutter.diameter_mm), feed_per_tooth_mm }
  expect load(Job { ..samples.aluminium(), cutter, material, cut }) >= 1
}

fn cut_of(teeth: job.Teeth, width_mm: job.Length, diameter_mm: job.Length) -> Job {
  sample = samples.aluminium()
  Job {
    ..sample,
    cutter: job.Cutter { ..sample.cutter, diameter_mm, teeth },
    cut: job.Cut { ..sample.cut, width_mm },
  }
}

test "a cut is interrupted just if its teeth together cut for less than a revolution" {
  var sample = cut_of(1, each(0.002, 0.1, 1.6, 3.9, 4.1, 7.9, 8.1, 11.9, 12.1, 15.9, 16), 16)
  sample.cut.milling = each(Milling.all)
  cutting_steps = cutting_tips(sample).size
  for teeth in 1..=100 {
    sample.cutter.teeth = teeth
    expect is_interrupted(sample) == (teeth * cutting_steps < steps)
  }
}

type QuarterDiameter = Int where 2 <= it <= 2_500_000  // In micrometres.

test "a tie isn't interrupted at any diameter, and a micrometre less is" (
  quarter: QuarterDiameter,
) {
  diameter = units.Thousandths.units(4 * quarter)
  for (teeth, quarters) in [(2, 4), (3, 3), (4, 2), (6, 1)] {
    width = units.Thousandths.units(quarters * quarter)
    expect not is_interrupted(cut_of(teeth, width, diameter))
    expect is_interrupted(cut_of(teeth, width - 0.001, diameter))
    expect is_interrupted(cut_of(teeth, width - 0.001, diameter - 0.001)) == (teeth != 2)
  }
}

test "a full slot is interrupted only with one tooth" (cutter: job.Cutter) {
  teeth = each(1, 2, cutter.teeth)
  expect is_interrupted(cut_of(teeth, cutter.diameter_mm, cutter.diameter_mm)) == (teeth == 1)
}

// These come from the continued fractions of sin²(π ÷ teeth), worked to 70 digits. The first misses
// a tie by one part in 10¹⁴, and no job misses by less.
test "cuts that very nearly tie fall on the right side" {
  expect is_interrupted(cut_of(5, 1970.299, 5702.887))
  expect is_interrupted(cut_of(8, 1372.105, 9369.319))
  expect is_interrupted(cut_of(12, 526.89, 7865.521))
  expect is_interrupted(cut_of(821, 0.144, 9834.475))
  expect not is_interrupted(cut_of(14, 454.159, 9172.045))
  expect not is_interrupted(cut_of(5, 2900.548, 8395.425))
}
