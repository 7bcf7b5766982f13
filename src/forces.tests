import ./job { Milling }
import ./samples

const steps = 20_000

// Where a tooth points at each step of a revolution, leaving out those that miss the work.
fn cutting_tips(job: Job) -> List<(F64, F64)> {
  radius = units.to_float(job.cutter.diameter_mm) / 2.0
  edge_of_work = radius - units.to_float(job.cut.width_mm)
  side = if job.cut.milling == :up { 1.0 } else { -1.0 }
  List
    .filled_by(steps, step => tau * (F64(step) + 0.5) / F64(steps))
    .map(angle => (angle.sin(), angle.cos()))
    .filter(((x, y)) => x > 0.0 and side * y * radius >= edge_of_work)
}

// Adds up the force on one tooth around a revolution, when the tool has moved by (dx, dy).
fn summed_force(job: Job, dx: F64, dy: F64) -> (F64, F64) {
  var x = 0.0, y = 0.0
  for (tip_x, tip_y) in cutting_tips(job) {
    chip = dx * tip_x + dy * tip_y
    tangential = job.material.tangential_n_per_mm2 * chip
    radial = job.material.radial_n_per_mm2 * chip
    x += -tangential * tip_y - radial * tip_x
    y += tangential * tip_x - radial * tip_y
  }

  share = F64(job.cutter.teeth) / F64(steps)
  (x * share, y * share)
}

test "the force matrix is the mean of the forces on the teeth" {
  var sample = samples.aluminium()
  sample.cut.milling = each(Milling.all)
  sample.cut.width_mm = each(0.8, 4.0, 8.0, 13.0, 16.0)

  matrix = force_matrix(sample)
  (xx, yx) = summed_force(sample, 1.0, 0.0)
  (xy, yy) = summed_force(sample, 0.0, 1.0)
  expect matrix.xx.is_near(xx, 0.1) and matrix.yx.is_near(yx, 0.1)
  expect matrix.xy.is_near(xy, 0.1) and matrix.yy.is_near(yy, 0.1)
}

test "the load is the mean of the torques on the teeth" {
  var sample = samples.aluminium()
  sample.cut.milling = each(Milling.all)
  sample.cut.width_mm = each(0.8, 4.0, 8.0, 13.0, 16.0)

  var newtons_per_mm = 0.0
  for (tip_x, _) in cutting_tips(sample) { newtons_per_mm += 796.0 * 0.15 * tip_x + 27.0 }
  newton_metres_per_mm = 3.0 * 0.008 * newtons_per_mm / F64(steps)
  expect (F64(load(sample)) / 1e6).is_near(newton_metres_per_mm, 2e-4)
}

test "any job has a load" (
  cutter: job.Cutter,
  material: job.Material,
  feed_per_tooth_mm: job.Feed,
) {
  cut = job.Cut { milling: :up, width_mm: each(0.001, cutter.diameter_mm), feed_per_tooth_mm }
  expect load(Job { ..samples.aluminium(), cutter, material, cut }) >= 1
}
