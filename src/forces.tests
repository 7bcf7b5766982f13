import ./job { Milling }
import ./samples

// Adds up the force on one tooth around a revolution, when the tool has moved by (dx, dy).
fn summed_force(job: Job, dx: F64, dy: F64) -> (F64, F64) {
  steps = 20_000
  radius = units.to_float(job.cutter.diameter_mm) / 2.0
  edge_of_work = radius - units.to_float(job.cut.width_mm)
  var x = 0.0, y = 0.0
  for step in 0..steps {
    angle = tau * (F64(step) + 0.5) / F64(steps)
    (tip_x, tip_y) = (angle.sin(), angle.cos())
    side = if job.cut.milling == :up { tip_y } else { -tip_y }
    if tip_x < 0.0 or side * radius < edge_of_work { continue }

    chip = dx * tip_x + dy * tip_y
    tangential = job.material.tangential_n_per_mm2 * chip
    radial = job.material.radial_n_per_mm2 * chip
    x += -tangential * tip_y - radial * tip_x
    y += tangential * tip_x - radial * tip_y
  }

  share = F64(job.cutter.teeth) / F64(steps)
  (x * share, y * share)
}

test "the force matrix is the mean of the forces on the teeth" {
  var sample = samples.aluminium()
  sample.cut.milling = each(Milling.all)
  sample.cut.width_mm = each(0.8, 4.0, 8.0, 13.0, 16.0)

  matrix = force_matrix(sample)
  (xx, yx) = summed_force(sample, 1.0, 0.0)
  (xy, yy) = summed_force(sample, 0.0, 1.0)
  expect matrix.xx.is_near(xx, 0.1) and matrix.yx.is_near(yx, 0.1)
  expect matrix.xy.is_near(xy, 0.1) and matrix.yy.is_near(yy, 0.1)
}
