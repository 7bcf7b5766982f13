// Decides whether one cut chatters, by the Nyquist criterion. It uses no eigenvalue, phase or lobe,
// so it's a second opinion on the boundary.
import math { pi, tau }
import ./complex { Complex }
import ./eigen
import ./forces { ForceMatrix }
import ./job { Job, Mode }

type Trial { forces: ForceMatrix, modes: [Mode], period: F64, depth: F64 }

// The determinant of I - depth (1 - exp(-2 pi i f T)) A G(f).
fn Trial.determinant(self, hz: F64) -> Complex {
  angle = tau * hz * @period
  gain = Complex { re: 1.0 - angle.cos(), im: angle.sin() }.scaled(@depth)
  x = gain.times(eigen.compliance(@modes, :x, hz))
  y = gain.times(eigen.compliance(@modes, :y, hz))
  one = Complex { re: 1.0, im: 0.0 }
  diagonal = one.minus(x.scaled(@forces.xx)).times(one.minus(y.scaled(@forces.yy)))
  diagonal.minus(x.times(y).scaled(@forces.xy * @forces.yx))
}

// How far the determinant turns around zero between two frequencies.
fn Trial.turn(self, from: F64, to: F64, start: Complex, end: Complex) -> F64 {
  angle = end.times(start.reciprocal()).angle()
  if angle.abs() < 0.3 or to - from < 1e-9 { return angle }

  hz = (from + to) / 2.0
  middle = @determinant(hz)
  @turn(from, hz, start, middle) + @turn(hz, to, middle, end)
}

// Whether the determinant stays near 1 from here on.
fn Trial.has_settled(self, hz: F64) -> Bool {
  if @modes.any(mode => hz < 1.5 * mode.frequency_hz) { return false }

  force = @forces.xx.abs() + @forces.xy.abs() + @forces.yx.abs() + @forces.yy.abs()
  x = eigen.compliance(@modes, :x, hz).magnitude()
  y = eigen.compliance(@modes, :y, hz).magnitude()
  2.0 * @depth * force * max(x, y) < 0.9
}

pub fn chatters(job: Job, rpm: Int, depth_mm: F64) -> Bool {
  period = 60.0 / F64(rpm * job.cutter.teeth)
  trial = Trial { forces: forces.force_matrix(job), modes: job.modes, period, depth: depth_mm }

  var hz = 0.0, value = trial.determinant(0.0), turned = 0.0
  while not trial.has_settled(hz) {
    var step = 0.02 / period
    for mode in job.modes {
      width = max((hz - mode.frequency_hz).abs(), mode.damping_ratio * mode.frequency_hz)
      step = min(step, 0.05 * width)
    }

    next = trial.determinant(hz + step)
    turned += trial.turn(hz, hz + step, value, next)
    hz += step
    value = next
  }

  turned.abs() > pi
}
