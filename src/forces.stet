// The cutting forces of straight or evenly helical teeth, averaged over a revolution. The notation
// is that of Altintas and Budak, "Analytical prediction of stability lobes in milling" (1995).
import math { pi, tau }
import ./job { Job }
import ./motor
import ./units

// Where a tooth enters and leaves the work, in radians clockwise from the y axis.
data Engagement { entry: F64, exit: F64 }

fn engagement(job: Job) -> Engagement {
  immersion = units.to_float(job.cut.width_mm) / units.to_float(job.cutter.diameter_mm)
  arc = (1.0 - 2.0 * immersion).acos()
  match job.cut.milling {
    :up => Engagement { entry: 0.0, exit: arc }
    :down => Engagement { entry: pi - arc, exit: pi }
  }
}

// Whether there are moments with no tooth cutting. The arc is less than the angle between teeth
// just when width ÷ diameter is less than sin²(π ÷ teeth).
pub fn is_interrupted(job: Job) -> Bool {
  (width, diameter) = (job.cut.width_mm.units, job.cutter.diameter_mm.units)
  match job.cutter.teeth {
    1 => true

    // Only these can tie, so they're compared exactly.
    2 => width < diameter
    3 => 4 * width < 3 * diameter
    4 => 2 * width < diameter
    6 => 4 * width < diameter

    // No job's ratio is within rounding error of the rest, though its arccosine can be.
    else => F64(width) / F64(diameter) < (pi / F64(job.cutter.teeth)).sin().powi(2)
  }
}

// The mean force on the tool, in N for each mm of depth and each mm that the tool has moved since
// the last tooth passed. `xy` is the force along x from a movement along y.
pub data ForceMatrix { xx: F64, xy: F64, yx: F64, yy: F64 }

pub fn force_matrix(job: Job) -> ForceMatrix {
  Engagement { entry, exit } = engagement(job)
  arc = exit - entry
  sine = ((2.0 * exit).sin() - (2.0 * entry).sin()) / 2.0
  cosine = ((2.0 * exit).cos() - (2.0 * entry).cos()) / 2.0

  share = F64(job.cutter.teeth) / (2.0 * tau)
  tangential = share * job.material.tangential_n_per_mm2
  radial = share * job.material.radial_n_per_mm2
  ForceMatrix {
    xx: tangential * cosine - radial * (arc - sine),
    xy: radial * cosine - tangential * (arc + sine),
    yx: radial * cosine + tangential * (arc - sine),
    yy: -tangential * cosine - radial * (arc + sine),
  }
}

// The mean torque for each micrometre of depth, from shearing the chips and from rubbing. It's
// rounded up, so that the motor is never credited with too deep a cut.
pub fn load(job: Job) -> motor.Load {
  Engagement { entry, exit } = engagement(job)
  shearing =
    job.material.tangential_n_per_mm2 * job.cut.feed_per_tooth_mm * units.to_float(job.cut.width_mm)
  edge_n_per_mm = job.material.edge_n_per_mm else 0.0  // The heading warns if there's none.
  rubbing = edge_n_per_mm * (exit - entry) * units.to_float(job.cutter.diameter_mm) / 2.0
  newtons = F64(job.cutter.teeth) * (shearing + rubbing) / tau
  (newtons * 1000.0).ceil().to_int(1) else panic("a job's ranges keep its load within an Int")
}
