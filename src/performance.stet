// What the job's cut removes at one speed and depth, and what that asks of the motor. These figures
// are only shown. The motor's limit is worked out exactly, in motor.stet.
import math { tau }
import ./forces
import ./job { Job }
import ./timing
import ./units { Millimetres, Speed }

const mm3_per_cm3 = 1000.0
const nanonewtons_per_newton = 1e9
const joules_per_minute_per_kw = 60_000.0

// The torque and the power are means over a revolution.
pub data Performance { removal_cm3_per_min: F64, torque_nm: F64, power_kw: F64 }

pub fn at(job: Job, rpm: Speed, depth: Millimetres) -> Performance {
  mm3_per_min = timing.feed(job, rpm) * units.to_float(job.cut.width_mm) * units.to_float(depth)
  torque_nm = F64(depth.units) * F64(forces.load(job)) / nanonewtons_per_newton
  Performance {
    removal_cm3_per_min: mm3_per_min / mm3_per_cm3,
    torque_nm,
    power_kw: torque_nm * F64(rpm) * tau / joules_per_minute_per_kw,
  }
}
