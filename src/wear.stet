// How fast the cutter may turn before the material burns it.
import ./job { CuttingSpeed, Job, Length }

// Pi is rounded up, so that no speed that's too fast gets through. With this many places, none
// that's allowed is refused either.
const pi_scale: i128 = 10_000_000_000_000_000_000_000_000
const scaled_pi: i128 = 31_415_926_535_897_932_384_626_434

// Returns the fastest whole rpm that's allowed, which may be 0 or beyond any spindle.
pub fn fastest_rpm(limit: CuttingSpeed, diameter: Length) -> Int {
  Int(i128(limit.units) * 1000 * pi_scale / (scaled_pi * i128(diameter.units)))
}

// Whether π × diameter × rpm ÷ 1000 is within any limit that the material has, even if π were as
// much as 3.1415926535897932384626434.
pub spec fn can_stand(job: Job, rpm: Int) -> Bool {
  if job.material.max_speed_m_per_min is some(limit) {
    31_415_926_535_897_932_384_626_434 * i128(job.cutter.diameter_mm.units) * rpm
      <= i128(limit.units) * 10_000_000_000_000_000_000_000_000_000
  }
}

pub fn is_too_fast(job: Job, rpm: Int) -> Bool {
  claim result == not can_stand(job, rpm)

  limit = job.material.max_speed_m_per_min else return false
  rpm > fastest_rpm(limit, job.cutter.diameter_mm)
}
