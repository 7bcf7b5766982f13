// The depth to recommend at each speed.
import parallel
import ./boundary { Boundary }
import ./forces
import ./job { Job }
import ./lobes
import ./motor { Load }
import ./tolerance as shifted
import ./units { Millimetres, Percent, Speed, Thousandths }
import ./wear

// What stops a cut from going deeper.
pub type Limit = chatter | motor | flutes | wear

pub data Advice {
  chatter_limit: Millimetres,
  tolerant_limit: Millimetres,  // The lowest that frequency errors could bring the chatter limit.
  depth: Millimetres,
  limited_by: Limit,
}

// `advice` is none at a speed that the sweep didn't cover.
pub data Row { rpm: Speed, motor_limit: Thousandths, advice: Advice? }

// All that's worked out once for a job.
// `shifted_lobes` are those that frequency errors could bring.
pub data Solution { lobes: Boundary, shifted_lobes: Boundary, load: Load }

pub fn solve(job: Job, tolerance: Percent) -> Solution {
  // No lobe is dropped, and they're traced for this job and the whole of this tolerance.
  claim is_permutation(result.lobes.pieces, lobes.trace(forces.force_matrix(job), job.modes))
  claim is_permutation(
    result.shifted_lobes.pieces,
    shifted.trace(forces.force_matrix(job), job.modes, tolerance),
  )

  claim result.load == forces.load(job)

  matrix = forces.force_matrix(job)
  Solution {
    lobes: boundary.merge(lobes.trace(matrix, job.modes)),
    shifted_lobes: boundary.merge(shifted.trace(matrix, job.modes, tolerance)),
    load: forces.load(job),
  }
}

spec fn is_under_lobes(computed: Boundary, period: F64, margin: Percent, micrometres: Int) -> Bool {
  every piece in computed.pieces {
    if piece.reaches(period) {
      micrometres * 10_000 <= piece.depth.units * (10_000 - margin.units)
    }
  }
}

spec fn is_lowest(computed: Boundary, period: F64, piece: lobes.Piece) -> Bool {
  piece.reaches(period) and every other in computed.pieces {
    if other.reaches(period) { piece.depth <= other.depth }
  }
}

spec fn is_in_sweep(job: Job, piece: lobes.Piece) -> Bool {
  if job.sweep is some(sweep) {
    piece.from.hz >= sweep.from_hz and piece.to.hz <= sweep.to_hz
  }
}

// The rules for a recommended setting.
pub spec fn is_safe(
  job: Job,
  solution: Solution,
  margin: Percent,
  rpm: Speed,
  depth: Millimetres,
) -> Bool {
  opaque

  period = lobes.tooth_period(job.cutter.teeth, rpm)
  job.spindle.min_rpm <= rpm <= job.spindle.max_rpm
    and is_under_lobes(solution.lobes, period, margin, depth.units)
    and is_under_lobes(solution.shifted_lobes, period, margin, depth.units)
    and motor.can_drive(job.spindle, rpm, depth.units * solution.load)
    and depth <= job.cutter.flute_length_mm
    and (depth == 0 or wear.can_stand(job, rpm))
    and any piece in solution.lobes.pieces {
      is_lowest(solution.lobes, period, piece) and is_in_sweep(job, piece)
    }
}

pub proof fn shallower_is_safe(
  job: Job,
  solution: Solution,
  margin: Percent,
  rpm: Speed,
  deep: Millimetres,
  shallow: Millimetres,
) {
  claim if shallow <= deep and is_safe(job, solution, margin, rpm, deep) {
    is_safe(job, solution, margin, rpm, shallow)
  }
}

// A speed may be unknown only if it has no lobe, or a lowest one from outside the sweep.
spec fn may_be_unknown(job: Job, solution: Solution, rpm: Speed) -> Bool {
  period = lobes.tooth_period(job.cutter.teeth, rpm)
  has_no_lobe = every piece in solution.lobes.pieces { not piece.reaches(period) }
  has_no_lobe or any piece in solution.lobes.pieces {
    is_lowest(solution.lobes, period, piece) and not is_in_sweep(job, piece)
  }
}

// Nothing is held back: a micrometre more would break a rule, or pass the motor's limit.
spec fn is_generous(job: Job, solution: Solution, margin: Percent, row: Row) -> Bool {
  advice = row.advice else return may_be_unknown(job, solution, row.rpm)
  period = lobes.tooth_period(job.cutter.teeth, row.rpm)
  match advice.limited_by {
    :motor => advice.depth == row.motor_limit
    :flutes => advice.depth == job.cutter.flute_length_mm
    :wear => not wear.can_stand(job, row.rpm)
    :chatter => not is_under_lobes(solution.lobes, period, margin, advice.depth.units + 1)
      or not is_under_lobes(solution.shifted_lobes, period, margin, advice.depth.units + 1)
  }
}

spec fn has_lobe_at(computed: Boundary, period: F64, depth: Millimetres) -> Bool {
  any piece in computed.pieces { piece.reaches(period) and piece.depth == depth }
}

// The limits that a row shows beside its depth are neither too high nor too low.
spec fn has_true_limits(job: Job, solution: Solution, row: Row) -> Bool {
  period = lobes.tooth_period(job.cutter.teeth, row.rpm)
  motor.can_drive(job.spindle, row.rpm, row.motor_limit.units * solution.load)
    and not motor.can_drive(job.spindle, row.rpm, (row.motor_limit.units + 1) * solution.load)
    and if row.advice is some(Advice { chatter_limit, tolerant_limit, .. }) {
      is_under_lobes(solution.lobes, period, 0, chatter_limit.units)
        and has_lobe_at(solution.lobes, period, chatter_limit)
        and tolerant_limit <= chatter_limit
        and is_under_lobes(solution.shifted_lobes, period, 0, tolerant_limit.units)
        and (tolerant_limit == chatter_limit
          or has_lobe_at(solution.shifted_lobes, period, tolerant_limit))
    }
}

fn less_margin(depth: Millimetres, margin: Percent) -> Millimetres {
  Thousandths.units(depth.units * (10_000 - margin.units) / 10_000)
}

fn row_at(job: Job, solution: Solution, margin: Percent, rpm: Speed) -> Row {
  require job.spindle.min_rpm <= rpm <= job.spindle.max_rpm

  claim result.rpm == rpm
  claim if result.advice is some(advice) { is_safe(job, solution, margin, rpm, advice.depth) }
  claim is_generous(job, solution, margin, result)
  claim has_true_limits(job, solution, result)
  claim if result.advice is some(advice) and not wear.can_stand(job, rpm) {
    advice.depth == 0 and advice.limited_by is :wear
  }

  // With any margin, a cut is never made right on the boundary.
  claim if result.advice is some(advice) and margin > 0 and advice.depth > 0 {
    advice.depth < advice.chatter_limit
  }

  period = lobes.tooth_period(job.cutter.teeth, rpm)
  motor_limit = motor.deepest_cut(job.spindle, rpm, solution.load)
  chatter_limit = solution.lobes.limit(period, job.sweep)
    else return Row { rpm, motor_limit, advice: none }

  var tolerant_limit = chatter_limit
  if solution.shifted_lobes.lowest(period) is some(piece) {
    tolerant_limit = min(tolerant_limit, piece.depth)
  }

  var depth = less_margin(tolerant_limit, margin), limited_by = Limit.chatter
  if motor_limit < depth {
    depth = motor_limit
    limited_by = :motor
  }

  if job.cutter.flute_length_mm < depth {
    depth = job.cutter.flute_length_mm
    limited_by = :flutes
  }

  if wear.is_too_fast(job, rpm) {
    depth = 0
    limited_by = :wear
  }

  Row { rpm, motor_limit, advice: Advice { chatter_limit, tolerant_limit, depth, limited_by } }
}

// Returns a row for each whole speed that the spindle has, from the slowest up.
pub fn rows(job: Job, solution: Solution, margin: Percent) -> List<Row> {
  claim result.size == job.spindle.max_rpm - job.spindle.min_rpm + 1
  claim every i, row in result { row.rpm == job.spindle.min_rpm + i }
  claim every row in result {
    if row.advice is some(advice) { is_safe(job, solution, margin, row.rpm, advice.depth) }
  }

  claim every row in result { is_generous(job, solution, margin, row) }
  claim every row in result { has_true_limits(job, solution, row) }

  slowest = job.spindle.min_rpm
  parallel.filled_by(
    job.spindle.max_rpm - slowest + 1,
    i => row_at(job, solution, margin, slowest + i),
  )
}
