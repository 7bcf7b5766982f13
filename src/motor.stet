// What the motor can drive. Torques here are whole nanonewton metres, so that a depth in
// micrometres times a load gives one exactly.
import ./job { Spindle, TorqueCurve, TorquePoint }
import ./units { Kilowatts, Speed, Thousandths }

// The mean torque that a cut needs for each micrometre of its depth.
pub type Load = Int where it >= 1
type Torque = Int where 0 <= it <= 1_000_000_000_000_000_000

spec fn torque_of(point: TorquePoint) -> Int { point.torque_nm.units * 1_000_000 }

// Whether a torque is under both straight lines between two points: that of torque, and of power.
spec fn is_under(low: TorquePoint, high: TorquePoint, rpm: Int, torque: Int) -> Bool {
  span = high.rpm - low.rpm
  (from_low, from_high) = (torque_of(low) * (high.rpm - rpm), torque_of(high) * (rpm - low.rpm))
  torque * span <= from_low + from_high
    and torque * rpm * span <= from_low * low.rpm + from_high * high.rpm
}

// One revolution a minute is just under 0.10472 radians a second.
spec fn is_within_rating(rating: Kilowatts, rpm: Int, torque: Int) -> Bool {
  torque * rpm * 10_472 <= rating.units * 100_000_000_000_000
}

spec fn is_under_curve(curve: TorqueCurve, rpm: Int, torque: Int) -> Bool {
  any i in 1..curve.size {
    curve[i - 1].rpm <= rpm <= curve[i].rpm and is_under(curve[i - 1], curve[i], rpm, torque)
  }
}

pub spec fn can_drive(spindle: Spindle, rpm: Int, torque: Int) -> Bool {
  is_under_curve(spindle.torque_curve, rpm, torque)
    and if spindle.max_power_kw is some(rating) { is_within_rating(rating, rpm, torque) }
}

// Where the power is constant, torque falls along a hyperbola, and a straight line between two
// points would promise more than the motor has.
fn torque_between(low: TorquePoint, high: TorquePoint, rpm: Speed) -> Torque {
  require low.rpm < high.rpm, low.rpm <= rpm <= high.rpm

  claim every torque: Int { is_under(low, high, rpm, torque) == (torque <= result) }

  // The motor is never asked for more torque, or more power, than it has at both points.
  claim result <= max(torque_of(low), torque_of(high))
  claim result * rpm <= max(torque_of(low) * low.rpm, torque_of(high) * high.rpm)

  // Nor is it denied the torque that it has at both.
  claim result >= min(torque_of(low), torque_of(high))

  span = i128(high.rpm - low.rpm)
  from_low = i128(low.torque_nm.units) * 1_000_000 * i128(high.rpm - rpm)
  from_high = i128(high.torque_nm.units) * 1_000_000 * i128(rpm - low.rpm)
  by_torque = (from_low + from_high) / span
  by_power = (from_low * i128(low.rpm) + from_high * i128(high.rpm)) / (span * i128(rpm))
  torque = Int(min(by_torque, by_power))
  proof mean_is_under_larger(
    torque * rpm,
    torque_of(low) * low.rpm,
    torque_of(high) * high.rpm,
    high.rpm - rpm,
    rpm - low.rpm,
  )

  proof lesser_is_under(low, high, rpm, min(torque_of(low), torque_of(high)))
  torque
}

proof fn lesser_is_under(low: TorquePoint, high: TorquePoint, rpm: Int, torque: Int) {
  require low.rpm <= rpm <= high.rpm, torque <= torque_of(low), torque <= torque_of(high)

  claim is_under(low, high, rpm, torque)
}

proof fn mean_is_under_larger(value: Int, a: Int, b: Int, a_weight: Int, b_weight: Int) {
  require a_weight >= 0, b_weight >= 0, a_weight + b_weight > 0
  require value * (a_weight + b_weight) <= a * a_weight + b * b_weight

  claim value <= max(a, b)
}

fn torque_on(curve: TorqueCurve, rpm: Speed) -> Torque {
  require curve[0].rpm <= rpm <= curve[curve.size - 1].rpm

  claim every torque: Int { is_under_curve(curve, rpm, torque) == (torque <= result) }

  // A speed that the engineer entered gets the torque that they entered.
  claim every point in curve {
    if point.rpm == rpm { result == torque_of(point) }
  }

  var above = 1
  while curve[above].rpm < rpm { above += 1 }

  // A speed is on two of the curve's lines only at the point where they join.
  prove every j in 0..curve.size {
    every i in 0..j { curve[i].rpm < curve[j].rpm }
  }

  prove every i in 1..curve.size { meets_its_points(curve[i - 1], curve[i], rpm) } by {
    lines_meet_their_points(curve[i - 1], curve[i], rpm)
  }

  torque_between(curve[above - 1], curve[above], rpm)
}

spec fn meets_its_points(low: TorquePoint, high: TorquePoint, rpm: Int) -> Bool {
  every torque: Int {
    under = is_under(low, high, rpm, torque)
    (rpm != low.rpm or under == (torque <= torque_of(low)))
      and (rpm != high.rpm or under == (torque <= torque_of(high)))
  }
}

proof fn lines_meet_their_points(low: TorquePoint, high: TorquePoint, rpm: Speed) {
  require low.rpm < high.rpm

  claim meets_its_points(low, high, rpm)
}

fn within_rating(torque: Torque, rating: Kilowatts, rpm: Speed) -> Torque {
  claim result <= torque and is_within_rating(rating, rpm, result)
  claim result == torque or not is_within_rating(rating, rpm, result + 1)

  Int(min(i128(torque), i128(rating.units) * 100_000_000_000_000 / i128(rpm * 10_472)))
}

// Returns the depth in mm at which the cut takes all that the motor has.
pub fn deepest_cut(spindle: Spindle, rpm: Speed, load: Load) -> Thousandths {
  require spindle.min_rpm <= rpm <= spindle.max_rpm

  claim result >= 0
  claim every depth: Int {
    if 0 <= depth <= result.units { can_drive(spindle, rpm, depth * load) }
  }

  claim not can_drive(spindle, rpm, (result.units + 1) * load)

  var torque = torque_on(spindle.torque_curve, rpm)
  if spindle.max_power_kw is some(rating) { torque = within_rating(torque, rating, rpm) }
  Thousandths.units(torque / load)
}
