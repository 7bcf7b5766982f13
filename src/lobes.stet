// Follows both eigenvalues through the chatter frequencies, and cuts their curves into short
// pieces. A piece stands for the same stretch of every lobe, since lobes differ only in how many
// whole waves lie between two teeth.
import ./complex { Complex }
import ./eigen
import ./forces { ForceMatrix }
import ./job { Mode }
import ./units { Millimetres, Speed }

// Lobes go to infinity, so they're followed closely to a metre, and left off after a kilometre.
const precise_to_mm = 1000.0
const deepest_mm = 1e6

// How much the depth and the eigenvalue may change along one piece.
const depth_step = 0.005
const eigenvalue_step = 0.02

// How far an eigenvalue may stray from a straight piece, as a share of the piece's length. Less
// than `noise` of the eigenvalue's own size may be rounding, which no halving would remove.
const widest_bend = 0.02
const noise = 1e-7

// A curve can sag a little below both ends of a piece, so each piece is lowered by this share.
const sag = 0.001

// Where the eigenvalues meet, or one passes through zero, no step is small enough.
const max_halvings = 28

pub data End { hz: F64, phase: F64 }

// `depth` is at or just under the lowest point of the piece. `drift` is how far its phase may
// stray from a straight line between the ends. Where a lobe turns back, that takes it over speeds
// that lie beyond both of them.
pub data Piece { depth: Millimetres, from: End, to: End, drift: F64 }

// The time between two teeth, in seconds.
pub fn tooth_period(teeth: Int, rpm: Speed) -> F64 { 60.0 / (F64(teeth) * F64(rpm)) }

// Whether some lobe of this piece passes over the speed that has this tooth period, which it does
// where the waves between two teeth are a whole number plus the phase.
pub fn Piece.reaches(self, period: F64) -> Bool {
  from = @from.hz * period - @from.phase
  to = @to.hz * period - @to.phase
  (max(from, to) + @drift).floor() >= max(min(from, to) - @drift, 0.0)
}

data Sample { hz: F64, eigenvalues: (Complex, Complex) }

// One eigenvalue over one step of frequency.
data Curve { start: Complex, middle: Complex, end: Complex }

type Tracer { forces: ForceMatrix, modes: [Mode], pieces: List<Piece> = [] }

// Returns the pieces for all frequencies from zero up to where no more lobes can arise.
pub fn trace(forces: ForceMatrix, modes: [Mode]) -> List<Piece> {
  var tracer = Tracer { forces, modes }
  var last = tracer.sample(0.0)
  while not is_past_all_lobes(forces, modes, last.hz) {
    next = tracer.sample(last.hz + step_hz(modes, last.hz))
    tracer.add_between(last, next, max_halvings)
    last = next
  }

  take tracer.pieces
}

// The step shrinks near each resonance, so that not even the sharpest is stepped over.
fn step_hz(modes: [Mode], hz: F64) -> F64 {
  var nearest = F64.infinity()
  for mode in modes {
    nearest = min(nearest, (hz - mode.frequency_hz).hypot(mode.damping_ratio * mode.frequency_hz))
  }

  0.03 * nearest
}

fn Tracer.sample(self, hz: F64) -> Sample {
  Sample { hz, eigenvalues: eigen.eigenvalues(@forces, @modes, hz) }
}

// Above the modes the compliance only falls, and no eigenvalue is larger than its matrix's norm.
pub fn is_past_all_lobes(forces: ForceMatrix, modes: [Mode], hz: F64) -> Bool {
  if modes.any(mode => hz < 2.0 * mode.frequency_hz) { return false }

  force = forces.xx.abs() + forces.xy.abs() + forces.yx.abs() + forces.yy.abs()
  x = eigen.compliance(modes, :x, hz).magnitude()
  y = eigen.compliance(modes, :y, hz).magnitude()
  eigen.inverse_depth(Complex { re: force * max(x, y), im: 0.0 }) < 1.0 / deepest_mm
}

fn Tracer.add_between(edit self, from: Sample, to: Sample, halvings_left: Int) {
  middle = @sample((from.hz + to.hz) / 2.0)
  curves = curves_through(from, middle, to)
  if halvings_left > 0 and curves.any(curve => curve.is_too_long() or curve.is_too_bent()) {
    @add_between(from, middle, halvings_left - 1)
    @add_between(middle, to, halvings_left - 1)
    return
  }

  for curve in curves {
    inverse_depth = max(eigen.inverse_depth(curve.start), eigen.inverse_depth(curve.end))
    depth = depth_of(inverse_depth, sag) else continue
    @pieces.push(Piece {
      depth,
      from: End { hz: from.hz, phase: eigen.phase(curve.start) },
      to: End { hz: to.hz, phase: eigen.phase(curve.end) },
      drift: curve.drift(),
    })
  }
}

fn curves_through(from: Sample, middle: Sample, to: Sample) -> [Curve; 2] {
  back = eigen.pair_up(middle.eigenvalues, from.eigenvalues)
  ahead = eigen.pair_up(middle.eigenvalues, to.eigenvalues)
  [
    Curve { start: back[0].1, middle: middle.eigenvalues.0, end: ahead[0].1 },
    Curve { start: back[1].1, middle: middle.eigenvalues.1, end: ahead[1].1 },
  ]
}

fn Curve.is_too_long(self) -> Bool {
  if @end.minus(@start).magnitude() > eigenvalue_step * @start.magnitude() { return true }

  (from, to) = (eigen.inverse_depth(@start), eigen.inverse_depth(@end))
  larger = max(from, to)
  larger > 0.0 and (to - from).abs() > depth_step * max(larger, 1.0 / precise_to_mm)
}

// Where the eigenvalues nearly meet they turn a corner, which can lie within a short step.
fn Curve.is_too_bent(self) -> Bool {
  bend = @middle.minus(@start.toward(@end, 0.5)).magnitude()
  bend > widest_bend * @end.minus(@start).magnitude() + noise * @middle.magnitude()
}

// A gentle curve strays furthest near its middle. That's doubled, for one that's lopsided.
fn Curve.drift(self) -> F64 {
  2.0 * (eigen.phase(@middle) - (eigen.phase(@start) + eigen.phase(@end)) / 2.0).abs()
}

// Rounds down to a micrometre, and returns none where no depth worth keeping chatters.
pub fn depth_of(inverse_depth: F64, lowered_by: F64) -> Millimetres? {
  if inverse_depth < 1.0 / deepest_mm { return none }

  micrometres = (1000.0 * (1.0 - lowered_by) / inverse_depth).floor().to_int(0, 1_000_000_000)
    else panic("a piece's depth is positive, and no more than deepest_mm")
  units.Thousandths.units(micrometres)
}
