// The lobes that the tool may have if each of its natural frequencies is a little off.
//
// Trying chosen errors would miss the worst, which often lies between them. So for each narrow band
// of chatter frequencies, this takes all the compliances that the errors allow, and finds the
// shallowest chatter that they give at each phase. An eigenvalue is analytic in the compliances,
// so its extremes come from their outlines.
import math { pi }
import parallel
import ./complex { Complex }
import ./eigen
import ./forces { ForceMatrix }
import ./job { Mode }
import ./lobes { End, Piece }
import ./outline
import ./units { Percent }

// A band's width near a mode, as a share of its frequency, and elsewhere, as a share of its
// distance from the nearest mode.
const near_width = 0.002
const far_width = 0.01

// Phases are sorted into this many slots. A ray is the eigenvalues' heading where a slot begins.
const slots = 512
const rays = List.filled_by(slots, i => complex.unit(pi * (F64(i) / F64(slots) - 0.5)))

// Outlines and eigenvalues are followed in straight steps, which cut corners. So each piece is
// lowered by this share of its depth, and widened at both ends by this much of a wave.
const sag = 0.005
const drift = 0.0005

// How far an eigenvalue may stray from a straight step, as a share of its size. At a corner it
// strays three times as far, which still has to be less than `drift` times pi.
const widest_bend = 0.0005

// Where the eigenvalues meet, no step is small enough.
const max_halvings = 20

data Band { from_hz: F64, to_hz: F64 }

// A compliance along each direction, and the eigenvalues that they give.
data Sample { x: Complex, y: Complex, eigenvalues: (Complex, Complex) }

fn sample(forces: ForceMatrix, x: Complex, y: Complex) -> Sample {
  Sample { x, y, eigenvalues: eigen.solve(forces, x, y) }
}

pub fn trace(forces: ForceMatrix, modes: [Mode], tolerance: Percent) -> List<Piece> {
  if tolerance == 0 { return [] }

  tolerance_fraction = F64(tolerance.units) / 10_000.0
  traced = parallel.map(
    bands(forces, modes, tolerance_fraction),
    band => trace_band(forces, modes, tolerance_fraction, band),
  )
  traced.flat_map(pieces => pieces)
}

fn bands(forces: ForceMatrix, modes: [Mode], tolerance_fraction: F64) -> List<Band> {
  var found = List<Band>(), hz = 0.0
  while not lobes.is_past_all_lobes(forces, modes, hz / (1.0 + tolerance_fraction)) {
    var nearest = F64.infinity()
    for mode in modes {
      nearest =
        min(nearest, (hz - mode.frequency_hz).abs() - tolerance_fraction * mode.frequency_hz)
    }

    next = hz + max(near_width * hz, far_width * nearest)
    found.push(Band { from_hz: hz, to_hz: next })
    hz = next
  }

  found
}

fn trace_band(
  forces: ForceMatrix,
  modes: [Mode],
  tolerance_fraction: F64,
  band: Band,
) -> List<Piece> {
  // Raising a mode's frequency does the same as driving it more slowly.
  (slowest, fastest) =
    (band.from_hz / (1.0 + tolerance_fraction), band.to_hz / (1.0 - tolerance_fraction))
  xs = outline.around(modes, :x, slowest, fastest)
  ys = outline.around(modes, :y, slowest, fastest)

  var worst = Worst {}
  for x in xs { worst.follow(forces, ys.map(y => sample(forces, x, y))) }
  for y in ys { worst.follow(forces, xs.map(x => sample(forces, x, y))) }

  // A piece runs between the corners of its slot that have the fewest and the most waves.
  var pieces = List<Piece>()
  for slot, inverse_depth in worst.inverse_depths {
    depth = lobes.depth_of(inverse_depth, sag) else continue
    pieces.push(Piece {
      depth,
      from: End { hz: band.from_hz, phase: F64(slot + 1) / F64(slots) },
      to: End { hz: band.to_hz, phase: F64(slot) / F64(slots) },
      drift,
    })
  }

  pieces
}

// The shallowest chatter that's been seen in each slot of phase.
type Worst { inverse_depths: [F64; slots] = [0.0; slots] }

fn Worst.follow(edit self, forces: ForceMatrix, path: [Sample]) {
  for i in 1..path.size { @add_step(forces, path[i - 1], path[i], max_halvings) }
}

fn Worst.add_step(edit self, forces: ForceMatrix, from: Sample, to: Sample, halvings_left: Int) {
  curves = eigen.pair_up(from.eigenvalues, to.eigenvalues)
  apart = from.eigenvalues.0.minus(from.eigenvalues.1).magnitude()
  if halvings_left > 0 and curves.any(((start, end)) => may_bend(start, end, apart)) {
    middle = sample(forces, from.x.toward(to.x, 0.5), from.y.toward(to.y, 0.5))
    @add_step(forces, from, middle, halvings_left - 1)
    @add_step(forces, middle, to, halvings_left - 1)
    return
  }

  for (start, end) in curves { @add_line(start, end) }
}

// An eigenvalue's path bends around the point where it would meet the other. So it strays from a
// straight step by about the step's square, over four times the distance between the two.
fn may_bend(start: Complex, end: Complex, apart: F64) -> Bool {
  step = end.minus(start)
  step.dot(step) > 4.0 * apart * widest_bend * start.magnitude()
}

// Along a straight line, the worst point in a slot is at an end or on a ray.
fn Worst.add_line(edit self, start: Complex, end: Complex) {
  if start.re <= 0.0 and end.re <= 0.0 { return }

  (first, last) = (slot_of(first_to_chatter(start, end)), slot_of(first_to_chatter(end, start)))
  @add(first, start)
  @add(last, end)
  for slot in min(first, last) + 1..=max(first, last) {
    (before, after) = (start.cross(rays[slot]), end.cross(rays[slot]))
    if before * after > 0.0 or before == after { continue }

    crossing = start.toward(end, before / (before - after))
    @add(slot - 1, crossing)
    @add(slot, crossing)
  }
}

// Where a line starts to chatter. An end that can't may lie on the other side of the real axis.
fn first_to_chatter(start: Complex, end: Complex) -> Complex {
  if start.re >= 0.0 { start } else { start.toward(end, start.re / (start.re - end.re)) }
}

type Slot = Int where 0 <= it < slots

// An eigenvalue that drifts toward the real axis chatters sooner, by more than `sag` on a steep
// flank.
fn Worst.add(edit self, slot: Slot, eigenvalue: Complex) {
  drifted = Complex { ..eigenvalue, re: eigenvalue.re + pi * drift * eigenvalue.im.abs() }
  @inverse_depths[slot] = max(@inverse_depths[slot], eigen.inverse_depth(drifted))
}

// An eigenvalue that can't chatter has a phase outside 0 to 1, and gets the nearer end's slot.
fn slot_of(eigenvalue: Complex) -> Slot {
  (eigen.phase(eigenvalue) * F64(slots)).floor().to_int_clamped(0, slots - 1)
}
