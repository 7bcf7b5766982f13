import math { pi }
import ./samples

// There are at least two, since the lowest sample ends one piece and starts another.
fn lowest_pieces(mode: Mode) -> List<Piece> {
  pieces = trace(forces.force_matrix(samples.benchmark()), [mode])
  lowest = pieces.map(piece => piece.depth).min() else panic("there are lobes")
  pieces.filter(piece => piece.depth == lowest)
}

// In the benchmark's slot, the mean force is 100 N for each mm of depth and of movement.
test "one mode's lowest depth is the textbook's, however sharp its resonance" {
  damping_ratio = each(0.0001, 0.011, 0.3, 0.9)
  mode = Mode { direction: :x, frequency_hz: 922.0, damping_ratio, stiffness_n_per_um: 1.34 }
  exact = 2.0 * 1340.0 * damping_ratio * (1.0 + damping_ratio) / 100.0

  depth = units.to_float(lowest_pieces(mode)[0].depth)
  expect exact * 0.998 - 0.001 <= depth <= exact
}

test "the lowest pieces reach the textbook's speed in each lobe, and not those between" {
  mode = Mode {
    direction: :x,
    frequency_hz: 922.0,
    damping_ratio: 0.011,
    stiffness_n_per_um: 134.0,
  }

  lowest = lowest_pieces(mode)
  ratio = 1.022.sqrt()
  phase = 1.0 - (1.0 / ratio).atan() / pi

  waves = F64(each(0..5))
  expect lowest.any(piece => piece.reaches((waves + phase) / (922.0 * ratio)))
  expect not lowest.any(piece => piece.reaches((waves + phase + 0.1) / (922.0 * ratio)))
}

test "any modes that a job may have are traced to the end" (first: Mode, second: Mode) {
  pieces = trace(forces.force_matrix(samples.aluminium()), [first, second])
  expect 0 < pieces.size < 200_000
  expect pieces.all(piece => piece.from.hz < piece.to.hz and piece.to.phase.is_finite())
}
