import math { pi }
import ./samples

// There are at least two, since the lowest sample ends one piece and starts another.
fn lowest_pieces(mode: Mode) -> List<Piece> {
  pieces = trace(forces.force_matrix(samples.benchmark()), [mode])
  lowest = pieces.map(piece => piece.depth).min() else panic("there are lobes")
  pieces.filter(piece => piece.depth == lowest)
}

// In the benchmark's slot, the mean force is 100 N for each mm of depth and of movement.
test "one mode's lowest depth is the textbook's, however sharp its resonance" {
  damping_ratio = each(0.0001, 0.011, 0.3, 0.9)
  mode = Mode { direction: :x, frequency_hz: 922.0, damping_ratio, stiffness_n_per_um: 1.34 }
  exact = 2.0 * 1340.0 * damping_ratio * (1.0 + damping_ratio) / 100.0

  depth = units.to_float(lowest_pieces(mode)[0].depth)
  expect exact * 0.998 - 0.001 <= depth <= exact
}

test "the lowest pieces reach the textbook's speed in each lobe, and not those between" {
  mode = Mode {
    direction: :x,
    frequency_hz: 922.0,
    damping_ratio: 0.011,
    stiffness_n_per_um: 134.0,
  }

  lowest = lowest_pieces(mode)
  ratio = 1.022.sqrt()
  phase = 1.0 - (1.0 / ratio).atan() / pi

  waves = F64(each(0..5))
  expect lowest.any(piece => piece.reaches((waves + phase) / (922.0 * ratio)))
  expect not lowest.any(piece => piece.reaches((waves + phase + 0.1) / (922.0 * ratio)))
}

// Scans around each mode for the least depth that chatters with the example's forces.
fn shallowest_mm(modes: [Mode]) -> F64 {
  matrix = forces.force_matrix(samples.aluminium())
  var most = 0.0
  for mode in modes {
    for i in 0..4000 {
      (a, b) = eigen.eigenvalues(matrix, modes, mode.frequency_hz * F64(i) / 1000.0)
      most = max(most, max(eigen.inverse_depth(a), eigen.inverse_depth(b)))
    }
  }

  1.0 / most
}

test "a tool that only chatters beyond a kilometre has no pieces" {
  modes = [
    Mode { direction: :y, frequency_hz: 6.0, damping_ratio: 0.88, stiffness_n_per_um: 99_999.0 },
    Mode { direction: :y, frequency_hz: 1.0, damping_ratio: 0.99, stiffness_n_per_um: 45_451.0 },
  ]

  expect 1e6 < shallowest_mm(modes) < 1.3e6
  expect trace(forces.force_matrix(samples.aluminium()), modes).is_empty()
}

test "a tool that's all but rigid at rest is still traced up to its resonance" {
  mode = Mode {
    direction: :x,
    frequency_hz: 5000.0,
    damping_ratio: 0.0001,
    stiffness_n_per_um: 1e5,
  }

  pieces = trace(ForceMatrix { xx: -10.0, xy: 0.0, yx: 0.0, yy: 0.0 }, [mode])
  lowest = pieces.map(piece => piece.depth).min() else panic("there are lobes")
  expect 1995 <= lowest <= 2000.2  // 2 k ζ (1 + ζ) / 10
}

test "nothing chatters within a kilometre beyond where the trace stops" (seed: u32) {
  sample = samples.drawn_harsh(seed)
  matrix = forces.force_matrix(sample)
  var hz = 1.0, has_stopped = false
  while hz < 1e7 {
    has_stopped = has_stopped or is_past_all_lobes(matrix, sample.modes, hz)
    (a, b) = eigen.eigenvalues(matrix, sample.modes, hz)
    expect not has_stopped or 2.0 * max(a.magnitude(), b.magnitude()) <= 1e-6
    hz *= 1.02
  }

  expect has_stopped
}

// Returns whether these modes have any pieces.
fn expect_traced_to_the_end(modes: [Mode]) -> Bool {
  pieces = trace(forces.force_matrix(samples.aluminium()), modes)
  expect pieces.size < 200_000
  if pieces.is_empty() { expect shallowest_mm(modes) > 0.99 * deepest_mm }
  expect pieces.all(piece => piece.from.hz < piece.to.hz and piece.to.phase.is_finite())
  not pieces.is_empty()
}

test "any modes that a job may have are traced to the end" (first: Mode, second: Mode) {
  _ = expect_traced_to_the_end([first, second])
}

// Drawn modes are hardly ever stiff and damped enough to have no pieces. These cross that line.
test "a tool that grows stiffer has pieces until it only chatters beyond a kilometre" {
  (low_hz, high_hz) = each((1.0, 6.0), (900.0, 9000.0), (1e5, 1e6))
  have_pieces = List.filled_by(21, i => {
    soft = Mode {
      direction: :y,
      frequency_hz: low_hz,
      damping_ratio: 0.99,
      stiffness_n_per_um: 5000.0 + 2000.0 * F64(i),
    }

    expect_traced_to_the_end([
      soft,
      Mode { ..soft, frequency_hz: high_hz, stiffness_n_per_um: 1e5 },
    ])
  })

  expect have_pieces.first() == true and have_pieces.last() == false
}
