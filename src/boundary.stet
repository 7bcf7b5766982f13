// Merges the lobes into one boundary: the lowest of them at each speed.
import ./job { Sweep }
import ./lobes { Piece }
import ./units { Millimetres }

pub type Boundary { pub readonly pieces: List<Piece> }
  // The shallowest come first, so a search can stop at the first piece that reaches its speed.
  claim every j in 0..@pieces.size {
    every i in 0..j { @pieces[i].depth <= @pieces[j].depth }
  }

pub fn merge(take pieces: List<Piece>) -> Boundary {
  claim is_permutation(result.pieces, old pieces)

  pieces.sort_by_int(piece => piece.depth.units)
  Boundary { pieces }
}

// Returns the lowest piece at the speed that has this tooth period.
pub fn Boundary.lowest(self, period: F64) -> Piece? {
  claim (result is none) == every piece in @pieces { not piece.reaches(period) }
  claim if result is some(lowest) {
    lowest.reaches(period) and any piece in @pieces { identical(piece, lowest) }
  }

  claim if result is some(lowest) {
    every piece in @pieces {
      if piece.reaches(period) { lowest.depth <= piece.depth }
    }
  }

  @pieces[try @pieces.find_where(piece => piece.reaches(period))]
}

// With no sweep given, every traced frequency is swept.
pub fn is_swept(piece: Piece, sweep: Sweep?) -> Bool {
  band = sweep else return true
  band.from_hz <= piece.from.hz and piece.to.hz <= band.to_hz
}

// Returns the deepest cut that doesn't chatter, or none if the sweep didn't cover this speed. A
// lobe from inside the sweep isn't enough for that, since one from outside may lie under it.
pub fn Boundary.limit(self, period: F64, sweep: Sweep?) -> Millimetres? {
  lowest = try @lowest(period)
  if is_swept(lowest, sweep) { lowest.depth } else { none }
}
