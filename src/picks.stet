// Picks the most productive speeds: the top of each hill in the rate of metal removal.
import ./advice { Row }

// With the width and the feed per tooth fixed, the metal removed goes as depth times speed.
type Rate = Int where 0 <= it <= 1_000_000_000_000_000

fn rate(row: Row) -> Rate {
  known = row.advice else return 0
  known.depth.units * row.rpm
}

// Two hills are apart only if the rate between them falls a tenth below both. Otherwise the list
// would fill up with the neighbours of the best speed.
fn is_well_below(low: Rate, high: Rate) -> Bool { low * 10 < high * 9 }

// Returns the slowest row at the top of each hill.
fn summits(rows: [Row]) -> List<Row> {
  claim every summit in result { rate(summit) > 0 and rows.has(summit) }
  claim every row in rows {
    rate(row) == 0 or any summit in result { rate(row) <= rate(summit) }
  }

  // While `valley` is none, the last summit's hill hasn't ended, and it may yet be topped.
  var found = List<Row>(), valley: Rate? = 0
  for row in rows {
    invariant if valley is some(lowest) {
      lowest == 0 or found.size > 0 and is_well_below(lowest, rate(found[found.size - 1]))
    }

    // Nothing says that the rate dips at an unknown speed.
    if row.advice is none { continue }

    if valley is some(lowest) {
      if is_well_below(lowest, rate(row)) {
        found.push(row)
        valley = none
      } else {
        valley = min(lowest, rate(row))
      }
    } else {
      last = found.size - 1
      if rate(row) > rate(found[last]) {
        found[last] = row
      } else if is_well_below(rate(row), rate(found[last])) {
        valley = rate(row)
      }
    }
  }

  found
}

pub type Count = Int where it >= 1

spec fn removes_no_more(row: Row, than: Row) -> Bool {
  if row.advice is some(a) {
    than.advice is some(b) and a.depth.units * row.rpm <= b.depth.units * than.rpm
  }
}

// Returns up to `count` rows, the most productive first. Of two equals, the slower comes first.
pub fn best(rows: [Row], count: Count) -> List<Row> {
  claim result.size <= count
  claim every pick in result {
    rows.has(pick) and pick.advice is some(known) and known.depth > 0
  }

  claim every row in rows {
    if row.advice is some(known) and known.depth > 0 {
      result.size > 0 and removes_no_more(row, result[0])
    }
  }

  claim every i in 1..result.size { removes_no_more(result[i], result[i - 1]) }

  var found = summits(rows)
  found.sort_by_int(row => -rate(row))
  found.truncate(count)
  found
}
