import ./advice { Advice }
import ./units { Thousandths }

// The speeds divide 5040, so that each rate can be hit exactly. A negative rate is unknown.
fn picked(rates: [Int], count: Count = 9) -> List<Int> {
  rows = List.filled_by(rates.size, i => {
    depth = Thousandths.units(max(rates[i], 0) * 5040 / (i + 1))
    known = Advice { chatter_limit: depth, tolerant_limit: depth, depth, limited_by: :chatter }
    Row { rpm: i + 1, motor_limit: depth, advice: if rates[i] < 0 { none } else { known } }
  })

  best(rows, count).map(row => row.rpm)
}

test "each hill gives one speed, and the best comes first" {
  expect picked([10, 50, 20, 90, 100, 30, 70]) == [5, 7, 2]
  expect picked([10, 50, 20, 90, 100, 30, 70], count: 2) == [5, 7]
}

test "a dip of a tenth or less doesn't part two hills" {
  expect picked([100, 90, 101]) == [3]
  expect picked([100, 89, 101]) == [3, 1]
  expect picked([100, 50, 55, 40]) == [1]
}

test "of equals, the slower comes first" { expect picked([10, 70, 70, 10, 70]) == [2, 5] }

test "an unknown speed, or one with no depth, is never picked" {
  expect picked([]) == []
  expect picked([-1, 0, -1]) == []
  expect picked([-1, 5, 0, 6]) == [4, 2]
}

test "an unknown speed doesn't part two hills" { expect picked([50, -1, 51, -1, 50]) == [3] }
