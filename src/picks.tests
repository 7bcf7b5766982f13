import ./advice { Advice }
import ./units { Thousandths }

// The speeds divide 5040, so that each rate can be hit exactly. A negative rate is unknown.
fn picked(rates: [Int], count: Count = 9) -> List<Int> {
  rows = List.filled_by(rates.size, i => {
    depth = Thousandths.units(max(rates[i], 0) * 5040 / (i + 1))
    known = Advice { chatter_limit: depth, tolerant_limit: depth, depth, limited_by: :chatter }
    Row { rpm: i + 1, motor_limit: depth, advice: if rates[i] < 0 { none } else { known } }
  })

  best(rows, count).map(row => row.rpm)
}

test "each hill gives one speed, and the best comes first" {
  expect picked([10, 50, 20, 90, 100, 30, 70]) == [5, 7, 2]
  expect picked([10, 50, 20, 90, 100, 30, 70], count: 2) == [5, 7]
  expect picked([10, 50, 20, 90, 100, 30, 70], count: 1) == [5]
}

test "a dip of a tenth or less doesn't part two hills" {
  expect picked([100, 90, 101]) == [3]
  expect picked([100, 89, 101]) == [3, 1]
  expect picked([100, 50, 55, 40]) == [1]
}

test "of equals, the slower comes first" { expect picked([10, 70, 70, 10, 70]) == [2, 5] }

test "an unknown speed, or one with no depth, is never picked" {
  expect picked([]) == []
  expect picked([-1, 0, -1]) == []
  expect picked([-1, 5, 0, 6]) == [4, 2]
}

test "an unknown speed doesn't part two hills" { expect picked([50, -1, 51, -1, 50]) == [3] }

// A speed tops a hill unless a better one can be reached from it without the rate falling by more
// than a tenth. Of equal rates, the slower is the better.
fn tops_a_hill(rates: [Int], top: Int) -> Bool {
  for other, rate in rates {
    is_better = rate > rates[top] or rate == rates[top] and other < top
    between = rates[min(top, other)..max(top, other)]
    if is_better and between.all(low => low < 0 or 10 * low >= 9 * rates[top]) { return false }
  }

  rates[top] > 0
}

// These lie just over, on and just under a tenth from each other.
const close_rates = [-1, 0, 80, 81, 89, 90, 100]

type Choice = Int where 0 <= it < 7
type Choices = List<Choice> where it.size <= 10

test "the picks are the hilltops that a search from every speed finds" (
  choices: Choices,
  count: Count,
) {
  rates = choices.map(choice => close_rates[choice])
  tops = List.filled_by(rates.size, i => i).filter(i => tops_a_hill(rates, i))
  expect picked(rates, count) == tops.sorted_by(i => -rates[i]).first_items(count).map(i => i + 1)
}
