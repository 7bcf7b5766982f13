import ./advice { Advice }
import ./samples { rows_of }

const slot = Stock { length_mm: 100, width_mm: 10, depth_mm: 10 }

// The benchmark cuts 10 mm wide, and feeds 200 mm/min from 1000 to 1004 rpm.
fn planned(depths: [units.Millimetres]) -> Plan? {
  quickest(samples.benchmark(), slot, rows_of(depths))
}

test "the depth is shared among the fewest levels, and rounded up" {
  expect planned([50]) is some(Plan { levels: 1, depth: 10, .. })
  expect planned([5]) is some(Plan { levels: 2, depth: 5, .. })
  expect planned([4.999]) is some(Plan { levels: 3, depth: 3.334, .. })
}

test "a plan takes the quickest speed, and the slower of equals" {
  expect planned([4, 5, 9, 5, 4])?.rpm == 1001
  expect planned([4, 5, 9, 5, 4, 4, 5, 6])?.rpm == 1006
}

// One level at 1000 rpm cuts for 100 s longer than two at 3000, and saves ten returns, or just one.
test "a zigzag's speed is chosen by its own time" {
  var rows = rows_of([10, 5])
  rows[1].rpm = 3000
  stock = Stock { ..slot, width_mm: 100, return_s: 20 }
  expect quickest(samples.benchmark(), stock, rows)?.rpm == 1000
  expect quickest(samples.benchmark(), Stock { ..stock, zigzag: true }, rows)?.rpm == 3000

  tied = Stock { ..stock, return_s: 100, zigzag: true }
  expect quickest(samples.benchmark(), tied, rows)?.rpm == 1000
}

test "a speed that's unknown, or has no depth or no feed, is skipped" {
  expect planned([0, 0]) is none
  expect planned([0, 1, 0])?.rpm == 1001

  var rows = rows_of([1, 1, 1]), sample = samples.benchmark()
  sample.cut.feed_per_tooth_mm = 0.0004996
  expect quickest(sample, slot, rows) is some(Plan { rpm: 1001, feed: 1, .. })

  rows[1].advice = Advice { chatter_limit: 2, tolerant_limit: 2, depth: 0, limited_by: :wear }
  expect quickest(sample, slot, rows)?.rpm == 1002
}

fn listed(stock: Stock?, count: picks.Count = 9) -> List<Text> {
  var sample = Job { ..samples.aluminium(), stock }
  sample.spindle.min_rpm = 24_000
  sample.cut.milling = :up
  best(sample, 20, 0, count).map(plan => {
    "{plan.milling.name} {plan.across} × {plan.width} × {plan.levels}"
  })
}

test "a job with no stock has no plans" { expect listed(none) == [] }

test "the cut's own width and milling are tried just if no others are given" {
  stock = Stock { length_mm: 100, width_mm: 50, depth_mm: 0.5 }
  expect listed(stock) == ["up 7 × 7.143 × 1"]
  expect listed(Stock { ..stock, widths_mm: [5] }) == ["up 10 × 5.000 × 1"]
  expect listed(Stock { ..stock, millings: [:down] }) == ["down 7 × 7.143 × 1"]
}

test "repeats count once, and ties go to the wider plan and then to down milling" {
  stock = Stock {
    length_mm: 100,
    width_mm: 30,
    depth_mm: 2,
    widths_mm: [3, 8, 16, 15, 7.5],
    millings: [:up, :down, :up],
  }

  expected: List<Text> = [
    "down 2 × 15.000 × 2",
    "up 2 × 15.000 × 2",
    "down 4 × 7.500 × 1",
    "up 4 × 7.500 × 1",
    "down 10 × 3.000 × 1",
    "up 10 × 3.000 × 1",
  ]

  count = each(1, 3, 9)
  expect listed(stock, count) == expected.first_items(count)
}

// At 24,000 rpm and 8 mm wide, down milling may go 3.842 mm deep, and up milling only 1.916.
test "a zigzag is no deeper than either milling allows, unless it has one pass across" {
  two = Stock { length_mm: 100, width_mm: 16, depth_mm: 3, millings: [:down, :up] }
  expect listed(two) == ["down 2 × 8.000 × 1", "up 2 × 8.000 × 2"]
  expect listed(Stock { ..two, zigzag: true }) == ["down 2 × 8.000 × 2", "up 2 × 8.000 × 2"]

  one = Stock { ..two, width_mm: 8, zigzag: true }
  expect listed(one) == ["down 1 × 8.000 × 1", "up 1 × 8.000 × 2"]
}

// This sweep covers 14,566 rpm in down milling, but not in up milling.
test "a zigzag skips a speed that's unknown either way" {
  var sample = Job { ..samples.aluminium(), sweep: job.Sweep { from_hz: 500.0, to_hz: 1000.0 } }
  sample.spindle = job.Spindle { ..sample.spindle, min_rpm: 14_566, max_rpm: 14_566 }
  stock = Stock { length_mm: 100, width_mm: 16, depth_mm: 1, millings: [:down, :up] }

  expect best(Job { ..sample, stock }, 20, 0, 9) is [Plan { milling: :down, .. }]
  expect best(Job { ..sample, stock: Stock { ..stock, zigzag: true } }, 20, 0, 9) == []
}
