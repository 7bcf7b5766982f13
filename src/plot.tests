import ./samples { rows_of }

test "a column has the worst of its speeds" {
  expect columns(rows_of([3, 2, 5, 0]), 2).map(column => column.depths)
    == [Depths { chatter_limit: 4, recommended: 2 }, none]
}

test "each speed is in the column that's named for it" {
  (size, width) = (each(1, 2, 7, 20), each(1, 3, 7, 10))
  for i in 0..size {
    rows = rows_of(List.filled_by(size, j => if j == i { 1 } else { 2 }))
    expect columns(rows, width)[column_of(1000 + i, rows, width)].depths?.recommended == 1
  }
}

test "the depth axis ends at a round number" {
  expect depth_axis(rows_of([3, 8.5])) == DepthAxis { step: 5000, ticks: 4 }
  expect depth_axis(rows_of([0.001])) == DepthAxis { step: 1, ticks: 2 }
  expect depth_axis(rows_of([0])) == DepthAxis { step: 200, ticks: 5 }
}

test "a lobe's tip doesn't flatten the rest" {
  var rows = rows_of([1, 1])
  if edit rows[1].advice is some(known) { known.chatter_limit = 900 }
  expect depth_axis(rows).top() == 8000
}

test "the speeds that are labelled are round" {
  expect speed_ticks(rows_of(List.filled(130, 1)), 7) == [1000, 1020, 1040, 1060, 1080, 1100, 1120]
  expect speed_ticks(rows_of([1]), 7) == [1000]
}
