import ./samples { rows_of }

test "each part is drawn where its numbers put it" {
  rows = rows_of([1, 0, 0.5])
  drawn = svg(["A job"], rows, [rows[0]])

  // The axis ends at 2 mm, and each speed has a third of the width.
  expect drawn.contains(`<path d="M0 400V200H1V200H2`)
  expect drawn.contains(`<rect x="300" width="300" height="400" fill="#d4d7dc"/>`)
  expect drawn.contains(`<path d="M600 400V300H601`)
  expect drawn.contains(`<path d="M600.5 200L601.5 200`)
  expect drawn.contains(`<circle cx="299" cy="200" r="9"/>`)
  expect drawn.contains(">1: 1000 rpm, 1.000 mm<")
}

test "a curve is left off above the plot" {
  drawn = curve(0, [1, 9, 9, 1], DepthAxis { step: 1000, ticks: 2 }, blue).xml()
  expect drawn.contains(`d="M0.5 200L1.5 0M3.5 200"`)
}

test "a job's name can't add markup" {
  expect svg(["<b> & co"], rows_of([1]), []).contains("&lt;b&gt; &amp; co")
}
