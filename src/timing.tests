fn block(length_mm: job.Length, return_s: job.Seconds) -> Stock {
  Stock { length_mm, width_mm: 1, depth_mm: 1, return_s }
}

test "every pass takes its length over the feed, and its return" {
  expect time(block(200, 1), 5, 3, 8055).in_seconds() == "37.4"
  expect time(block(100, 0.25), 2, 2, 600).in_seconds() == "41.0"
}

test "a zigzag takes every pass, and one return for each level" {
  stock = Stock { ..block(200, 1), zigzag: true }
  expect time(stock, 5, 3, 8055).in_seconds() == "25.4"
  expect time(stock, 3, 5, 8055).in_seconds() == "27.4"
  expect time(stock, 1, 15, 8055) == time(block(200, 1), 1, 15, 8055)
  expect time(stock, most_passes, most_passes, 1).in_seconds() == "1200000000010000000.0"
}

test "a time is rounded up to a tenth, however little it's over" {
  expect time(block(1, 0), 3, 1, 600).in_seconds() == "0.3"
  expect time(block(0.001, 0.3), 1, 1, fastest_feed).in_seconds() == "0.4"
  expect time(block(0.001, 0), 1, 1, fastest_feed).in_seconds() == "0.1"
}

test "three times the passes at three times the feed is a tie" {
  expect time(block(100, 0), 1, 1, 7) == time(block(100, 0), 1, 3, 21)
}

test "the longest times are shown, and told apart" {
  expect time(block(10_000, 3600), most_passes, most_passes, 1).in_seconds()
    == "60360000000000000000.0"

  stock = block(0.001, 3600)
  passes = each(1, most_passes)
  expect time(stock, passes, passes, fastest_feed) < time(stock, passes, passes, fastest_feed - 1)
}
