import math { pi }
import ./units

test "the fastest speed is rounded down, and may be beyond any spindle" {
  expect fastest_rpm(250, 16) == 4973
  expect fastest_rpm(880.5, 16) == 17_516
  expect fastest_rpm(0.001, 10_000) == 0
  expect fastest_rpm(100_000, 0.001) == 31_830_988_618
}

// By the continued fraction of 1000 ÷ π, no limit comes nearer to a whole speed than these. The
// first is 7e-9 rpm above one, and the second 1.5e-7 below, which an F64 would round up to it.
test "the nearest misses that a job can have fall on the right side" {
  expect fastest_rpm(2223.497, 0.001) == 707_761_077
  expect fastest_rpm(98_044.91, 0.001) == 31_208_664_142
}

test "the cutter's edge passes the limit one rpm above the fastest speed" (
  limit: CuttingSpeed,
  diameter: Length,
) {
  share_per_rpm = pi * units.to_float(diameter) / 1000.0 / units.to_float(limit)
  rpm = fastest_rpm(limit, diameter)
  expect share_per_rpm * F64(rpm) < 1.0 + 1e-15 and share_per_rpm * F64(rpm + 1) > 1.0 - 1e-15
}
