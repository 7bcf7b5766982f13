import ./advice { Advice }
import ./samples { rows_of }

test "a job is described by its own numbers, and its name can't steer the terminal" {
  var sample = samples.benchmark()
  sample.name = "red\u{1b}[31m"
  sample.cutter.teeth = 1
  sample.cut = job.Cut { milling: :up, width_mm: 2.5, feed_per_tooth_mm: 0.08 }

  lines = heading(sample, 20, 2)
  expect lines[0].starts_with("red") and not lines[0].contains("\u{1b}")
  expect lines[1..] == [
    "10 mm cutter, 1 tooth, up milling 2.5 mm wide, 0.08 mm per tooth",
    "No mode is given along y, so the tool is taken as rigid that way",
    "If it isn't rigid, these depths may chatter",
    "No edge force is given, so these depths may overload the motor",
    "Depths stay 20% below the lobes, with each frequency off by up to 2%",
    "The cut is interrupted, so lobes may be missing: confirm with a test cut",
  ]
}

test "the cutting speed comes just before the allowances, even outside the spindle's range" {
  (limit, shown) = each(
    ("250.50", "250.5 m/min, or 7973"),
    ("0.001", "0.001 m/min, or 0"),
    ("100000", "100000 m/min, or 3183098"),
  )

  var sample = samples.benchmark()
  sample.material.max_speed_m_per_min = units.Thousandths.read(limit) else panic("it's a number")
  expect heading(sample, 20, 2)[1..] == [
    "No mode is given along y, so the tool is taken as rigid that way",
    "If it isn't rigid, these depths may chatter",
    "No edge force is given, so these depths may overload the motor",
    "Cutting speed stays within {shown} rpm",
    "Depths stay 20% below the lobes, with each frequency off by up to 2%",
  ]
}

// The benchmark feeds 0.2 mm a revolution in a 10 mm slot, and each 1000 mm³ takes 600 J to cut.
test "a pick's feed, removal, torque and power are those worked out by hand" {
  known = Advice { chatter_limit: 9, tolerant_limit: 8, depth: 5, limited_by: :flutes }
  picks = [
    Row { rpm: 12_000, motor_limit: 7, advice: known },
    Row { rpm: 6000, motor_limit: 2.5, advice: Advice { ..known, depth: 2.5, limited_by: :motor } },
  ]

  expect list_picks(samples.benchmark(), picks) == [
    "   speed  depth    feed  removal  torque  power  limited by",
    "     rpm     mm  mm/min  cm³/min      Nm     kW",
    "1  12000  5.000    2400    120.0    0.95   1.20  flutes",
    "2   6000  2.500    1200     30.0    0.48   0.30  motor",
  ]
}

fn listed_feed(feed_per_tooth_mm: F64, teeth: job.Teeth, rpm: units.Speed) -> Int? {
  var sample = samples.benchmark()
  sample.cutter.teeth = teeth
  sample.cut.feed_per_tooth_mm = feed_per_tooth_mm
  list_picks(sample, [Row { ..rows_of([1])[0], rpm }])[2].words().get(3)?.to_int()
}

// A pick may take all of the motor at 4.75 mm/min, and 5 would take 5% more.
test "a slow feed isn't rounded up" { expect listed_feed(0.025, 2, 95) == 4 }

type Micrometres = Int where 1 <= it <= 100_000

test "the listed feed is the most whole mm/min that doesn't thicken the chip" (
  per_tooth: Micrometres,
  teeth: job.Teeth,
  speed: units.Speed,
) {
  rpm = each(speed, speed.round_up(1000))  // At a round speed, the feed is exactly whole.
  expect listed_feed(F64(per_tooth) / 1000.0, teeth, rpm) == per_tooth * teeth * rpm / 1000
}

test "the first plan's levels have no commas, like its other figures" {
  stock = Stock { length_mm: 100, width_mm: 1500, depth_mm: 1200 }
  plan = Plan {
    milling: :up,
    across: 1500,
    width: 1,
    levels: 1200,
    depth: 1,
    rpm: 6000,
    feed: 1200,
    time: timing.time(stock, 1500, 1200, 1200),
    is_interrupted: false,
  }

  expect describe_first_plan(Job { ..samples.benchmark(), stock }, [plan])[1]
    == "up milling, 1500 across at 1.000 mm wide, 1200 levels at 1.000 mm deep"
}

test "the unknown speeds are counted, and listed as ranges" {
  expect list_unknown(rows_of([1, 1])).is_empty()
  expect list_unknown(rows_of([0]))
    == ["Unknown: the sweep didn't cover 1 of 1 speed", "  1000 rpm"]
  expect list_unknown(rows_of([0, 0, 1, 0, 1, 1, 0, 0, 0, 1, 0]))
    == ["Unknown: the sweep didn't cover 7 of 11 speeds", "  1000-1001, 1003, 1006-1008, 1010 rpm"]
}

test "ranges after the fourth are counted, and not named" {
  expect list_unknown(rows_of([1, 0, 1, 0, 1, 0, 1, 0, 1, 0, 0, 1])) == [
    "Unknown: the sweep didn't cover 6 of 12 speeds",
    "  1001, 1003, 1005, 1007 rpm, and 1 more range",
  ]
}
