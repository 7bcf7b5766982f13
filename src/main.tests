// These tests run the real main on a simulated machine.
import json
import math { tau }
import random
import server/scenarios { CommandResult, read_file, run_command, write_file }
import ./forces
import ./nyquist
import ./samples
import ./warnings { cut_warning, plan_warning, reach_warning }

// The example with a narrower range of speeds, to keep the tests quick.
pub fn quick_job() -> job.Job {
  var entered = samples.aluminium()
  entered.spindle.min_rpm = 23_000
  entered
}

// Runs the scene on a machine that has this job in job.json.
pub fn with_job(entered: job.Job, scene: fn()) { with_job_text(json.encode(entered), scene) }

// This is only for what a Job can't hold: a value out of range, or how a field is spelled.
pub fn with_job_text(source: Str, scene: fn()) {
  scenarios.run(main, autostart: false, files: [("job.json", source)], scene)
}

pub fn words_in_picture(name: Str) -> Text {
  drawn = read_file(name) else panic("it was saved")
  picture.texts_in(drawn).map(line => line.text).join("\n")
}

test "the report begins with the job" with scenarios {
  with_job(quick_job(), () => {
    expect run_command("job.json").stdout.starts_with("""
      HSK-A63 24k spindle, 16 mm end mill, Al 7075
      16 mm cutter, 3 teeth, down milling 8 mm wide, 0.15 mm per tooth
      Depths stay 20% below the lobes, with each frequency off by up to 2%
      """)
  })
}

test "the picks are listed with what they ask of the machine" with scenarios {
  var entered = quick_job()
  entered.spindle.min_rpm = 24_000
  with_job(entered, () => {
    expect run_command("job.json --margin 50 --tolerance 0").stdout.ends_with("""
         speed  depth    feed  removal  torque  power  limited by
           rpm     mm  mm/min  cm³/min      Nm     kW
      1  24000  2.401   10800    207.4    1.48   3.73  chatter

      """)
  })
}

test "speeds that the sweep didn't cover are listed, and not picked" with scenarios {
  with_job(job.Job { ..quick_job(), sweep: job.Sweep { from_hz: 1.0, to_hz: 2.0 } }, () => {
    expect run_command("job.json --tolerance 0").stdout.ends_with("""
      No speed has a depth that can be recommended.

      Unknown: the sweep didn't cover 1,001 of 1,001 speeds
        23000-24000 rpm

      """)
  })
}

test "a long name takes two lines in the picture, and one in the terminal" with scenarios {
  first = "Five-axis machining centre, HSK-A63 24,000 rpm electrospindle, 16 mm three-flute carbide"
  second = "end mill in a shrink-fit holder with 65 mm overhang, aluminium 7075-T6, roughing"
  with_job(job.Job { ..quick_job(), name: "{first} {second}" }, () => {
    printed = run_command("job.json --tolerance 0 --svg map.svg").stdout
    expect printed.starts_with("{first} {second}\n")

    drawn = read_file("map.svg") else panic("it was saved")
    expect drawn.cut_text(">{first}</text>").1?.contains(">{second}</text>") == true
  })
}

test "a job that's missing or wrong exits with 2" with scenarios {
  with_job_text(samples.aluminium_json.replace(`"teeth": 3`, `"teeth": 0`), () => {
    expect run_command("x")
      == CommandResult { exit_code: 2, stderr: "chatter-map: \"x\": no such file or folder\n" }

    expect run_command("job.json") == CommandResult {
      exit_code: 2,
      stderr: "chatter-map: job.json: \"cutter.teeth\": must be 1 to 1000\n",
    }
  })
}

test "the CSV has a line for each speed" with scenarios {
  with_job(quick_job(), () => {
    expect run_command("job.json --margin 50 --tolerance 0 --csv map.csv").exit_code == 0
    saved = read_file("map.csv") else panic("it was saved")
    lines = saved.lines()
    expect lines.size == 1002
    expect lines[0]
      == "rpm,chatter_limit_mm,tolerant_limit_mm,motor_limit_mm,recommended_mm,limited_by"
    expect lines[1001] == "24000,4.803,4.803,5.177,2.401,chatter"
  })
}

// The example's cutter reaches 1180 m/min at 23,475.4 rpm.
test "every output keeps to the cutting speed" with scenarios {
  var entered = quick_job()
  entered.material.max_speed_m_per_min = 1180
  entered.cutter.flute_length_mm = 1  // This makes the fastest speed the best.
  with_job(entered, () => {
    printed = run_command("job.json --tolerance 0 --csv map.csv --svg map.svg").stdout

    line = "Cutting speed stays within 1180 m/min, or 23475 rpm"
    expect printed.contains("\n{line}\nDepths stay") and printed.contains("\n1  23475  1.000")
    expect read_file("map.svg")?.contains(">{line}</text>") == true

    saved = read_file("map.csv") else panic("it was saved")
    expect saved.contains(",1.000,flutes\n23476,") and saved.count(",0.000,wear\n") == 525
  })
}

// The job's own cut is interrupted, whatever its plan is.
test "a stock adds its first plan to the picture, and changes nothing of the job's own cut"
    with scenarios {
  set_time_limit(120s)
  (width_mm, to_hz, expected) = each(
    (
      job.Length(30),
      9000.0,
      """
        down milling, 2 across at 15.000 mm wide, 2 levels at 0.750 mm deep
        24000 rpm, 10800 mm/min, 2.7 s
        """,
    ),
    (
      job.Length(7),
      9000.0,
      """
        down milling, 1 across at 7.000 mm wide, 1 level at 1.500 mm deep
        24000 rpm, 10800 mm/min, 0.7 s, interrupted
        {plan_warning}
        """,
    ),
    (job.Length(7), 2.0, "No plan can be recommended."),
  )

  (zigzag, ending) = each((false, "deep"), (true, "deep, in a zigzag"))
  var no_stock = job.Job { ..quick_job(), sweep: job.Sweep { from_hz: 1.0, to_hz } }
  no_stock.spindle.min_rpm = 23_990
  stock = job.Stock { length_mm: 120.5, width_mm, depth_mm: 1.5, widths_mm: [2, 16], zigzag }
  with_job(job.Job { ..no_stock, stock }, () => {
    write_file("plain.json", json.encode(no_stock))
    plain = run_command("plain.json --tolerance 0 --csv plain.csv --svg plain.svg").stdout
    CommandResult { exit_code, stdout, .. } =
      run_command("job.json --tolerance 0 --csv map.csv --svg map.svg")
    title = "Plans for stock 120.5 mm long, {width_mm.units / 1000} mm wide and 1.5 mm {ending}"

    expect exit_code == 0 and stdout.starts_with("{plain}\n{title}\n")
    expect read_file("map.csv") == read_file("plain.csv")
    expect words_in_picture("map.svg") == "{words_in_picture("plain.svg")}\n{title}\n{expected}"
  })
}

test "the heading and every output follow the options" with scenarios {
  set_time_limit(120s)
  var entered = job.Job { ..samples.aluminium(), sweep: job.Sweep { from_hz: 0.0, to_hz: 950.0 } }
  entered.spindle.max_rpm = 5000
  with_job(entered, () => {
    printed = run_command("job.json --margin 12.5 --tolerance 3.25 --top 2 --csv a --svg b").stdout

    rows = advice.rows(entered, advice.solve(entered, 3.25), 12.5)
    picked = picks.best(rows, 3)
    expect picked.size == 3 and rows.any(row => row.advice is none)

    heading = report.describe_job(entered)
      + ["Depths stay 12.5% below the lobes, with each frequency off by up to 3.25%", cut_warning]
    expect read_file("a") == sheet.text(rows)
    expect read_file("b") == picture.svg(heading, rows, picked[..2])
    expect printed == """
      {heading.join("\n")}

      {chart.draw(rows, picked[..2]).join("\n")}

      {report.list_picks(entered, picked[..2]).join("\n")}

      {report.list_unknown(rows).join("\n")}

      """
  })
}

// A hundred speeds of a drawn machine. Any of its torque, power, flutes or lobes may be the limit.
fn drawn_machine(seed: u32, edit rng: random.Rng) -> job.Job {
  var sample = samples.drawn(seed)
  torque_nm = units.Thousandths.units(500 + rng.below(10_000))
  min_rpm = 3000 + rng.below(25_000)
  sample.material.edge_n_per_mm = 0.0
  sample.cutter.flute_length_mm = units.Thousandths.units(1000 + rng.below(30_000))
  sample.spindle = job.Spindle {
    min_rpm,
    max_rpm: min_rpm + 99,
    max_power_kw: units.Thousandths.units(1000 + rng.below(15_000)),
    torque_curve: List.filled_by(7, i => job.TorquePoint { rpm: 5000 * i, torque_nm }),
  }

  sample
}

// The share of the motor that a cut takes, from the energy that each mm³ of chips needs.
fn share_of_motor(sample: job.Job, rpm: Int, depth_mm: F64) -> F64 {
  mm_per_second = sample.cut.feed_per_tooth_mm * F64(sample.cutter.teeth * rpm) / 60.0
  mm3_per_second = mm_per_second * units.to_float(sample.cut.width_mm) * depth_mm
  watts = sample.material.tangential_n_per_mm2 * mm3_per_second / 1000.0

  turning = units.to_float(sample.spindle.torque_curve[0].torque_nm) * F64(rpm) * tau / 60.0
  rating = sample.spindle.max_power_kw else panic("a drawn machine has a rating")
  watts / min(turning, 1000.0 * units.to_float(rating))
}

// This sees only what a customer does: a job, a command line, the CSV and the table.
test "a saved setting doesn't chatter, stall the motor or bury the flutes" (seed: u32)
    with scenarios {
  set_time_limit(120s)
  var rng = random.new(u64(seed) + 1)
  sample = drawn_machine(seed, edit rng)
  (margin, tolerance) = (rng.below(60), rng.below(9))

  with_job(sample, () => {
    printed = run_command("job.json --margin {margin} --tolerance {tolerance} --csv a").stdout
    rows = samples.read_csv(read_file("a") else panic("it was saved"))
    expect rows.map(row => row.rpm) == List.filled_by(100, i => sample.spindle.min_rpm + i)

    for row in rows {
      known = row.advice else panic("a full sweep covers every speed")
      depth_mm = units.to_float(known.depth)
      expect 0 < known.depth <= sample.cutter.flute_length_mm
      expect share_of_motor(sample, row.rpm, depth_mm) <= 1.0
      expect share_of_motor(sample, row.rpm, units.to_float(row.motor_limit) + 0.001) > 0.999

      if row.rpm % 10 == 0 {
        actual = samples.with_errors(sample, F64(tolerance) / 100.0, edit rng)
        expect not nyquist.chatters(actual, row.rpm, depth_mm * 100.0 / F64(100 - margin))
      }
    }

    best =
      rows.min_by(row => -(row.advice?.depth.units else 0) * row.rpm) else panic("there are rows")
    first_pick = printed.lines().first_where(line => line.starts_with("1 ")) else ""
    expect first_pick.words().list()[..3].join(" ") == "1 {best.rpm} {best.advice?.depth else 0}"
  })
}

fn drawn_stock(zigzag: Bool, edit rng: random.Rng) -> job.Stock {
  job.Stock {
    length_mm: units.Thousandths.units(1 + rng.below(500_000)),
    width_mm: units.Thousandths.units(1 + rng.below(60_000)),
    depth_mm: units.Thousandths.units(1 + rng.below(30_000)),
    widths_mm: List.filled_by(2, _ => units.Thousandths.units(500 + rng.below(15_501))),
    millings: [:up, :down],
    return_s: units.Thousandths.units(rng.below(2) * rng.below(5000)),
    zigzag,
  }
}

// Counts passes one by one, until they cover the total.
fn passes_over(total: job.Length, pass: units.Thousandths) -> Int {
  var passes = 1
  while pass * passes < total { passes += 1 }
  passes
}

// A plan's line in the report, and its time as milliseconds multiplied by the feed.
data Candidate {
  cut: job.Cut,
  millings: List<job.Milling>,  // Those of all its passes.
  rpm: Int,
  depth_mm: F64,
  ms_by_feed: Int,
  feed: Int,
  line: Text,
}

// Every way to clear the stock with one cut, from the ticket's words and in whole numbers.
fn candidates(sample: job.Job, stock: job.Stock, margin: Percent) -> List<Candidate> {
  across = passes_over(stock.width_mm, sample.cut.width_mm)
  var own = copy sample
  own.cut.width_mm = stock.width_mm.div(across, :ceiling)
  mark = if forces.is_interrupted(own) { " interrupted" } else { "" }

  millings = job.Milling.all.filter(way => way == own.cut.milling or (stock.zigzag and across > 1))
  maps = millings.map(milling => {
    pass = job.Job { ..own, cut: job.Cut { ..own.cut, milling } }
    advice.rows(pass, advice.solve(pass, 0), margin)
  })

  maps[0].filter_map(row => {
    var levels = 1
    for rows in maps {
      known = try rows[row.rpm - own.spindle.min_rpm].advice
      if known.depth == 0 { return none }
      levels = max(levels, passes_over(stock.depth_mm, known.depth))
    }

    depth = stock.depth_mm.div(levels, :ceiling)
    feed = 15 * own.cutter.teeth * row.rpm / 100
    (cutting, returning) = (60 * stock.length_mm.units, stock.return_s.units * feed)
    level = if stock.zigzag { across * cutting + returning } else { across * (cutting + returning) }
    ms_by_feed = levels * level
    tenths = ms_by_feed.ceil_div(100 * feed)
    line = "{own.cut.milling.name} {across} {own.cut.width_mm} {levels} {depth} {row.rpm} {feed} "
      + "{tenths / 10}.{tenths % 10}{mark}"
    Candidate {
      cut: own.cut,
      millings,
      rpm: row.rpm,
      depth_mm: units.to_float(depth),
      ms_by_feed,
      feed,
      line,
    }
  })
}

// Ranks every speed of every cut together, and keeps the first of each cut.
fn searched_plans(sample: job.Job, margin: Percent) -> List<Candidate> {
  stock = sample.stock else panic("it's given")
  var all = List<Candidate>(), firsts = List<Candidate>()
  for width_mm in stock.widths_mm else panic("they're given") {
    for milling in stock.millings else panic("they're given") {
      all += candidates(
        job.Job { ..sample, cut: job.Cut { ..sample.cut, width_mm, milling } },
        stock,
        margin,
      )
    }
  }

  all.sort_by(way => (-way.cut.width_mm.units, way.cut.milling.name, way.rpm))
  all.sort_with((a, b) => i128(a.ms_by_feed) * b.feed < i128(b.ms_by_feed) * a.feed)
  for way in all {
    if not firsts.any(first => first.cut == way.cut) { firsts.push(way) }
  }

  firsts
}

test "the plans are those of a plain search, and don't chatter, stall, bury or burn the cutter" (
  seed: u32,
) with scenarios {
  set_time_limit(120s)
  var rng = random.new(u64(seed) + 1)
  var sample = drawn_machine(seed, edit rng)
  margin = Percent.units(rng.below(6000))

  // The cutting speed may rule out all of the speeds, some of them or none.
  m_per_turn = 0.008 * tau
  limit = (m_per_turn * F64(sample.spindle.min_rpm + rng.below(150))).floor()
  sample.material.max_speed_m_per_min = units.Thousandths.read("{limit}") else panic("it's whole")
  stock = drawn_stock(each(false, true), edit rng)
  sample.stock = stock
  expected = searched_plans(sample, margin)

  for way in expected {
    with_margin_mm = way.depth_mm * 10_000.0 / F64(10_000 - margin.units)
    for milling in way.millings {
      pass = job.Job { ..sample, cut: job.Cut { ..way.cut, milling } }
      expect not nyquist.chatters(pass, way.rpm, with_margin_mm)
      expect share_of_motor(pass, way.rpm, way.depth_mm) <= 1.0
    }

    expect way.depth_mm <= units.to_float(sample.cutter.flute_length_mm)
    expect m_per_turn * F64(way.rpm) <= limit
  }

  with_job(sample, () => {
    printed = run_command("job.json --margin {margin} --tolerance 0").stdout
    lines = printed.cut_text("\n\nPlans for stock").1?.lines() else panic("it has a title")
    if expected.is_empty() {
      expect lines[1..] == ["No plan can be recommended."]
    } else {
      end = 3 + expected.size
      expect lines[3..end].map(line => line.words().list()[1..].join(" "))
        == expected.map(way => way.line)

      var warnings = List<Str>()
      if expected.any(way => way.line.ends_with("interrupted")) { warnings.push(plan_warning) }
      if sample.cutter.flute_length_mm < stock.depth_mm { warnings.push(reach_warning) }
      expect lines[end..] == warnings
    }
  })
}

test "an option out of range is refused" with scenarios {
  with_job(quick_job(), () => {
    option = each("--margin", "--tolerance")
    expect run_command("job.json {option} {each("100", "-1", "ten")}").exit_code == 2
    expect run_command("job.json --top 0").exit_code == 2
  })
}
