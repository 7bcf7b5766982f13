// Runs the real main on a simulated machine, to see that its outputs follow the job and the
// options. warnings.tests, saving.tests and machines.tests run it too, with the helpers here.
import json
import server/scenarios { CommandResult, read_file, run_command, write_file }
import ./samples
import ./warnings { cut_warning, plan_warning }

// The example with a narrower range of speeds, to keep the tests quick.
pub fn quick_job() -> job.Job {
  var entered = samples.aluminium()
  entered.spindle.min_rpm = 23_000
  entered
}

// Runs the scene on a machine that has this job in job.json.
pub fn with_job(entered: job.Job, scene: fn()) { with_job_text(json.encode(entered), scene) }

// This is only for what a Job can't hold: a value out of range, or how a field is spelled.
pub fn with_job_text(source: Str, scene: fn()) {
  scenarios.run(main, autostart: false, files: [("job.json", source)], scene)
}

pub fn words_in_picture(name: Str) -> Text {
  drawn = read_file(name) else panic("it was saved")
  picture.texts_in(drawn).map(line => line.text).join("\n")
}

test "the report begins with the job" with scenarios {
  with_job(quick_job(), () => {
    expect run_command("job.json").stdout.starts_with("""
      HSK-A63 24k spindle, 16 mm end mill, Al 7075
      16 mm cutter, 3 teeth, down milling 8 mm wide, 0.15 mm per tooth
      Depths stay 20% below the lobes, with each frequency off by up to 2%
      """)
  })
}

test "the picks are listed with what they ask of the machine" with scenarios {
  var entered = quick_job()
  entered.spindle.min_rpm = 24_000
  with_job(entered, () => {
    expect run_command("job.json --margin 50 --tolerance 0").stdout.ends_with("""
         speed  depth    feed  removal  torque  power  limited by
           rpm     mm  mm/min  cm³/min      Nm     kW
      1  24000  2.401   10800    207.4    1.48   3.73  chatter

      """)
  })
}

test "speeds that the sweep didn't cover are listed, and not picked" with scenarios {
  with_job(job.Job { ..quick_job(), sweep: job.Sweep { from_hz: 1.0, to_hz: 2.0 } }, () => {
    expect run_command("job.json --tolerance 0").stdout.ends_with("""
      No speed has a depth that can be recommended.

      Unknown: the sweep didn't cover 1,001 of 1,001 speeds
        23000-24000 rpm

      """)
  })
}

test "a long name takes two lines in the picture, and one in the terminal" with scenarios {
  first = "Five-axis machining centre, HSK-A63 24,000 rpm electrospindle, 16 mm three-flute carbide"
  second = "end mill in a shrink-fit holder with 65 mm overhang, aluminium 7075-T6, roughing"
  with_job(job.Job { ..quick_job(), name: "{first} {second}" }, () => {
    printed = run_command("job.json --tolerance 0 --svg map.svg").stdout
    expect printed.starts_with("{first} {second}\n")

    drawn = read_file("map.svg") else panic("it was saved")
    expect drawn.cut_text(">{first}</text>").1?.contains(">{second}</text>") == true
  })
}

test "a job that's missing or wrong exits with 2" with scenarios {
  with_job_text(samples.aluminium_json.replace(`"teeth": 3`, `"teeth": 0`), () => {
    expect run_command("x")
      == CommandResult { exit_code: 2, stderr: "chatter-map: \"x\": no such file or folder\n" }

    expect run_command("job.json") == CommandResult {
      exit_code: 2,
      stderr: "chatter-map: job.json: \"cutter.teeth\": must be 1 to 1000\n",
    }
  })
}

test "the CSV has a line for each speed" with scenarios {
  with_job(quick_job(), () => {
    expect run_command("job.json --margin 50 --tolerance 0 --csv map.csv").exit_code == 0
    saved = read_file("map.csv") else panic("it was saved")
    lines = saved.lines()
    expect lines.size == 1002
    expect lines[0]
      == "rpm,chatter_limit_mm,tolerant_limit_mm,motor_limit_mm,recommended_mm,limited_by"
    expect lines[1001] == "24000,4.803,4.803,5.177,2.401,chatter"
  })
}

// The example's cutter reaches 1180 m/min at 23,475.4 rpm.
test "every output keeps to the cutting speed" with scenarios {
  var entered = quick_job()
  entered.material.max_speed_m_per_min = 1180
  entered.cutter.flute_length_mm = 1  // This makes the fastest speed the best.
  with_job(entered, () => {
    printed = run_command("job.json --tolerance 0 --csv map.csv --svg map.svg").stdout

    line = "Cutting speed stays within 1180 m/min, or 23475 rpm"
    expect printed.contains("\n{line}\nDepths stay") and printed.contains("\n1  23475  1.000")
    expect read_file("map.svg")?.contains(">{line}</text>") == true

    saved = read_file("map.csv") else panic("it was saved")
    expect saved.contains(",1.000,flutes\n23476,") and saved.count(",0.000,wear\n") == 525
  })
}

// The job's own cut is interrupted, whatever its plan is.
test "a stock adds its first plan to the picture, and changes nothing of the job's own cut"
    with scenarios {
  set_time_limit(120s)
  (width_mm, to_hz, expected) = each(
    (
      job.Length(30),
      9000.0,
      """
        down milling, 2 across at 15.000 mm wide, 2 levels at 0.750 mm deep
        24000 rpm, 10800 mm/min, 2.7 s
        """,
    ),
    (
      job.Length(7),
      9000.0,
      """
        down milling, 1 across at 7.000 mm wide, 1 level at 1.500 mm deep
        24000 rpm, 10800 mm/min, 0.7 s, interrupted
        {plan_warning}
        """,
    ),
    (job.Length(7), 2.0, "No plan can be recommended."),
  )

  (zigzag, ending) = each((false, "deep"), (true, "deep, in a zigzag"))
  var no_stock = job.Job { ..quick_job(), sweep: job.Sweep { from_hz: 1.0, to_hz } }
  no_stock.spindle.min_rpm = 23_990
  stock = job.Stock { length_mm: 120.5, width_mm, depth_mm: 1.5, widths_mm: [2, 16], zigzag }
  with_job(job.Job { ..no_stock, stock }, () => {
    write_file("plain.json", json.encode(no_stock))
    plain = run_command("plain.json --tolerance 0 --csv plain.csv --svg plain.svg").stdout
    CommandResult { exit_code, stdout, .. } =
      run_command("job.json --tolerance 0 --csv map.csv --svg map.svg")
    title = "Plans for stock 120.5 mm long, {width_mm.units / 1000} mm wide and 1.5 mm {ending}"

    expect exit_code == 0 and stdout.starts_with("{plain}\n{title}\n")
    expect read_file("map.csv") == read_file("plain.csv")
    expect words_in_picture("map.svg") == "{words_in_picture("plain.svg")}\n{title}\n{expected}"
  })
}

test "the heading and every output follow the options" with scenarios {
  set_time_limit(120s)
  var entered = job.Job { ..samples.aluminium(), sweep: job.Sweep { from_hz: 0.0, to_hz: 950.0 } }
  entered.spindle.max_rpm = 5000
  with_job(entered, () => {
    printed = run_command("job.json --margin 12.5 --tolerance 3.25 --top 2 --csv a --svg b").stdout

    rows = advice.rows(entered, advice.solve(entered, 3.25), 12.5)
    picked = picks.best(rows, 3)
    expect picked.size == 3 and rows.any(row => row.advice is none)

    heading = report.describe_job(entered)
      + ["Depths stay 12.5% below the lobes, with each frequency off by up to 3.25%", cut_warning]
    expect read_file("a") == sheet.text(rows)
    expect read_file("b") == picture.svg(heading, rows, picked[..2], [])
    expect printed == """
      {heading.join("\n")}

      {chart.draw(rows, picked[..2]).join("\n")}

      {report.list_picks(entered, picked[..2]).join("\n")}

      {report.list_unknown(rows).join("\n")}

      """
  })
}

test "an option out of range is refused" with scenarios {
  with_job(quick_job(), () => {
    option = each("--margin", "--tolerance")
    expect run_command("job.json {option} {each("100", "-1", "ten")}").exit_code == 2
    expect run_command("job.json --top 0").exit_code == 2
  })
}
