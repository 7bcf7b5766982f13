// Runs the command, and looks for each warning in the report and the picture.
import json
import server/scenarios { CommandResult, read_file, run_command }
import ./job
import ./main { quick_job, with_job, with_job_text, words_in_picture }
import ./samples

// These are spelled out apart from report.stet's, so that a slip there fails a test.
const rigid_warning = "If it isn't rigid, these depths may chatter"
const motor_warning = "No edge force is given, so these depths may overload the motor"
pub const cut_warning = "The cut is interrupted, so lobes may be missing: confirm with a test cut"
const tolerance_warning = "With no tolerance, a recommended speed may be 1 rpm from chatter"
pub const plan_warning = "An interrupted plan's lobes may be missing: confirm with a test cut"

pub const reach_warning =
  "The stock is deeper than the flutes: check that the shank and holder clear it"

const allowances = "Depths stay 20% below the lobes, with each frequency off by up to 2%"

// Whether the report and the picture each have these whole lines, one straight after another.
fn shown_in(options: Str, lines: [Str]) -> (Bool, Bool) {
  CommandResult { exit_code, stdout, .. } = run_command("job.json --svg map.svg {options}")
  expect exit_code == 0

  wanted = "\n{lines.join("\n")}\n"
  (stdout.contains(wanted), "{words_in_picture("map.svg")}\n".contains(wanted))
}

test "the report and the picture warn of just an interrupted cut, even with nothing to recommend"
    with scenarios {
  (width_mm, warnings) = each((job.Length(11.999), 1), (job.Length(12), 0))
  (to_hz, has_picks) = each((9000.0, true), (2.0, false))
  var entered = job.Job { ..quick_job(), sweep: job.Sweep { from_hz: 1.0, to_hz } }
  entered.cut.width_mm = width_mm
  with_job(entered, () => {
    CommandResult { exit_code, stdout, .. } = run_command("job.json --tolerance 0 --svg map.svg")

    expect exit_code == 0 and stdout.contains("limited by") == has_picks
    expect stdout.count(cut_warning) == warnings
    expect stdout.count("off by up to 0%\n{cut_warning}\n{tolerance_warning}\n\n") == warnings
    expect read_file("map.svg")?.count(">{cut_warning}</text>") == warnings
  })
}

test "a job with no edge force is told that it may overload the motor" with scenarios {
  (entry, is_warned) =
    each(("", true), (`, "edge_n_per_mm": null`, true), (`, "edge_n_per_mm": 0`, false))

  with_job_text(json.encode(quick_job()).replace(`,"edge_n_per_mm":27`, entry), () => {
    expect shown_in("", [motor_warning, allowances]) == (is_warned, is_warned)
  })
}

test "a job with no mode in one direction is told that it may chatter" with scenarios {
  (missing, given) = each(("x", job.Direction.y), ("y", job.Direction.x))
  var entered = quick_job()
  for edit mode in entered.modes { mode.direction = given }

  with_job(entered, () => {
    rigid = "No mode is given along {missing}, so the tool is taken as rigid that way"
    expect shown_in("", [rigid, rigid_warning, allowances]) == (true, true)
  })
}

test "a job with no tolerance is told that it may be 1 rpm from chatter" with scenarios {
  (tolerance, is_warned) = each(("0", true), ("0.00", true), ("0.01", false))
  with_job(quick_job(), () => {
    expect shown_in("--tolerance {tolerance}", [cut_warning, tolerance_warning])
      == (is_warned, is_warned)
  })
}

// The example's speeds from 23,990 rpm, in a slot, with a stock of 200 × 60 mm.
fn slot_with_stock(depth_mm: job.Length, widths_mm: job.Widths) -> job.Job {
  var entered = samples.aluminium()
  entered.spindle.min_rpm = 23_990
  entered.cut.width_mm = 16
  entered.stock = job.Stock { length_mm: 200, width_mm: 60, depth_mm, widths_mm, return_s: 3 }
  entered
}

// The slot isn't interrupted. Of the plans, only that for 12 mm isn't, and it's the quicker.
test "a test cut is advised wherever a marked plan is shown" with scenarios {
  with_job(slot_with_stock(16, [8]), () => { expect shown_in("", [plan_warning]) == (true, true) })

  with_job(slot_with_stock(16, [4, 12]), () => {
    expect shown_in("--top 2", [plan_warning]) == (true, false)
    expect shown_in("--top 1", [plan_warning]) == (false, false)
  })
}

test "a plan for a stock that's deeper than the flutes is told to check the holder" with scenarios {
  (depth_mm, is_warned) =
    each((job.Length(200), true), (job.Length(20.001), true), (job.Length(20), false))
  with_job(slot_with_stock(depth_mm, [12]), () => {
    expect shown_in("", [reach_warning]) == (is_warned, is_warned)
  })
}

data Risks {
  only_direction: job.Direction?,
  has_no_edge_force: Bool,
  is_narrow: Bool,
  has_no_tolerance: Bool,
  has_narrow_plan: Bool,
  has_deep_stock: Bool,
}

fn job_with(risks: Risks) -> job.Job {
  var entered = slot_with_stock(if risks.has_deep_stock { 20.001 } else { 20 }, [
    if risks.has_narrow_plan { 8 } else { 12 },
  ])
  if risks.only_direction is some(only) { entered.modes.retain(mode => mode.direction == only) }
  if risks.has_no_edge_force { entered.material.edge_n_per_mm = none }
  if risks.is_narrow { entered.cut.width_mm = 8 }
  entered
}

// A cutting speed of 1 m/min leaves nothing to recommend.
test "any mix of risks brings just its warnings, whole and in order, to the report and the picture" (
  risks: Risks,
  is_too_fast: Bool,
) with scenarios {
  set_time_limit(120s)
  var entered = job_with(risks)
  if is_too_fast { entered.material.max_speed_m_per_min = 1 }

  tolerance = if risks.has_no_tolerance { "0" } else { "0.01" }
  lines: List<(Bool, Text)> = [
    (risks.only_direction is not none, rigid_warning),
    (risks.has_no_edge_force, motor_warning),
    (is_too_fast, "Cutting speed stays within 1 m/min, or 19 rpm"),
    (true, "Depths stay 20% below the lobes, with each frequency off by up to {tolerance}%"),
    (risks.is_narrow, cut_warning),
    (risks.has_no_tolerance, tolerance_warning),
    (risks.has_narrow_plan and not is_too_fast, plan_warning),
    (risks.has_deep_stock and not is_too_fast, reach_warning),
  ]

  with_job(entered, () => {
    printed = run_command("job.json --tolerance {tolerance} --svg map.svg").stdout
    for output in [printed, words_in_picture("map.svg")] {
      expect output.lines().filter(line => lines.any(known => known.1 == line))
        == lines.filter(((is_due, _)) => is_due).map(((_, line)) => line[..])
    }
  })
}
