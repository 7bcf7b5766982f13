// The text that the command prints.
import printf
import unicode
import ./advice { Row }
import ./forces
import ./job { CuttingSpeed, Direction, Job, Length, Stock }
import ./performance
import ./plans { Plan }
import ./timing
import ./units { Percent, short_text }
import ./wear

const most_ranges_listed = 4
const cut_warning = "The cut is interrupted, so lobes may be missing: confirm with a test cut"
const motor_warning = "No edge force is given, so these depths may overload the motor"
const rigid_warning = "If it isn't rigid, these depths may chatter"
const tolerance_warning = "With no tolerance, a recommended speed may be 1 rpm from chatter"
const plan_warning = "An interrupted plan's lobes may be missing: confirm with a test cut"

const reach_warning =
  "The stock is deeper than the flutes: check that the shank and holder clear it"

const no_plan = "No plan can be recommended."

// The lines above the map, in both the report and the picture.
pub fn heading(job: Job, margin: Percent, tolerance: Percent) -> List<Text> {
  // Each warning is there just when its risk is. The name is left out, since it can say anything.
  spec after_name = if job.name is none { 0 } else { 1 }
  claim result[after_name..].has(motor_warning) == (job.material.edge_n_per_mm is none)
  claim result[after_name..].has(rigid_warning) == any direction in Direction.all {
    every mode in job.modes { mode.direction != direction }
  }

  claim result[after_name..].has(cut_warning) == forces.is_interrupted(job)
  claim result[after_name..].has(tolerance_warning) == (tolerance == 0)

  // Only those last two come after the allowances, and in that order.
  claim {
    allowances = describe_allowances(margin, tolerance)
    match (forces.is_interrupted(job), tolerance == 0) {
      (false, false) => result.last_items(1) == [allowances]
      (true, false) => result.last_items(2) == [allowances, cut_warning]
      (false, true) => result.last_items(2) == [allowances, tolerance_warning]
      (true, true) => result.last_items(3) == [allowances, cut_warning, tolerance_warning]
    }
  }

  var lines = describe_job(job)
  prove lines[after_name..] is [cut] and cut.ends_with("tooth")  // So it's none of the warnings.

  for direction in Direction.all {
    invariant every line in lines[after_name..] {
      line != motor_warning and line != cut_warning and line != tolerance_warning
    }

    if not job.modes.any(mode => mode.direction == direction) {
      lines.push("No mode is given along {direction.name}, so the tool is taken as rigid that way")
      lines.push(rigid_warning)
    }
  }

  if job.material.edge_n_per_mm is none { lines.push(motor_warning) }
  if job.material.max_speed_m_per_min is some(limit) {
    lines.push(describe_cutting_speed(limit, job.cutter.diameter_mm))
  }

  lines.push(describe_allowances(margin, tolerance))
  if forces.is_interrupted(job) { lines.push(cut_warning) }
  if tolerance == 0 { lines.push(tolerance_warning) }
  lines
}

pub fn describe_job(job: Job) -> List<Text> {
  var lines = List<Text>()
  if job.name is some(name) { lines.push(printf.replace_control_chars(name)) }

  diameter = short_text(job.cutter.diameter_mm)
  width = short_text(job.cut.width_mm)
  lines.push(
    "{diameter} mm cutter, {job.cutter.teeth.with_noun("tooth", "teeth")}, "
      + "{job.cut.milling.name} milling {width} mm wide, {job.cut.feed_per_tooth_mm} mm per tooth"
  )

  lines
}

fn describe_cutting_speed(limit: CuttingSpeed, diameter: Length) -> Text {
  "Cutting speed stays within {short_text(limit)} m/min, or {wear.fastest_rpm(limit, diameter)} rpm"
}

pub fn describe_allowances(margin: Percent, tolerance: Percent) -> Text {
  "Depths stay {short_text(margin)}% below the lobes, "
    + "with each frequency off by up to {short_text(tolerance)}%"
}

pub fn list_picks(job: Job, picks: [Row]) -> List<Text> {
  if picks.is_empty() { return ["No speed has a depth that can be recommended."] }

  var table: List<List<Text>> = [
    ["", "speed", "depth", "feed", "removal", "torque", "power", "limited by"],
    ["", "rpm", "mm", "mm/min", "cm³/min", "Nm", "kW"],
  ]

  for i, pick in picks {
    known = pick.advice else panic("a pick has advice")
    figures = performance.at(job, pick.rpm, known.depth)
    table.push([
      "{i + 1}",
      "{pick.rpm}",
      "{known.depth}",
      "{timing.whole_feed(job, pick.rpm)}",
      figures.removal_cm3_per_min.to_fixed(1),
      figures.torque_nm.to_fixed(2),
      figures.power_kw.to_fixed(2),
      known.limited_by.name,
    ])
  }

  aligned = unicode.format_table(table, [:right, :right, :right, :right, :right, :right, :right])
  aligned.lines().map(line => copy line)
}

// Returns no lines if every speed is known.
pub fn list_unknown(rows: [Row]) -> List<Text> {
  var ranges = List<Text>(), count = 0
  for run in rows.chunks_by(row => row.advice is none) {
    (first, last) = (run[0], run[run.size - 1])
    if first.advice is not none { continue }

    count += run.size
    ranges.push(if run.size == 1 { "{first.rpm}" } else { "{first.rpm}-{last.rpm}" })
  }

  if ranges.is_empty() { return [] }

  more = ranges.size - most_ranges_listed
  rest = if more > 0 { ", and {more.with_noun("more range", "more ranges")}" } else { "" }
  [
    "Unknown: the sweep didn't cover {count.with_commas()} of {rows.size.with_noun("speed", "speeds")}",
    "  {ranges.first_items(most_ranges_listed).join(", ")} rpm{rest}",
  ]
}

fn plans_title(stock: Stock) -> Text {
  length = short_text(stock.length_mm)
  width = short_text(stock.width_mm)
  depth = short_text(stock.depth_mm)
  path = if stock.zigzag { ", in a zigzag" } else { "" }
  "Plans for stock {length} mm long, {width} mm wide and {depth} mm deep{path}"
}

spec fn goes_below_flutes(job: Job) -> Bool {
  job.stock is some(stock) and stock.depth_mm > job.cutter.flute_length_mm
}

// The lines that follow these plans, in both the report and the picture.
fn warnings_after(job: Job, stock: Stock, shown: [Plan]) -> List<Text> {
  var lines = List<Text>()
  if shown.any(plan => plan.is_interrupted) { lines.push(plan_warning) }
  if stock.depth_mm > job.cutter.flute_length_mm { lines.push(reach_warning) }
  lines
}

// Returns no lines if the job has no stock.
pub fn list_plans(job: Job, planned: [Plan]) -> List<Text> {
  claim every plan in planned {
    if job.stock is not none and plan.is_interrupted { result.has(plan_warning) }
  }

  claim if planned.size > 0 and goes_below_flutes(job) { result.last() == reach_warning }

  stock = job.stock else return []
  if planned.is_empty() { return [plans_title(stock), no_plan] }

  var table: List<List<Text>> = [
    ["", "milling", "across", "width", "levels", "depth", "speed", "feed", "time"],
    ["", "", "", "mm", "", "mm", "rpm", "mm/min", "s"],
  ]

  for i, plan in planned {
    var cells: List<Text> = [
      "{i + 1}",
      plan.milling.name,
      "{plan.across}",
      "{plan.width}",
      "{plan.levels}",
      "{plan.depth}",
      "{plan.rpm}",
      "{plan.feed}",
      plan.time.in_seconds(),
    ]

    if plan.is_interrupted { cells.push("interrupted") }
    table.push(cells)
  }

  aligned = unicode.format_table(table, [:right; 9])
  listed = aligned.lines().map(line => copy line)
  [plans_title(stock)] + listed + warnings_after(job, stock, planned)
}

// The lines under the picture's picks. A plan takes two, so that the largest figures fit.
pub fn describe_first_plan(job: Job, planned: [Plan]) -> List<Text> {
  claim result.has(plan_warning)
    == (job.stock is not none and planned.first() is some(first) and first.is_interrupted)
  claim result.has(reach_warning) == (planned.size > 0 and goes_below_flutes(job))

  stock = job.stock else return []
  plan = planned.first() else return [plans_title(stock), no_plan]
  mark = if plan.is_interrupted { ", interrupted" } else { "" }

  // `with_noun` would write 1,200 levels, and a plan's other figures have no commas.
  noun = if plan.levels == 1 { "level" } else { "levels" }
  [
    plans_title(stock),
    "{plan.milling.name} milling, {plan.across} across at {plan.width} mm wide, "
      + "{plan.levels} {noun} at {plan.depth} mm deep",
    "{plan.rpm} rpm, {plan.feed} mm/min, {plan.time.in_seconds()} s{mark}",
  ] + warnings_after(job, stock, [plan])
}
