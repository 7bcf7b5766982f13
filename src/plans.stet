// Plans the quickest ways to clear a stock in whole passes.
import ./advice { Row }
import ./forces
import ./job { Cut, Job, Length, Milling, Stock }
import ./picks
import ./timing { FeedRate, PassCount, Time }
import ./units { Millimetres, Percent, Speed, Thousandths }

// The stock is cut in `levels` layers, each of `across` passes side by side.
pub data Plan {
  milling: Milling,  // In a zigzag, this is the first pass's.
  across: PassCount,
  width: Length,
  levels: PassCount,
  depth: Length,
  rpm: Speed,
  feed: FeedRate,
  time: Time,
  is_interrupted: Bool,
}

spec fn are_fewest(passes: Int, most: Thousandths, total: Length) -> Bool {
  (passes - 1) * most.units < total.units <= passes * most.units
}

spec fn covers_stock(plan: Plan, stock: Stock) -> Bool {
  plan.across * plan.width.units >= stock.width_mm.units
    and plan.levels * plan.depth.units >= stock.depth_mm.units
}

// A stock's width or depth, shared evenly among passes.
data Split { passes: PassCount, share: Length }

// Returns the fewest passes of at most `most` that cover `total`, and an even share for each.
fn divide(total: Length, most: Thousandths) -> Split {
  require most > 0

  claim are_fewest(result.passes, most, total)
  claim result.passes * (result.share.units - 1) < total.units <= result.passes * result.share.units

  // Rounding the share up never makes a pass too large, or leaves the last with nothing to cut.
  claim result.share <= most and are_fewest(result.passes, result.share, total)

  passes = total.units.ceil_div(most.units)
  Split { passes, share: Thousandths.units(total.units.ceil_div(passes)) }
}

// The plan makes the job's cut at this row's speed, and no deeper than the row recommends.
spec fn follows(plan: Plan, job: Job, row: Row) -> Bool {
  plan.width == job.cut.width_mm
    and plan.milling == job.cut.milling
    and plan.rpm == row.rpm
    and row.advice is some(known)
    and plan.depth <= known.depth
}

// Plans the job's cut at one of its map's speeds. Returns none if that speed can't be used.
fn plan_at(job: Job, stock: Stock, row: Row) -> Plan? {
  claim (result is not none)
    == (row.advice is some(known) and known.depth > 0 and timing.whole_feed(job, row.rpm) > 0)

  claim if result is some(plan) and row.advice is some(known) {
    are_fewest(plan.across, job.cut.width_mm, stock.width_mm)
      and are_fewest(plan.levels, known.depth, stock.depth_mm)
      and plan.feed == timing.whole_feed(job, row.rpm)
      and plan.time == timing.time(stock, plan.across, plan.levels, plan.feed)
      and plan.is_interrupted == forces.is_interrupted(job)
  }

  claim if result is some(plan) { covers_stock(plan, stock) and follows(plan, job, row) }

  known = try row.advice
  if known.depth == 0 { return none }

  feed = timing.whole_feed(job, row.rpm)
  if feed == 0 { return none }

  across = divide(stock.width_mm, job.cut.width_mm).passes
  Split { passes: levels, share: depth } = divide(stock.depth_mm, known.depth)
  Plan {
    milling: job.cut.milling,
    across,
    width: job.cut.width_mm,
    levels,
    depth,
    rpm: row.rpm,
    feed,
    time: timing.time(stock, across, levels, feed),
    is_interrupted: forces.is_interrupted(job),
  }
}

// The rows run from the slowest speed up, so of equal times the slower speed is kept.
fn quickest(job: Job, stock: Stock, rows: [Row]) -> Plan? {
  claim if result is some(plan) {
    any row in rows { plan_at(job, stock, row) == plan }
  }

  claim every row in rows {
    if plan_at(job, stock, row) is some(other) { result is some(plan) and plan.time <= other.time }
  }

  var found: Plan? = none
  for row in rows {
    plan = plan_at(job, stock, row) else continue
    if found is some(earlier) and earlier.time <= plan.time { continue }
    found = plan
  }

  found
}

// Whether any pass is cut on the way back, which takes a second pass across.
fn cuts_both_ways(stock: Stock, width: Length) -> Bool { stock.zigzag and width < stock.width_mm }

// On the way back the stock is on the cutter's other side, so up and down milling change places.
fn way_back(job: Job) -> Job {
  claim result.cut.milling != job.cut.milling
  claim identical(with_cut(result, result.cut.width_mm, job.cut.milling), job)

  with_cut(job, job.cut.width_mm, if job.cut.milling is :up { :down } else { :up })
}

// A pass of the job's cut keeps every rule for a recommended setting, by that cut's own lobes.
spec fn is_safe_pass(
  job: Job,
  margin: Percent,
  tolerance: Percent,
  rpm: Speed,
  depth: Millimetres,
) -> Bool {
  advice.is_safe(job, advice.solve(job, tolerance), margin, rpm, depth)
}

// Of two rows for one speed, returns one that's unknown, or else the shallower.
fn stricter(a: Row, b: Row) -> Row {
  first = a.advice else return a
  second = b.advice else return b
  if first.depth <= second.depth { a } else { b }
}

// Returns a map whose depths hold for every pass over the stock.
fn rows_for_passes(job: Job, stock: Stock, margin: Percent, tolerance: Percent) -> List<Row> {
  claim every row in result {
    if row.advice is some(known) { is_safe_pass(job, margin, tolerance, row.rpm, known.depth) }
  }

  claim every row in result {
    if cuts_both_ways(stock, job.cut.width_mm) and row.advice is some(known) {
      is_safe_pass(way_back(job), margin, tolerance, row.rpm, known.depth)
    }
  }

  // Nothing is held back: each speed keeps its row from the map of a milling that's really cut.
  claim if stock.zigzag and job.cut.width_mm < stock.width_mm {
    there = advice.rows(job, advice.solve(job, tolerance), margin)
    back = advice.rows(way_back(job), advice.solve(way_back(job), tolerance), margin)
    result.size == there.size and every i, row in result { row == there[i] or row == back[i] }
  } else {
    result == advice.rows(job, advice.solve(job, tolerance), margin)
  }

  solution = advice.solve(job, tolerance)
  rows = advice.rows(job, solution, margin)
  if not cuts_both_ways(stock, job.cut.width_mm) { return rows }

  back = way_back(job)
  back_solution = advice.solve(back, tolerance)
  back_rows = advice.rows(back, back_solution, margin)
  prove every i, row in rows {
    if stricter(row, back_rows[i]).advice is some(known) {
      advice.is_safe(job, solution, margin, row.rpm, known.depth)
        and advice.is_safe(back, back_solution, margin, row.rpm, known.depth)
    }
  } by {
    spec depth = row.advice?.depth else 0
    spec back_depth = back_rows[i].advice?.depth else 0
    advice.shallower_is_safe(job, solution, margin, row.rpm, depth, back_depth)
    advice.shallower_is_safe(back, back_solution, margin, row.rpm, back_depth, depth)
  }

  List.filled_by(rows.size, i => stricter(rows[i], back_rows[i]))
}

fn plan_cut(job: Job, stock: Stock, margin: Percent, tolerance: Percent) -> Plan? {
  claim if result is some(plan) {
    (plan.width, plan.milling) == (job.cut.width_mm, job.cut.milling)
      and covers_stock(plan, stock)
      and plan.feed == timing.whole_feed(job, plan.rpm)
      and plan.time == timing.time(stock, plan.across, plan.levels, plan.feed)
      and is_safe_pass(job, margin, tolerance, plan.rpm, plan.depth)
  }

  claim if result is some(plan) and stock.zigzag and plan.across > 1 {
    is_safe_pass(way_back(job), margin, tolerance, plan.rpm, plan.depth)
  }

  claim every row in rows_for_passes(job, stock, margin, tolerance) {
    if plan_at(job, stock, row) is some(other) { result is some(plan) and plan.time <= other.time }
  }

  rows = rows_for_passes(job, stock, margin, tolerance)
  plan = try quickest(job, stock, rows)
  proof is_as_safe_as_its_row(plan, job, rows, margin)
  plan
}

// A plan is no deeper than the row that it follows. So it's safe for any pass that the row is safe
// for, there or back.
proof fn is_as_safe_as_its_row(plan: Plan, job: Job, rows: [Row], margin: Percent) {
  claim every row in rows {
    every pass: Job, solution: advice.Solution {
      if follows(plan, job, row)
          and row.advice is some(known)
          and advice.is_safe(pass, solution, margin, row.rpm, known.depth) {
        advice.is_safe(pass, solution, margin, plan.rpm, plan.depth)
      }
    }
  } by {
    advice.shallower_is_safe(pass, solution, margin, row.rpm, row.advice?.depth else 0, plan.depth)
  }
}

// All that a plan changes of the job's own cut.
data TriedCut { width: Length, milling: Milling }

// Returns the cut of each plan, without repeats.
fn cuts_to_try(job: Job, stock: Stock) -> List<TriedCut> {
  claim every width in stock.widths_mm else [job.cut.width_mm] {
    every milling in stock.millings else [job.cut.milling] {
      result.has(TriedCut { width: divide(stock.width_mm, width).share, milling })
    }
  }

  var cuts = List<TriedCut>()
  for width in stock.widths_mm else [job.cut.width_mm] {
    for milling in stock.millings else [job.cut.milling] {
      cuts.push_unique(TriedCut { width: divide(stock.width_mm, width).share, milling })
    }
  }

  cuts
}

fn with_cut(job: Job, width_mm: Length, milling: Milling) -> Job {
  claim result.cut.width_mm == width_mm and result.cut.milling == milling
  claim identical(result.cut.feed_per_tooth_mm, job.cut.feed_per_tooth_mm)

  Job { ..job, cut: Cut { ..job.cut, width_mm, milling } }
}

// Returns up to `count` plans: the quickest first, then the wider, and then down before up.
pub fn best(job: Job, margin: Percent, tolerance: Percent, count: picks.Count) -> List<Plan> {
  claim result.size <= count
  claim every i in 1..result.size { result[i - 1].time <= result[i].time }

  // Each plan clears the stock, and keeps the rules at its own width and milling.
  claim every plan in result { job.stock is some(stock) and covers_stock(plan, stock) }
  claim every plan in result {
    own = with_cut(job, plan.width, plan.milling)
    is_safe_pass(own, margin, tolerance, plan.rpm, plan.depth)
  }

  // A zigzag's second pass across keeps them too, in the other milling.
  claim every plan in result {
    if job.stock is some(stock) and stock.zigzag and plan.across > 1 {
      back = way_back(with_cut(job, plan.width, plan.milling))
      is_safe_pass(back, margin, tolerance, plan.rpm, plan.depth)
    }
  }

  // Its feed and its time are those of its own speed and passes.
  claim every plan in result {
    plan.feed == timing.whole_feed(with_cut(job, plan.width, plan.milling), plan.rpm)
      and job.stock is some(stock)
      and plan.time == timing.time(stock, plan.across, plan.levels, plan.feed)
  }

  // No speed, with any width and milling tried, gives a quicker plan than the first.
  claim if job.stock is some(stock) {
    every cut in cuts_to_try(job, stock) {
      tried = with_cut(job, cut.width, cut.milling)
      every row in rows_for_passes(tried, stock, margin, tolerance) {
        if plan_at(tried, stock, row) is some(other) {
          result.size > 0 and result[0].time <= other.time
        }
      }
    }
  }

  stock = job.stock else return []
  var found = cuts_to_try(job, stock).filter_map(cut => {
    plan_cut(with_cut(job, cut.width, cut.milling), stock, margin, tolerance)
  })

  found.sort_by(plan => (plan.time, -plan.width.units, plan.milling is :up))
  found.truncate(count)
  found
}
