// Plans the quickest ways to clear a stock in whole passes.
import ./advice { Row }
import ./forces
import ./job { Cut, Job, Length, Milling, Stock }
import ./picks
import ./timing { FeedRate, Time }
import ./units { Percent, Speed, Thousandths }

type PassCount = Int where 1 <= it <= 10_000_000

// The stock is cut in `levels` layers, each of `across` passes side by side.
pub data Plan {
  milling: Milling,
  across: PassCount,
  width: Length,
  levels: PassCount,
  depth: Length,
  rpm: Speed,
  feed: FeedRate,
  time: Time,
  is_interrupted: Bool,
}

// Returns the fewest passes of at most `most` that cover `total`, and an even share for each.
fn divide(total: Length, most: Thousandths) -> (PassCount, Length) {
  require most > 0

  passes = total.units.ceil_div(most.units)
  (passes, Thousandths.units(total.units.ceil_div(passes)))
}

// Plans the job's cut at one of its map's speeds. Returns none if that speed can't be used.
fn plan_at(job: Job, stock: Stock, row: Row) -> Plan? {
  known = try row.advice
  if known.depth == 0 { return none }

  feed = timing.whole_feed(job, row.rpm)
  if feed == 0 { return none }

  across = divide(stock.width_mm, job.cut.width_mm).0
  (levels, depth) = divide(stock.depth_mm, known.depth)
  Plan {
    milling: job.cut.milling,
    across,
    width: job.cut.width_mm,
    levels,
    depth,
    rpm: row.rpm,
    feed,
    time: timing.time(stock, across * levels, feed),
    is_interrupted: forces.is_interrupted(job),
  }
}

// The rows run from the slowest speed up, so of equal times the slower speed is kept.
fn quickest(job: Job, stock: Stock, rows: [Row]) -> Plan? {
  var found: Plan? = none
  for row in rows {
    plan = plan_at(job, stock, row) else continue
    if found is some(earlier) and earlier.time <= plan.time { continue }
    found = plan
  }

  found
}

// Returns the width and the milling of each plan, without repeats.
fn cuts_to_try(job: Job, stock: Stock) -> List<(Length, Milling)> {
  var cuts = List<(Length, Milling)>()
  for width in stock.widths_mm else [job.cut.width_mm] {
    for milling in stock.millings else [job.cut.milling] {
      cuts.push_unique((divide(stock.width_mm, width).1, milling))
    }
  }

  cuts
}

fn with_cut(job: Job, width_mm: Length, milling: Milling) -> Job {
  Job { ..job, cut: Cut { ..job.cut, width_mm, milling } }
}

// Returns up to `count` plans: the quickest first, then the wider, and then down before up.
pub fn best(job: Job, margin: Percent, tolerance: Percent, count: picks.Count) -> List<Plan> {
  stock = job.stock else return []
  var found = List<Plan>()
  for (width, milling) in cuts_to_try(job, stock) {
    tried = with_cut(job, width, milling)
    rows = advice.rows(tried, advice.solve(tried, tolerance), margin)
    if quickest(tried, stock, rows) is some(plan) { found.push(plan) }
  }

  found.sort_by(plan => (plan.time, -plan.width.units, plan.milling is :up))
  found.truncate(count)
  found
}
