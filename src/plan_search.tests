// Finds the plans by ranking every speed of every cut, as README.md describes them. It calls
// nothing in plans.stet or timing.stet, so it's a second opinion on both.
import ./advice
import ./forces
import ./job
import ./units { Percent }

// Counts passes one by one, until they cover the total.
fn passes_over(total: job.Length, pass: units.Thousandths) -> Int {
  var passes = 1
  while pass * passes < total { passes += 1 }
  passes
}

// A plan's line in the report, and its time as milliseconds multiplied by the feed.
pub data Candidate {
  cut: job.Cut,
  millings: List<job.Milling>,  // Those of all its passes.
  rpm: Int,
  depth_mm: F64,
  ms_by_feed: Int,
  feed: Int,
  line: Text,
}

// Every way to clear the stock with one cut, in whole numbers.
fn candidates(sample: job.Job, stock: job.Stock, margin: Percent) -> List<Candidate> {
  across = passes_over(stock.width_mm, sample.cut.width_mm)
  var own = copy sample
  own.cut.width_mm = stock.width_mm.div(across, :ceiling)
  mark = if forces.is_interrupted(own) { " interrupted" } else { "" }

  millings = job.Milling.all.filter(way => way == own.cut.milling or (stock.zigzag and across > 1))
  maps = millings.map(milling => {
    pass = job.Job { ..own, cut: job.Cut { ..own.cut, milling } }
    advice.rows(pass, advice.solve(pass, 0), margin)
  })

  maps[0].filter_map(row => {
    var levels = 1
    for rows in maps {
      known = try rows[row.rpm - own.spindle.min_rpm].advice
      if known.depth == 0 { return none }
      levels = max(levels, passes_over(stock.depth_mm, known.depth))
    }

    depth = stock.depth_mm.div(levels, :ceiling)
    feed = 15 * own.cutter.teeth * row.rpm / 100
    (cutting, returning) = (60 * stock.length_mm.units, stock.return_s.units * feed)
    level = if stock.zigzag { across * cutting + returning } else { across * (cutting + returning) }
    ms_by_feed = levels * level
    tenths = ms_by_feed.ceil_div(100 * feed)
    line = "{own.cut.milling.name} {across} {own.cut.width_mm} {levels} {depth} {row.rpm} {feed} "
      + "{tenths / 10}.{tenths % 10}{mark}"
    Candidate {
      cut: own.cut,
      millings,
      rpm: row.rpm,
      depth_mm: units.to_float(depth),
      ms_by_feed,
      feed,
      line,
    }
  })
}

// Ranks every speed of every cut together, and keeps the first of each cut.
pub fn searched_plans(sample: job.Job, margin: Percent) -> List<Candidate> {
  stock = sample.stock else panic("it's given")
  var all = List<Candidate>(), firsts = List<Candidate>()
  for width_mm in stock.widths_mm else panic("they're given") {
    for milling in stock.millings else panic("they're given") {
      all += candidates(
        job.Job { ..sample, cut: job.Cut { ..sample.cut, width_mm, milling } },
        stock,
        margin,
      )
    }
  }

  all.sort_by(way => (-way.cut.width_mm.units, way.cut.milling.name, way.rpm))
  all.sort_with((a, b) => i128(a.ms_by_feed) * b.feed < i128(b.ms_by_feed) * a.feed)
  for way in all {
    if not firsts.any(first => first.cut == way.cut) { firsts.push(way) }
  }

  firsts
}
