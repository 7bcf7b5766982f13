// Shrinks the map to the width of a drawing, and chooses its axes.
import ./advice { Row }
import ./units { Millimetres, Thousandths }

pub data Depths { chatter_limit: Millimetres, recommended: Millimetres }

// A column stands for several speeds and has the worst of them, so a drawing never promises too
// much. `depths` is none if any of them is unknown.
pub data Column { motor_limit: Thousandths, depths: Depths? }

// The depth axis runs from zero to `ticks` times `step`, in micrometres.
pub data DepthAxis { step: Int, ticks: Int } where 1 <= step <= 10_000_000_000, 1 <= ticks <= 5

pub fn DepthAxis.top(self) -> Int { @step * @ticks }

pub fn DepthAxis.label(self, tick: Int) -> Text {
  units.short_text(Thousandths.units(@step * tick))
}

spec fn promises_no_more(column: Column, row: Row) -> Bool {
  column.motor_limit <= row.motor_limit
    and if column.depths is some(shown) {
      row.advice is some(known)
        and shown.recommended <= known.depth
        and shown.chatter_limit <= known.chatter_limit
    }
}

pub fn columns(rows: [Row], width: Int) -> List<Column> {
  require rows.size > 0, width > 0

  // Rows and columns each divide the axis evenly, and a column answers for each row that ends in
  // it.
  claim result.size == width
  claim every i, column in result {
    every j, row in rows {
      if i * rows.size < (j + 1) * width <= (i + 1) * rows.size { promises_no_more(column, row) }
    }
  }

  // With fewer speeds than columns, most columns have none that ends in them. Each still answers
  // for the speed that it starts in.
  claim every i, column in result {
    every j, row in rows {
      if j * width <= i * rows.size < (j + 1) * width { promises_no_more(column, row) }
    }
  }

  List.filled_by(width, i => {
    first = i * rows.size / width
    worst_of(rows[first..max(first + 1, (i + 1) * rows.size / width)])
  })
}

// Returns the last column that stands for this speed.
pub fn column_of(rpm: Int, rows: [Row], width: Int) -> Int {
  ((rpm - rows[0].rpm + 1) * width - 1) / rows.size
}

fn worst_of(rows: [Row]) -> Column {
  claim every row in rows { promises_no_more(result, row) }
  claim (result.depths is none) == any row in rows { row.advice is none }

  motor_limit = rows.map(row => row.motor_limit).min() else panic("a column has a speed")
  var worst = Depths { chatter_limit: 1_000_000, recommended: 1_000_000 }
  for row in rows {
    known = row.advice else return Column { motor_limit, depths: none }
    worst.chatter_limit = min(worst.chatter_limit, known.chatter_limit)
    worst.recommended = min(worst.recommended, known.depth)
  }

  Column { motor_limit, depths: worst }
}

// Lobes can peak far above any usable depth, so the axis may cut their tips off. It always shows
// every recommendation and the floor of the boundary.
pub fn depth_axis(rows: [Row]) -> DepthAxis {
  limits = rows.filter_map(row => row.advice?.chatter_limit.units)
  deepest = rows.filter_map(row => row.advice?.depth.units).max() else 0
  floor = limits.min() else return DepthAxis { step: 200, ticks: 5 }  // Nothing is known.
  top = max(min(limits.max() else floor, max(2 * deepest, 4 * floor)), 1)
  step = round_step(top, 5)
  DepthAxis { step, ticks: top.ceil_div(step) }
}

// Returns round speeds to label, no more than `most + 1` of them.
pub fn speed_ticks(rows: [Row], most: Int) -> List<Int> {
  step = round_step(rows.size - 1, most)
  rows.map(row => row.rpm).filter(rpm => rpm % step == 0)
}

// The smallest of 1, 2, 5, 10, 20 and so on that crosses the span in this many steps.
fn round_step(span: Int, steps: Int) -> Int {
  var decade = 1
  loop {
    for factor in [1, 2, 5] {
      if factor * decade * steps >= span { return factor * decade }
    }

    decade *= 10
  }
}
