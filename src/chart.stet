// Draws the map in a terminal, 80 characters wide.
import ./advice { Row }
import ./plot { Column }

const label_width = 7
const width = 70
const most_lines = 20

pub fn draw(rows: [Row], picks: [Row]) -> List<Text> {
  require rows.size > 0

  axis = plot.depth_axis(rows)
  lines_per_tick = most_lines / axis.ticks
  height = lines_per_tick * axis.ticks
  columns = plot.columns(rows, width)

  // Line 0 is the lowest. Each shows which speeds can take the depth at its top.
  var grid = List.filled_by(height, line => {
    depth = (axis.top() * (line + 1)).ceil_div(height)
    columns.map(column => shade(column, depth))
  })

  for i, pick in reverse picks {
    known = pick.advice else panic("a pick has advice")
    line = max(known.depth.units * height / axis.top() - 1, 0)
    grid[line][plot.column_of(pick.rpm, rows, width)] = if i < 9 { "{i + 1}" } else { "*" }
  }

  var lines: List<Text> = ["mm".pad_start(label_width)]
  for line, cells in reverse grid {
    edge = if (line + 1) % lines_per_tick == 0 {
      axis.label((line + 1) / lines_per_tick).pad_start(label_width) + " ┤"
    } else {
      " ".repeat(label_width) + " │"
    }

    lines.push(edge + cells.join("").trim_end())
  }

  lines + speed_axis(rows) + [" ".repeat(label_width + 2) + legend]
}

const legend = "█ recommended   ░ below the chatter boundary   ? unknown   1 2 … picks"

fn shade(column: Column, depth: Int) -> Text {
  known = column.depths else return "?"
  if depth <= known.recommended.units { return "█" }
  if depth <= known.chatter_limit.units { "░" } else { " " }
}

fn speed_axis(rows: [Row]) -> List<Text> {
  var rule = List<Text>.filled(width, "─"), labels: Text = "rpm".pad_start(label_width - 2)
  for rpm in plot.speed_ticks(rows, 7) {
    column = plot.column_of(rpm, rows, width)
    rule[column] = "┬"
    label = "{rpm}"
    start = min(label_width + 2 + column - label.size / 2, 80 - label.size)
    if start > labels.size { labels = labels.pad_end(start) + label }
  }

  ["0".pad_start(label_width) + " └" + rule.join(""), labels]
}
