// Draws the map as an SVG picture, to hand to a customer.
import markup { Html }
import unicode/wrapping
import ./advice { Row }
import ./plot { Column, DepthAxis }
import ./units { Thousandths }

// The plot's size in pixels. Its top left corner is the origin, and the text lies around it.
const width = 900
const height = 400
const left_margin = 75
const right_margin = 35
const top_margin = 30     // Above the heading's first baseline.
const bottom_margin = 10  // Below the footer's last.

const font_size = 13
const line_spacing = 20
const chars_per_line = 90

// A label is centred on a point if its baseline is this far below.
const centring_drop = 4

// The baselines under the plot, from the top down. Each is set from the one above, and so is the
// footer's, which depends on how many lines the picks take.
const speed_labels_y = height + line_spacing
const axis_title_y = speed_labels_y + 22
const legend_y = axis_title_y + 28
const picks_y = legend_y + 26
const extra_above_footer = 9

// The legend and the list of picks share a grid under the plot.
const keys_per_line = 5
const key_width = width / keys_per_line

// Each colour in the legend is a square, which ends just under its label's baseline.
const swatch_size = 14
const swatch_top = legend_y + 2 - swatch_size
const label_indent = swatch_size + 6

const ink = "#1f2933"
const green = "#8fd0a5"
const blue = "#1d5fa8"
const pale_blue = "#e4eefa"
const orange = "#d9650b"
const grey = "#d4d7dc"

pub fn svg(heading: [Text], rows: [Row], picks: [Row], footer: [Text]) -> Text {
  require rows.size > 0

  axis = plot.depth_axis(rows)
  columns = plot.columns(rows, width)
  (heading_lines, footer_lines) = (lines_of(heading), lines_of(footer))

  heading_height = line_spacing * heading_lines.size
  top = top_margin + heading_height
  footer_y = picks_y + line_spacing * picks.size.ceil_div(keys_per_line) + extra_above_footer
  page_height = top + footer_y + line_spacing * (footer_lines.size - 1) + bottom_margin
  page_width = left_margin + width + right_margin
  page: Html = """
    <svg xmlns="http://www.w3.org/2000/svg" width="{page_width}" height="{page_height}"
      font-family="sans-serif" font-size="{font_size}">
    <rect width="100%" height="100%" fill="white"/>
    <g transform="translate({left_margin} {top})" fill="{ink}">
    {stack(heading_lines, -heading_height)}
    {regions(columns, axis)}
    {grid(rows, axis)}
    {curve(0, columns.map(column => column.motor_limit), axis, orange)}
    {markers(rows, picks, axis)}
    <text x="{width / 2}" y="{axis_title_y}" text-anchor="middle">spindle speed, rpm</text>
    {legend() + stack(footer_lines, footer_y)}
    </g>
    </svg>
    """
  page.xml()
}

fn y_of(micrometres: Int, axis: DepthAxis) -> Int {
  height - min(micrometres, axis.top()) * height / axis.top()
}

data Line { text: Text, is_bold: Bool }

// Returns the lines that a heading or a footer takes. All of its first entry is bold.
fn lines_of(entries: [Text]) -> List<Line> {
  var lines = List<Line>()
  for i, entry in entries {
    for text in wrap(entry) { lines.push(Line { text, is_bold: i == 0 }) }
  }

  lines
}

// Draws the lines one under another, with the first on this baseline.
fn stack(lines: [Line], first_y: Int) -> List<Html> {
  List.filled_by(lines.size, i => {
    Line { text, is_bold } = lines[i]
    y = first_y + line_spacing * i
    weight = if is_bold { 700 } else { 400 }
    """
      <text y="{y}" font-weight="{weight}" font-size="{smaller_font_size(text)}">{text}</text>
      """
  })
}

// A word that's too long is cut into pieces, of which all but the last fill a line.
fn wrap(text: Str) -> List<Text> {
  var pieces = List<Text>()
  for word in text.words() {
    for piece in word.char_list().chunks(chars_per_line) { pieces.push(Text.from_chars(piece)) }
  }

  wrapping.at_spaces(pieces.join(" "), F64(chars_per_line), piece => F64(piece.char_count()))
}

// A full line of wide characters would still run off the page. Returns none if the line fits.
fn smaller_font_size(line: Str) -> Int? {
  room = 100 * (width + right_margin)
  needed = line.char_list().sum(char_width)
  if needed * font_size > room { room / needed } else { none }
}

// In hundredths of the font's size. The viewer chooses the font, so these allow for a wide, bold
// one.
table char_width(c: Char) -> Int {
  ' '                                    => 35
  'm' or 'w' or 'M' or 'W' or '%' or '@' => 111
  'a'..='z' or '0'..='9'                 => 72
  '!'..='~'                              => 88
  else                                   => 111
}

// Returns a path along the tops of columns that begin at `left`.
fn skyline(left: Int, depths: [Thousandths], axis: DepthAxis) -> Text {
  steps = List.filled_by(depths.size, i => "V{y_of(depths[i].units, axis)}H{left + i + 1}")
  steps.join("")
}

fn area(left: Int, depths: [Thousandths], axis: DepthAxis, colour: Str) -> Html {
  """
    <path d="M{left} {height}{skyline(left, depths, axis)}V{height}Z" fill="{colour}"/>
    """
}

// A curve is left off where it's above the plot.
fn curve(left: Int, depths: [Thousandths], axis: DepthAxis, colour: Str) -> Html {
  var path: Text = "", is_drawing = false
  for i, depth in depths {
    is_inside = depth.units <= axis.top()
    point = "{left + i}.5 {y_of(depth.units, axis)}"
    if is_drawing { path += "L{point}" } else if is_inside { path += "M{point}" }
    is_drawing = is_inside
  }

  """
    <path d="{path}" fill="none" stroke="{colour}" stroke-width="2" stroke-linejoin="round"/>
    """
}

fn regions(columns: [Column], axis: DepthAxis) -> List<Html> {
  var shapes = List<Html>(), left = 0
  for run in columns.chunks_by(column => column.depths is none) {
    known = run.filter_map(column => column.depths)
    if known.is_empty() {
      shapes.push("""
        <rect x="{left}" width="{run.size}" height="{height}" fill="{grey}"/>
        """)
    } else {
      limits = known.map(depths => depths.chatter_limit)
      shapes.push(area(left, limits, axis, pale_blue))
      shapes.push(area(left, known.map(depths => depths.recommended), axis, green))
      shapes.push(curve(left, limits, axis, blue))
    }

    left += run.size
  }

  shapes
}

fn grid(rows: [Row], axis: DepthAxis) -> List<Html> {
  var parts = List<Html>()
  for tick in 0..=axis.ticks {
    y = y_of(tick * axis.step, axis)
    parts.push("""
      <path d="M0 {y}H{width}" stroke="{ink}" stroke-opacity="0.15"/>
      <text x="-8" y="{y + centring_drop}" text-anchor="end">{axis.label(tick)} mm</text>
      """)
  }

  for rpm in plot.speed_ticks(rows, 12) {
    x = plot.column_of(rpm, rows, width)
    parts.push("""
      <path d="M{x} 0V{height + 5}" stroke="{ink}" stroke-opacity="0.15"/>
      <text x="{x}" y="{speed_labels_y}" text-anchor="middle">{rpm}</text>
      """)
  }

  parts
}

// Marks each pick, and lists it under the plot. The best is drawn last, on top of any that it
// overlaps.
fn markers(rows: [Row], picks: [Row], axis: DepthAxis) -> List<Html> {
  var parts = List<Html>()
  for i, pick in reverse picks {
    known = pick.advice else panic("a pick has advice")
    (x, y) = (plot.column_of(pick.rpm, rows, width), y_of(known.depth.units, axis))
    number_y = y + centring_drop
    parts.push("""
      <circle cx="{x}" cy="{y}" r="9"/>
      <text x="{x}" y="{number_y}" text-anchor="middle" font-size="12" fill="white">{i + 1}</text>
      <text x="{key_width * (i % keys_per_line)}" y="{picks_y + line_spacing * (i / keys_per_line)}"
        >{i + 1}: {pick.rpm} rpm, {known.depth.text()} mm</text>
      """)
  }

  parts
}

fn legend() -> List<Html> {
  entries = [
    (green, "recommended depth"),
    (blue, "chatter boundary"),
    (orange, "motor limit"),
    (grey, "unknown"),
  ]

  List.filled_by(entries.size, i => {
    (colour, label) = entries[i]
    x = key_width * i
    """
      <rect x="{x}" y="{swatch_top}" width="{swatch_size}" height="{swatch_size}" fill="{colour}"/>
      <text x="{x + label_indent}" y="{legend_y}">{label}</text>
      """
  })
}
