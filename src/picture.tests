import html
import random
import ./job
import ./plans { Plan }
import ./report
import ./samples { rows_of }
import ./timing

test "each part is drawn where its numbers put it" {
  rows = rows_of([1, 0, 0.5])
  drawn = svg(["A job"], rows, [rows[0]], [])

  // The axis ends at 2 mm, and each speed has a third of the width.
  expect drawn.contains(`<path d="M0 400V200H1V200H2`)
  expect drawn.contains(`<rect x="300" width="300" height="400" fill="#d4d7dc"/>`)
  expect drawn.contains(`<path d="M600 400V300H601`)
  expect drawn.contains(`<path d="M600.5 200L601.5 200`)
  expect drawn.contains(`<circle cx="299" cy="200" r="9"/>`)
  expect drawn.contains(">1: 1000 rpm, 1.000 mm<")
}

test "each marker has its pick's number, and the best is drawn last" {
  rows = rows_of([0.5, 1, 0.25])
  drawn = svg([], rows, [rows[1], rows[0]], [])
  (before, after) = drawn.cut_text(`<circle cx="599" cy="200"`)
  expect before.contains(
    `<text x="299" y="304" text-anchor="middle" font-size="12" fill="white">2<`
  )
  expect before.contains(">2: 1000 rpm, 0.500 mm<")

  best = after else panic("the best has a marker")
  expect best.contains(`<text x="599" y="204" text-anchor="middle" font-size="12" fill="white">1<`)
  expect best.contains(">1: 1001 rpm, 1.000 mm<")
}

test "a curve is left off above the plot" {
  drawn = curve(0, [1, 9, 9, 1], DepthAxis { step: 1000, ticks: 2 }, blue).xml()
  expect drawn.contains(`d="M0.5 200L1.5 0M3.5 200"`)
}

test "a job's name can't add markup" {
  expect svg(["<b> & co"], rows_of([1]), [], []).contains("&lt;b&gt; &amp; co")
}

// Returns the height that the areas of this colour have at each pixel, or none where there's none.
fn heights_of(drawn: Str, colour: Str) -> List<Int?> {
  var heights = List<Int?>.filled(width, none)
  for element in drawn.split('<') {
    if not element.starts_with("path") or not element.contains("fill=\"{colour}\"") { continue }

    for step in element.split('V') {
      (y, some(right)) = step.cut('H') else continue
      heights[number(right) - 1] = height - number(y)
    }
  }

  heights
}

fn number(text: Str) -> Int { text.to_int() else panic("a coordinate is whole") }

fn attribute(element: Str, name: Str) -> Int? {
  element.cut_text(" {name}=\"").1?.cut('"').0.to_int()
}

// A text element, as a viewer would see it. Its position is from the plot's top left corner.
pub data DrawnText { text: Text, x: Int, baseline: Int, is_bold: Bool, size: Int }

// Reads back every text of a picture, in the order that they're drawn.
pub fn texts_in(drawn: Str) -> List<DrawnText> {
  page_size = attribute(drawn, "font-size") else panic("the page has a font")
  drawn.split('<').filter(element => element.starts_with("text ")).map(element => DrawnText {
    text: html.unescape(element.cut('>').1 else panic("a tag ends")),
    x: attribute(element, "x") else 0,
    baseline: attribute(element, "y") else panic("a text has a baseline"),
    is_bold: attribute(element, "font-weight") == 700,
    size: attribute(element, "font-size") else page_size,
  })
}

test "each line of text starts on the page, and clear of the others" {
  rows = rows_of(List.filled(20, 1))
  var heading = List<Text>.filled(each(2..=9), "A job")
  heading[0] += " with a long name".repeat(each(0, 10, 100))
  drawn = svg(
    heading,
    rows,
    rows[..each(0, 1, 5, 6, 11)],
    List<Text>.filled(each(0, 2, 3, 4, 5), "A plan"),
  )
  page_height = attribute(drawn, "height") else panic("the page has a height")
  top = drawn.cut_text("translate(75 ").1?.cut(')').0.to_int() else panic("the plot has an origin")

  starts = texts_in(drawn).map(text => (text.x, top + text.baseline))
  for (x, y) in starts {
    expect -8 <= x < width and 13 <= y <= page_height - 4
    expect starts.count(other => (other.0 - x).abs() < 40 and (other.1 - y).abs() < 13) == 1
  }
}

test "the footer is a full line under every other text, in order" {
  rows = rows_of(List.filled(20, 1))
  drawn = svg([], rows, rows[..each(0, 1, 5, 6, 11)], ["Plans", "None"])
  texts = texts_in(drawn).sorted_by(text => text.baseline)

  [above, title, last] = texts.last_items(3) else panic("the legend has more")
  expect title.text == "Plans" and last.text == "None"
  expect above.baseline + 20 <= title.baseline <= last.baseline - 20
}

data Title { text: Text, is_bold: Bool, size: Int }

// Reads back the lines above the plot, from the top down.
fn titles_of(heading: [Text]) -> List<Title> {
  texts_in(svg(heading, rows_of([1]), [], []))
    .filter(line => line.baseline < 0)
    .sorted_by(line => line.baseline)
    .map(line => Title { text: line.text, is_bold: line.is_bold, size: line.size })
}

fn line_lengths(name: Str) -> List<Int> { titles_of([name]).map(line => line.text.char_count()) }

test "a line holds exactly 90 characters, however many bytes they take" {
  letter = each("a", "à", "铝", "&")
  expect line_lengths("{letter.repeat(88)} b") == [90]
  expect line_lengths("{letter.repeat(89)} b") == [89, 1]
  expect line_lengths(letter.repeat(180)) == [90, 90]
  expect line_lengths("b {letter.repeat(91)} b") == [1, 90, 3]
}

test "extra spaces take no room, and a blank name keeps its line" {
  expect line_lengths(" {"a".repeat(88)}   b ") == [90]
  expect line_lengths(" ".repeat(each(0, 1, 200))) == [0]
}

test "an ordinary full line keeps its size" {
  name = "Five-axis machining centre, HSK-A63 24,000 rpm electrospindle, 16 mm three-flute carbide"
  expect titles_of([name]) == [Title { text: name, is_bold: true, size: 13 }]
}

const letters: List<Char> = List.filled_by(94, i => Char(u8(33 + i))) + "àØ×铝合金".char_list()

// Most of the words are short, and the rest about fill one line or two.
fn drawn_name(seed: u32) -> Text {
  var rng = random.new(u64(seed)), words = List<Text>()
  alphabet = List.filled_by(1 + rng.below(12), _ => letters[rng.below(letters.size)])
  for _ in 0..=rng.below(60) {
    length = if rng.below(10) == 0 {
      90 * (1 + rng.below(2)) + rng.below(5) - 2
    } else {
      1 + rng.below(12)
    }

    words.push(Text.from_chars(List.filled_by(length, _ => alphabet[rng.below(alphabet.size)])))
  }

  words.join(" ")
}

test "the whole name is shown in order, in lines as full as 90 characters allow" (seed: u32) {
  name = drawn_name(seed)
  var lines = titles_of([name, "A cutter"])
  expect lines.pop() == Title { text: "A cutter", is_bold: false, size: 13 }

  var rest: Str = name
  for line in lines {
    length = line.text.char_count()
    expect 1 <= length <= 90
    expect line.is_bold and rest.starts_with(line.text)

    rest = rest[line.text.size..]
    if rest.strip_prefix(" ") is some(next) {
      expect length + 1 + next.cut(' ').0.char_count() > 90
      rest = next
    } else if not rest.is_empty() {
      expect length == 90 and not line.text.has(' ')
    }
  }

  expect rest.is_empty()
}

// In hundredths of the font's size, from ' ' to '~'. They're those of DejaVu Sans Bold, which is
// among the widest fonts that a viewer may choose.
const ascii_widths: List<Int> = [
  35, 46, 53, 84, 70, 101, 88, 31, 46, 46, 53, 84, 38, 42, 38, 37, 70, 70, 70, 70, 70, 70, 70, 70,
  70, 70, 40, 40, 84, 84, 84, 59, 100, 78, 77, 74, 84, 69, 69, 83, 84, 38, 38, 78, 64, 100, 84, 86,
  74, 86, 78, 73, 69, 82, 78, 111, 78, 73, 73, 46, 37, 46, 84, 50, 50, 68, 72, 60, 72, 68, 44, 72,
  72, 35, 35, 67, 35, 105, 72, 69, 72, 72, 50, 60, 48, 72, 66, 93, 65, 66, 59, 72, 37, 72, 84,
]

// Any other character is taken to be square, as a Chinese one is.
fn ends_on_page(line: Title) -> Bool {
  hundredths = line.text.char_list().sum(c => ascii_widths.get(Int(c) - 32) else 100)
  75 + (hundredths * line.size).ceil_div(100) <= 1010
}

test "each line of a name ends on the page" (seed: u32) {
  for line in titles_of([drawn_name(seed)]) { expect ends_on_page(line) and 9 <= line.size <= 13 }
}

test "a full line of any one character ends on the page" {
  for c in letters {
    expect titles_of(["{c}".repeat(90)]) is [line] and ends_on_page(line)
  }
}

test "the largest stock and the largest figures of a plan end on the page" {
  stock = job.Stock {
    length_mm: 9999.999,
    width_mm: 9999.999,
    depth_mm: 9999.999,
    return_s: 3600,
    zigzag: each(false, true),
  }

  plan = Plan {
    milling: :down,
    across: 10_000_000,
    width: 10_000,
    levels: 10_000_000,
    depth: 10_000,
    rpm: 1_000_000,
    feed: 100_000_000_000,
    time: timing.time(stock, 10_000_000, 10_000_000, 1),
    is_interrupted: true,
  }

  lines = report.describe_first_plan(job.Job { ..samples.aluminium(), stock }, [plan])
  expect lines.size == 5
    and lines.all(text => ends_on_page(Title { text, is_bold: true, size: 13 }))
}

// Each pixel has two speeds here.
test "an area is as high as the worse of its speeds, and is left off if one is unknown" (
  seed: u32,
) {
  rows = samples.drawn_rows(seed, 2 * width)
  drawn = svg([], rows, [], [])
  top = plot.depth_axis(rows).top()
  (recommended, boundary) = (heights_of(drawn, green), heights_of(drawn, pale_blue))

  for x in 0..width {
    if rows[2 * x..2 * x + 2].filter_map(row => row.advice) is [a, b] {
      expect recommended[x] == min(a.depth, b.depth).units * height / top
      expect boundary[x] == min(min(a.chatter_limit, b.chatter_limit).units * height / top, height)
    } else {
      expect recommended[x] is none and boundary[x] is none
    }
  }
}

test "the motor's line, the labels and the legend say what the colours and heights mean" {
  var rows = rows_of([1, 1, 1])
  for edit row in rows { row.motor_limit = 1.5 }
  rows[0].motor_limit = 1.25
  drawn = svg([], rows, [], [])

  motor = drawn.split('<').first_where(element => element.contains("stroke=\"{orange}\"")) else ""
  expect motor.contains("M0.5 150L") and motor.contains("L299.5 150L300.5 100L")
  for (y, label) in [(404, "0"), (304, "0.5"), (4, "2")] {
    expect drawn.contains("y=\"{y}\" text-anchor=\"end\">{label} mm<")
  }

  expect drawn.contains(`<text x="599" y="420" text-anchor="middle">1001<`)
  for (colour, label) in [
    (green, "recommended"),
    (blue, "chatter"),
    (orange, "motor"),
    (grey, "unknown"),
  ] {
    key = drawn.cut_text("height=\"14\" fill=\"{colour}\"/>").1 else ""
    expect key.cut('>').1?.starts_with(label) == true
  }
}
