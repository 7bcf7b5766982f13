import ./samples { rows_of }
import ./units

test "the chart shows the depths, the boundary, the unknown speeds and the picks" {
  rows = rows_of([0.4, 1, 0, 0.7, 0.1])
  expect draw(rows, [rows[1], rows[3]]).join("\n") == """
         mm
          2 ┤              ░░░░░░░░░░░░░░??????????????
            │              ░░░░░░░░░░░░░░??????????????
            │              ░░░░░░░░░░░░░░??????????????
            │              ░░░░░░░░░░░░░░??????????????
            │              ░░░░░░░░░░░░░░??????????????
        1.5 ┤              ░░░░░░░░░░░░░░??????????????
            │              ░░░░░░░░░░░░░░??????????????░░░░░░░░░░░░░░
            │              ░░░░░░░░░░░░░░??????????????░░░░░░░░░░░░░░
            │              ░░░░░░░░░░░░░░??????????????░░░░░░░░░░░░░░
            │              ░░░░░░░░░░░░░░??????????????░░░░░░░░░░░░░░
          1 ┤              █████████████1??????????????░░░░░░░░░░░░░░
            │              ██████████████??????????????░░░░░░░░░░░░░░
            │░░░░░░░░░░░░░░██████████████??????????????░░░░░░░░░░░░░░
            │░░░░░░░░░░░░░░██████████████??????????????█████████████2
            │░░░░░░░░░░░░░░██████████████??????????????██████████████
        0.5 ┤░░░░░░░░░░░░░░██████████████??????????????██████████████
            │████████████████████████████??????????????██████████████
            │████████████████████████████??????????????██████████████
            │████████████████████████████??????????????██████████████░░░░░░░░░░░░░░
            │████████████████████████████??????????????████████████████████████████
          0 └─────────────┬─────────────┬─────────────┬─────────────┬─────────────┬
      rpm               1000          1001          1002          1003          1004
             █ recommended   ░ below the chatter boundary   ? unknown   1 2 … picks
    """
}

test "every line fits 80 columns, and every pick can be placed" {
  depth: units.Millimetres = each(0.001, 0.003, 7.654, 500_000)
  var rows = rows_of(List.filled(each(1, 2, 71, 141), depth))
  for edit row in rows { row.rpm += 998_860 }
  for line in draw(rows, rows) { expect line.char_count() <= 80 }
}

// Each column has two speeds here. The scale is read off the top line, as a user would read it.
test "a cell is shaded just if both its speeds can take the depth at its top" (seed: u32) {
  rows = samples.drawn_rows(seed, 2 * width)
  lines = draw(rows, [])
  grid = lines[1..lines.size - 3]
  top = units.Thousandths.read(grid[0][..label_width].trim()) else panic("the top has a label")

  for down, line in grid {
    cells = line.char_list()[label_width + 2..]
    reaches = top.units * (grid.size - down)
    for column in 0..width {
      known = rows[2 * column..2 * column + 2].filter_map(row => row.advice)
      expected: Char = if known.size < 2 {
        '?'
      } else if known.all(advice => advice.depth.units * grid.size >= reaches) {
        '█'
      } else if known.all(advice => advice.chatter_limit.units * grid.size >= reaches) {
        '░'
      } else {
        ' '
      }

      expect (cells.get(column) else ' ') == expected
    }
  }
}

test "the best pick is drawn over those that share its cell, and the tenth is a star" {
  rows = rows_of(List.filled(10, 1))
  marks = draw(rows, rows + [rows[0]]).first_where(line => line.contains("*")) else ""
  expect marks.replace("█", "") == "      1 ┤123456789*"
}
