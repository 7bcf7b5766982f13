import ./samples { rows_of }
import ./units

test "the chart shows the depths, the boundary, the unknown speeds and the picks" {
  rows = rows_of([0.4, 1, 0, 0.7, 0.1])
  expect draw(rows, [rows[1], rows[3]]).join("\n") == """
         mm
          2 ┤              ░░░░░░░░░░░░░░??????????????
            │              ░░░░░░░░░░░░░░??????????????
            │              ░░░░░░░░░░░░░░??????????????
            │              ░░░░░░░░░░░░░░??????????????
            │              ░░░░░░░░░░░░░░??????????????
        1.5 ┤              ░░░░░░░░░░░░░░??????????????
            │              ░░░░░░░░░░░░░░??????????????░░░░░░░░░░░░░░
            │              ░░░░░░░░░░░░░░??????????????░░░░░░░░░░░░░░
            │              ░░░░░░░░░░░░░░??????????????░░░░░░░░░░░░░░
            │              ░░░░░░░░░░░░░░??????????????░░░░░░░░░░░░░░
          1 ┤              █████████████1??????????????░░░░░░░░░░░░░░
            │              ██████████████??????????????░░░░░░░░░░░░░░
            │░░░░░░░░░░░░░░██████████████??????????????░░░░░░░░░░░░░░
            │░░░░░░░░░░░░░░██████████████??????????????█████████████2
            │░░░░░░░░░░░░░░██████████████??????????????██████████████
        0.5 ┤░░░░░░░░░░░░░░██████████████??????????????██████████████
            │████████████████████████████??????????????██████████████
            │████████████████████████████??????????????██████████████
            │████████████████████████████??????????????██████████████░░░░░░░░░░░░░░
            │████████████████████████████??????????????████████████████████████████
          0 └─────────────┬─────────────┬─────────────┬─────────────┬─────────────┬
      rpm               1000          1001          1002          1003          1004
             █ recommended   ░ below the chatter boundary   ? unknown   1 2 … picks
    """
}

test "every line fits 80 columns, and every pick can be placed" {
  depth: units.Millimetres = each(0.001, 0.003, 7.654, 500_000)
  var rows = rows_of(List.filled(each(1, 2, 71, 141), depth))
  for edit row in rows { row.rpm += 998_860 }
  for line in draw(rows, rows) { expect line.char_count() <= 80 }
}
