import ./advice { Advice }
import ./samples

test "each number is in its own column, and an unknown speed has no depth" {
  known = Advice { chatter_limit: 9.5, tolerant_limit: 8.25, depth: 6.6, limited_by: :chatter }
  rows = [
    Row { rpm: 999, motor_limit: 7, advice: known },
    Row {
      rpm: 1000,
      motor_limit: 0.05,
      advice: Advice { ..known, depth: 0.05, limited_by: :motor },
    },
    Row { rpm: 1001, motor_limit: 1234.5, advice: none },
    Row { rpm: 1002, motor_limit: 7, advice: Advice { ..known, depth: 5, limited_by: :flutes } },
  ]

  expect text(rows) == """
    rpm,chatter_limit_mm,tolerant_limit_mm,motor_limit_mm,recommended_mm,limited_by
    999,9.500,8.250,7.000,6.600,chatter
    1000,9.500,8.250,0.050,0.050,motor
    1001,,,1234.500,,unknown
    1002,9.500,8.250,7.000,5.000,flutes

    """
}

test "any rows can be read back" (rows: List<Row>) { expect samples.read_csv(text(rows)) == rows }
