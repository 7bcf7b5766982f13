// The whole map as CSV, for a spreadsheet or a CAM system.
import csv
import ./advice { Row }
import ./units { Thousandths }

pub fn text(rows: [Row]) -> Text {
  var writer = csv.Writer.for_programs(',', line_ending: :lf)
  writer.write_row([
    "rpm", "chatter_limit_mm", "tolerant_limit_mm", "motor_limit_mm", "recommended_mm",
    "limited_by",
  ])
  for row in rows { writer.write_row(cells(row)) }
  writer.take_text()
}

fn cells(row: Row) -> [Text; 6] {
  // Whoever reads a cell gets the row's own number.
  claim result[0].to_int() == row.rpm and Thousandths.read(result[3]) == row.motor_limit
  claim if row.advice is some(known) {
    Thousandths.read(result[1]) == known.chatter_limit
      and Thousandths.read(result[2]) == known.tolerant_limit
      and Thousandths.read(result[4]) == known.depth
  }

  // A speed is marked unknown just when it is, and then it has no depth that could be cut.
  claim (result[5] == "unknown") == (row.advice is none)
  claim if row.advice is none { result[1] == "" and result[2] == "" and result[4] == "" }

  (rpm, motor_limit) = ("{row.rpm}", "{row.motor_limit}")
  known = row.advice else return [rpm, "", "", motor_limit, "", "unknown"]
  [
    rpm,
    "{known.chatter_limit}",
    "{known.tolerant_limit}",
    motor_limit,
    "{known.depth}",
    known.limited_by.name,
  ]
}
