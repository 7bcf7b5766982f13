// The whole map as CSV, for a spreadsheet or a CAM system.
import csv
import ./advice { Row }

pub fn text(rows: [Row]) -> Text {
  var writer = csv.Writer.for_programs(',', line_ending: :lf)
  writer.write_row([
    "rpm", "chatter_limit_mm", "tolerant_limit_mm", "motor_limit_mm", "recommended_mm",
    "limited_by",
  ])
  for row in rows {
    (rpm, motor_limit) = ("{row.rpm}", "{row.motor_limit}")
    if row.advice is some(known) {
      writer.write_row([
        rpm,
        "{known.chatter_limit}",
        "{known.tolerant_limit}",
        motor_limit,
        "{known.depth}",
        known.limited_by.name,
      ])
    } else {
      writer.write_row([rpm, "", "", motor_limit, "", "unknown"])
    }
  }

  writer.take_text()
}
