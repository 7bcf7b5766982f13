import ./samples

// Returns the complaint about the example job after one edit.
fn complaint(before: Str, after: Str) -> Text {
  _ = parse(samples.aluminium_json.replace(before, after)) catch e { return "{e}" }
  "accepted"
}

test "the example job is read" {
  example = samples.aluminium()
  expect example.cutter == Cutter { diameter_mm: 16, teeth: 3, flute_length_mm: 20 }
  expect example.modes.map(mode => mode.direction) == [:x, :x, :y, :y]
  expect example.spindle.torque_curve[2] == TorquePoint { rpm: 20000, torque_nm: 4.4 }
  expect example.sweep is none
}

test "a value out of range is refused by name" {
  expect complaint("0.032", "3.2")
    == `"modes[0].damping_ratio": must be at least 0.0001 and below 1, so write 3% as 0.03`
  expect complaint(`"stiffness_n_per_um": 14`, `"stiffness_n_per_um": 1.4e7`)
    == `"modes[0].stiffness_n_per_um": must be 0.0001 to 100000 N/µm`
  expect complaint("796", "7.96e8") == `"material.tangential_n_per_mm2": must be 1 to 100000 N/mm²`
  expect complaint("910", `"NaN"`) == `"modes[0].frequency_hz": must be a finite number`
  expect complaint(`"teeth": 3`, `"teeth": 0`) == `"cutter.teeth": must be 1 to 1000`
  expect complaint(`"min_rpm": 3000`, `"min_rpm": 3000.5`)
    == `"spindle.min_rpm": must be a whole number`
  expect complaint(`"min_rpm": 3000`, `"min_rpm": 0`) == `"spindle.min_rpm": must be 1 to 1000000`
  expect complaint("4.4", "-4.4") == `"spindle.torque_curve[2].torque_nm": must be 0 to 1000000`
  expect complaint("4.4", "4.4444")
    == `"spindle.torque_curve[2].torque_nm": must have at most 3 digits after the point`
}

test "values that contradict each other are refused" {
  expect complaint(`"width_mm": 8`, `"width_mm": 16.001`) == `the cut is wider than the cutter`
  expect complaint(`"min_rpm": 3000`, `"min_rpm": 24001`) == `"spindle": min_rpm is above max_rpm`
  expect complaint(`"max_rpm": 24000`, `"max_rpm": 24001`)
    == `"spindle": the torque curve has to reach from min_rpm to max_rpm`
  expect complaint(`"rpm": 0`, `"rpm": 3001`)
    == `"spindle": the torque curve has to reach from min_rpm to max_rpm`
  expect complaint(`"rpm": 8000`, `"rpm": 20000`)
    == `"spindle.torque_curve": needs two or more points, in rising order of speed`
  expect complaint(`"cut":`, `"sweep": {"from_hz": 900, "to_hz": 900}, "cut":`)
    == `"sweep": from_hz has to be at least 0 and below to_hz`
}

test "a job needs a mode" {
  modes = samples.aluminium_json.cut_text(`"modes": [`).1?.cut(']').0 else panic("it has modes")
  expect complaint(modes, "") == `"modes": needs at least one mode`
}

test "a torque curve may start at the lowest speed, and a cut may be as wide as the cutter" {
  expect complaint(`"rpm": 0`, `"rpm": 3000`) == "accepted"
  expect complaint(`"width_mm": 8`, `"width_mm": 16`) == "accepted"
}

test "each range is accepted up to the ends that its message gives, and no further" {
  (field, given, inside, outside) = each(
    ("flute_length_mm", "20", ["0.001", "10000"], ["0", "10000.001"]),
    ("teeth", "3", ["1", "1000"], ["0", "1001"]),
    ("frequency_hz", "910", ["1", "1e6"], ["0.99", "1000001"]),
    ("damping_ratio", "0.032", ["0.0001", "0.999"], ["0.00009", "1"]),
    ("stiffness_n_per_um", "14", ["0.0001", "1e5"], ["0.00009", "100001"]),
    ("tangential_n_per_mm2", "796", ["1", "1e5"], ["0.99", "100001"]),
    ("radial_n_per_mm2", "169", ["0", "1e5"], ["-0.01", "100001"]),
    ("edge_n_per_mm", "27", ["0", "1e5", "null"], ["-0.01", "100001"]),
    ("feed_per_tooth_mm", "0.15", ["0.00001", "100"], ["0.000009", "100.01"]),
  )

  entry = "\"{field}\": "
  for value in inside { expect complaint(entry + given, entry + value) == "accepted" }
  for value in outside {
    expect complaint(entry + given, entry + value).contains("{field}\": must be")
  }
}

test "a cutting speed is above 0 and at most 100000, with at most three decimals" {
  field = `"material.max_speed_m_per_min"`
  (value, expected) = each(
    ("0.001", "accepted"),
    ("100000", "accepted"),
    ("0", "{field}: must be above 0 and at most 100000"),
    ("100000.001", "{field}: must be above 0 and at most 100000"),
    ("250.0001", "{field}: must have at most 3 digits after the point"),
  )

  expect complaint(`"edge_n_per_mm": 27`, `"max_speed_m_per_min": ` + value) == expected
}

fn stock_complaint(fields: Str) -> Text { complaint(`"cut":`, `"stock": {` + fields + `}, "cut":`) }

const block = `"length_mm": 1, "width_mm": 1, "depth_mm": 1`

test "a stock needs its three lengths, and takes no unknown field" {
  expect stock_complaint(block) == "accepted"
  expect stock_complaint(`"length_mm": 1, "width_mm": 1`).contains("depth_mm")
  expect stock_complaint(block + `, "return": 1`).contains("return isn't allowed here")
}

test "each of a stock's fields is accepted up to its limits, and no further" {
  (twenty, twenty_one) = ("[{"1, ".repeat(19)}1]", "[{"1, ".repeat(20)}1]")
  (field, inside, outside) = each(
    ("length_mm", ["0.001", "10000"], ["0", "-1", "10000.001", "1.0001"]),
    ("width_mm", ["0.001", "10000"], ["0", "-1", "10000.001", "1.0001"]),
    ("depth_mm", ["0.001", "10000"], ["0", "-1", "10000.001", "1.0001"]),
    ("widths_mm", ["[0.001]", twenty], ["[]", twenty_one, "[1, 0]", "[1.0001]"]),
    ("millings", [`["up"]`, `["down", "up", "down"]`], ["[]", `"up"`, `["climb"]`, "[1]"]),
    ("return_s", ["0", "3600"], ["-0.001", "3600.001", "0.0001", "null"]),
    ("zigzag", ["true", "false"], [`"sometimes"`, `"true"`, "1", "null"]),
  )

  others = ["length_mm", "width_mm", "depth_mm"].filter(name => name != field)
  entry = others.map(name => "\"{name}\": 1, ").join("") + "\"{field}\": "
  for value in inside { expect stock_complaint(entry + value) == "accepted" }
  for value in outside {
    expect stock_complaint(entry + value).starts_with("\"stock.{field}")
  }
}

test "a width to try may be as wide as the cutter and no wider, however narrow the stock is" {
  expect stock_complaint(block + `, "widths_mm": [8, 16]`) == "accepted"
  expect stock_complaint(block + `, "widths_mm": [8, 16.001, 4]`)
    == "one of the stock's widths_mm is wider than the cutter"
}

test "a misspelled limit is refused" {
  expect complaint("max_power_kw", "max_power")
    == `"spindle": line 15: max_power isn't allowed here. Did you mean max_power_kw?`
}

test "a damaged job is read or refused, without a panic" (position: u16, new_byte: u8?) {
  var source = copy samples.aluminium_json.bytes
  index = Int(position) % source.size
  if new_byte is some(byte) { source[index] = byte } else { source.truncate(index) }
  _ = parse(source) catch _ { return }
}
