import ./plain

fn reading_in(line: Str) -> Text {
  found = find(plain.shape_of(line)) else return "none"
  sign = if found.has_minus { "-" } else { "" }
  number = line.bytes[found.number.from..found.number.to].utf8_lossy()
  unit = line.bytes[found.unit.from..found.unit.to].utf8_lossy()
  "{sign}{number}|{found.places}|{unit}"
}

test reading_in {
  "S S     100.00 g\r\n"               => "100.00|2|g"
  "S D     -0.012 kg\r\n"              => "-0.012|3|kg"
  "ST,-00123.45  g\r\n"                => "-00123.45|2|g"
  "-   123.56    \r\n"                 => "-123.56|2|"
  "N     +   12,5 µg\r\n"              => "12,5|1|µg"
  "QT,+00000250 PC\r\n"                => "00000250|0|PC"
  "  100. %\n"                         => "100.|0|%"
  "17,12.5,g\n"                        => "12.5|1|g"
  "No.5 g\n"                           => "5|0|g"
  "Net .12.5 g\n"                      => "12.5|1|g"
  "1.02 g/cm3\n"                       => "1.02|2|g"
  "1799360321.125 S S 100 g\n"         => "100|0|g"
  "2027-01-07T12:00:00.125Z -  1.5\n"  => "-1.5|1|"
  "1.5 g 07.01.2027 12:00:00.125 PM\n" => "1.5|1|g"
  "2027-01-07 12:00:00.125 S +\r\n"    => "none"
  "1.23[4] g\n"                        => "1.23[4]|3|g"
  "1.23/4 g\n"                         => "1.23/4|3|g"
  "-12,[5] g\n"                        => "-12,[5]|1|g"
  "-./5 g\n"                           => "-./5|1|g"
  "1.2[34] g\n"                        => "1.2|1|"
  "1.2[3][4] g\n"                      => "1.2[3]|2|"
  "1.23 [4] g\n"                       => "1.23|2|"
  "[1]-5.0 g\n"                        => "-5.0|1|g"
  "1.5 g 8.1/2/2027 PM\n"              => "1.5|1|g"
  "1.5 g 08.01/27 Fri\n"               => "1.5|1|g"
  "1.5 g 08.01/9:30 PM\n"              => "1.5|1|g"
  "1.5 g 1/8 Fri\n"                    => "1.5|1|g"
  "12:00:00.12[5] PM\n"                => "none"
  "12[3] g\n"                          => "none"
  "OL,+9999999E+19\r\n"                => "none"
  "Err 04\r\n"                         => "none"
  "\n"                                 => "none"
}

test "a reading is found as it was printed, however that's laid out" {
  before = each("", "ST,", "S S ", "17;", "Net...... ", "2027-01-07 12:00:00.125\t")
  after = each("", "\r\n", " 07.01.2027\n", "\t17\tOK\n")
  sign = each("", "+", "-", "-  ")
  (number, places) = each(
    ("12.5", 1),
    ("0,125", 3),
    ("100.", 0),
    (".05", 2),
    ("1.23[4]", 3),
    ("1.23/4", 3),
    ("0,[5]", 1),
    ("./5", 1),
  )
  (gap, unit) = each(("", ""), ("", "%"), ("  ", "g"), (",", "kg"), (";", "ct"), ("\t", "µg"))

  line = "{before}{sign}{number}{gap}{unit}{after}"
  found = try find(plain.shape_of(line))
  expect found.has_minus == sign.starts_with("-") and found.places == places
  expect line.bytes[found.number.from..found.number.to] == number.bytes
  expect line.bytes[found.unit.from..found.unit.to] == unit.bytes
}

// Every line of five of these symbols, with a unit after it.
fn short_lines() -> List<Text> {
  var lines: List<Text> = [" g"]
  for _ in 0..5 {
    lines = lines.flat_map(line => "5.,/:- g".char_list().map(first => "{first}{line}"))
  }

  lines
}

test "a reading is the same with its last place marked, whatever is around it" {
  mark = each("[5]", "/5")
  for line in short_lines() {
    found = find(plain.shape_of(line)) else continue
    (end, added) = (found.number.to, mark.size - 1)
    if found.places == 0 or line[end - 2] == '/' { continue }

    number = Span { ..found.number, to: end + added }
    expect find(plain.shape_of("{line[..end - 1]}{mark}{line[end..]}"))
      == Layout { ..found, number, unit: found.unit.moved_by(added) }
  }
}

test "a reading lies inside its line" (line: List<u8>) {
  shape = plain.shape_of(line)
  if find(shape) is some(found) {
    expect shape[found.number.from..found.number.to] is ['9', ..]
      | ['.', '9', ..]
      | ['.', '[' | '/', '9', ..]
    expect found.number.to <= found.unit.from and found.unit.to <= shape.size
  }
}
