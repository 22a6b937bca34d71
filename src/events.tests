import ./plain { Scrap }

// Trusts every shape but those with a `?`. Draws the capture with a `!` for each line that's near.
fn drawn(event: Event, lines: [Str], window: Size = 1) -> Text {
  census = Census.of(lines.join("\n") + "\n", '\n')
  trusted = census.by_size().filter(group => not census.groups.key_at(group).has('?'))
  near = near_lines(find(census, trusted, window)[Int(event)], census.lines)
  near.map(is_near => if is_near { '!' } else { u8('.') }).utf8_lossy()
}

fn near_lines(timeline: Timeline, lines: Size) -> List<Bool> {
  List.filled_by(lines, at => timeline.near.any(stretch => stretch.from <= at < stretch.to))
}

test "zero is crossed by changing sign, and by reaching or leaving it" {
  expect drawn(:zero, ["2.0", "1.0", "-1.0", "-2.0"]) == ".!!."
  expect drawn(:zero, ["2.0", "1.0", "0.0", "-0.0", "0.0", "0.1", "0.2"]) == ".!!.!!."
}

test "the range changes with the decimal places, unless the unit does too" {
  expect drawn(:range, ["9.98 g", "9.99 g", "10.0 g", "10.1 g", "50.50 ct"]) == ".!!.."
}

test "a reading with no unit doesn't switch units, or hide a switch" {
  expect drawn(:unit, ["1.0 g", "1.1", "1.2 g", "1.2 g", "6.0", "6.0 ct", "6.0 ct"]) == "...!!!."
  expect drawn(:unit, ["1.0 kg", "1.0 ct"]) == "!!"
}

test "the window reaches both ways, and takes in the lines between the two readings" {
  lines: List<Str> = ["3.0", "2.0", "1.0", "OL", "-1.0", "-2.0", "-3.0", "-4.0"]
  expect drawn(:zero, lines, window: 0) == "...!...."
  expect drawn(:zero, lines, window: 2) == ".!!!!!.."
  expect drawn(:zero, lines, window: 1 << 56) == "!!!!!!!!"
}

test "a faulty line is never its own evidence" {
  expect drawn(each(Event.all), ["-1.5 g", "?1.55 kg", "-1.5 g"]) == "..."
}

data PlainReading { at: Int, sign: Int, places: Int, unit: List<u8> }

fn plain_reading(at: Int, line: [u8]) -> PlainReading? {
  found = try layout.find(plain.shape_of(line))
  value = try line[found.number.from..found.number.to].replace(",", ".").to_float()
  sign = if value == 0.0 { 0 } else if found.has_minus { -1 } else { 1 }
  PlainReading { at, sign, places: found.places, unit: line[found.unit.from..found.unit.to] }
}

fn plain_happens(event: Event, a: PlainReading, b: PlainReading) -> Bool {
  switches = a.unit != b.unit and not a.unit.is_empty() and not b.unit.is_empty()
  match event {
    :zero => a.sign != b.sign
    :range => a.places != b.places and not switches
    :unit => switches
  }
}

test "events are found as by reading each line" (scraps: List<Scrap>, doubted: Scrap) {
  event = each(Event.all)
  window = each(0, 1, 3)
  capture = plain.capture_of(scraps)
  lines = plain.lines_of(capture, '\n')
  rare = plain.shape_of(doubted.text)
  var readings = List<PlainReading>()
  for at, line in lines {
    reading = plain_reading(at, line) else continue
    if plain.shape_of(line) == rare or (event == :unit and reading.unit.is_empty()) { continue }
    readings.push(reading)
  }

  var near = List.filled(lines.size, false), times = 0
  for next in 1..readings.size {
    if not plain_happens(event, readings[next - 1], readings[next]) { continue }

    times += 1
    for at in 0..lines.size {
      if readings[next - 1].at - window < at < readings[next].at + window { near[at] = true }
    }
  }

  census = Census.of(capture, '\n')
  trusted = census.by_size().filter(group => census.groups.key_at(group) != rare)
  timeline = find(census, trusted, window)[Int(event)]
  expect timeline.event == event and timeline.times == times
  expect near_lines(timeline, lines.size) == near
  expect timeline.lines_near() == near.count(is_near => is_near)
}
