import random
import ./plain { Scrap }
import ./samples
import ./layout

// Flags just the shapes with a `?`. Draws the capture with a `!` for each line that's near.
// Each line is a section, so no stretch takes in any others.
fn drawn(event: Event, lines: [Str], window: Size = 1) -> Text {
  var census = Census.new()
  for line in lines { census.append(Census.of("{line}\n", '\n')) }
  is_flagged = census.groups.map((shape, _) => shape.has('?'))
  near = near_lines(find(census, is_flagged, window)[Int(event)], census.lines)
  near.map(is_near => if is_near { '!' } else { u8('.') }).utf8_lossy()
}

fn near_lines(timeline: Timeline, lines: Size) -> List<Bool> {
  var near = List.filled(lines, false)
  for stretch in timeline.near { near[stretch.from..stretch.to].fill(true) }
  near
}

test "zero is crossed by changing sign, and by reaching or leaving it" {
  expect drawn(:zero, ["2.0", "1.0", "-1.0", "-2.0"]) == ".!!."
  expect drawn(:zero, ["2.0", "1.0", "0.0", "-0.0", "0.0", "0.1", "0.2"]) == ".!!.!!."
}

test "the range changes with the decimal places, unless the unit does too" {
  expect drawn(:range, ["9.98 g", "9.99 g", "10.0 g", "10.1 g", "50.50 ct"]) == ".!!.."
}

test "a reading with no unit doesn't switch units, or hide a switch" {
  expect drawn(:unit, ["1.0 g", "1.1", "1.2 g", "1.2 g", "6.0", "6.0 ct", "6.0 ct"]) == "...!!!."
  expect drawn(:unit, ["1.0 kg", "1.0 ct"]) == "!!"
}

test "a reading needs no digit before its point" {
  expect drawn(:zero, ["+.2 g", "+.1 g", "-.1 g", "-.2 g"]) == ".!!."
  expect drawn(each(Event.all), ["- .99 g", "-1.00 g"]) == ".."
}

test "a unit may be in the field after the reading" {
  separator = each(",", ";", "\t")
  (grams, carats) = ("1.5{separator}g", "7.50{separator}ct")
  expect drawn(:unit, [grams, carats]) == "!!"
  expect drawn(:range, [grams, carats]) == ".."
}

test "the window reaches both ways, and takes in the lines between the two readings" {
  lines: List<Str> = ["3.0", "2.0", "1.0", "OL", "-1.0", "-2.0", "-3.0", "-4.0"]
  expect drawn(:zero, lines, window: 0) == "...!...."
  expect drawn(:zero, lines, window: 2) == ".!!!!!.."
  expect drawn(:zero, lines, window: 1 << 56) == "!!!!!!!!"
}

test "a flagged line is never its own evidence" {
  expect drawn(each(Event.all), ["-1.5 g", "?1.55 kg", "-1.5 g"]) == "..."
}

test "a negative reading that flickers to -0.0 stays below zero" {
  census = Census.of("-0.0\n-0.1\n".repeat(50) + "0.1\n".repeat(50), '\n')
  expect find(census, [false, false], 0)[0].times == 100
}

// Steady and flickering readings, whose last place stands between `open` and `close`.
fn marked_capture(seed: u64, open: Str, close: Str) -> List<u8> {
  var rng = random.new(seed), capture = List<u8>()
  padding = " ".repeat(rng.below(60))
  for _ in 0..6 {
    digits = ["0.00", "0.00", "0,", ".", "10.", "0.1"][rng.below(6)]
    unit = [" g", " t", "ct", ""][rng.below(4)]
    (minus_odds, digit_odds) = (rng.below(3), rng.below(3))
    for _ in 0..rng.below(150) {
      sign = if rng.below(2) < minus_odds { "-" } else { "+" }
      last = if rng.below(2) < digit_odds { 1 + rng.below(9) } else { 0 }
      capture.extend("{sign}{padding}{digits}{open}{last}{close}{unit}\n")
    }
  }

  capture
}

fn event_counts(capture: [u8]) -> List<(Int, Int)> {
  census = Census.of(capture, '\n')
  find(census, List.filled(census.groups.size, false), 3).map(it => (it.times, it.lines_near))
}

test "marking the last place of every reading changes no count of events" (seed: u64) {
  (open, close) = each(("[", "]"), ("/", ""))
  expect event_counts(marked_capture(seed, open, close))
    == event_counts(marked_capture(seed, "", ""))
}

data PlainReading { at: Int, sign: Int, places: Int, unit: List<u8> }

fn plain_reading(at: Int, line: [u8]) -> PlainReading? {
  found = try layout.find(plain.shape_of(line))
  unmarked = line[found.number.from..found.number.to].filter(byte => byte is not '[' | ']' | '/')
  value = try unmarked.replace(",", ".").to_float()
  sign = if value == 0.0 { 0 } else if found.has_minus { -1 } else { 1 }
  PlainReading { at, sign, places: found.places, unit: line[found.unit.from..found.unit.to] }
}

fn plain_happens(event: Event, a: PlainReading, b: PlainReading) -> Bool {
  switches = a.unit != b.unit and not a.unit.is_empty() and not b.unit.is_empty()
  match event {
    :zero => a.sign != b.sign
    :range => a.places != b.places and not switches
    :unit => switches
  }
}

fn expect_plain_events(capture: [u8], census: Census, flagged: [List<u8>], window: Size) {
  lines = plain.lines_of(capture, '\n')
  flagged_lines = lines.map(line => flagged.has(plain.shape_of(line)))
  var usual = List<PlainReading>()
  for at, line in lines {
    if not flagged_lines[at] and plain_reading(at, line) is some(reading) { usual.push(reading) }
  }

  timelines = find(census, census.groups.map((shape, _) => flagged.has(shape)), window)
  for event in Event.all {
    readings = usual.filter(reading => event != :unit or not reading.unit.is_empty())
    var near = List.filled(lines.size, false), times = 0, clusters = 0, last_event = 0
    for next in 1..readings.size {
      if not plain_happens(event, readings[next - 1], readings[next]) { continue }

      if times == 0 or readings[next - 1].at - last_event >= 2 * window { clusters += 1 }
      last_event = readings[next].at
      times += 1
      for at in 0..lines.size {
        if readings[next - 1].at - window < at < readings[next].at + window { near[at] = true }
      }
    }

    timeline = timelines[Int(event)]
    expect timeline.event == event and timeline.times == times and timeline.clusters == clusters
    expect timeline.lines_near == near.count(is_near => is_near)
    for at, is_in_stretch in near_lines(timeline, lines.size) {
      if near[at] or flagged_lines[at] { expect is_in_stretch == near[at] }
    }
  }
}

test "events are found as by reading each line" (scraps: List<Scrap>, flagged: Scrap) {
  capture = plain.capture_of(scraps)
  census = Census.of(capture, '\n')
  expect_plain_events(capture, census, [plain.shape_of(flagged.text)], each(0, 1, 3))
}

test "a soak test's events are found as by reading each usual line" (
  seed: u64,
  picks: u8,
  more_picks: u8,
) {
  capture = samples.soak(seed)
  census = samples.census_in_parts(capture, seed)

  // With few shapes flagged, both of a flicker's twins are more often read.
  flagged = samples.picked_shapes(capture, each(picks, picks & more_picks)).keys()
  for window in [0, 1, 3, 7, 31, 100] { expect_plain_events(capture, census, flagged, window) }
}
