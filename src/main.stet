// The command line, the files and the exit codes.
import cli
import io
import ./capture
import ./census { Census }
import ./classes { LineEnd }
import ./layout { Span }
import ./output { Output }
import ./report
import ./shape_list { NotAShape }
import ./survey { Rules, Survey }

// Groups the lines of a balance's output by shape, and reports the rare shapes. Exits with 1 if
// there are findings.
data Options {
  capture: cli.FileOrDash?,  // what the balance printed, or else standard input
  approved: List<cli.File>,  // shapes that are never flagged, one on each line
  suspect: List<cli.File>,   // shapes that are flagged however common, unless they're approved
  rare: Size?,               // a shape with at most this many lines is rare (default: 1 in 10,000)
  window: Size = 3,          // how many lines on each side of an event are near it
  reading: Columns?,         // the columns that have the sign, number and unit, counting from 1
  shapes: Bool,              // only list the shapes and their counts, as an approved list
  faults: Bool,              // gather the findings into faults
  cr: Bool,                  // lines end with CR alone
} where not (shapes and faults), "--faults can't be used with --shapes"

// What's printed.
type View = shapes | findings | faults

Options is cli.Cli {
  capture as "CAPTURE", approved as "--approved FILE", suspect as "--suspect FILE"
  rare as "--rare LINES", window as "--window LINES", reading as "--reading FROM-TO"
}

// A span as the user writes it, which counts from 1 and includes both ends.
data Columns { span: Span }

Columns is Shown {
  fn text(self) -> Text { "{@span.from + 1}-{@span.to}" }
}

Columns is FromText {
  misfit = "must be FROM-TO, two whole numbers with 1 <= FROM <= TO"

  fn read(text: Str) -> Columns? {
    (first, some(last)) = text.cut('-') else return none
    (from, to) = (try first.parse_size_clamped(), try last.parse_size_clamped())

    // No line reaches a column that's too large for a Size, but two of those still have an order.
    if from == 0 or first.pad_start(last.size, '0') > last.pad_start(first.size, '0') {
      return none
    }

    Columns { span: Span { from: from - 1, to } }
  }
}

fn main() -> u8 {
  // Results are printed only once, and only for what a count that succeeded returned.
  claim before print_results(census, _, _) {
    last capture.count returned counted and identical(counted, census)
  }

  // Both kinds of list have been read by then, each from all the files that its own option names.
  claim before print_results(_, rules, _) {
    last cli.read<Options> returned asked
      and (any read_lists(files) returned shapes {
        identical(files, asked.approved) and identical(shapes else Set(), rules.approved)
      })
      and (any read_lists(files) returned shapes {
        identical(files, asked.suspect) and identical(shapes, rules.suspect)
      })
  }

  // They're printed unless the capture is empty, and by the options that the user asked for.
  claim after capture.count returned counted {
    if counted.bytes > 0 { print_results called } else { result == 2 }
  }

  claim before print_results(census, rules, view) {
    last cli.read<Options> returned asked
      and rules.rare_lines == (asked.rare else survey.default_rare_lines(census.lines))
      and rules.window == asked.window
      and census.columns == (asked.reading?.span else layout.whole_line)
      and (view == :shapes) == asked.shapes
      and (view == :faults) == asked.faults
  }

  claim print_results.calls.size <= 1
  claim every print_results returned code { result == code }
  claim if read_list failed _ { result == 2 }
  claim if capture.count failed _ { result == 2 }
  claim if print_results failed _ { result == 3 }

  options = cli.read<Options>("shape-survey") catch e { return cli.report(e) }
  approved = read_lists(options.approved) catch e {
    return io.report(2, "shape-survey: the approved list: {e}")
  }

  suspect = read_lists(options.suspect) catch e {
    return io.report(2, "shape-survey: the suspect list: {e}")
  }

  line_end: LineEnd = if options.cr { '\r' } else { '\n' }
  columns = options.reading?.span else layout.whole_line
  census = capture.count(options.capture?.path(), line_end, columns) catch e {
    return io.report(2, "shape-survey: {e}")
  }

  if census.bytes == 0 { return io.report(2, "shape-survey: the capture is empty") }

  rare_lines = options.rare else survey.default_rare_lines(census.lines)
  rules = Rules { rare_lines, approved: approved else Set(), suspect, window: options.window }
  view: View = if options.shapes { :shapes } else if options.faults { :faults } else { :findings }
  print_results(census, rules, view) catch e {
    io.report(3, "shape-survey: the output is incomplete: {e}")
  }
}

fn read_lists(files: [cli.File]) -> Set<List<u8>>? {
  // Every shape on every list counts, and no other does, or there's an error.
  claim if succeeds {
    every file in files {
      any read_list(list, _) returned listed {
        identical(list, file) and result is some(shapes) and shapes.has_all(listed)
      }
    }
  }

  claim if succeeds and result is some(shapes) {
    every shape in shapes {
      any read_list returned listed { listed.has(shape) }
    }
  }

  claim if read_list failed _ { fails }

  if files.is_empty() { return none }

  var shapes = Set<List<u8>>()
  for file in files {
    shapes.add_all(read_list(file, is_one_of_several: files.size > 1))
  }

  shapes
}

// The kind of list doesn't say which one has the mistake, if there are several.
data MistakeIn { file: cli.File, mistake: NotAShape }

MistakeIn is Shown {
  fn text(self) -> LogLine { "{@file}: {@mistake}" }
}

fn read_list(file: cli.File, is_one_of_several: Bool) -> Set<List<u8>> {
  shape_list.parse(io.read(file.path())) catch NotAShape(mistake) {
    if is_one_of_several { fail MistakeIn { file, mistake } }
    fail mistake
  }
}

// Returns the exit code.
fn print_results(census: Census, rules: Rules, view: View) -> u8 {
  proved require census.has_history()

  // Firmware never passes without a line to show for it.
  proved require census.lines > 0

  // The code is 1 just when some shape is rare or suspect, and isn't approved.
  claim if succeeds and view != :shapes {
    result
      == if any group in 0..census.groups.size { survey.deserves_finding(census, rules, group) } {
        1
      } else {
        0
      }
  }

  // The report is of this census's own survey.
  claim if succeeds {
    report.print_survey.calls.size == Int(view == :findings)
      and report.print_faults.calls.size == Int(view == :faults)
  }

  claim before report.print_survey(_, reported, _, found) {
    identical(reported, census) and identical(found, Survey.of(census, rules))
  }

  claim before report.print_faults(_, reported, used, found) {
    identical(reported, census)
      and identical(used, rules)
      and identical(found, Survey.of(census, rules))
  }

  if view == :shapes {
    io.with_stdout(add => report.write_shapes(census, add))
    return 0
  }

  found = Survey.of(census, rules)

  // The report writes beside a parallel loop, where `add` can't be called. `with_stdout` still
  // fails if any output was lost.
  var output = Output.new()
  io.with_stdout(_ => if view == :faults {
    report.print_faults(edit output, census, rules, found)
  } else {
    report.print_survey(edit output, census, rules, found)
  })

  if found.flagged.is_empty() { 0 } else { 1 }
}
