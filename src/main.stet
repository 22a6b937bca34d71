// The command line, the files and the exit codes.
import cli
import io
import ./capture
import ./report

// Groups the lines of a balance's output by shape.
data Options {
  capture: cli.FileOrDash?,  // what the balance printed, or else standard input
  cr: Bool,                  // lines end with CR alone
}

Options is cli.Cli { capture as "CAPTURE" }

fn main() -> u8 {
  options = cli.read<Options>("shape-survey") catch e { return cli.report(e) }
  line_end: u8 = if options.cr { '\r' } else { '\n' }
  census = capture.count(options.capture?.path(), line_end) catch e {
    return io.report(2, "shape-survey: {e}")
  }

  io.with_stdout(add => report.write_shapes(census, add)) catch e {
    return io.report(3, "shape-survey: the output is incomplete: {e}")
  }

  0
}
