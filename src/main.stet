// The command line, the files and the exit codes.
import cli
import io
import ./census { Census }
import ./report

// Groups the lines of a balance's output by shape.
data Options {
  capture: cli.FileOrDash?,  // what the balance printed, or else standard input
  cr: Bool,                  // lines end with CR alone
}

Options is cli.Cli { capture as "CAPTURE" }

fn main() -> u8 {
  options = cli.read<Options>("shape-survey") catch e { return cli.report(e) }
  capture = io.reader_or_stdin(options.capture?.path()).read_all() catch e {
    return io.report(2, "shape-survey: {e}")
  }

  census = Census.of(capture, if options.cr { '\r' } else { '\n' })
  io.with_stdout(add => report.write_shapes(census, add)) catch e {
    return io.report(3, "shape-survey: the output is incomplete: {e}")
  }

  0
}
