// Reads a capture and counts it. A file is counted in parts, on all cores. A pipe is counted on
// one, which is faster than the system can fill it.
import cores
import io
import system
import ./census { Census }
import ./classes { LineEnd }
import ./intake { Intake, Joiner, Part }
import ./layout { Span }
import ./plain_pass

type Positive = Size where it > 0

pub data Sizes {
  buffer: Positive = 256 * 1024,  // fits in one core's cache
  least_part: Positive = 1024 * 1024,
  largest_part: Positive = 16 * 1024 * 1024,
}

// Counts the lines of a file, or of standard input if there's no path.
pub fn count(path: Path?, line_end: LineEnd, columns: Span, sizes: Sizes = Sizes {}) -> Census {
  // If nothing changes the file meanwhile, the census is of all of it, or else there's none.
  claim never uses files except [files.read]
  claim every contents: List<u8> {
    if succeeds and path is some(named) and io.holds(named.display(), contents) {
      result.is_of(contents, line_end)
    }
  }

  // So it is for `< FILE`. For any other standard input, it's the pipe's census.
  claim every contents: List<u8> {
    every io.open_stdin returned stdin {
      if succeeds and stdin is some(file) and io.holds(file.name, contents) {
        result.is_of(contents, line_end)
      }
    }
  }

  claim if succeeds and path is none {
    (io.open_stdin returned some(_))
      or (last count_pipe(line_end, columns, _) returned piped and identical(piped, result))
  }

  claim if succeeds { result.has_history() and result.columns == columns }

  opened: io.File? = if path is some(named) { io.open(named) } else { io.open_stdin() }
  match opened {
    some(file) => count_file(file, line_end, columns, sizes)
    none => count_pipe(line_end, columns, sizes)
  }
}

fn count_file(file: io.File, line_end: LineEnd, columns: Span, sizes: Sizes) -> Census {
  claim every contents: List<u8> {
    if succeeds and io.holds(file.name, contents) { result.is_of(contents, line_end) }
  }

  claim if succeeds { result.has_history() and result.columns == columns }

  var reader = file.reader()
  if reader.size() is some(size) and size >= 2 * sizes.least_part {
    return count_in_parts(file, file.size(), line_end, columns, sizes)
  }

  var intake = Intake.of_whole(line_end, columns)
  while reader.fill(1) > 0 {
    invariant reader.name == file.name and reader.end == system.no_limit
    invariant intake.counter.line_end == line_end
    invariant every contents: List<u8> {
      if io.holds(file.name, contents) {
        reader.position() <= contents.size and intake.text() == contents[..reader.position()]
      }
    }

    piece = reader.buffered().first_items(sizes.buffer)
    intake.add(piece)
    reader.skip(piece.size)
  }

  intake.finish()
}

fn count_pipe(line_end: LineEnd, columns: Span, sizes: Sizes) -> Census {
  // There's no census until the pipe has closed, and then it has as many bytes as the pipe gave. A
  // claim can't name the bytes themselves.
  claim if succeeds {
    last Stdin.read_into returned :closed and result.bytes == piped_bytes()
  }

  claim if succeeds { result.has_history() and result.columns == columns }

  var intake = Intake.of_whole(line_end, columns)
  while intake.read(sizes.buffer, read_stdin) > 0 {
    invariant intake.text().size == piped_bytes()
  }

  proof plain_pass.lines_make_up_text(intake.text(), intake.counter.line_end)
  intake.finish()
}

spec fn piped_bytes() -> Int {
  Stdin.read_into.calls.sum(call => if call.result is some(:ok(size)) { size } else { 0 })
}

// An io.Reader would copy each byte once more.
fn read_stdin(edit into: [u8]) -> Size {
  reason: system.FsError = match Stdin.read_into(edit into) {
    :ok(size) => return size
    :closed => return 0
    :failed(why) => why
    :timed_out => :busy
    :canceled => :canceled
    :malformed => :other
  }

  fail io.Error { path: "standard input", reason }
}

// As with an io.Reader, a file that grows is read up to `size`, and one that shrinks is an error.
fn count_in_parts(
  file: io.File,
  size: Size,
  line_end: LineEnd,
  columns: Span,
  sizes: Sizes,
) -> Census {
  claim every contents: List<u8> {
    if succeeds and io.holds(file.name, contents) and size == contents.size {
      result.is_of(contents, line_end)
    }
  }

  claim if succeeds { result.has_history() and result.columns == columns }

  part_bytes = max(min(size.ceil_div(cores.count()), sizes.largest_part), sizes.least_part)
  starts = List.filled_by(size.ceil_div(part_bytes), part => part * part_bytes)
  join_parts(file, size, starts, part_bytes, line_end, columns, sizes).finish()
}

fn join_parts(
  file: io.File,
  size: Size,
  starts: [Int],
  part_bytes: Positive,
  line_end: LineEnd,
  columns: Span,
  sizes: Sizes,
) -> Joiner {
  proved require every part, start in starts { start == part * part_bytes }
  claim if succeeds {
    result.line_end == line_end and result.census.columns == columns
  }

  claim every contents: List<u8> {
    if succeeds and io.holds(file.name, contents) and size == contents.size {
      result.text() == contents[..min(starts.size * part_bytes, size)]
    }
  }

  cores.fold(
    starts,
    :in_order,
    Joiner.new(line_end, columns),
    start => read_part(file, start, min(start + part_bytes, size), line_end, columns, sizes),
    (edit joined, take part) => joined.add(part),
  )
}

fn read_part(
  file: io.File,
  start: Size,
  end: Size,
  line_end: LineEnd,
  columns: Span,
  sizes: Sizes,
) -> Part {
  require start <= end
  claim every contents: List<u8> {
    if succeeds and io.holds(file.name, contents) and end <= contents.size {
      result.text() == contents[start..end]
    }
  }

  var intake = Intake.of_part(line_end, columns), at = start
  while at < end {
    invariant every contents: List<u8> {
      if io.holds(file.name, contents) and end <= contents.size {
        intake.text() == contents[start..at]
      }
    }

    size = min(sizes.buffer, end - at)
    if intake.read(size, (edit into) => file.read_at(at, edit into)) < size {
      fail file.error(:busy)
    }

    at += size
  }

  intake.finish_part()
}
