// Reads a capture and counts it. A file is counted in parts, on all cores. A pipe is counted on
// one, which is faster than the system can fill it.
import cores
import io
import system
import ./census { Census }
import ./classes { LineEnd }
import ./counter { Counter }

const cache_line = 64

type Positive = Size where it > 0

pub data Sizes {
  buffer: Positive = 256 * 1024,  // fits in one core's cache
  least_part: Positive = 1024 * 1024,
  largest_part: Positive = 16 * 1024 * 1024,
}

// A part is cut at any byte, so its first and last lines may be shared with its neighbors.
data Part {
  head: List<u8>,  // up to and including the first line end, or the whole part if it has none
  body: Census,    // the whole lines after that
  tail: List<u8>,  // what follows the last line end
}

// Calls `read_into` until it returns 0. That puts some bytes in a buffer, and says how many. When
// they end a line, `use_up` gets all the unused bytes, and says how many it used. Returns the rest.
fn read_lines<E>(
  line_end: LineEnd,
  read_bytes: Positive,
  read_into: fn(edit [u8]) -> Int fails E,
  use_up: fn([u8]) -> Size,
) -> List<u8> {
  var buffer = List<u8>.filled(2 * cache_line + read_bytes, 0), start: Size = 0, end: Size = 0
  loop {
    // A line may be of any length.
    buffer.grow_to(end + read_bytes + cache_line, 0)
    size = read_into(edit buffer[end..end + read_bytes])
    if size == 0 { break }

    end += size
    if not buffer[end - size..end].has(line_end) { continue }

    // The system copies faster to the start of a cache line.
    start += use_up(buffer[start..end])
    unused = end - start
    end = unused.round_up(cache_line)
    buffer.copy_items(start, end - unused, unused)
    start = end - unused
  }

  buffer.truncate(end)
  buffer.remove_range(0, start)
  buffer
}

// Puts the parts together again, in order.
type Joiner { line_end: LineEnd, census: Census = Census.new(), open_line: List<u8> = [] }

fn Joiner.add(edit self, take part: Part) {
  Part { head, body, tail } = take part
  @open_line.extend(head)
  if head.last() != @line_end { return }

  @census.append(Census.of(@open_line, @line_end))
  @census.append(body)
  @open_line = tail
}

fn Joiner.finish(take self) -> Census {
  @census.append(Census.of(@open_line, @line_end))
  take @census
}

// Counts the lines of a file, or of standard input if there's no path.
pub fn count(path: Path?, line_end: LineEnd, sizes: Sizes = Sizes {}) -> Census {
  opened: io.File? = if path is some(named) { io.open(named) } else { io.open_stdin() }
  match opened {
    some(file) => count_file(file, line_end, sizes)
    none => count_stream(line_end, sizes, read_stdin)
  }
}

fn count_file(file: io.File, line_end: LineEnd, sizes: Sizes) -> Census {
  var reader = file.reader()
  if reader.size() is some(size) and size >= 2 * sizes.least_part {
    count_in_parts(file, size, line_end, sizes)
  } else {
    count_stream(line_end, sizes, (edit into) => read_next(edit reader, edit into))
  }
}

fn count_stream<E>(
  line_end: LineEnd,
  sizes: Sizes,
  read_into: fn(edit [u8]) -> Int fails E,
) -> Census {
  var counter = Counter.new(line_end)
  rest = read_lines(line_end, sizes.buffer, read_into, text => counter.add(text))
  counter.finish(rest)
}

// An io.Reader would copy each byte once more.
fn read_stdin(edit into: [u8]) -> Int {
  reason: system.FsError = match Stdin.read_into(edit into) {
    :ok(size) => return size
    :closed => return 0
    :failed(why) => why
    :timed_out => :busy
    :canceled => :canceled
    :malformed => :other
  }

  fail io.Error { path: "standard input", reason }
}

fn read_next(edit reader: io.Reader, edit into: [u8]) -> Int {
  size = min(reader.fill(1), into.size)
  into[..size].copy_from(reader.buffered()[..size])
  reader.skip(size)
  size
}

// As with an io.Reader, a file that grows is read up to `size`, and one that shrinks is an error.
fn count_in_parts(file: io.File, size: Size, line_end: LineEnd, sizes: Sizes) -> Census {
  part_bytes = max(min(size.ceil_div(cores.count()), sizes.largest_part), sizes.least_part)
  joiner = cores.fold(
    List.filled_by(size.ceil_div(part_bytes), part => part * part_bytes),
    :in_order,
    Joiner { line_end },
    start => read_part(file, start, min(start + part_bytes, size), line_end, sizes),
    (edit joined, take part) => joined.add(part),
  )

  joiner.finish()
}

fn read_part(file: io.File, start: Size, end: Size, line_end: LineEnd, sizes: Sizes) -> Part {
  var at = start, head = List<u8>(), counter = Counter.new(line_end)
  rest = read_lines(
    line_end,
    sizes.buffer,
    (edit into) => {
      size = min(into.size, end - at)
      if file.read_at(at, edit into[..size]) < size { fail file.error(:busy) }
      at += size
      size
    },
    text => {
      if not head.is_empty() { return counter.add(text) }

      head = text[..text.find_or_end(line_end) + 1]
      head.size + counter.add(text[head.size..])
    },
  )

  if head.is_empty() { return Part { head: rest, body: Census.new(), tail: [] } }

  whole = (rest.find_last(line_end) else -1) + 1
  Part { head, body: counter.finish(rest[..whole]), tail: rest[whole..] }
}
