// Counts bytes as they're read, in pieces that are cut anywhere.
import ./census { Census }
import ./classes { LineEnd }
import ./counter { Counter }
import ./layout { Span }
import ./plain_pass { is_whole_lines }

const cache_line = 64

// The bytes that have been read but not used. A line may be of any length, so this grows.
type Buffer { bytes: List<u8> = [], start: Size = 0, end: Size = 0 }
  claim @start <= @end <= @bytes.size

inline fn Buffer.unused(self) -> [u8] { @bytes[@start..@end] }

fn Buffer.use_up(edit self, size: Size) {
  require size <= @end - @start
  claim @unused() == (old self).unused()[size..]

  // The system copies faster to the start of a cache line.
  left = @end - @start - size
  end = left.round_up(cache_line)
  @bytes.grow_to(end, 0)
  @bytes.copy_items(@start + size, end - left, left)
  (@start, @end) = (end - left, end)
}

// A whole capture, or a part of one, whose first line is kept apart as its head.
pub type Intake {
  pub readonly is_part: Bool,
  pub readonly counter: Counter,
  head: List<u8> = [],
  body: ProofOnly<List<u8>> = proof_only([]),  // what the counter has had
  buffer: Buffer = Buffer {},
}
  claim @counter.census.counted == plain_pass.lines_of(@body, @counter.line_end)
  claim is_whole_lines(@body, @counter.line_end)
  claim is_whole_lines(@head, @counter.line_end) and (@is_part or @head.is_empty())
  claim if @is_part and @head.is_empty() {
    @body.is_empty() and not @buffer.unused().has(@counter.line_end)
  }

pub fn Intake.of_whole(line_end: LineEnd, columns: Span) -> Intake {
  Intake { is_part: false, counter: Counter.new(line_end, columns) }
}

pub fn Intake.of_part(line_end: LineEnd, columns: Span) -> Intake {
  Intake { is_part: true, counter: Counter.new(line_end, columns) }
}

// All that has been read.
pub spec fn Intake.text(self) -> List<u8> { @head + @body + @buffer.unused() }

// Has `read_into` put up to `most` bytes in the buffer, and counts them. Both return how many.
pub inline fn Intake.read<E>(
  edit self,
  most: Size,
  read_into: fn(edit [u8]) -> Size fails E,
) -> Size {
  @buffer.bytes.grow_to(@buffer.end + most + cache_line, 0)
  size = read_into(edit @buffer.bytes[@buffer.end..@buffer.end + most])
  @accept(size)
  size
}

pub fn Intake.add(edit self, piece: [u8]) {
  claim @text() == (old self).text() + piece and @counter.line_end == old @counter.line_end

  _ = @read(piece.size, (edit into) => {
    into.copy_from(piece)
    piece.size
  })
}

// Takes in the bytes that have been put after the buffer's end.
fn Intake.accept(edit self, size: Size) {
  require size <= @buffer.bytes.size - @buffer.end
  claim @text() == (old self).text() + old @buffer.bytes[@buffer.end..@buffer.end + size]
  claim @counter.line_end == old @counter.line_end

  line_end = @counter.line_end
  ends_line = @buffer.bytes[@buffer.end..@buffer.end + size].has(line_end)
  @buffer.end += size
  if not ends_line { return }

  text = @buffer.unused()
  head_size = if @is_part and @head.is_empty() { text.find_or_end(line_end) + 1 } else { 0 }
  @head.extend(text[..head_size])
  used = head_size + @counter.add(text[head_size..])
  proof plain_pass.lines_join(@body, text[head_size..used], line_end)
  @body = proof_only(@body + text[head_size..used])
  @buffer.use_up(used)
}

pub fn Intake.finish(take self) -> Census {
  require not @is_part
  claim result.is_of(@text(), @counter.line_end) and result.columns == @counter.census.columns

  Intake { counter, buffer, body, .. } = take self
  proof plain_pass.lines_join(body, buffer.unused(), counter.line_end)
  counter.finish(buffer.unused())
}

pub fn Intake.finish_part(take self) -> Part {
  require @is_part
  claim result.text() == @text() and result.line_end == @counter.line_end

  Intake { counter, head, body, buffer, .. } = take self
  (rest, line_end) = (buffer.unused(), counter.line_end)
  if head.is_empty() {
    return Part { line_end, head: rest, census: Census.new(counter.census.columns) }
  }

  whole = (rest.find_last(line_end) else -1) + 1
  proof plain_pass.lines_join(body, rest[..whole], line_end)
  Part {
    line_end,
    head,
    body: proof_only(body + rest[..whole]),
    census: counter.finish(rest[..whole]),
    tail: rest[whole..],
  }
}

// A part is cut at any byte, so its first and last lines may be shared with its neighbors.
pub type Part {
  pub readonly line_end: LineEnd,
  head: List<u8>,  // up to and including the first line end, or the whole part if it has none
  body: ProofOnly<List<u8>> = proof_only([]),  // the whole lines after that
  census: Census,  // of the body
  tail: List<u8> = [],  // what follows the last line end
}
  claim @census.is_of(@body, @line_end) and is_whole_lines(@body, @line_end)
  claim @head.last() == @line_end or (@body.is_empty() and @tail.is_empty())

pub spec fn Part.text(self) -> List<u8> { @head + @body + @tail }

// Puts the parts together again, in order.
pub type Joiner {
  pub readonly line_end: LineEnd,
  body: ProofOnly<List<u8>> = proof_only([]),
  pub readonly census: Census,  // of the body
  open_line: List<u8> = [],
}
  claim @census.is_of(@body, @line_end) and is_whole_lines(@body, @line_end)

pub fn Joiner.new(line_end: LineEnd, columns: Span) -> Joiner {
  Joiner { line_end, census: Census.new(columns) }
}

pub spec fn Joiner.text(self) -> List<u8> { @body + @open_line }

pub fn Joiner.add(edit self, take part: Part) {
  require part.line_end == @line_end and part.census.columns == @census.columns
  claim @text() == (old self).text() + part.text() and @census.columns == old @census.columns

  Part { head, body, census, tail, .. } = take part
  @open_line.extend(head)
  if head.last() != @line_end { return }

  proof plain_pass.lines_join(@body, @open_line, @line_end)
  @census.append(Census.of(@open_line, @line_end, @census.columns))
  @census.append(census)
  @body = proof_only(@body + @open_line + body)
  @open_line = tail
}

pub fn Joiner.finish(take self) -> Census {
  claim result.is_of(@text(), @line_end) and result.columns == @census.columns

  Joiner { line_end, body, census, open_line } = take self
  proof plain_pass.lines_join(body, open_line, line_end)
  var whole = census
  whole.append(Census.of(open_line, line_end, whole.columns))
  whole
}
