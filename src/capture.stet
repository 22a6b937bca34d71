// Reads a capture in pieces, and counts them on all cores.
import cores
import io
import ./census { Census }

// A piece and its symbols fit in one core's cache.
const default_piece_bytes = 256 * 1024

type PieceBytes = Size where it > 0

// A piece is cut at any byte, so its first and last lines may be shared with its neighbors.
data Piece {
  head: List<u8>,  // up to and including the first line end, or the whole piece if it has none
  body: Census,    // the whole lines after that
  tail: List<u8>,  // what follows the last line end
}

fn Piece.of(text: [u8], line_end: u8) -> Piece {
  last = text.find_last(line_end) else return Piece { head: text, body: Census.new(), tail: [] }
  first = text.find_or_end(line_end)
  Piece {
    head: text[..first + 1],
    body: Census.of(text[first + 1..last + 1], line_end),
    tail: text[last + 1..],
  }
}

// Puts the pieces together again, in order.
type Joiner { line_end: u8, census: Census = Census.new(), open_line: List<u8> = [] }

fn Joiner.add(edit self, take piece: Piece) {
  Piece { head, body, tail } = take piece
  @open_line.extend(head)
  if head.last() != @line_end { return }

  @census.append(Census.of(@open_line, @line_end))
  @census.append(body)
  @open_line = tail
}

fn Joiner.finish(take self) -> Census {
  @census.append(Census.of(@open_line, @line_end))
  take @census
}

fn next_piece(edit reader: io.Reader, piece_bytes: PieceBytes) -> List<u8>? {
  size = min(reader.fill(piece_bytes), piece_bytes)
  if size == 0 { return none }

  text = copy reader.buffered()[..size]
  reader.skip(size)
  text
}

// Counts the lines of a file, or of standard input if there's no path.
pub fn count(path: Path?, line_end: u8, piece_bytes: PieceBytes = default_piece_bytes) -> Census {
  (joiner, _) = cores.fold_stream(
    io.reader_or_stdin(path),
    (edit reader) => next_piece(edit reader, piece_bytes),
    :in_order,
    Joiner { line_end },
    text => Piece.of(text, line_end),
    (edit joined, take piece) => joined.add(piece),
  )

  joiner.finish()
}
