// The vector pass, which replaces each byte with its class and marks the line ends.
import masks
import ./classes

pub const block_bytes = 64

// A table of up to 64 bytes is read by shuffles, so ASCII takes two.
const low_symbols: [u8; 64] = symbols_from(0)
const high_symbols: [u8; 64] = symbols_from(64)

pub data Marks {
  symbols: List<u8>,     // one for each byte
  line_ends: List<u64>,  // a mask for each block, in which the first byte has the lowest bit
}

fn symbols_from(first: u8) -> [u8; 64] {
  var symbols = [u8(0); 64]
  for k in 0..64 { symbols[k] = classes.symbol_of(first + u8(k)) }
  symbols
}

inline fn look_up(byte: u8) -> u8 {
  claim result == classes.symbol_of(byte)

  low = low_symbols[Int(byte & 63)]
  high = high_symbols[Int(byte & 63)]
  if byte < 64 { low } else if byte < 128 { high } else { 'X' }
}

pub fn mark(text: [u8], line_end: u8) -> Marks {
  tested claim result.symbols == text.map(byte => classes.symbol_of(byte))

  var symbols = List<u8>.filled(text.size, 0)
  var line_ends = List<u64>.filled(text.size.ceil_div(block_bytes), 0)
  mark_blocks(text, line_end, edit symbols, edit line_ends)
  for at in text.size.round_down(block_bytes)..text.size {
    symbols[at] = look_up(text[at])
    if text[at] == line_end { line_ends[at / block_bytes] |= u64(1) << (at % block_bytes) }
  }

  Marks { symbols, line_ends }
}

// Marks the whole blocks, and leaves the bytes after the last of them.
simd fn mark_blocks(text: [u8], line_end: u8, edit symbols: [u8], edit line_ends: [u64]) {
  require symbols.size == text.size, line_ends.size >= text.size / block_bytes

  for block in 0..text.size / block_bytes {
    at = block * block_bytes
    var row = [u8(0); block_bytes]
    for k in 0..block_bytes { row[k] = text[at + k] }
    line_ends[block] = masks.bitmask_x64(k => row[k] == line_end)
    for k in 0..block_bytes { row[k] = look_up(row[k]) }
    for k in 0..block_bytes { symbols[at + k] = row[k] }
  }
}
