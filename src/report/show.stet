// How the report shows counts, shares and a capture's bytes.

pub fn counted(count: Int, noun: Str) -> Text {
  "{count.with_commas()} {noun}{if count == 1 { "" } else { "s" }}"
}

// Gives two significant digits, however small the part is.
pub fn percent(part: Int, whole: Int) -> Text {
  share = 100.0 * F64(part) / F64(whole)
  var places = 0
  while part > 0 and share * F64(10).powi(places) < 10.0 { places += 1 }
  "{share.to_fixed(places)}%"
}

pub fn add_quoted(edit out: Text, line: [u8]) {
  out.push('"')
  add_escaped(edit out, line)
  out.push('"')
}

// Shows every byte, and lets none of them act on the terminal.
pub fn add_escaped(edit out: Text, bytes: [u8]) {
  for byte in bytes {
    match byte {
      '\r' => out.add("\\r")
      '\n' => out.add("\\n")
      '\t' => out.add("\\t")
      '"' | '\\' => out.add("\\{Char(byte)}")
      ' '..='~' => out.push(byte)
      else => out.add("\\x{byte.hex(2)}")
    }
  }
}
