// Reads a list of shapes, which has one on each line. A comment begins with `#`.
import ./classes

pub data NotAShape { line: Int, column: Int }

NotAShape is Shown {
  fn text(self) -> Text {
    "line {@line}, column {@column}: this isn't the symbol of a class"
  }
}

pub fn parse(list: [u8]) -> Set<List<u8>> {
  var shapes = Set<List<u8>>()
  for index, line in list.replace("\r\n", "\n").split_where(byte => byte is '\r' | '\n') {
    entry = line.cut('#').0.trim_end()
    shape = entry.trim_start()
    if shape.find_where(byte => not classes.is_symbol(byte)) is some(at) {
      fail NotAShape { line: index + 1, column: entry.size - shape.size + at + 1 }
    }

    if not shape.is_empty() { shapes.add(shape) }
  }

  shapes
}
