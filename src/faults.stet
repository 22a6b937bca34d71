// Gathers the findings into faults, by name, and judges the lines of each fault together.
import ./classes { named }
import ./explain { Explanation }
import ./slips { Change }

// Findings with the same name are one fault.
pub type Name = never_ended | stray_bytes | unexplained | slips(words: Text, moves_sign: Bool)

pub fn Name.of(shape: [u8], explanation: Explanation?) -> Name {
  found = explanation else {
    return if stray_symbols(shape) > 0 { :stray_bytes } else { :unexplained }
  }

  if found.is_joined { return :never_ended }
  if stray_symbols(shape) > stray_symbols(found.usual.shape) { return :stray_bytes }

  words = found.slips.map(slip => without_columns(slip.change)).join(" and ")
  :slips(words, found.slips.any(slip => moves_sign(slip.change)))
}

pub fn Name.words(self) -> Str {
  match self {
    :never_ended => "a line never ended"
    :stray_bytes => "stray bytes"
    :unexplained => "unexplained"
    :slips(words, _) => words
  }
}

fn stray_symbols(shape: [u8]) -> Int { shape.count(symbol => symbol is 'C' | 'X') }

fn without_columns(change: Change) -> Text {
  match change {
    :extra(symbols) => "{named(symbols)} is extra"
    :missing(symbols) => "{named(symbols)} is missing"
    :replaced(usual, rare) => "{named(usual)} became {named(rare)}"
    :moved_right(symbol, _) | :moved_left(symbol, _) => "{named([symbol])} moved"
    :swapped(left, _, right) => "{named([left])} changed places with {named([right])}"
  }
}

fn moves_sign(change: Change) -> Bool {
  change is :moved_right('+' | '-', _) | :moved_left('+' | '-', _)
}
