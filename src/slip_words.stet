// Puts a slip in words. A fault's name has the same words as its findings, without their columns.
import ./classes { named }
import ./slips { Change, Slip }

pub fn without_columns(change: Change) -> Text {
  var out: Text = ""
  add_change(edit out, change, left_column: none)
  out
}

// Columns are those of the usual shape, and count from 1.
pub fn add_with_columns(edit out: Text, slip: Slip) {
  column = slip.at + 1
  add_change(edit out, slip.change, left_column: column)
  match slip.change {
    :extra(_) | :missing(_) | :replaced(_, _) => out.add(" at column {column}")
    :moved_right(_, passed) => out.add(" from column {column} to {column + passed.size}")
    :moved_left(_, passed) => out.add(" from column {column + passed.size} to {column}")
    :swapped(_, between, _) => out.add(" at {column + between.size + 1}")
  }
}

// Only a swap has a column in the middle of its words.
fn add_change(edit out: Text, change: Change, left_column: Int?) {
  match change {
    :extra(symbols) => out.add("{named(symbols)} is extra")
    :missing(symbols) => out.add("{named(symbols)} is missing")
    :replaced(usual, rare) => out.add("{named(usual)} became {named(rare)}")
    :moved_right(symbol, _) | :moved_left(symbol, _) => out.add("{named([symbol])} moved")
    :swapped(left, _, right) => {
      out.add(named([left]))
      if left_column is some(column) { out.add(" at column {column}") }
      out.add(" changed places with {named([right])}")
    }
  }
}
