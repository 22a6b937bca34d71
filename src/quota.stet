// Any shape can be turned into any other, so slips explain a line only if they leave more than half
// of it unchanged. A symbol that only moved is unchanged, and the line's ending doesn't count.
import ./classes { body_size }
import ./slips { Slip }

// How many symbols the slips between two shapes have to leave unchanged.
pub type Quota = waived | at_least(symbols: Size, usual: Parts, rare: Parts)

// The sizes of a shape's two parts.
data Parts { body: Size, ending: Size }

inline fn Parts.of(shape: [u8]) -> Parts {
  body = body_size(shape)
  Parts { body, ending: shape.size - body }
}

// Returns none if one shape is so short that no slips could leave enough.
pub inline fn Quota.of(usual: [u8], rare: [u8]) -> Quota? {
  // A capture often begins and ends in the middle of a line, so any part of one will do.
  if usual.starts_with(rare) or usual.ends_with(rare) { return :waived }

  (usual_parts, rare_parts) = (Parts.of(usual), Parts.of(rare))
  symbols = max(usual_parts.body, rare_parts.body) / 2 + 1
  most = min(usual.size, rare.size) - min(usual_parts.ending, rare_parts.ending)
  if most < symbols { none } else { :at_least(symbols, usual_parts, rare_parts) }
}

pub inline fn Quota.is_met_by(self, made: [Slip]) -> Bool {
  match self {
    :waived => true
    :at_least(symbols, usual, rare) => unchanged(made, usual, rare) >= symbols
  }
}

// How many symbols the slips leave or only move, apart from an ending that the shapes still share.
inline fn unchanged(made: [Slip], usual: Parts, rare: Parts) -> Int {
  var kept: Int = usual.body + usual.ending, ending_kept: Int = usual.ending
  for slip in made {
    lost = slip.change.symbols_lost()
    kept -= lost
    ending_kept -= max(slip.at + lost, usual.body) - max(slip.at, usual.body)
  }

  kept - min(ending_kept, rare.ending)
}
