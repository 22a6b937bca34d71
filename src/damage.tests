// Damages a shape, and keeps track of what was really done to it, for the tests of explanations.
import random { Rng }

const noise_symbols = "-_9.X"

// A symbol counts if it's an original one, outside the ending.
data Traced { symbol: u8, counts: Bool }

pub type Damaged { traced: List<Traced> }

pub fn Damaged.new(shape: [u8]) -> Damaged {
  Damaged { traced: shape.map(symbol => Traced { symbol, counts: symbol is not 'R' | 'N' }) }
}

pub fn Damaged.shape(self) -> List<u8> { @traced.map(it => it.symbol) }

pub fn Damaged.unchanged(self) -> Int { @traced.count(it => it.counts) }

pub data Made { cost: Int, touched: Int }

// Puts `added` in place of `lost` symbols, or of as many as are left.
fn Damaged.splice(edit self, at: Size, lost: Size, added: [u8]) -> Made {
  end = min(at + lost, @traced.size)
  @traced.remove_range(at, end)
  for symbol in reverse added { @traced.insert(at, Traced { symbol, counts: false }) }
  touched = max(end - at, added.size)
  Made { cost: if touched == 0 { 0 } else { 1 + touched }, touched }
}

// Moves a symbol or swaps two, or else loses up to `most` and adds up to `most` of these.
pub fn Damaged.make_slip(
  edit self,
  edit rng: Rng,
  most: Size,
  symbols: [u8] = noise_symbols,
) -> Made {
  size = @traced.size
  if size > 1 and rng.below(3) == 0 {
    (at, other) = (rng.below(size), rng.below(size))
    if rng.below(2) == 0 {
      @traced.swap(at, other)
    } else {
      moved = @traced.remove(at)
      @traced.insert(other, moved)
    }

    return Made { cost: 1, touched: (at - other).abs() + 1 }
  }

  (at, lost, added) = (rng.below(size + 1), rng.below(most + 1), rng.below(most + 1))
  @splice(at, lost, any_of(symbols, added, edit rng))
}

pub fn any_of(symbols: [u8], count: Size, edit rng: Rng) -> List<u8> {
  List.filled_by(count, _ => symbols[rng.below(symbols.size)])
}

// One symbol's damage, for a test to take as a parameter.
pub data Noise { effect: Effect, place: u16, symbol: u8 }

pub type Effect = overwrites | adds | drops

pub fn Damaged.add_noise(edit self, noise: Noise) {
  at = Int(noise.place) % (@traced.size + 1)
  symbol = noise_symbols[Int(noise.symbol) % noise_symbols.size]
  _ = match noise.effect {
    :overwrites => @splice(at, 1, [symbol])
    :adds => @splice(at, 0, [symbol])
    :drops => @splice(at, 1, [])
  }
}
