// The prover can't multiply two unknown words. But there are only 2,080 columns, with a few bits
// each, so the build tries them all.
part of row_masks

const trial = Trial.run()

type Trial { has_passed: Bool }
  claim if @has_passed {
    every line_bytes in 1..row_bytes + 1 {
      every column in 0..line_bytes { make(column, line_bytes).is_at(column, line_bytes) }
    }
  }

fn Trial.run() -> Trial {
  Trial { has_passed: every line_bytes in 1..row_bytes + 1 { check_size(line_bytes) } }
}

fn check_size(line_bytes: LineBytes) -> Bool {
  claim if result {
    every column in 0..line_bytes { make(column, line_bytes).is_at(column, line_bytes) }
  }

  every column in 0..line_bytes { make(column, line_bytes).check(column, line_bytes) }
}

fn ColumnMask.check(self, column: Size, line_bytes: LineBytes) -> Bool {
  claim if result { @is_at(column, line_bytes) }

  check_bits(@bits, column, line_bytes)
    and @check_gather(column, line_bytes)
    and (column != line_bytes - 1 or check_ends(@bits, line_bytes))
}

fn check_bits(mask: u64, column: Size, line_bytes: LineBytes) -> Bool {
  claim if result { is_column(mask, column, line_bytes) }

  every k in 0..row_bytes {
    is_set(mask, k) == (k / line_bytes < lines_in_row(line_bytes) and k % line_bytes == column)
  }
}

fn check_ends(ends: u64, line_bytes: LineBytes) -> Bool {
  claim if result { measures_lines(ends, line_bytes) }

  lines = lines_in_row(line_bytes)
  every lane in 0..row_bytes + 1 {
    whole = min(lane / line_bytes, lines)
    (ends & lanes_before(lane)).bit_width() == whole * line_bytes
      and (ends & ~lanes_before(lane)).count_ones() == lines - whole
  }
}

// Counts down through the subsets of its bits.
fn ColumnMask.check_gather(self, column: Size, line_bytes: LineBytes) -> Bool {
  claim if result {
    every mask: u64 { is_gathered(@gather(mask), mask & @bits, column, line_bytes) }
  }

  var subset = @bits
  while check_gathered(@gather(subset), subset, column, line_bytes) {
    invariant (subset & @bits) == subset
    invariant every mask: u64 {
      (mask & @bits) <= subset or is_gathered(@gather(mask), mask & @bits, column, line_bytes)
    }

    decreases subset

    if subset == 0 { return true }
    next = (subset - 1) & @bits
    prove every mask: u64 { (mask & @bits) <= next or (mask & @bits) >= subset }
    subset = next
  }

  false
}

fn check_gathered(word: u64, mask: u64, column: Size, line_bytes: LineBytes) -> Bool {
  claim if result { is_gathered(word, mask, column, line_bytes) }

  lines = lines_in_row(line_bytes)
  every line in 0..lines {
    is_set(word, 64 - lines + line) == is_set(mask, line * line_bytes + column)
  }
}

fn is_set(mask: u64, k: Int) -> Bool {
  claim result == has_bit(mask, k)

  0 <= k < 64 and ((mask >> k) & 1) == 1
}
