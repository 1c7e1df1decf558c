part of line_shape

spec fn has_no_newline(text: [u8], from: Int, to: Int) -> Bool {
  0 <= from <= to <= text.size and every at in from..to { text[at] != '\n' }
}

// Whether the first `count` starts are each followed by the next line's, before the last 8 bytes.
spec fn are_line_starts(text: [u8], starts: [Size], count: Int) -> Bool {
  0 <= count < starts.size and every line in 0..count {
    starts[line] < starts[line + 1] <= text.size - 8
      and starts[line + 1] == line_end(text, starts[line])
  }
}

// Whether those are all of the lines that end before `searched`.
spec fn has_found(text: [u8], starts: [Size], count: Int, searched: Int) -> Bool {
  are_line_starts(text, starts, count) and has_no_newline(text, starts[count], searched)
}

// Whether the mask has a bit for each LF in the 64 bytes at `at`, but for the first `passed` bytes.
spec fn marks_newlines(mask: u64, text: [u8], at: Int, passed: Int) -> Bool {
  0 <= at <= text.size - 64
    and 0 <= passed <= 64
    and every k in 0..64 { has_bit(mask, k) == (k >= passed and text[at + k] == '\n') }
}

proof fn lowest_bit(mask: u64) {
  spec rest = mask & (mask -% 1)
  spec lowest = mask.trailing_zeros()

  claim if mask == 0 { rest == 0 and mask.count_ones() == 0 }
  claim if mask != 0 { rest.count_ones() == mask.count_ones() - 1 } by bits
  claim if mask != 0 { has_bit(mask, lowest) }
  claim every k in 0..lowest { not has_bit(mask, k) }
  claim every k in 0..64 { has_bit(rest, k) == (has_bit(mask, k) and k != lowest) }
}

proof fn line_ends_at(text: [u8], start: Int, newline: Int) {
  require has_no_newline(text, start, newline), newline < text.size, text[newline] == '\n'
  claim line_end(text, start) == newline + 1
}
