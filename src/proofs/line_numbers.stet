part of line_shape

// The number whose digits have the `count` values at `from`.
spec fn worth(values: [u8], from: Int, count: Int) -> Int {
  if count <= 0 { return 0 }
  10 * worth(values, from, count - 1) + (values.get(from + count - 1) else 0)
}

spec fn are_digit_values(values: [u8], from: Int, count: Int) -> Bool {
  0 <= from <= values.size - count and every at in from..from + count { values[at] <= 9 }
}

// Whether the `count` values at `from` are those of the digits, after as many zeros as that takes.
spec fn are_padded(values: [u8], from: Int, count: Int, field: [u8]) -> Bool {
  first = from + count - field.size
  0 <= from <= first
    and from + count <= values.size
    and are_digits(field)
    and every at in from..from + count {
      values[at] == if at < first { 0 } else { field[at - first] - '0' }
    }
}

proof fn padding_is_worthless(values: [u8], from: Int, count: Int, field: [u8]) {
  require are_padded(values, from, count, field)
  decreases count
  claim are_digit_values(values, from, count)
  claim worth(values, from, count) == value_of_digits(field, 10)

  if count > 0 {
    padding_is_worthless(values, from, count - 1, field[..max(field.size - 1, 0)])
  }
}

proof fn worth_of_eight(values: [u8], from: Int) {
  require 0 <= from <= values.size - 8
  claim worth(values, from, 8)
    == 10_000 * (100 * pair_at(values, from) + pair_at(values, from + 2))
      + (100 * pair_at(values, from + 4) + pair_at(values, from + 6))

  unfold worth(values, from, 8) 9
}

spec fn pair_at(values: [u8], at: Int) -> Int {
  require 0 <= at < values.size - 1

  10 * values[at] + values[at + 1]
}

proof fn worth_of_sixteen(values: [u8], from: Int) {
  claim worth(values, from, 16) == 100_000_000 * worth(values, from, 8) + worth(values, from + 8, 8)

  unfold worth(values, from, 16) 9
  unfold worth(values, from + 8, 8) 9
}

spec fn bytes_of(word: u64) -> [u8] {
  claim result.size == 8 and every k in 0..8 { result[k] == byte_of(word, k) }

  range_list(0, 8).map(k => byte_of(word, k.clamp(0, 7)))
}

// Whether the word opens with `count` digits that spell this size.
spec fn opens_with(opening: u64, count: Int, size: Int) -> Bool {
  1 <= count <= 8
    and are_digits(bytes_of(opening)[..count])
    and size == value_of_digits(bytes_of(opening)[..count], 10)
}

// What `eight_sizes` makes of one opening.
spec fn shifted(opening: u64, spare: u64) -> u64 {
  (opening ^ 0x3030_3030_3030_3030) <<% Int((spare & 7) << 3)
}

proof fn shifted_bytes(opening: u64, spare: Int, k: Int) {
  require 0 <= spare < 8, 0 <= k < 8

  spec word = shifted(opening, u64(spare))

  require bytes_over_nine(word) == 0

  claim byte_of(word, k) <= 9 by bits
  claim if k < spare { byte_of(word, k) == 0 } by bits
  claim if k >= spare { byte_of(word, k) + '0' == byte_of(opening, k - spare) } by bits
}

proof fn size_is_read(values: [u8], from: Int, opening: u64, spare: Int) {
  require 0 <= spare < 8, 0 <= from <= values.size - 8

  spec word = shifted(opening, u64(spare))

  require bytes_over_nine(word) == 0
  require every k in 0..8 { values[from + k] == byte_of(word, k) }

  claim are_digit_values(values, from, 8) and opens_with(opening, 8 - spare, worth(values, from, 8))

  spec field = bytes_of(opening)[..8 - spare]
  prove every k in 0..field.size { '0' <= field[k] <= '9' } by {
    shifted_bytes(opening, spare, k + spare)
  }

  prove every at in from..from + 8 {
    values[at] == if at < from + spare { 0 } else { field[at - from - spare] - '0' }
  } by {
    shifted_bytes(opening, spare, at - from)
  }

  padding_is_worthless(values, from, 8, field)
}
