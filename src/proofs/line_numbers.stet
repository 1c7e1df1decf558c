part of line_shape

// Whether the word opens with `count` digits that spell this size.
spec fn opens_with(opening: u64, count: Int, size: Int) -> Bool {
  1 <= count <= 8
    and are_digits(bytes_of(opening)[..count])
    and size == value_of_digits(bytes_of(opening)[..count], 10)
}

// What `eight_sizes` makes of one opening.
spec fn shifted(opening: u64, spare: u64) -> u64 {
  (opening ^ 0x3030_3030_3030_3030) <<% Int((spare & 7) << 3)
}

proof fn shifted_bytes(opening: u64, spare: Int, k: Int) {
  require 0 <= spare < 8, 0 <= k < 8

  spec word = shifted(opening, u64(spare))

  require bytes_over_nine(word) == 0

  claim byte_of(word, k) <= 9 by bits
  claim if k < spare { byte_of(word, k) == 0 } by bits
  claim if k >= spare { byte_of(word, k) + '0' == byte_of(opening, k - spare) } by bits
}

proof fn size_is_read(values: [u8], from: Int, opening: u64, spare: Int) {
  require 0 <= spare < 8, 0 <= from <= values.size - 8

  spec word = shifted(opening, u64(spare))

  require bytes_over_nine(word) == 0
  require every k in 0..8 { values[from + k] == byte_of(word, k) }

  claim are_digit_values(values, from, 8) and opens_with(opening, 8 - spare, worth(values, from, 8))

  spec field = bytes_of(opening)[..8 - spare]
  prove every k in 0..field.size { '0' <= field[k] <= '9' } by {
    shifted_bytes(opening, spare, k + spare)
  }

  prove every at in from..from + 8 {
    values[at] == if at < from + spare { 0 } else { field[at - from - spare] - '0' }
  } by {
    shifted_bytes(opening, spare, at - from)
  }

  digit_rows.padding_is_worthless(values, from, 8, field)
}
