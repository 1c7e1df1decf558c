part of decimal

// Whether these are the number's digits, with no zero in front.
spec fn spells(field: [u8], number: Int) -> Bool {
  field.size > 0
    and are_digits(field)
    and (field.size == 1 or field[0] != '0')
    and value_of_digits(field, 10) == number
}

// Whether the word's four bytes are the number's digits.
fn has_digits(word: u32, number: Int) -> Bool {
  (a, b, c, d) = (u8.wrap(word), u8.wrap(word >> 8), u8.wrap(word >> 16), u8.wrap(word >> 24))
  a <= 9
    and b <= 9
    and c <= 9
    and d <= 9
    and 1000 * Int(a) + 100 * Int(b) + 10 * Int(c) + Int(d) == number
}

fn is_right(numbers: [u32]) -> Bool {
  claim if result {
    every n, word in numbers { has_digits(word, n) }
  }

  for n, word in numbers {
    if not has_digits(word, n) { return false }
  }

  true
}

// The build works this out.
const is_table_right: Bool = is_right(four_digits)

proof fn halves_join(high: u32, low: u32, upper: Int, lower: Int) {
  spec word = u64(high) | (u64(low) << 32)

  require four_digits.get(upper) == high, four_digits.get(lower) == low

  claim are_digit_values(bytes_of(word), 0, 8)
    and worth(bytes_of(word), 0, 8) == 10_000 * upper + lower

  prove is_table_right
  prove has_digits(high, upper) and has_digits(low, lower)
  prove every k in 0..4 {
    byte_of(word, k) == u8.wrap(high >> (8 * k)) and byte_of(word, k + 4) == u8.wrap(low >> (8 * k))
  } by bits

  digit_rows.worth_of_eight(bytes_of(word), 0)
}

proof fn zeros_are_skipped(values: u64, skipped: Int) {
  require skipped == (values | (1 << 56)).trailing_zeros() >> 3
  claim 0 <= skipped < 8 and (skipped == 7 or byte_of(values, skipped) != 0) by bits
  claim every k in 0..8 { k >= skipped or byte_of(values, k) == 0 } by bits
}

proof fn byte_is_a_digit(values: u64, skipped: Int, k: Int) {
  require 0 <= skipped < 8, 0 <= k < 8 - skipped, byte_of(values, k + skipped) <= 9
  claim byte_of((values | zeros) >> (8 * skipped), k) == '0' + byte_of(values, k + skipped) by bits
}

proof fn digits_are_stored(out: [u8], at: Int, values: u64, skipped: Int) {
  spec field = out[at..at + 8 - skipped]

  require 0 <= at <= out.size - 8, 0 <= skipped < 8, are_digit_values(bytes_of(values), 0, 8)
  require every k in 0..skipped { byte_of(values, k) == 0 }
  require out.load_le64(at) == (values | zeros) >> (8 * skipped)

  claim are_digits(field) and value_of_digits(field, 10) == worth(bytes_of(values), 0, 8)
  claim field[0] == '0' + byte_of(values, skipped)

  loaded_word_has_bytes(out, at)
  prove every k in 0..field.size { field[k] == '0' + bytes_of(values)[k + skipped] } by {
    byte_is_a_digit(values, skipped, k)
  }

  digit_rows.padding_is_worthless(bytes_of(values), 0, 8, field)
}

// What comes before a u64's last 16 digits is short.
proof fn has_four_digits(field: [u8]) {
  require spells(field, value_of_digits(field, 10)), value_of_digits(field, 10) < 10_000
  claim field.size <= 4
}
