part of marks

spec fn bit_at(bytes: [u8], place: Int) -> Bool {
  0 <= place < 8 * bytes.size and has_bit(bytes[place / 8], place % 8)
}

spec fn fits(number: u64, width: Int) -> Bool {
  every k in width..64 { not has_bit(number, k) }
}

// Whether the number is in the `width` bits from bit `from`.
spec fn holds_at(bytes: [u8], from: Int, width: Int, number: u64) -> Bool {
  every place in from..from + width { bit_at(bytes, place) == has_bit(number, place - from) }
}

// Whether the first `count` numbers are there, one after another.
spec fn holds_all(bytes: [u8], width: Int, numbers: [u64], count: Int) -> Bool {
  count <= numbers.size and every n in 0..count { holds_at(bytes, n * width, width, numbers[n]) }
}

// Whether `pending` has just the bits before `bit` in its byte.
spec fn is_pending(pending: u64, bytes: [u8], bit: Int) -> Bool {
  every k in 0..64 {
    has_bit(pending, k) == (k < bit % 8 and bit_at(bytes, bit / 8 * 8 + k))
  }
}

proof fn word_has_bits(bytes: [u8], at: Int) {
  require 0 <= at <= bytes.size - 8
  claim holds_at(bytes, 8 * at, 64, bytes.load_le64(at))

  loaded_word_has_bytes(bytes, at)
  prove every place in 8 * at..8 * at + 64 {
    bit_at(bytes, place) == has_bit(bytes.load_le64(at), place - 8 * at)
  }
}

proof fn shifted_bits(word: u64, count: Int) {
  require 0 <= count < 64
  claim every k in 0..64 { has_bit(word >> count, k) == has_bit(word, k + count) } by bits
  claim every k in 0..64 { has_bit(word <<% count, k) == has_bit(word, k - count) } by bits
}

proof fn fits_its_width(number: u64) { claim fits(number, number.bit_width()) }

// Storing a word changes no earlier number, and adds the next if the word has it.
proof fn number_is_stored(before: [u8], after: [u8], width: Int, numbers: [u64], n: Int) {
  spec bit = n * width
  spec word = after.load_le64(bit / 8)

  require 0 <= n < numbers.size, 1 <= width <= 64 - bit % 8, bit / 8 + 8 <= after.size
  require after.size == before.size, after[..bit / 8] == before[..bit / 8]
  require holds_all(before, width, numbers, n)
  require every k in 0..64 {
    has_bit(word, k)
      == if k < bit % 8 {
        bit_at(before, bit / 8 * 8 + k)
      } else {
        has_bit(numbers[n], k - bit % 8)
      }
  }

  claim holds_all(after, width, numbers, n + 1)

  word_has_bits(after, bit / 8)
}

proof fn rest_is_pending(bytes: [u8], bit: Int, width: Int) {
  spec word = bytes.load_le64(bit / 8)

  require 0 <= bit, bit / 8 + 8 <= bytes.size, 1 <= width <= 56, fits(word, bit % 8 + width)

  claim is_pending(word >> ((bit % 8 + width) / 8 * 8), bytes, bit + width)

  word_has_bits(bytes, bit / 8)
}

proof fn number_is_loaded(bytes: [u8], bit: Int, width: Int, number: u64) {
  spec word = bytes.load_le64(bit / 8) >> (bit % 8)
  spec mask = u64.max_value() >> (64 - width)

  require 0 <= bit, bit / 8 + 8 <= bytes.size, 1 <= width <= 64 - bit % 8
  require holds_at(bytes, bit, width, number), fits(number, width)

  claim word & mask == number

  word_has_bits(bytes, bit / 8)
}
