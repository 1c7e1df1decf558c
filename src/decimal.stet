// Writes numbers into a buffer, eight digits at a time. Interpolation is slow on a 19-digit time.

// How many bytes `put` may overwrite, whatever the number.
pub const room = 20

const hundred_million: u64 = 100_000_000

// Writes the number at `at`, and returns where it ends.
pub inline fn put(edit out: [u8], at: Size, number: u64) -> Size {
  if number < hundred_million { return put_leading(edit out, at, number) }

  high = number / hundred_million
  middle_end = if high < hundred_million {
    put_leading(edit out, at, high)
  } else {
    put_eight(edit out, put_leading(edit out, at, high / hundred_million), high % hundred_million)
  }

  put_eight(edit out, middle_end, number % hundred_million)
}

type Eight = u64 where it < hundred_million

const zeros: u64 = 0x3030_3030_3030_3030

inline fn put_eight(edit out: [u8], at: Size, number: Eight) -> Size {
  out.store_le64(at, digit_values(number) | zeros)
  at + 8
}

// Leaves out the zeros in front, but never the last digit.
inline fn put_leading(edit out: [u8], at: Size, number: Eight) -> Size {
  values = digit_values(number)
  skipped = (values | (1 << 56)).trailing_zeros() >> 3
  out.store_le64(at, (values | zeros) >> (8 * skipped))
  at + 8 - skipped
}

// A byte for each digit, with the first digit in the lowest.
inline fn digit_values(number: Eight) -> u64 {
  u64(four_digits[Int(number / 10_000)]) | (u64(four_digits[Int(number % 10_000)]) << 32)
}

const four_digits: List<u32> = List.filled_by(10_000, n => {
  u32((n / 1000) | ((n / 100 % 10) << 8) | ((n / 10 % 10) << 16) | ((n % 10) << 24))
})
