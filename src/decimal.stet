// Writes numbers into a buffer, eight digits at a time. Interpolation is slow on a 19-digit time.
part proofs/decimal

import ./proofs/digit_rows { are_digit_values, bytes_of, worth }
import ./proofs/words
import ./trace_format { are_digits }

// How many bytes `put` may overwrite, whatever the number.
pub const room = 20

const hundred_million: u64 = 100_000_000

// Writes the number at `at`, and returns where it ends.
pub inline fn put(edit out: [u8], at: Size, number: u64) -> Size {
  proved require at + room <= out.size
  claim at < result <= at + room and out[..result] == (old out)[..at] + signed_decimal(number)

  high = number / hundred_million
  end = if number < hundred_million {
    put_leading(edit out, at, number)
  } else {
    middle_end = if high < hundred_million {
      put_leading(edit out, at, high)
    } else {
      top_end = put_leading(edit out, at, high / hundred_million)
      proof has_four_digits(out[at..top_end])
      put_eight(edit out, top_end, high % hundred_million, proof_only(at))
    }

    put_eight(edit out, middle_end, number % hundred_million, proof_only(at))
  }

  proof one_decimal(out[at..end])
  end
}

type Eight = u64 where it < hundred_million

const zeros: u64 = 0x3030_3030_3030_3030

// Adds eight digits to the number that starts at `start`.
inline fn put_eight(edit out: [u8], at: Size, number: Eight, start: ProofOnly<Size>) -> Size {
  proved require start < at <= out.size - 8 and are_digits(out[start..at])
  claim result == at + 8 and out[..at] == (old out)[..at] and are_digits(out[start..result])
  claim value_of_digits(out[start..result], 10)
    == value_of_digits((old out)[start..at], 10) * hundred_million + number

  values = digit_values(number)
  out.store_le64(at, values | zeros)
  proof digits_are_stored(out, at, values, 0)
  proof words.digits_join(out[start..at], out[at..at + 8])
  at + 8
}

// Leaves out the zeros in front, but never the last digit.
inline fn put_leading(edit out: [u8], at: Size, number: Eight) -> Size {
  proved require at + 8 <= out.size
  claim at < result <= at + 8 and out[..at] == (old out)[..at] and spells(out[at..result], number)

  values = digit_values(number)
  skipped = (values | (1 << 56)).trailing_zeros() >> 3
  out.store_le64(at, (values | zeros) >> (8 * skipped))
  proof zeros_are_skipped(values, skipped)
  proof digits_are_stored(out, at, values, skipped)
  at + 8 - skipped
}

// A byte for each digit, with the first digit in the lowest.
inline fn digit_values(number: Eight) -> u64 {
  claim are_digit_values(bytes_of(result), 0, 8) and worth(bytes_of(result), 0, 8) == number

  (high, low) = (four_digits[Int(number / 10_000)], four_digits[Int(number % 10_000)])
  proof halves_join(high, low, number / 10_000, number % 10_000)
  u64(high) | (u64(low) << 32)
}

const four_digits: List<u32> = List.filled_by(10_000, n => {
  u32((n / 1000) | ((n / 100 % 10) << 8) | ((n / 10 % 10) << 16) | ((n % 10) << 24))
})
