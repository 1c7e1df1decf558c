// Lemmas on rows of digit values, for the code that reads and writes numbers eight digits at a
// time.
import ../trace_format { are_digits }

// The number whose digits have the `count` values at `from`.
pub spec fn worth(values: [u8], from: Int, count: Int) -> Int {
  if count <= 0 { return 0 }
  10 * worth(values, from, count - 1) + (values.get(from + count - 1) else 0)
}

pub spec fn are_digit_values(values: [u8], from: Int, count: Int) -> Bool {
  0 <= from <= values.size - count and every at in from..from + count { values[at] <= 9 }
}

// Whether the `count` values at `from` are those of the digits, after as many zeros as that takes.
pub spec fn are_padded(values: [u8], from: Int, count: Int, field: [u8]) -> Bool {
  first = from + count - field.size
  0 <= from <= first
    and from + count <= values.size
    and are_digits(field)
    and every at in from..from + count {
      values[at] == if at < first { 0 } else { field[at - first] - '0' }
    }
}

pub proof fn padding_is_worthless(values: [u8], from: Int, count: Int, field: [u8]) {
  require are_padded(values, from, count, field)
  decreases count
  claim are_digit_values(values, from, count)
  claim worth(values, from, count) == value_of_digits(field, 10)

  if count > 0 {
    padding_is_worthless(values, from, count - 1, field[..max(field.size - 1, 0)])
  }
}

pub proof fn worth_of_eight(values: [u8], from: Int) {
  require 0 <= from <= values.size - 8
  claim worth(values, from, 8)
    == 10_000 * (100 * pair_at(values, from) + pair_at(values, from + 2))
      + (100 * pair_at(values, from + 4) + pair_at(values, from + 6))
}

pub spec fn pair_at(values: [u8], at: Int) -> Int {
  require 0 <= at < values.size - 1

  10 * values[at] + values[at + 1]
}

pub spec fn bytes_of(word: u64) -> [u8] {
  claim result.size == 8 and every k in 0..8 { result[k] == byte_of(word, k) }

  range_list(0, 8).map(k => byte_of(word, k.clamp(0, 7)))
}
