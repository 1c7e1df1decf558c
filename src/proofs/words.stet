// Lemmas on fields and numbers, for the proofs of the readers.
import ../trace_format { are_digits }

pub spec fn are_spaces(bytes: [u8]) -> Bool {
  every byte in bytes { byte.is_space() }
}

pub spec fn is_word(bytes: [u8]) -> Bool {
  bytes.size > 0 and every byte in bytes { not byte.is_space() }
}

pub spec fn ends_in_word(bytes: [u8]) -> Bool {
  bytes.size > 0 and not bytes[bytes.size - 1].is_space()
}

pub spec fn starts_in_word(bytes: [u8]) -> Bool { bytes.size > 0 and not bytes[0].is_space() }

pub proof fn spaces_are_skipped(spaces: [u8], rest: [u8]) {
  require are_spaces(spaces)
  claim (spaces + rest).word_list() == rest.word_list()
}

pub proof fn first_word(word: [u8], rest: [u8]) {
  require is_word(word), not starts_in_word(rest)
  claim (word + rest).word_list() == [word] + rest.word_list()
}

// The words of two texts, when the last of one may run into the first of the other.
pub spec fn joined(before: [List<u8>], after: [List<u8>], runs_on: Bool) -> [List<u8>] {
  if not runs_on or before.size == 0 or after.size == 0 { return before + after }
  before[..before.size - 1] + [before[before.size - 1] + after[0]] + after[1..]
}

pub proof fn words_join(before: [u8], after: [u8]) {
  decreases before.size
  claim (before + after).word_list()
    == joined(before.word_list(), after.word_list(), ends_in_word(before) and starts_in_word(after))

  spec start = before.word_start(0)
  spaces_are_skipped(before[..start], before[start..] + after)
  prove before + after == before[..start] + (before[start..] + after)
  if start == before.size { return }

  spec end = before.word_end(start + 1)
  spec word = before[start..end]
  prove before.word_list() == [word] + before[end..].word_list()
  if end == before.size and starts_in_word(after) {
    spec stop = after.word_end(1)
    prove after.word_list() == [after[..stop]] + after[stop..].word_list()
    first_word(word + after[..stop], after[stop..])
  } else {
    first_word(word, before[end..] + after)
    words_join(before[end..], after)
    prove if ends_in_word(before[end..]) { before[end..].word_list().size > 0 }
  }
}

pub proof fn digits_join(high: [u8], low: [u8]) {
  decreases low.size
  claim value_of_digits(high + low, 10)
    == value_of_digits(high, 10) * 10.power(low.size) + value_of_digits(low, 10)

  if low.size > 0 { digits_join(high, low[..low.size - 1]) }
}

pub proof fn digits_bound(digits: [u8]) {
  require are_digits(digits)
  decreases digits.size
  claim value_of_digits(digits, 10) < 10.power(digits.size)

  if digits.size > 0 { digits_bound(digits[..digits.size - 1]) }
}
