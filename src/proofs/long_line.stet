part of long_line

spec fn short_field(field: [u8]) -> [u8] {
  kept = field[max(field.skip(0, zero) - 1, 0)..]
  kept[..min(kept.size, max_field_size)]
}

// Whether `short` has the first `count` fields, each shortened.
spec fn has_fields(short: [u8], fields: [List<u8>], count: Int) -> Bool {
  0 <= count <= fields.size
    and short.word_list().size == count
    and every i in 0..count { short.word_list()[i] == short_field(fields[i]) }
}

proof fn add_field(short: [u8], fields: [List<u8>], count: Int) {
  require has_fields(short, fields, count), count < fields.size, words.is_word(fields[count])
  claim has_fields(short + [' '] + short_field(fields[count]), fields, count + 1)
  claim words.ends_in_word(short + [' '] + short_field(fields[count]))
}

proof fn zeros_are_worthless(zeros: [u8]) {
  require every byte in zeros { byte == '0' }
  decreases zeros.size
  claim value_of_digits(zeros, 10) == 0

  if zeros.size > 0 { zeros_are_worthless(zeros[..zeros.size - 1]) }
}

// A field with 21 bytes after any zeros isn't a u64.
proof fn long_field_is_refused(field: [u8], first: Int) {
  require 0 <= first <= field.size - 21, field[first] != '0'
  claim number_in(field) is none

  if are_digits(field) {
    spec high = field[..first + 1]
    words.digits_join(high, field[first + 1..first + 21])
    valued_on(field, 10, first + 21)
  }
}

proof fn field_means_the_same(field: [u8], more: [u8]) {
  require field.size > 0
  claim short_field(field).size > 0 and short_field(field)[0] == field[0]
  claim number_in(short_field(field) + more) == number_in(field + more)

  spec zeros = field.skip(0, zero)
  spec dropped = max(zeros - 1, 0)
  if field.size - dropped > max_field_size {
    long_field_is_refused(field + more, zeros)
    long_field_is_refused(short_field(field) + more, zeros - dropped)
  } else {
    zeros_are_worthless(field[..dropped])
    words.digits_join(field[..dropped], short_field(field) + more)
  }
}

proof fn spaces_mean_nothing(spaces: [u8], rest: [u8]) {
  require spaces.word_list().size == 0
  claim meaning(spaces + rest) == meaning(rest)
}

proof fn line_means_the_same(start: [u8], short: [u8], rest: [u8]) {
  spec fields = start.word_list()

  require has_fields(short, fields, min(fields.size, max_fields))
  require words.ends_in_word(short) == words.ends_in_word(start)
  require start.trim_start().first() != '#'

  claim meaning(short + rest) == meaning(start + rest)

  words.words_join(start, rest)
  words.words_join(short, rest)
  spec more = rest.word_list().first() else []
  if fields.size > 0 {
    field_means_the_same(fields[0], [])
    field_means_the_same(fields[0], more)
  }

  if fields.size > 1 { field_means_the_same(fields[1], more) }

  spec long = (start + rest).word_list()
  spec brief = (short + rest).word_list()
  prove if long.size > 0 { long[0].first() == brief[0].first() }
  if fields.size == 0 {
    spaces_mean_nothing(start, rest)
    spaces_mean_nothing(short, rest)
  } else {
    prove long[0].first() != '#'
  }
}

proof fn comment_goes_on(start: [u8], rest: [u8]) {
  spec text = start.trim_start()

  require text.first() == '#'

  claim meaning(start + rest)
    == if has_text_after_cr(text + rest) { :flawed(:text_after_cr) } else { :skipped }
}

// All that matters of a comment's start is whether it has a CR, and whether text follows one.
proof fn comment_means_the_same(start: [u8], short: [u8], rest: [u8]) {
  spec text = start.trim_start()

  require text.first() == '#', short.first() == '#'
  require short.has('\r') == text.has('\r'), has_text_after_cr(short) == has_text_after_cr(text)

  claim meaning(short + rest) == meaning(start + rest)

  comment_goes_on(start, rest)
  comment_goes_on(short, rest)
}
