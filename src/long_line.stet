// A line may be of any length, but little of a long one matters. So a reader that hasn't found its
// end yet keeps a few bytes in place of all that it has read.
part proofs/long_line

import ./after_cr
import ./proofs/words
import ./trace_format { are_digits, has_text_after_cr, meaning, number_in }

// A third field is enough to refuse a line.
const max_fields = 3

// One zero and 21 more bytes can't be a u64.
const max_field_size = 22

// There's a space before each field, and there may be one after the last.
pub const max_size = max_fields * (1 + max_field_size) + 1

const zero = ascii_set("0")

// How a line goes on. Unlike a List in code, it may be of any length.
pub spec data Rest { bytes: List<u8> }

// Returns a stand-in for the start of a line. However the line goes on, it has the same packet or
// the same problem.
pub fn shorten(start: [u8]) -> List<u8> {
  claim result.size <= max_size
  claim every rest: Rest { meaning(result + rest.bytes) == meaning(start + rest.bytes) }

  spec fields = start.word_list()

  trimmed = start.trim_start()
  if trimmed.starts_with("#") {
    example = after_cr.kind_of(trimmed).shortest_comment.bytes
    prove every rest: Rest { meaning(example + rest.bytes) == meaning(start + rest.bytes) } by {
      comment_means_the_same(start, example, rest.bytes)
    }

    return copy example
  }

  var short = List<u8>()
  for count, field in start.words() {
    invariant count <= max_fields and short.size <= count * (1 + max_field_size)
    invariant has_fields(short, fields, count) and _rest.remaining() == fields[count..]
    invariant words.ends_in_word(short) == (count > 0)

    if count == max_fields { break }

    // A zero is kept, or "0#" would turn into a comment.
    proof add_field(short, fields, count)
    short.push(' ')
    short.extend(field[max(field.skip(0, zero) - 1, 0)..].first_items(max_field_size))
  }

  if start.last() is some(byte) and byte.is_space() { short.push(' ') }
  prove every rest: Rest { meaning(short + rest.bytes) == meaning(start + rest.bytes) } by {
    line_means_the_same(start, short, rest.bytes)
  }

  short
}
