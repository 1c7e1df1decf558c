// What a recorded trace's text means, a line at a time. Nothing here is built into the program. The
// readers are proved to follow it.
import ./trace_file { Flaw }
import ./traffic { Packet }

pub spec type Line = skipped | packet(Packet) | flawed(Flaw)

pub spec fn meaning(line: [u8]) -> Line {
  opaque

  fields = line.word_list()
  if fields.size == 0 { return :skipped }
  if fields[0].first() == '#' {
    comment = line[line.word_start(0)..]
    return if has_text_after_cr(comment) { :flawed(:text_after_cr) } else { :skipped }
  }

  if fields.size != 2 { return :flawed(:not_two_fields) }

  size = number_in(fields[0]) else return :flawed(:bad_size)
  arrival = number_in(fields[1]) else return :flawed(:bad_arrival)
  :packet(Packet { size, arrival })
}

pub spec fn has_text_after_cr(bytes: [u8]) -> Bool {
  any at in 0..bytes.size {
    not bytes[at].is_space() and any cr in 0..at { bytes[cr] == '\r' }
  }
}

// If a packet would have had a line of its own had CRs ended lines, it's read or its line is
// refused.
pub proof fn no_cr_hides_a_packet(before: [u8], own_line: [u8], after: [u8]) {
  spec line = before + ['\r'] + own_line + after

  require meaning(own_line) is :packet(_), after.size == 0 or after[0] == '\r'

  claim meaning(line) == meaning(own_line) or meaning(line) is :flawed(_)
}

// Nor is a packet skipped if it's in a form that can't be read.
pub proof fn no_cr_hides_a_bad_line(before: [u8], own_line: [u8], after: [u8]) {
  require meaning(own_line) is :flawed(_), not own_line.has('\r')
  claim meaning(before + ['\r'] + own_line + after) is not :skipped
}

pub spec fn number_in(field: [u8]) -> u64? {
  value = value_of_digits(field, 10)
  if field.size > 0 and are_digits(field) and value < 1 << 64 { u64(value) } else { none }
}

pub spec fn are_digits(bytes: [u8]) -> Bool {
  every byte in bytes { '0' <= byte <= '9' }
}

// Where line `index` starts, counting from 0. A line ends after an LF, or with the text.
pub spec fn line_start(text: [u8], index: Int) -> Int {
  claim 0 <= result <= text.size
  claim result >= min(index, text.size)

  if index <= 0 { 0 } else { line_end(text, line_start(text, index - 1)) }
}

pub spec fn line_end(text: [u8], start: Int) -> Int {
  require 0 <= start <= text.size
  claim start <= result <= text.size

  min(start + text[start..].find_or_end('\n') + 1, text.size)
}

pub spec fn line_at(text: [u8], index: Int) -> Line {
  start = line_start(text, index)
  meaning(text[start..line_end(text, start)])
}

// Whether the text has just so many lines.
pub spec fn has_lines(text: [u8], count: Int) -> Bool {
  count >= 0
    and line_start(text, count) == text.size
    and (count == 0 or line_start(text, count - 1) < text.size)
}

// The packets on the first `count` lines.
pub spec fn packets_on(text: [u8], count: Int) -> List<Packet> {
  if count <= 0 { return [] }

  earlier = packets_on(text, count - 1)
  if line_at(text, count - 1) is :packet(packet) { earlier + [packet] } else { earlier }
}

// Whether none of the first `count` lines has a flaw.
pub spec fn is_flawless(text: [u8], count: Int) -> Bool {
  every index in 0..count { line_at(text, index) is not :flawed(_) }
}
