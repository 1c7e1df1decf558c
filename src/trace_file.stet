// Reads a recorded trace. Each line has a packet's size in bytes and then its arrival time in
// nanoseconds, with spaces or tabs between them. Blank lines and those that begin with # are
// skipped, unless there's text after a CR in the comment.
import ./after_cr
import ./line_shape { Shape }
import ./trace { Trace, WentBackward }
import ./trace_format { Line, has_lines, is_flawless, line_at, line_start, meaning, packets_on }
import ./traffic { Packet }

// What can be wrong with a line by itself.
pub type Flaw = not_two_fields | bad_size | bad_arrival | text_after_cr

pub type Problem = flawed(Flaw) | went_backward(WentBackward) | text_after_cr_in_header

Problem is Shown {
  fn text(self) -> LogLine {
    match self {
      :flawed(:not_two_fields) => "expected a size in bytes and an arrival time in nanoseconds"
      :flawed(:bad_size) => "the size isn't a whole number from 0 to {u64.max_value()}"
      :flawed(:bad_arrival) => "the arrival time isn't a whole number from 0 to {u64.max_value()}"
      :flawed(:text_after_cr) => "a comment has text after a CR, and only LF ends a line"
      :went_backward(backward) => "{backward}"
      :text_after_cr_in_header => "the header has text after a CR, and only LF ends a line"
    }
  }
}

// Lines are numbered from 1.
pub data BadLine { number: Int, problem: Problem }

// Whether the trace has gained the packets on the text's first `count` lines, none of which has a
// flaw. A Trace is always in order, so no time on them goes backward either.
pub spec fn has_added(before: Trace, after: Trace, text: [u8], count: Int) -> Bool {
  is_flawless(text, count)
    and after.start == before.start
    and after.packets == before.packets + packets_on(text, count)
}

// Whether that's what is wrong with a line that comes next in the trace.
pub spec fn Problem.is_true_of(self, line: Line, recorded: Trace) -> Bool {
  match self {
    :flawed(flaw) => line == :flawed(flaw)
    :went_backward(backward) => line is :packet(packet)
      and backward.index == recorded.start.index + recorded.packets.size
      and backward.previous == (recorded.packets.last()?.arrival else recorded.start.time)
      and backward.arrival == packet.arrival
      and backward.arrival < backward.previous

    // A header is skipped before any line is parsed, so the claims that use this say that parsing
    // never gives its problem. `Header.problem` has the claim on when that one is true.
    :text_after_cr_in_header => false
  }
}

// Adds the packets on some whole lines to the trace, and returns the number of the last line.
// `lines_before` is how many came before the text. Only `add_line` refuses a line, since a block
// with a bad line in it is declined.
pub fn add_lines(edit recorded: Trace, text: [u8], lines_before: Size) -> Int {
  // It takes every line, or else refuses the first bad one.
  claim if succeeds {
    has_lines(text, result - lines_before)
      and has_added(old recorded, recorded, text, result - lines_before)
  }

  claim if fails bad {
    index = bad.number - lines_before - 1
    index >= 0
      and line_start(text, index) < text.size
      and has_added(old recorded, recorded, text, index)
      and bad.problem.is_true_of(line_at(text, index), recorded)
  }

  claim never panics
  claim terminates

  var at: Size = 0, number: Int = lines_before, next_try = lines_before + lines_before_first_block
  while at < text.size {
    invariant number >= lines_before and at == line_start(text, number - lines_before)
    invariant number == lines_before or line_start(text, number - lines_before - 1) < text.size
    invariant has_added(old recorded, recorded, text, number - lines_before)

    line = text[at..min(at + text[at..].find_or_end('\n') + 1, text.size)]
    at += line.size
    number += 1
    added = add_line(edit recorded, line) catch problem { fail BadLine { number, problem } }
    if number < next_try { continue }

    packet = added else continue
    if Shape.of(line, packet.arrival) is some(shape) {
      had = recorded.packets.size
      at = add_blocks(edit recorded, shape, text, at, proof_only(number - lines_before))
      number += recorded.packets.size - had
    }

    // The declined block is read a line at a time, and so a ragged file wastes few tries.
    next_try = number + line_shape.block_size
  }

  number
}

// A block can't start in the text's first 32 bytes, and a packet's line has at least 4.
const lines_before_first_block = 8

// Adds blocks of lines from `start` until one is declined, and returns where that one starts.
// `index` counts the lines before `start`.
fn add_blocks(
  edit recorded: Trace,
  shape: Shape,
  text: [u8],
  start: Size,
  index: ProofOnly<Size>,
) -> Size {
  proved require start == line_start(text, index)

  spec before = old recorded

  claim has_added_blocks(before, recorded, text, index, result)
  claim (result == start and recorded.packets.size == before.packets.size)
    or start < result < text.size
  claim never panics
  claim terminates

  var block = line_shape.Block {}, at = start
  loop {
    decreases text.size - at

    spec next = index + recorded.packets.size - before.packets.size
    end = shape.read_block(text, at, edit block, proof_only(next)) else break
    spec had = recorded.packets
    if not recorded.add_all(block.sizes[..block.count], block.arrivals[..block.count]) { break }

    prove every n in 0..block.count + 1 {
      packets_on(text, next + n)
        == packets_on(text, next) + recorded.packets[had.size..had.size + n]
    }

    at = end
  }

  at
}

// Whether the trace has gained the packets from line `index` up to `end`, one for each line.
spec fn has_added_blocks(before: Trace, after: Trace, text: [u8], index: Int, end: Int) -> Bool {
  stop = index + after.packets.size - before.packets.size
  after.start == before.start
    and before.packets.is_prefix_of(after.packets)
    and end == line_start(text, stop)
    and packets_on(text, stop) == packets_on(text, index) + after.packets[before.packets.size..]
    and every i in index..stop { line_at(text, i) is :packet(_) }
}

// Adds the line's packet to the trace and returns it, if it has one.
fn add_line(edit recorded: Trace, line: [u8]) -> Packet? {
  claim recorded.start == old recorded.start
  claim if succeeds {
    match result {
      some(packet) =>
        meaning(line) == :packet(packet) and recorded.packets == old recorded.packets + [packet]
      none => meaning(line) is :skipped and recorded.packets == old recorded.packets
    }
  }

  claim if fails problem {
    problem.is_true_of(meaning(line), recorded) and recorded.packets == old recorded.packets
  }

  claim never panics

  packet = try (parse_line(line) catch flaw { fail Problem.flawed(flaw) })
  recorded.add(packet) catch backward { fail Problem.went_backward(backward) }
  packet
}

// Returns none for a line that's skipped.
fn parse_line(line: [u8]) -> Packet? {
  claim match meaning(line) {
    :skipped => succeeds and result is none
    :packet(packet) => succeeds and result == packet
    :flawed(flaw) => fails found and found == flaw
  }

  claim never panics

  trimmed = line.trim_start()
  if trimmed.starts_with("#") {
    if after_cr.kind_of(trimmed) is :text_after_cr { fail Flaw.text_after_cr }
    return none
  }

  var fields = line.words()
  size = try fields.next()
  arrival = fields.next() else fail Flaw.not_two_fields
  if fields.next() is not none { fail Flaw.not_two_fields }

  Packet {
    size: size.to_u64() else fail Flaw.bad_size,
    arrival: arrival.to_u64() else fail Flaw.bad_arrival,
  }
}
