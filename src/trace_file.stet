// Reads a recorded trace. Each line has a packet's size in bytes and then its arrival time in
// nanoseconds, with spaces or tabs between them. Blank lines and those that begin with # are
// skipped.
import ./line_shape { Shape }
import ./trace { Trace, WentBackward }
import ./trace_format { line_start, meaning }
import ./traffic { Packet }

// What can be wrong with a line by itself.
pub type Flaw = not_two_fields | bad_size | bad_arrival

pub type Problem = flawed(Flaw) | went_backward(WentBackward)

Problem is Shown {
  fn text(self) -> LogLine {
    match self {
      :flawed(:not_two_fields) => "expected a size in bytes and an arrival time in nanoseconds"
      :flawed(:bad_size) => "the size isn't a whole number from 0 to {u64.max_value()}"
      :flawed(:bad_arrival) => "the arrival time isn't a whole number from 0 to {u64.max_value()}"
      :went_backward(backward) => "{backward}"
    }
  }
}

// Lines are numbered from 1.
pub data BadLine { number: Int, problem: Problem }

// Adds the packets on some whole lines to the trace, and returns the number of the last line.
// `lines_before` is how many came before the text. Only `add_line` refuses a line, since a block
// with a bad line in it is declined.
pub fn add_lines(edit recorded: Trace, text: [u8], lines_before: Int) -> Int {
  var at: Size = 0, number = lines_before, next_try = lines_before + lines_before_first_block
  while at < text.size {
    invariant number >= lines_before and at == line_start(text, number - lines_before)

    line = text[at..min(at + text[at..].find_or_end('\n') + 1, text.size)]
    at += line.size
    number += 1
    added = add_line(edit recorded, line) catch problem { fail BadLine { number, problem } }
    if number < next_try { continue }

    packet = added else continue
    if Shape.of(line, packet.arrival) is some(shape) {
      had = recorded.packets.size
      at = add_blocks(edit recorded, shape, text, at, proof_only(number - lines_before))
      number += recorded.packets.size - had
    }

    // The declined block is read a line at a time, and so a ragged file wastes few tries.
    next_try = number + line_shape.block_size
  }

  number
}

// A block can't start in the text's first 32 bytes, and a packet's line has at least 4.
const lines_before_first_block = 8

// Adds blocks of lines from `start` until one is declined, and returns where that one starts.
fn add_blocks(
  edit recorded: Trace,
  shape: Shape,
  text: [u8],
  start: Size,
  index: ProofOnly<Size>,
) -> Size {
  proved require start == line_start(text, index)

  spec had = old recorded.packets.size

  claim recorded.packets.size >= had
  claim result == line_start(text, index + recorded.packets.size - had)

  var block = line_shape.Block {}, at = start
  loop {
    invariant recorded.packets.size >= had
      and at == line_start(text, index + recorded.packets.size - had)

    end = shape.read_block(text, at, edit block, proof_only(index + recorded.packets.size - had))
      else break
    if not recorded.add_all(block.sizes[..block.count], block.arrivals[..block.count]) { break }
    at = end
  }

  at
}

// Adds the line's packet to the trace and returns it, if it has one.
fn add_line(edit recorded: Trace, line: [u8]) -> Packet? {
  claim if succeeds and result is some(packet) { meaning(line) == :packet(packet) }
  claim never panics

  packet = try (parse_line(line) catch flaw { fail Problem.flawed(flaw) })
  recorded.add(packet) catch backward { fail Problem.went_backward(backward) }
  packet
}

fn parse_line(line: [u8]) -> Packet? {
  claim match meaning(line) {
    :skipped => succeeds and result is none
    :packet(packet) => succeeds and result == packet
    :flawed(flaw) => fails found and found == flaw
  } by {
    unfold meaning(line)
  }

  claim never panics

  var fields = line.words()
  size = try fields.next()
  if size.starts_with("#") { return none }

  arrival = fields.next() else fail Flaw.not_two_fields
  if fields.next() is not none { fail Flaw.not_two_fields }

  Packet {
    size: size.to_u64() else fail Flaw.bad_size,
    arrival: arrival.to_u64() else fail Flaw.bad_arrival,
  }
}
