// Reads a recorded trace. Each line has a packet's size in bytes and then its arrival time in
// nanoseconds, with spaces or tabs between them. Blank lines and those that begin with # are
// skipped.
import ./trace { Trace, WentBackward }
import ./traffic { Packet }

pub type Problem = not_two_fields | bad_size | bad_arrival | went_backward(WentBackward)

Problem is Shown {
  fn text(self) -> LogLine {
    match self {
      :not_two_fields => "expected a size in bytes and an arrival time in nanoseconds"
      :bad_size => "the size isn't a whole number from 0 to {u64.max_value()}"
      :bad_arrival => "the arrival time isn't a whole number from 0 to {u64.max_value()}"
      :went_backward(backward) => "{backward}"
    }
  }
}

// Adds the line's packet to the trace, if it has one.
pub fn add_line(edit recorded: Trace, line: [u8]) {
  claim never panics

  packet = parse_line(line) else return
  recorded.add(packet) catch backward { fail Problem.went_backward(backward) }
}

fn parse_line(line: [u8]) -> Packet? {
  var fields = line.words()
  size = try fields.next()
  if size.starts_with("#") { return none }

  arrival = fields.next() else fail Problem.not_two_fields
  if fields.next() is not none { fail Problem.not_two_fields }

  Packet {
    size: size.to_u64() else fail Problem.bad_size,
    arrival: arrival.to_u64() else fail Problem.bad_arrival,
  }
}
