// A trace's header may hold almost anything. But only an LF ends a line, so a trace with CR endings
// would pass for one long header, and its packets would be hidden.
import ./long_line
import ./trace_file { Problem }

// All that matters about the header so far, in a few bytes. `line` stands for the whole of it.
pub type Header { line: List<u8> = [], parts: Parts = Parts {} }

pub fn Header.new() -> Header { Header {} }

pub fn Header.add(edit self, bytes: [u8]) {
  @line = long_line.shorten(concat([@line, bytes]))
  @parts.add(bytes)
}

// Why the header can't be skipped, if it ends here.
pub fn Header.problem(self) -> Problem? {
  if is_bad_comment(@line) { return :flawed(:text_after_cr) }
  if @parts.has_packet or @parts.ends_in_packet() { :packet_in_header } else { none }
}

// What would be the lines after the first, if CRs ended lines. `last` stands for the one that
// hasn't ended yet, and `has_packet` says whether an earlier one is a packet.
type Parts { last: List<u8>? = none, has_packet: Bool = false }

fn Parts.add(edit self, bytes: [u8]) {
  var at = 0
  while not @has_packet {
    end = at + bytes[at..].find_or_end('\r')
    @add_text(bytes[at..end])
    if end == bytes.size { return }

    @add_cr()
    at = end + 1
  }
}

fn Parts.add_text(edit self, text: [u8]) {
  if @last is some(begun) { @last = long_line.shorten(concat([begun, text])) }
}

fn Parts.add_cr(edit self) {
  @has_packet |= @ends_in_packet()
  @last = []
}

fn Parts.ends_in_packet(self) -> Bool {
  line = @last else return false
  (trace_file.parse_line(line) catch _ { none }) is not none
}

fn is_bad_comment(line: [u8]) -> Bool {
  _ = trace_file.parse_line(line) catch flaw { return flaw is :text_after_cr }
  false
}
