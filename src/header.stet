// A trace's header may hold almost anything. But only an LF ends a line, so a trace with CR endings
// would pass for one long header, and its packets would be hidden.
import ./long_line { Rest }
import ./trace_file { Problem }
import ./trace_format {
  has_packet_after_cr, has_packet_after_last_cr, has_packet_between_crs, has_text_after_cr, meaning,
}

// All that matters about the header so far, in a few bytes. `line` stands for `whole`.
pub type Header {
  line: List<u8> = [],
  parts: Parts = Parts {},
  whole: ProofOnly<List<u8>> = proof_only([]),
}
  claim is_stand_in(@line, @whole) and @parts.are_those_of(@whole)

pub fn Header.new() -> Header {
  claim result.whole.size == 0

  Header {}
}

pub fn Header.add(edit self, bytes: [u8]) {
  claim @whole == old @whole + bytes

  @line = extended(@line, bytes, @whole)
  @parts.add(bytes, @whole)
  @whole = proof_only(@whole + bytes)
}

// Why the header can't be skipped, if it ends here.
pub fn Header.problem(self) -> Problem? {
  claim if meaning(@whole) == :flawed(:text_after_cr) {
    result is some(:flawed(:text_after_cr))
  } else if has_packet_after_cr(@whole) {
    result is some(:packet_in_header)
  } else {
    result is none
  }

  if is_bad_comment(@line) { return :flawed(:text_after_cr) }
  if @parts.has_packet or @parts.ends_in_packet() { :packet_in_header } else { none }
}

// What would have been read or refused on a line of its own, had CRs ended lines, is never skipped.
// So it doesn't matter what form a packet is in.
pub proof fn no_header_hides_a_packet(header: Header, before: [u8], own_line: [u8], after: [u8]) {
  require header.whole == before + ['\r'] + own_line + after
  require meaning(own_line) is not :skipped

  claim header.problem() is not none
}

// Nothing is refused for its length, its encoding or what it looks like.
pub proof fn only_text_after_a_cr_is_refused(header: Header) {
  require not has_text_after_cr(header.whole)
  claim header.problem() is none
}

// What would be the lines after the first, if CRs ended lines. `last` stands for the one that
// hasn't ended yet, and `has_packet` says whether an earlier one is a packet.
type Parts { last: List<u8>? = none, has_packet: Bool = false }

spec fn Parts.are_those_of(self, whole: [u8]) -> Bool {
  @has_packet == has_packet_between_crs(whole) and (@has_packet or @is_at_end_of(whole))
}

spec fn Parts.is_at_end_of(self, whole: [u8]) -> Bool {
  cr = whole.find_last('\r') else return @last is none
  @last is some(line) and is_stand_in(line, whole[cr + 1..])
}

spec fn is_stand_in(short: [u8], start: [u8]) -> Bool {
  short.size <= long_line.max_size
    and every rest: Rest { meaning(short + rest.bytes) == meaning(start + rest.bytes) }
}

// Given a stand-in for `start`, returns one for that and `more`.
fn extended(short: [u8], more: [u8], start: ProofOnly<List<u8>>) -> List<u8> {
  proved require is_stand_in(short, start)
  claim is_stand_in(result, start + more)

  prove every rest: Rest {
    meaning(short + more + rest.bytes) == meaning(start + more + rest.bytes)
  } by {
    spec longer = Rest { bytes: more + rest.bytes }
    prove meaning(short + longer.bytes) == meaning(start + longer.bytes)
  }

  long_line.shorten(concat([short, more]))
}

fn Parts.add(edit self, bytes: [u8], before: ProofOnly<List<u8>>) {
  proved require @are_those_of(before)
  claim @are_those_of(before + bytes)

  var at = 0
  while not @has_packet {
    invariant 0 <= at <= bytes.size and @are_those_of(before + bytes[..at])

    end = at + bytes[at..].find_or_end('\r')
    @add_text(bytes[at..end], proof_only(before + bytes[..at]))
    if end == bytes.size { return }

    @add_cr(proof_only(before + bytes[..end]))
    at = end + 1
  }
}

fn Parts.add_text(edit self, text: [u8], before: ProofOnly<List<u8>>) {
  proved require @are_those_of(before), not @has_packet, not text.has('\r')
  claim @are_those_of(before + text)

  spec start = before[(before.find_last('\r') else -1) + 1..]
  if @last is some(begun) { @last = extended(begun, text, proof_only(start)) }
}

fn Parts.add_cr(edit self, before: ProofOnly<List<u8>>) {
  proved require @are_those_of(before)
  claim @are_those_of(before + ['\r'])

  @has_packet |= @ends_in_packet()
  @last = []
}

fn Parts.ends_in_packet(self) -> Bool {
  claim result == (@last is some(line) and meaning(line) is :packet(_))

  line = @last else return false
  (trace_file.parse_line(line) catch _ { none }) is not none
}

fn is_bad_comment(line: [u8]) -> Bool {
  claim result == (meaning(line) == :flawed(:text_after_cr))

  _ = trace_file.parse_line(line) catch flaw { return flaw is :text_after_cr }
  false
}
