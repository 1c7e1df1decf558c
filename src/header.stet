// A trace's header may hold almost anything. But only an LF ends a line, so a trace with CR endings
// would pass for one long header, and its packets would be hidden.
import ./after_cr { Kind }
import ./trace_file { Problem }
import ./trace_format { has_text_after_cr, meaning }

// All that matters about the header so far, which is `whole`.
pub type Header { kind: Kind = :no_cr, whole: ProofOnly<List<u8>> = proof_only([]) }
  claim @kind.is_kind_of(@whole)

pub fn Header.new() -> Header {
  claim result.whole.size == 0

  Header {}
}

pub fn Header.add(edit self, bytes: [u8]) {
  claim @whole == old @whole + bytes

  (@kind, @whole) = (@kind.followed_by(bytes, @whole), proof_only(@whole + bytes))
}

// Why the header can't be skipped, if it ends here. Nothing is refused for its length, its encoding
// or what it looks like.
pub fn Header.problem(self) -> Problem? {
  claim if has_text_after_cr(@whole) {
    result is some(:text_after_cr_in_header)
  } else {
    result is none
  }

  if @kind is :text_after_cr { :text_after_cr_in_header } else { none }
}

// What would have been read or refused on a line of its own, had CRs ended lines, is never skipped.
// So it doesn't matter what form a packet is in.
pub proof fn no_header_hides_a_packet(header: Header, before: [u8], own_line: [u8], after: [u8]) {
  require header.whole == before + ['\r'] + own_line + after
  require meaning(own_line) is not :skipped

  claim header.problem() is not none
}
