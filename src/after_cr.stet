// Finds text after a CR in a comment or a header. Only an LF ends a line, so in a trace with CR
// endings either one would run to the end of the input, and hide its packets.
import ./trace_format { has_text_after_cr }

// All that matters about a comment or a header, or the start of one.
pub table Kind   | shortest_comment: Str {
  no_cr          | "#"
  blank_after_cr | "#\r"
  text_after_cr  | "#\rx"
}

pub spec fn Kind.is_kind_of(self, bytes: [u8]) -> Bool {
  (self is :no_cr) == not bytes.has('\r') and (self is :text_after_cr) == has_text_after_cr(bytes)
}

pub fn kind_of(bytes: [u8]) -> Kind {
  claim result.is_kind_of(bytes)

  cr = bytes.find('\r') else return :no_cr
  kind_after_cr(bytes[cr..])
}

// The kind of a line that began as `start`, which is of this kind, and goes on with `more`.
pub fn Kind.followed_by(self, more: [u8], start: ProofOnly<List<u8>>) -> Kind {
  proved require @is_kind_of(start)
  claim result.is_kind_of(start + more)

  match self {
    :no_cr => kind_of(more)
    :blank_after_cr => kind_after_cr(more)
    :text_after_cr => :text_after_cr
  }
}

// The kind of a line that has a CR, and then these bytes.
fn kind_after_cr(rest: [u8]) -> Kind {
  if rest.all(byte => byte.is_space()) { :blank_after_cr } else { :text_after_cr }
}
