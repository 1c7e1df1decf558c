// Only an LF ends a line, so a comment in a trace with CR endings would hide the packets after it.
import ./trace_format { has_text_after_cr }

// All that matters about a comment, or the start of one. `example` is a shortest one of its kind.
pub table Kind   | example: Str {
  no_cr          | "#"
  blank_after_cr | "#\r"
  text_after_cr  | "#\rx"
}

pub fn kind_of(comment: [u8]) -> Kind {
  claim (result is :no_cr) == not comment.has('\r')
  claim (result is :text_after_cr) == has_text_after_cr(comment)

  cr = comment.find('\r') else return :no_cr
  if comment[cr..].all(byte => byte.is_space()) { :blank_after_cr } else { :text_after_cr }
}
