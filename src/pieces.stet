// Cuts the input into pieces of whole lines, without any byte-order mark at its start.
import io

// Passes on each piece as soon as it has arrived, and whether it's the last.
pub fn each_from_stream<E>(take input: io.Reader, handle: fn([u8], Bool) fails E) {
  var searched = 0, is_first = true
  while input.fill(searched + 1) > searched {
    held = input.buffered().size
    if input.buffered()[searched..].find_last('\n') is some(last) {
      handle(without_mark(input.buffered()[..searched + last + 1], is_first), false)
      input.skip(searched + last + 1)
      (searched, is_first) = (held - (searched + last + 1), false)
    } else {
      searched = held
    }
  }

  handle(without_mark(input.buffered(), is_first), true)
}

fn without_mark(piece: [u8], is_first: Bool) -> [u8] {
  if is_first { piece.strip_prefix("\u{feff}") else piece } else { piece }
}
