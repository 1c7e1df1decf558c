// Cuts the input into pieces of whole lines, without any byte-order mark at its start.
import io

// Passes on each piece as soon as it has arrived, and whether it's the last.
pub fn each_from_stream<E>(take input: io.Reader, handle: fn([u8], Bool) fails E) {
  var searched = 0, is_first = true
  while input.fill(searched + 1) > searched {
    held = input.buffered().size
    if input.buffered()[searched..].find_last('\n') is some(last) {
      handle(without_mark(input.buffered()[..searched + last + 1], is_first), false)
      input.skip(searched + last + 1)
      (searched, is_first) = (held - (searched + last + 1), false)
    } else {
      searched = held
    }
  }

  handle(without_mark(input.buffered(), is_first), true)
}

// How far past a piece to read, in the hope of finding the end of its last line.
const overrun = 256

// Reads the lines that start at offsets `from..to` in a file of `size` bytes, and returns where
// they are in the buffer.
pub fn read_from_file(
  file: io.File,
  size: Size,
  from: Size,
  to: Size,
  edit buffer: List<u8>,
) -> (Size, Size) {
  require from < to <= size

  // A line starts at `from` if the byte before it is an LF.
  base = max(from - 1, 0)
  var held = fill(file, base, 0, min(to + overrun, size) - base, edit buffer)
  last = to - 1 - base
  start = if from == 0 { 0 } else { 1 + (buffer[..last].find('\n') else return (0, 0)) }

  var end = last + buffer[last..held].find_or_end('\n')
  while end == held and base + held < size {
    held = fill(file, base, held, min(2 * held, size - base), edit buffer)
    end += buffer[end..held].find_or_end('\n')
  }

  end = min(end + 1, held)
  (end - without_mark(buffer[start..end], from == 0).size, end)
}

// Fills `buffer[from..to]`, where the buffer starts at offset `base` in the file, and returns `to`.
fn fill(file: io.File, base: Size, from: Size, to: Size, edit buffer: List<u8>) -> Size {
  buffer.grow_to(to, 0)
  has_shrunk = file.read_at(base + from, edit buffer[from..to]) < to - from
  if has_shrunk { fail file.error(:busy) }

  to
}

fn without_mark(piece: [u8], is_first: Bool) -> [u8] {
  if is_first { piece.strip_prefix("\u{feff}") else piece } else { piece }
}
