// Cuts the input into pieces of whole lines, without any byte-order mark at its start. A very long
// line is shortened as it's read, so that no input needs much memory.
import io
import ./header { Header }
import ./long_line
import ./trace_file { BadLine }

// Skips line 1, but not its LF. What's left then starts with a blank line, so the later lines keep
// their numbers, and a byte-order mark on line 2 isn't taken for one at the start.
pub fn skip_header(edit input: io.Reader) {
  var skipped = Header()
  while input.fill(1) > 0 {
    end = input.buffered().find_or_end('\n')
    skipped.add(input.buffered()[..end])
    input.skip(end)
    if not input.buffered().is_empty() { break }
  }

  if skipped.problem() is some(problem) { fail BadLine { number: 1, problem } }
}

// How much of a stream's unfinished line is held before it's shortened.
const max_unfinished = 4096

// Passes on each piece as soon as it has arrived, and whether it's the last.
pub fn each_from_stream<E>(take input: io.Reader, handle: fn([u8], Bool) fails E) {
  // `begun` stands for the part of a long line that has left the reader's buffer.
  var searched = 0, is_first = true, begun = List<u8>()
  while input.fill(searched + 1) > searched {
    held = input.buffered().size
    if input.buffered()[searched..].find_last('\n') is some(last) {
      piece = without_mark(input.buffered()[..searched + last + 1], is_first)
      if begun.is_empty() { handle(piece, false) } else { handle(concat([begun, piece]), false) }
      begun.clear()
      input.skip(searched + last + 1)
      (searched, is_first) = (held - (searched + last + 1), false)
    } else if held > max_unfinished {
      begun = long_line.shorten(concat([begun, without_mark(input.buffered(), is_first)]))
      input.skip(held)
      (searched, is_first) = (0, false)
    } else {
      searched = held
    }
  }

  handle(concat([begun, without_mark(input.buffered(), is_first)]), true)
}

// How far past a piece to read, in the hope of finding the end of its last line.
const overrun = 256

// Reads the lines that start at offsets `from..to` in a file of `size` bytes, and returns where
// they are in the buffer. The first line of all starts at `first`.
pub fn read_from_file(
  file: io.File,
  first: Size,
  size: Size,
  from: Size,
  to: Size,
  edit buffer: List<u8>,
) -> (Size, Size) {
  require first <= from < to <= size

  spec room = max(old buffer.size, 2 * (to - from + overrun) + 1 + long_line.max_size)

  // However long a line is, the buffer grows to only about two pieces.
  claim buffer.size <= room

  // A line starts at `from` if the byte before it is an LF.
  base = max(from - 1, first)
  var next = min(to + overrun, size)
  var held = fill(file, base, next - base, edit buffer, 0)
  last = to - 1 - base
  start = if from == first {
    held - without_mark(buffer[..held], true).size
  } else {
    1 + (buffer[..last].find('\n') else return (0, 0))
  }

  var end = last + buffer[last..held].find_or_end('\n')
  while end == held and next < size {
    invariant every at in to - from + overrun + 1..end { buffer.get(at) != '\n' }

    unfinished = if buffer[..held].find_last('\n') is some(at) { at + 1 } else { start }
    short = long_line.shorten(buffer[unfinished..held])
    buffer.truncate(unfinished)
    buffer.extend(short)

    count = min(to - from + overrun, size - next)
    held = fill(file, next, count, edit buffer, unfinished + short.size)
    next += count
    end = unfinished + buffer[unfinished..held].find_or_end('\n')
  }

  (start, min(end + 1, held))
}

// Reads `count` bytes from `offset` in the file to `at` in the buffer, and returns where they end.
fn fill(file: io.File, offset: Size, count: Size, edit buffer: List<u8>, at: Size) -> Size {
  buffer.grow_to(at + count, 0)
  has_shrunk = file.read_at(offset, edit buffer[at..at + count]) < count
  if has_shrunk { fail file.error(:busy) }

  at + count
}

const byte_order_mark = "\u{feff}"

fn without_mark(piece: [u8], is_first: Bool) -> [u8] {
  if is_first { piece.strip_prefix(byte_order_mark) else piece } else { piece }
}
