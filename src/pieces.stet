// Cuts the input into pieces of whole lines, without any byte-order mark at its start. A very long
// line is shortened as it's read, so that no input needs much memory.
import io
import ./header { Header }
import ./long_line
import ./trace_file { BadLine }

// Skips line 1, but not its LF. What's left then starts with a blank line, so the later lines keep
// their numbers, and a byte-order mark on line 2 isn't taken for one at the start.
pub fn skip_header(edit input: io.Reader) {
  var skipped = Header()
  while input.fill(1) > 0 {
    end = input.buffered().find_or_end('\n')
    skipped.add(input.buffered()[..end])
    input.skip(end)
    if not input.buffered().is_empty() { break }
  }

  if skipped.problem() is some(problem) { fail BadLine { number: 1, problem } }
}

// How much of a stream's unfinished line is held before it's shortened.
const max_unfinished = 4096

// Passes on each piece as soon as it has arrived, and whether it's the last.
pub fn each_from_stream<E>(take input: io.Reader, handle: fn([u8], Bool) fails E) {
  // `begun` stands for the part of a long line that has left the reader's buffer.
  var searched = 0, is_first = true, begun = List<u8>()
  while input.fill(searched + 1) > searched {
    held = input.buffered().size
    if input.buffered()[searched..].find_last('\n') is some(last) {
      piece = without_mark(input.buffered()[..searched + last + 1], is_first)
      if begun.is_empty() { handle(piece, false) } else { handle(concat([begun, piece]), false) }
      begun.clear()
      input.skip(searched + last + 1)
      (searched, is_first) = (held - (searched + last + 1), false)
    } else if held > max_unfinished {
      begun = long_line.shorten(concat([begun, without_mark(input.buffered(), is_first)]))
      input.skip(held)
      (searched, is_first) = (0, false)
    } else {
      searched = held
    }
  }

  handle(concat([begun, without_mark(input.buffered(), is_first)]), true)
}

// A file that's read a piece at a time. Its lines start at `start_offset`, which is past any
// header, and `end_offset` is the size that it had when it was opened. From here on, an offset is a
// place in the file, and an index is a place in the buffer.
pub data LargeFile { file: io.File, start_offset: Size, end_offset: Size }

// Where the next read comes from, and where it goes.
data Cursor { offset: Size, index: Size }

// How far past a piece to read, in the hope of finding the end of its last line.
const overrun = 256

// Reads the lines that start at `from_offset..to_offset`, and returns the indexes where they start
// and end.
pub fn LargeFile.read_piece(
  self,
  from_offset: Size,
  to_offset: Size,
  edit buffer: List<u8>,
) -> (Size, Size) {
  require @start_offset <= from_offset < to_offset <= @end_offset

  spec room = max(old buffer.size, 2 * (to_offset - from_offset + overrun) + 1 + long_line.max_size)

  // However long a line is, the buffer grows to only about two pieces.
  claim buffer.size <= room

  // A line starts at `from_offset` if the byte before it is an LF, so that byte is read too.
  read_offset = max(from_offset - 1, @start_offset)
  var cursor = Cursor { offset: read_offset, index: 0 }
  @fill(edit buffer, edit cursor, to_offset + overrun - read_offset)

  held = buffer[..cursor.index]
  last_index = to_offset - 1 - read_offset
  start_index = find_first_line(held, last_index, from_offset == @start_offset) else return (0, 0)
  if held[last_index..].find('\n') is some(beyond) { return (start_index, last_index + beyond + 1) }

  line_index = if held.find_last('\n') is some(index) { index + 1 } else { start_index }
  read_size = to_offset - from_offset + overrun
  (start_index, @finish_line(edit buffer, edit cursor, line_index, read_size))
}

// Returns the index of a piece's first line, or none if no line starts in it. `last_index` is that
// of the piece's last byte.
fn find_first_line(held: [u8], last_index: Size, is_first_piece: Bool) -> Size? {
  require last_index < held.size
  claim if result is some(index) { index <= held.size }

  if is_first_piece { return held.size - without_mark(held, true).size }

  1 + try held[..last_index].find('\n')
}

// Reads on to the end of the line that starts at `line_index`, and returns the index after it. What
// it has of the line is shortened before each read.
fn LargeFile.finish_line(
  self,
  edit buffer: List<u8>,
  edit cursor: Cursor,
  line_index: Size,
  read_size: Size,
) -> Size {
  claim buffer.size <= max(old buffer.size, line_index + long_line.max_size + read_size)

  while cursor.offset < @end_offset {
    shorten_line(edit buffer, line_index, cursor.index)
    cursor.index = buffer.size
    @fill(edit buffer, edit cursor, read_size)
    if buffer[line_index..cursor.index].find('\n') is some(size) { return line_index + size + 1 }
  }

  cursor.index
}

// Puts a stand-in in place of an unfinished line, and ends the buffer there.
fn shorten_line(edit buffer: List<u8>, line_index: Size, end_index: Size) {
  claim buffer.size <= line_index + long_line.max_size

  short = long_line.shorten(buffer[line_index..end_index])
  buffer.truncate(line_index)
  buffer.extend(short)
}

// Reads `wanted` bytes at the cursor, or all that are left, and moves the cursor past them.
fn LargeFile.fill(self, edit buffer: List<u8>, edit cursor: Cursor, wanted: Size) {
  claim buffer.size <= max(old buffer.size, old cursor.index + wanted)
  claim cursor.index <= old cursor.index + wanted

  count = min(wanted, @end_offset - cursor.offset)
  end_index = cursor.index + count
  buffer.grow_to(end_index, 0)
  has_shrunk = @file.read_at(cursor.offset, edit buffer[cursor.index..end_index]) < count

  // A stream's reader fails with `busy` if its file shrinks, so the error is the same at any size.
  if has_shrunk { fail @file.error(:busy) }

  cursor = Cursor { offset: cursor.offset + count, index: end_index }
}

const byte_order_mark = "\u{feff}"

fn without_mark(piece: [u8], is_first: Bool) -> [u8] {
  if is_first { piece.strip_prefix(byte_order_mark) else piece } else { piece }
}
