// Words the lines of `--list-marked`. There may be millions, so they're written in place.
import ./decimal
import ./marks { Marked, Marks }

// One line for each packet.
pub simd fn marked(marks: Marks) -> List<u8> {
  claim result == marks.kept.flat_map(line_for)

  var lines = List.filled(marks.count * max_marked_line, u8(0)), at: Size = 0
  edit out = lines[..]
  var cursor = marks.start()
  while cursor.done < marks.count {
    invariant marks.has_cursor(cursor)
    invariant at <= cursor.done * max_marked_line
    invariant out[..at] == marks.kept[..cursor.done].flat_map(line_for)

    (index, packet) = marks.next(edit cursor)
    at = decimal.put(edit out, put(edit out, at, "marked packet "), u64(index))
    at = decimal.put(edit out, put(edit out, at, " ("), packet.size)
    at = decimal.put(edit out, put(edit out, at, " B at "), packet.arrival)
    at = put(edit out, at, " ns)\n")
    prove marks.kept[..cursor.done] == marks.kept[..cursor.done - 1] + [marks.kept[cursor.done - 1]]
  }

  lines.truncate(at)
  lines
}

spec fn line_for(found: Marked) -> List<u8> {
  "marked packet ".bytes
    + signed_decimal(found.index)
    + " (".bytes
    + signed_decimal(found.packet.size)
    + " B at ".bytes
    + signed_decimal(found.packet.arrival)
    + " ns)\n".bytes
}

const max_marked_line = "marked packet  ( B at  ns)\n".size + 3 * decimal.room

inline fn put(edit out: [u8], at: Size, words: [u8]) -> Size {
  claim result == at + words.size and out[..result] == (old out)[..at] + words

  out[at..at + words.size].copy_from(words)
  at + words.size
}
