// Reads a block of lines that look alike, with vector instructions. Times only go forward, so a
// line nearly always differs from the last only in its size and in its time's last 16 digits. This
// module never refuses a line. It declines the block, and leaves that to trace_file.stet.
part proofs/line_starts, proofs/line_numbers, proofs/line_tails, proofs/line_blocks

import masks
import ./proofs/digit_rows { are_digit_values, are_padded, bytes_of, worth }
import ./proofs/words
import ./trace_format { are_digits, line_at, line_end, line_start, meaning }
import ./traffic { Packet }

// The most lines in a block.
pub const block_size = 128

// The sizes and arrival times on `count` lines.
pub data Block {
  count: Int where 0 <= it <= block_size = 0,
  sizes: [u32; block_size] = [0; block_size],
  arrivals: [u64; block_size] = [0; block_size],
}

// Whether the block has the packets on the text's lines from line `first`.
pub spec fn Block.has_lines(self, text: [u8], first: Int) -> Bool {
  every n in 0..@count {
    line_at(text, first + n) == :packet(Packet { size: @sizes[n], arrival: @arrivals[n] })
  }
}

const tail_size = 32

// A line is a size of one to eight digits, and then a tail of `length` bytes. Each of the 32 bytes
// that end with the tail differs from `template` by at most `leeway`, by exclusive or. The time's
// last 16 digits start `digits_from` bytes before the end, where `digit_mask` picks their values,
// and `earliest` is what any digits before those are worth. The time starts at `time_from` in the
// template.
pub type Shape {
  length: Int where 1 <= it <= tail_size,
  template: [u8; tail_size],
  leeway: [u8; tail_size],
  digits_from: Int where 16 <= it <= tail_size,
  digit_mask: [u8; 16],
  earliest: Earliest,
  time_from: ProofOnly<Int>,
}
  claim @is_sound()

const ten_to_the_16: u64 = 10_000_000_000_000_000
const digits = ascii_set("0123456789")

// This leaves room to add anything that `convert` returns for 16 more digits.
type Earliest = u64 where it <= 1800 * ten_to_the_16

// The shape of a valid line with this arrival time, if it has one. `line` includes its LF.
pub fn Shape.of(line: [u8], arrival: u64) -> Shape? {
  proved require meaning(line) is :packet(packet) and packet.arrival == arrival
  claim never panics

  tail = line[line.skip(0, digits)..]
  ending = tail.size - tail.trim_end().size
  earliest = try Earliest.of(arrival.round_down(ten_to_the_16))
  if tail.size == line.size or tail.size > tail_size or not tail.ends_with("\n") { return none }
  if ending > 16 { return none }

  spec first = tail.word_start(0)
  spec stop = tail.size - ending
  spec middle = max(first, stop - 16)
  spec offset = tail_size - tail.size
  proof line_has_a_tail(line, arrival)
  proof time_splits(tail, first, stop)

  var template = [u8(0); tail_size], leeway = [u8(255); tail_size], digit_mask = [u8(0); 16]
  digits_from = ending + 16
  for at, byte in tail {
    invariant every i in offset..offset + at {
      if middle <= i - offset < stop {
        template[i] == '0' and leeway[i] == 9
      } else {
        template[i] == tail[i - offset] and leeway[i] == 0
      }
    }

    invariant every k in 0..16 {
      digit_mask[k] == if first <= stop - 16 + k < at { 0x0f } else { 0 }
    }

    from_end = tail.size - at
    if byte.is_digit() and from_end <= digits_from {
      (template[tail_size - from_end], leeway[tail_size - from_end]) = ('0', 9)
      digit_mask[digits_from - from_end] = 0x0f
    } else {
      (template[tail_size - from_end], leeway[tail_size - from_end]) = (byte, 0)
    }
  }

  Shape {
    length: tail.size,
    template,
    leeway,
    digits_from,
    digit_mask,
    earliest,
    time_from: proof_only(offset + first),
  }
}

// Reads the lines from `start` into the block, and returns where the next line starts. Returns none
// if any of them has another shape, or if there are too few. `index` counts the lines before them.
pub simd fn Shape.read_block(
  self,
  text: [u8],
  start: Size,
  edit block: Block,
  index: ProofOnly<Size>,
) -> Size? {
  proved require start == line_start(text, index)
  claim if result is some(end) {
    block.has_lines(text, index)
      and start < end < text.size
      and end == line_start(text, index + block.count)
  }

  claim never panics

  if start < tail_size { return none }

  var starts = [start; max_starts]
  count = find_line_starts(text, start, edit starts)
  if count == 0 { return none }

  prove every line in 0..count + 1 {
    starts[line] >= start + line and starts[line] == line_start(text, index + line)
  }

  // Each line's first 8 bytes and last 16 digits are put side by side, for vectors to work on.
  var openings = [u64(0); block_size], times = [u8(0); 16 * block_size]
  var furthest = [u8(0); tail_size]
  (template, digit_mask) = (@template, @digit_mask)
  for line in 0..count {
    invariant @has_gathered(text, starts, line, openings, times, furthest)

    tail = text[starts[line + 1] - tail_size..starts[line + 1]]
    for k in 0..tail_size { furthest[k] = max(furthest[k], tail[k] ^ template[k]) }

    var row = [u8(0); 16]
    for k in 0..16 { row[k] = tail[tail_size - @digits_from + k] & digit_mask[k] }
    for k in 0..16 { times[16 * line + k] = row[k] }
    openings[line] = text.load_le64(starts[line])
  }

  var misfits = [u64(0); 8]
  (length, earliest) = (@length, @earliest)
  for eighth in 0..count / 8 {
    invariant if every misfit in misfits { misfit == 0 } {
      every line in 0..8 * eighth {
        opens_with(openings[line], starts[line + 1] - starts[line] - length, block.sizes[line])
      }
    }

    invariant has_times(block.arrivals, 8 * eighth, times, earliest)

    first = 8 * eighth
    sizes = eight_sizes(openings[first..][..8], starts[first..][..9], length, edit misfits)
    for k in 0..8 { block.sizes[first + k] = sizes[k] }
    for half in 0..2 {
      invariant has_times(block.arrivals, first + 4 * half, times, earliest)

      proof four_times_are_a_slice(times, first + 4 * half)
      arrivals = four_times(times[16 * first + 64 * half..][..64], earliest)
      for k in 0..4 { block.arrivals[first + 4 * half + k] = arrivals[k] }
    }
  }

  if misfits.any(misfit => misfit != 0) { return none }
  if masks.bitmask_x32(k => furthest[k] > @leeway[k]) != 0 { return none }

  prove every line in 0..count {
    line_at(text, index + line)
      == :packet(Packet { size: block.sizes[line], arrival: block.arrivals[line] })
  } by {
    @line_is_read(text, starts[line], starts[line + 1], times, line, Packet {
      size: block.sizes[line],
      arrival: block.arrivals[line],
    })
  }

  block.count = count
  starts[count]
}

// There's room for the lines in the last 64 bytes that are searched, and for a few extra writes.
const max_starts = block_size + 72

// Writes where each line after the first starts, and returns how many lines make a block, which is
// a multiple of 8. It stays eight bytes clear of the end of the text.
inline fn find_line_starts(text: [u8], start: Size, edit starts: [Size; max_starts]) -> Int {
  proved require starts[0] == start and start <= text.size
  claim starts[0] == start and are_line_starts(text, starts, result)
  claim result <= block_size and result % 8 == 0
  claim never panics

  var found: Size = 0, at = start
  while found < block_size and at + 64 + 8 <= text.size {
    invariant starts[0] == start and has_found(text, starts, found, at)

    var newlines = masks.bitmask_x64(k => text[at + k] == '\n')
    total = found + newlines.count_ones()
    spec var written = found
    spec var passed = 0

    // Writing a few too many is quicker than a branch for each line.
    loop {
      // `written` counts the real starts, and `passed` the bytes of the mask that they cover.
      invariant starts[0] == start and has_found(text, starts, written, at + passed)
      invariant marks_newlines(newlines, text, at, passed)
      invariant written == found and written + newlines.count_ones() == total

      for k in 0..3 {
        invariant starts[0] == start and has_found(text, starts, written, at + passed)
        invariant marks_newlines(newlines, text, at, passed)
        invariant written + newlines.count_ones() == total
        invariant written == found + k or (written < found + k and newlines == 0)

        spec lowest = newlines.trailing_zeros()
        proof lowest_bit(newlines)
        proof if newlines != 0 {
          prove every i in at + passed..at + lowest {
            not has_bit(newlines, i - at) and text[i] != '\n'
          }

          line_ends_at(text, starts[written], at + lowest)
        }

        spec passed = if newlines == 0 { passed } else { lowest + 1 }
        spec written += Int(newlines != 0)
        starts[1 + found + k] = at + 1 + newlines.trailing_zeros()
        newlines &= newlines -% 1
      }

      if newlines == 0 { break }
      found += 3
    }

    prove every i in at + passed..at + 64 { not has_bit(newlines, i - at) and text[i] != '\n' }
    (found, at) = (total, at + 64)
  }

  min(found, block_size) / 8 * 8
}

// Converts the sizes that open eight lines, and sets a bit in `misfits` for any that isn't one to
// eight digits.
inline fn eight_sizes(
  openings: [u64],
  starts: [Size],
  tail_length: Int,
  edit misfits: [u64; 8],
) -> [u32; 8] {
  require openings.size == 8, starts.size == 9
  proved require 1 <= tail_length <= tail_size
  claim every k in 0..8 {
    if misfits[k] == 0 {
      (old misfits)[k] == 0
        and opens_with(openings[k], starts[k + 1] - starts[k] - tail_length, result[k])
    }
  }

  claim never panics

  // `spare` is how many of the eight bytes follow the size. Shifting them out puts zeros in front.
  var spare = [u64(0); 8], words = [u64(0); 8], values = [u8(0); 64]
  for k in 0..8 {
    spare[k] = u64.wrap(8 + tail_length + starts[k] - starts[k + 1])
  }

  for k in 0..8 {
    words[k] = (openings[k] ^ in_each_byte('0')) <<% Int((spare[k] & 7) << 3)
  }

  for k in 0..8 { misfits[k] |= (spare[k] >> 3) | bytes_over_nine(words[k]) }
  for k in 0..64 { values[k] = u8.wrap(words[k / 8] >> (8 * (k % 8))) }
  prove every k in 0..8 {
    if misfits[k] == 0 {
      spare[k] < 8
        and spare[k] == 8 + tail_length + starts[k] - starts[k + 1]
        and bytes_over_nine(words[k]) == 0
    }
  }

  prove every k in 0..8 {
    if misfits[k] == 0 {
      are_digit_values(values, 8 * k, 8)
        and opens_with(openings[k], 8 - spare[k], worth(values, 8 * k, 8))
    }
  } by {
    size_is_read(values, 8 * k, openings[k], spare[k])
  }

  convert(values)
}

inline fn in_each_byte(byte: u8) -> u64 { u64(byte) * 0x0101_0101_0101_0101 }

// This is 0 just if no byte is over 9.
inline fn bytes_over_nine(word: u64) -> u64 {
  (word | (word +% in_each_byte(0x80 - 10))) & in_each_byte(0x80)
}

inline fn four_times(values: [u8], earliest: Earliest) -> [u64; 4] {
  require values.size == 64
  claim every k in 0..4 {
    if are_digit_values(values, 16 * k, 16) { result[k] == earliest + worth(values, 16 * k, 16) }
  }

  claim never panics

  halves = convert(values)
  var times = [u64(0); 4]
  for k in 0..4 {
    times[k] = earliest + u64(halves[2 * k]) * 100_000_000 + u64(halves[2 * k + 1])
  }

  times
}

// Turns each eight digits' values into a number. It only wraps on bytes that aren't digits, whose
// block is declined.
inline fn convert(values: [u8]) -> [u32; 8] {
  require values.size == 64
  claim every k in 0..8 {
    if are_digit_values(values, 8 * k, 8) { result[k] == worth(values, 8 * k, 8) }
  }

  claim never panics

  var pairs = [i16(0); 32], fours = [i32(0); 16], packed = [i16(0); 16], eights = [u32(0); 8]
  for k in 0..32 { pairs[k] = i16(values[2 * k]) * 10 + i16(values[2 * k + 1]) }
  for k in 0..16 { fours[k] = i32(pairs[2 * k]) * 100 + i32(pairs[2 * k + 1]) }
  for k in 0..16 { packed[k] = i16.wrap(fours[k]) }
  for k in 0..8 {
    eights[k] = u32.wrap(i32(packed[2 * k]) * 10_000 + i32(packed[2 * k + 1]))
  }

  prove every k in 0..8 {
    if are_digit_values(values, 8 * k, 8) { eights[k] == worth(values, 8 * k, 8) }
  } by {
    digit_rows.worth_of_eight(values, 8 * k)
  }

  eights
}
