// Keeps a batch's marked packets until they can be printed, typically in 5 bytes each.
part proofs/column

import masks
import ./trace { Place, Trace }
import ./traffic { Packet }

// A marked packet, and its index in the whole trace.
pub spec data Marked { index: Int, packet: Packet }

// Which of the first `count` verdicts are false.
pub spec fn marked_positions(verdicts: [Bool], count: Int) -> List<Int> {
  claim every at in result { 0 <= at < count }
  claim every n in 1..result.size { result[n - 1] < result[n] }

  range_list(0, count).filter(at => verdicts.get(at) == false)
}

// Each index and arrival time is kept as its distance from the one before, starting from `origin`.
pub type Marks {
  pub readonly count: Size,
  pub readonly kept: ProofOnly<List<Marked>>,
  origin: Place,
  skips: Column,
  sizes: Column,
  waits: Column,
}
  claim [@kept.size, @skips.numbers.size, @sizes.numbers.size, @waits.numbers.size]
    == [@count, @count, @count, @count]
  claim are_packed(@kept, @count, @origin, @skips.numbers, @sizes.numbers, @waits.numbers)

// The marked packet before the one at `n`, or else the origin.
spec fn before(kept: [Marked], n: Int, origin: Place) -> Marked {
  kept.get(n - 1)
    else Marked { index: origin.index, packet: Packet { size: 0, arrival: origin.time } }
}

spec fn are_packed(
  kept: [Marked],
  count: Int,
  origin: Place,
  skips: [u64],
  sizes: [u64],
  waits: [u64],
) -> Bool {
  count <= min(min(kept.size, skips.size), min(sizes.size, waits.size)) and every n in 0..count {
    kept[n].index == before(kept, n, origin).index + skips[n]
      and kept[n].packet.size == sizes[n]
      and kept[n].packet.arrival == before(kept, n, origin).packet.arrival + waits[n]
  }
}

// A verdict is false if the packet is marked.
pub simd fn Marks.of(batch: Trace, verdicts: [Bool]) -> Marks {
  require verdicts.size == batch.packets.size

  spec kept = marked_positions(verdicts, verdicts.size).map(at => Marked {
    index: batch.start.index + at,
    packet: batch.packets.get(at) else Packet { size: 0, arrival: 0 },
  })

  claim result.kept == kept

  positions = find_marked(verdicts)
  packets = batch.packets[..]
  origin = Place { index: batch.start.index, time: packets.first()?.arrival else 0 }
  var skips = List.filled(positions.size, u64(0)), sizes = copy skips, waits = copy skips
  var previous = 0, time = origin.time
  for n, at in positions {
    invariant origin.index + previous == before(kept, n, origin).index
    invariant time == before(kept, n, origin).packet.arrival

    packet = packets[at]
    (skips[n], sizes[n], waits[n]) = (u64(at - previous), packet.size, packet.arrival - time)
    (previous, time) = (at, packet.arrival)
  }

  Marks {
    count: positions.size,
    kept: proof_only(kept),
    origin,
    skips: Column(skips),
    sizes: Column(sizes),
    waits: Column(waits),
  }
}

inline fn find_marked(verdicts: [Bool]) -> List<Int> {
  claim result == marked_positions(verdicts, verdicts.size)

  var positions = List<Int>(), at: Size = 0
  while at + 64 <= verdicts.size {
    invariant at <= verdicts.size and positions == marked_positions(verdicts, at)

    var marked = masks.bitmask_x64(k => not verdicts[at + k])
    spec var from = 0
    while marked != 0 {
      invariant 0 <= from <= 64 and positions == marked_positions(verdicts, at + from)
      invariant every k in 0..64 { has_bit(marked, k) == (k >= from and not verdicts[at + k]) }

      spec first = masks.first_set_bit(marked)
      prove every i in at + from..at + first { not has_bit(marked, i - at) and verdicts[i] }
      prove every i in at + from..at + first + 1 { marked_positions(verdicts, i) == positions }
      positions.push(at + masks.first_set_bit(marked))
      marked = masks.clear_first_set_bit(marked)
      spec from = first + 1
    }

    prove every i in at + from..at + 64 { not has_bit(marked, i - at) and verdicts[i] }
    prove every i in at + from..at + 65 { marked_positions(verdicts, i) == positions }
    at += 64
  }

  for rest in at..verdicts.size {
    invariant positions == marked_positions(verdicts, rest)

    if not verdicts[rest] { positions.push(rest) }
  }

  positions
}

// How far a reader has got through the marked packets, and the last one that it was given.
pub type Cursor { pub readonly done: Size, index: Int, arrival: u64 }

pub spec fn Marks.has_cursor(self, cursor: Cursor) -> Bool {
  last = before(@kept, cursor.done, @origin)
  cursor.done <= @count and cursor.index == last.index and cursor.arrival == last.packet.arrival
}

pub inline fn Marks.start(self) -> Cursor {
  claim result.done == 0 and @has_cursor(result)

  Cursor { done: 0, index: @origin.index, arrival: @origin.time }
}

// Returns the next packet and its index.
pub inline fn Marks.next(self, edit cursor: Cursor) -> (Int, Packet) {
  proved require @has_cursor(cursor) and cursor.done < @count
  claim Marked { index: result.0, packet: result.1 } == @kept[old cursor.done]
  claim cursor.done == old cursor.done + 1 and @has_cursor(cursor)

  n = cursor.done
  cursor.done += 1
  cursor.index += Int(@skips.get(n))
  cursor.arrival += @waits.get(n)
  (cursor.index, Packet { size: @sizes.get(n), arrival: cursor.arrival })
}

// Numbers of `width` bits each. Any one can be reached by a single 8-byte load, so a width is at
// most 56 or else 64, and there are 8 bytes to spare at the end.
type Column { width: Int where 1 <= it <= 64, bytes: List<u8>, numbers: ProofOnly<List<u64>> }
  claim (@width <= 56 or @width == 64) and @bytes.size == @numbers.size * @width / 8 + 8
  claim every number in @numbers { fits(number, @width) }
  claim holds_all(@bytes, @width, @numbers, @numbers.size)

inline fn Column.new(numbers: [u64]) -> Column {
  claim result.numbers == numbers

  var all_bits = u64(1)
  for n, number in numbers {
    invariant has_bit(all_bits, 0) and every earlier in numbers[..n] {
      every k in 0..64 { has_bit(all_bits, k) or not has_bit(earlier, k) }
    }

    all_bits |= number
  }

  width = if all_bits.bit_width() <= 56 { all_bits.bit_width() } else { 64 }
  proof fits_its_width(all_bits)
  prove every number in numbers { fits(number, width) }

  var bytes = List.filled(numbers.size * width / 8 + 8, u8(0))
  if width == 64 {
    for n, number in numbers {
      invariant holds_all(bytes, width, numbers, n)

      bytes.store_le64(8 * n, number)
    }

    return Column { width, bytes, numbers: proof_only(numbers) }
  }

  // `pending` has the bits of the byte that's partly filled.
  var pending = u64(0), bit: Size = 0
  for n, number in numbers {
    invariant bit == n * width and holds_all(bytes, width, numbers, n)
    invariant is_pending(pending, bytes, bit)

    spec before = bytes
    prove bit & 7 == bit % 8 and bit >> 3 == bit / 8
    proof { shifted_bits(number, bit % 8) }

    pending |= number <<% (bit & 7)
    bytes.store_le64(bit >> 3, pending)
    prove bytes.load_le64(bit / 8) == pending
    proof {
      number_is_stored(before, bytes, width, numbers, n)
      rest_is_pending(bytes, bit, width)
    }

    pending >>= ((bit & 7) + width) & 56
    bit += width
  }

  Column { width, bytes, numbers: proof_only(numbers) }
}

inline fn Column.get(self, n: Size) -> u64 {
  proved require n < @numbers.size
  claim result == @numbers[n]

  bit = n * @width
  proof number_is_loaded(@bytes, bit, @width, @numbers[n])
  (@bytes.load_le64(bit >> 3) >> (bit & 7)) & (u64.max_value() >> (64 - @width))
}
