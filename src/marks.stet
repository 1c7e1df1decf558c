// Keeps a batch's marked packets until they can be printed, typically in 5 bytes each.
part proofs/column

import masks
import ./trace { Place, Trace }
import ./traffic { Packet }

// Each index and arrival time is kept as its distance from the one before, starting from `origin`.
pub type Marks {
  pub readonly count: Size,
  origin: Place,
  skips: Column,
  sizes: Column,
  waits: Column,
}
  claim @skips.numbers.size == @count
    and @sizes.numbers.size == @count
    and @waits.numbers.size == @count

// A verdict is false if the packet is marked.
pub simd fn Marks.of(batch: Trace, verdicts: [Bool]) -> Marks {
  require verdicts.size == batch.packets.size

  positions = find_marked(verdicts)
  packets = batch.packets[..]
  origin = Place { index: batch.start.index, time: packets.first()?.arrival else 0 }
  var skips = List.filled(positions.size, u64(0)), sizes = copy skips, waits = copy skips
  var previous = 0, time = origin.time
  for n, at in positions {
    packet = packets[at]
    (skips[n], sizes[n], waits[n]) = (u64(at - previous), packet.size, packet.arrival - time)
    (previous, time) = (at, packet.arrival)
  }

  Marks {
    count: positions.size,
    origin,
    skips: Column(skips),
    sizes: Column(sizes),
    waits: Column(waits),
  }
}

inline fn find_marked(verdicts: [Bool]) -> List<Int> {
  var positions = List<Int>(), at: Size = 0
  while at + 64 <= verdicts.size {
    var marked = masks.bitmask_x64(k => not verdicts[at + k])
    while marked != 0 {
      positions.push(at + masks.first_set_bit(marked))
      marked = masks.clear_first_set_bit(marked)
    }

    at += 64
  }

  for rest in at..verdicts.size {
    if not verdicts[rest] { positions.push(rest) }
  }

  positions
}

// Passes on each packet with its index, in order.
pub inline fn Marks.each(self, visit: fn(Int, Packet)) {
  var index = @origin.index, arrival = @origin.time
  for n in 0..@count {
    index += Int(@skips.get(n))
    arrival += @waits.get(n)
    visit(index, Packet { size: @sizes.get(n), arrival })
  }
}

// Numbers of `width` bits each. Any one can be reached by a single 8-byte load, so a width is at
// most 56 or else 64, and there are 8 bytes to spare at the end.
type Column { width: Int where 1 <= it <= 64, bytes: List<u8>, numbers: ProofOnly<List<u64>> }
  claim (@width <= 56 or @width == 64) and @bytes.size == @numbers.size * @width / 8 + 8
  claim every number in @numbers { fits(number, @width) }
  claim holds_all(@bytes, @width, @numbers, @numbers.size)

inline fn Column.new(numbers: [u64]) -> Column {
  claim result.numbers == numbers

  var all_bits = u64(1)
  for n, number in numbers {
    invariant has_bit(all_bits, 0) and every earlier in numbers[..n] {
      every k in 0..64 { has_bit(all_bits, k) or not has_bit(earlier, k) }
    }

    proof merged_bits(all_bits, number)
    all_bits |= number
  }

  width = if all_bits.bit_width() <= 56 { all_bits.bit_width() } else { 64 }
  proof fits_its_width(all_bits)
  prove every number in numbers { fits(number, width) }

  var bytes = List.filled(numbers.size * width / 8 + 8, u8(0))
  if width == 64 {
    for n, number in numbers {
      invariant holds_all(bytes, width, numbers, n)

      spec before = bytes
      bytes.store_le64(8 * n, number)
      proof number_is_stored(before, bytes, width, numbers, n)
    }

    return Column { width, bytes, numbers: proof_only(numbers) }
  }

  // `pending` has the bits of the byte that's partly filled.
  var pending = u64(0), bit: Size = 0
  for n, number in numbers {
    invariant bit == n * width and holds_all(bytes, width, numbers, n)
    invariant is_pending(pending, bytes, bit)

    spec before = bytes
    prove bit & 7 == bit % 8 and bit >> 3 == bit / 8
    prove (bit % 8 + width) & 56 == (bit % 8 + width) / 8 * 8
    proof {
      shifted_bits(number, bit % 8)
      merged_bits(pending, number <<% (bit % 8))
    }

    pending |= number <<% (bit & 7)
    bytes.store_le64(bit >> 3, pending)
    prove bytes.load_le64(bit / 8) == pending
    proof {
      number_is_stored(before, bytes, width, numbers, n)
      rest_is_pending(bytes, bit, width)
    }

    pending >>= ((bit & 7) + width) & 56
    bit += width
  }

  Column { width, bytes, numbers: proof_only(numbers) }
}

inline fn Column.get(self, n: Size) -> u64 {
  proved require n < @numbers.size
  claim result == @numbers[n]

  bit = n * @width
  prove bit <= @numbers.size * @width
  proof number_is_loaded(@bytes, bit, @width, @numbers[n])
  (@bytes.load_le64(bit >> 3) >> (bit & 7)) & (u64.max_value() >> (64 - @width))
}
