// Stretches of a trace, and what a rate earns over them. A contract marks nothing just if no
// stretch has more bytes than the burst size plus what the rate earns in its time.
import u128
import ./backlog
import ./trace { Place }
import ./traffic { Packet, Rate, nanobytes_per_byte }

// A trace has up to 2^56 packets, each of under 2^64 bytes.
pub type Bytes = i128 where 0 <= it <= 1 << 120

// Where a packet is in its trace. `bytes_before` is the total size of the packets before it.
pub data Point { index: Size = 0, arrival: u64 = 0, bytes_before: Bytes = 0 }

// Packets `first` to `last`, and the time between their arrivals.
pub data Stretch { first: Size = 0, last: Size = 0, bytes: i128 = 0, nanoseconds: u64 = 0 }

// `size` is the last packet's.
pub inline fn Stretch.between(first: Point, last: Point, size: u64) -> Stretch {
  Stretch {
    first: first.index,
    last: last.index,
    bytes: last.bytes_before + i128(size) - first.bytes_before,
    nanoseconds: last.arrival - first.arrival,
  }
}

// What a trace has offered so far.
pub data Offered { end: Place = Place {}, bytes: Bytes = 0, first_arrival: u64 = 0 }

pub spec fn Offered.is_total_of(self, packets: [Packet]) -> Bool {
  @end.is_end_of(packets)
    and @bytes == backlog.bytes_in(packets)
    and @first_arrival == (packets.first()?.arrival else 0)
}

// Counts the next packet, and returns where it is.
pub inline fn Offered.add(edit self, packet: Packet, earlier: ProofOnly<List<Packet>>) -> Point {
  proved require @is_total_of(earlier)
  claim @is_total_of(earlier + [packet])
  claim result
    == Point { index: (old @end).index, arrival: packet.arrival, bytes_before: old @bytes }

  point = Point { index: @end.index, arrival: packet.arrival, bytes_before: @bytes }
  if point.index == 0 { @first_arrival = packet.arrival }
  @end = Place { index: point.index + 1, time: packet.arrival }
  @bytes += i128(packet.size)
  point
}

// The time from the first arrival to the last.
pub fn Offered.nanoseconds(self) -> u64 { @end.time - @first_arrival }

// No rate earns more than this in any time, and its nanobytes fit in an i128.
const max_earned = i128.max_value() / nanobytes_per_byte

// Whether the rate earns at least that many bytes in that time.
pub inline fn earns(rate: Rate, nanoseconds: u64, bytes: i128) -> Bool {
  claim result == (bytes * nanobytes_per_byte <= rate * nanoseconds)
  claim never panics

  // This is the usual case, and its products are quicker.
  if u64.of(bytes) is some(few) {
    return not u128.mul_wide(rate, nanoseconds).less(traffic.nanobytes(few))
  }

  bytes < 0
    or (bytes <= max_earned and bytes * nanobytes_per_byte <= i128(rate) * i128(nanoseconds))
}

// Whether the packet at `point` finds the bucket full, if the one at `start` was the last that did
// and none was marked.
pub inline fn refills(rate: Rate, start: Point, point: Point) -> Bool {
  earns(rate, point.arrival - start.arrival, point.bytes_before - start.bytes_before)
}

// Whether a bucket that was full at the stretch's start has too little for all of it.
pub inline fn Stretch.exceeds(self, rate: Rate, burst: u64) -> Bool {
  not earns(rate, @nanoseconds, @bytes - i128(burst))
}
