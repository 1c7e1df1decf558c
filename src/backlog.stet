// What a bucket lacks after each packet if it passes them all, in unbounded integers. That depends
// on the rate alone, which is what lets `fit` answer in one pass. Nothing here is built into the
// program. The searches are proved to follow it, and it's proved to follow conformance.stet.
import ./conformance { price }
import ./stretch { Point, Stretch }
import ./trace { is_in_order }
import ./traffic { Packet, Rate, nanobytes_per_byte }

pub spec fn bytes_in(packets: [Packet]) -> Int { packets.sum(packet => packet.size) }

pub spec fn but_last(packets: [Packet]) -> [Packet] { packets[..max(packets.size - 1, 0)] }

pub spec fn end_time(packets: [Packet]) -> Int { packets.last()?.arrival else 0 }

// A Point whose numbers have no limit.
pub spec data Spot { index: Int, arrival: Int, bytes_before: Int }

pub spec fn spot(point: Point) -> Spot {
  Spot { index: point.index, arrival: point.arrival, bytes_before: point.bytes_before }
}

// Where the last packet is.
pub spec fn last_spot(packets: [Packet]) -> Spot {
  Spot {
    index: packets.size - 1,
    arrival: end_time(packets),
    bytes_before: bytes_in(but_last(packets)),
  }
}

// Whether the last of the packets is at that point, and has that size.
pub spec fn ends_with(packets: [Packet], point: Point, size: Int) -> Bool {
  is_in_order(packets)
    and packets.last() is some(last)
    and last.size == size
    and spot(point) == last_spot(packets)
}

// Whether the last packet finds the bucket full.
pub spec fn ends_full(rate: Int, packets: [Packet]) -> Bool {
  earlier = but_last(packets)
  backlog(rate, earlier) <= rate * (end_time(packets) - end_time(earlier))
}

// The nanobytes that the bucket lacks once the last packet has passed.
pub spec fn backlog(rate: Int, packets: [Packet]) -> Int {
  packet = packets.last() else return 0
  earlier = but_last(packets)
  max(backlog(rate, earlier) - rate * (packet.arrival - end_time(earlier)), 0) + price(packet)
}

// The last packet that found the bucket full.
pub spec fn last_full(rate: Int, packets: [Packet]) -> Spot {
  if packets.size == 0 { return Spot { index: 0, arrival: 0, bytes_before: 0 } }

  if ends_full(rate, packets) { last_spot(packets) } else { last_full(rate, but_last(packets)) }
}

// Whether the backlog is never more than the burst size.
pub spec fn fits(rate: Int, burst: Int, packets: [Packet]) -> Bool {
  packets.size == 0
    or (fits(rate, burst, but_last(packets))
      and backlog(rate, packets) <= burst * nanobytes_per_byte)
}

// Whether the stretch runs from `last_full` to the first packet that doesn't fit.
pub spec fn is_first_excess(blame: Stretch, rate: Int, burst: Int, packets: [Packet]) -> Bool {
  claim if result { blame.last < packets.size }

  if packets.size == 0 { return false }
  if blame.last != packets.size - 1 {
    return is_first_excess(blame, rate, burst, but_last(packets))
  }

  start = last_full(rate, packets)
  fits(rate, burst, but_last(packets))
    and backlog(rate, packets) > burst * nanobytes_per_byte
    and blame.first == start.index
    and blame.bytes == bytes_in(packets) - start.bytes_before
    and blame.nanoseconds == end_time(packets) - start.arrival
}

// The backlog is all that has come since the bucket was last full, less what has been earned.
proof fn is_since_last_full(rate: Int, packets: [Packet]) {
  spec start = last_full(rate, packets)

  require is_in_order(packets)

  claim backlog(rate, packets)
    == (bytes_in(packets) - start.bytes_before) * nanobytes_per_byte
      - rate * (end_time(packets) - start.arrival)
  claim 0 <= start.bytes_before <= bytes_in(packets) and 0 <= start.arrival <= end_time(packets)

  if packets.size > 0 { is_since_last_full(rate, but_last(packets)) }
}

// So a search needs only the last packet that found the bucket full, to tell if the next one does.
pub proof fn refill_is_exact(rate: Rate, start: Point, point: Point, size: u64, packets: [Packet]) {
  require ends_with(packets, point, size), spot(start) == last_full(rate, but_last(packets))

  claim start.arrival <= point.arrival and start.bytes_before <= point.bytes_before
  claim ends_full(rate, packets)
    == ((point.bytes_before - start.bytes_before) * nanobytes_per_byte
      <= rate * (point.arrival - start.arrival))

  is_since_last_full(rate, but_last(packets))
}

// And to tell the backlog.
pub proof fn backlog_is_exact(
  rate: Rate,
  start: Point,
  point: Point,
  size: u64,
  packets: [Packet],
) {
  require ends_with(packets, point, size), spot(start) == last_full(rate, packets)

  claim start.arrival <= point.arrival and start.bytes_before <= point.bytes_before
  claim bytes_in(packets) == point.bytes_before + size
  claim backlog(rate, packets)
    == (point.bytes_before + size - start.bytes_before) * nanobytes_per_byte
      - rate * (point.arrival - start.arrival)

  is_since_last_full(rate, but_last(packets))
}

// A larger contract is no worse.
pub proof fn more_is_enough(rate: Int, burst: Int, higher: Int, larger: Int, packets: [Packet]) {
  require is_in_order(packets), rate <= higher, burst <= larger

  claim backlog(higher, packets) <= backlog(rate, packets)
  claim if packets.size > 0 and ends_full(rate, packets) { ends_full(higher, packets) }
  claim if fits(rate, burst, packets) { fits(higher, larger, packets) }

  if packets.size > 0 {
    more_is_enough(rate, burst, higher, larger, but_last(packets))
  }
}

pub proof fn all_full_from(from: Int, packets: [Packet]) {
  require is_in_order(packets), packets.size > 0, ends_full(from, packets)

  claim every rate in from..1 << 63 { last_full(rate, packets) == last_spot(packets) } by {
    more_is_enough(from, 0, rate, 0, packets)
  }
}

pub proof fn none_full_below(end: Int, packets: [Packet]) {
  require is_in_order(packets), packets.size > 0, not ends_full(end - 1, packets)

  claim every rate in 0..end {
    last_full(rate, packets) == last_full(rate, but_last(packets))
  } by {
    more_is_enough(rate, 0, end - 1, 0, packets)
  }
}
