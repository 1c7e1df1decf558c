// A list of packets whose arrival times never go backward. Only a Trace can be policed.
import ./traffic { Packet }

pub type Trace { pub readonly packets: List<Packet> = [] }
  claim is_in_order(@packets)

pub spec fn is_in_order(packets: [Packet]) -> Bool {
  every i in 1..packets.size { packets[i - 1].arrival <= packets[i].arrival }
}

// The packet at `index`, counting from 0, arrived earlier than the one before it.
pub data WentBackward { index: Size, arrival: u64, previous: u64 }

WentBackward is Shown {
  fn text(self) -> LogLine {
    "time goes backward at packet index {@index}: {@arrival} ns is before {@previous} ns"
  }
}

pub fn Trace.new() -> Trace { Trace {} }

pub fn Trace.add(edit self, packet: Packet) {
  spec before = old @packets
  spec is_backward = before.last() is some(last) and packet.arrival < last.arrival

  claim if is_backward {
    fails WentBackward { index, .. } and index == before.size and @packets == before
  } else {
    succeeds and @packets == before + [packet]
  }

  if @packets.last() is some(previous) and packet.arrival < previous.arrival {
    fail WentBackward { index: @packets.size, arrival: packet.arrival, previous: previous.arrival }
  }

  @packets.push(packet)
}

// Adds a packet for each size and time, or returns false and adds none if a time goes backward.
pub simd fn Trace.add_all(edit self, sizes: [u32], arrivals: [u64]) -> Bool {
  require sizes.size == arrivals.size

  var is_backward = false
  for i in 1..arrivals.size { is_backward |= arrivals[i] < arrivals[i - 1] }
  if @packets.last() is some(last) and arrivals.first() is some(first) {
    is_backward |= first < last.arrival
  }

  if is_backward { return false }

  for i, arrival in arrivals { @packets.push(Packet { size: sizes[i], arrival }) }
  true
}
