// Packets whose arrival times never go backward. A long trace is handled a batch at a time, and
// each batch knows where it starts.
import ./traffic { Packet }

// A place in a trace: how many packets came before it, and when the last of those arrived.
pub data Place { index: Size = 0, time: u64 = 0 }

pub type Trace { pub readonly start: Place = Place {}, pub readonly packets: List<Packet> = [] }
  claim is_in_order(@packets)
  claim if @packets.size > 0 { @start.time <= @packets[0].arrival }

pub spec fn is_in_order(packets: [Packet]) -> Bool {
  every i in 1..packets.size { packets[i - 1].arrival <= packets[i].arrival }
}

// The packet at `index`, counting from 0, arrived earlier than the one before it.
pub data WentBackward { index: Size, arrival: u64, previous: u64 }

WentBackward is Shown {
  fn text(self) -> LogLine {
    "time goes backward at packet index {@index}: {@arrival} ns is before {@previous} ns"
  }
}

pub fn Trace.new() -> Trace { Trace {} }

pub fn Trace.end(self) -> Place {
  Place { index: @start.index + @packets.size, time: @latest() }
}

fn Trace.latest(self) -> u64 { @packets.last()?.arrival else @start.time }

// Drops the packets, and keeps their memory for a batch that starts at `start`.
pub fn Trace.restart(edit self, start: Place) {
  @packets.clear()
  @start = start
}

// Says where a batch starts, if that wasn't known when it was filled. Returns false and changes
// nothing if its first packet would go backward.
pub fn Trace.move_to(edit self, start: Place) -> Bool {
  if @packets.first() is some(first) and first.arrival < start.time { return false }

  @start = start
  true
}

pub fn Trace.add(edit self, packet: Packet) {
  spec before = old @packets
  spec is_backward = packet.arrival < (before.last()?.arrival else (old @start).time)

  claim @start == old @start
  claim if is_backward {
    fails WentBackward { index, .. } and index == @start.index + before.size and @packets == before
  } else {
    succeeds and @packets == before + [packet]
  }

  previous = @latest()
  if packet.arrival < previous {
    fail WentBackward { index: @end().index, arrival: packet.arrival, previous }
  }

  @packets.push(packet)
}

// Adds a packet for each size and time, or returns false and adds none if a time goes backward.
pub simd fn Trace.add_all(edit self, sizes: [u32], arrivals: [u64]) -> Bool {
  require sizes.size == arrivals.size

  var is_backward = arrivals.first() is some(first) and first < @latest()
  for i in 1..arrivals.size { is_backward |= arrivals[i] < arrivals[i - 1] }
  if is_backward { return false }

  for i, arrival in arrivals { @packets.push(Packet { size: sizes[i], arrival }) }
  true
}
