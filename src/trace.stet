// Packets whose arrival times never go backward. A long trace is handled a batch at a time, and
// each batch knows where it starts.
import ./traffic { Packet }

// A place in a trace: how many packets came before it, and when the last of those arrived.
pub data Place { index: Size = 0, time: u64 = 0 }

// Whether it's the place after all of a trace's packets so far.
pub spec fn Place.is_end_of(self, packets: [Packet]) -> Bool {
  @index == packets.size and @time == (packets.last()?.arrival else 0)
}

pub type Trace { pub readonly start: Place = Place {}, pub readonly packets: List<Packet> = [] }
  claim is_in_order(@packets)
  claim if @packets.size > 0 { @start.time <= @packets[0].arrival }

pub spec fn is_in_order(packets: [Packet]) -> Bool {
  every i in 1..packets.size { packets[i - 1].arrival <= packets[i].arrival }
}

// The packet at `index`, counting from 0, arrived earlier than the one before it.
pub data WentBackward { index: Int, arrival: u64, previous: u64 }

WentBackward is Shown {
  fn text(self) -> LogLine {
    "time goes backward at packet index {@index}: {@arrival} ns is before {@previous} ns"
  }
}

pub fn Trace.new() -> Trace { Trace {} }

pub fn Trace.end(self) -> Place {
  claim result.index == @start.index + @packets.size
  claim result.time == (@packets.last()?.arrival else @start.time)

  Place { index: @start.index + @packets.size, time: @latest() }
}

fn Trace.latest(self) -> u64 { @packets.last()?.arrival else @start.time }

// Drops the packets, and keeps their memory for a batch that starts at `start`.
pub fn Trace.restart(edit self, start: Place) {
  claim @start == start and @packets.is_empty()

  @packets.clear()
  @start = start
}

// Says where a batch starts, if that wasn't known when it was filled. Returns false and changes
// nothing if its first packet would go backward.
pub fn Trace.move_to(edit self, start: Place) -> Bool {
  claim result == (@packets.is_empty() or start.time <= @packets[0].arrival)
  claim @packets == old @packets and @start == if result { start } else { old @start }

  if @packets.first() is some(first) and first.arrival < start.time { return false }

  @start = start
  true
}

pub fn Trace.add(edit self, packet: Packet) {
  spec before = old @packets
  spec is_backward = packet.arrival < (before.last()?.arrival else (old @start).time)

  claim @start == old @start
  claim if is_backward {
    fails WentBackward { index, .. } and index == @start.index + before.size and @packets == before
  } else {
    succeeds and @packets == before + [packet]
  }

  previous = @latest()
  if packet.arrival < previous {
    fail WentBackward { index: @start.index + @packets.size, arrival: packet.arrival, previous }
  }

  @packets.push(packet)
}

// Adds the batch that comes next.
pub fn Trace.append(edit self, next: Trace) {
  require next.start == @end()
  claim @start == old @start and @packets == old @packets + next.packets

  @packets.extend(next.packets)
}

// Adds a packet for each size and time, or returns false and adds none if a time goes backward.
pub simd fn Trace.add_all(edit self, sizes: [u32], arrivals: [u64]) -> Bool {
  require sizes.size == arrivals.size

  spec before = old @packets

  claim @start == old @start
  claim result != goes_backward(before.last()?.arrival else @start.time, arrivals, arrivals.size)
  claim if result {
    has_appended(before, @packets, sizes, arrivals, sizes.size)
  } else {
    @packets == before
  }

  var is_backward = arrivals.first() is some(first) and first < @latest()
  for i in 1..arrivals.size {
    invariant is_backward == goes_backward(before.last()?.arrival else @start.time, arrivals, i)

    is_backward |= arrivals[i] < arrivals[i - 1]
  }

  if is_backward { return false }

  for i, arrival in arrivals { @packets.push(Packet { size: sizes[i], arrival }) }

  true
}

// Whether any of the first `count` times is earlier than the one before it.
spec fn goes_backward(previous: Int, arrivals: [u64], count: Int) -> Bool {
  arrivals.size > 0
    and (arrivals[0] < previous
      or any i in 1..min(count, arrivals.size) { arrivals[i] < arrivals[i - 1] })
}

spec fn has_appended(
  before: [Packet],
  after: [Packet],
  sizes: [u32],
  arrivals: [u64],
  count: Int,
) -> Bool {
  0 <= count <= sizes.size
    and count <= arrivals.size
    and after.size == before.size + count
    and (every i in 0..before.size { after[i] == before[i] })
    and every i in before.size..after.size {
      after[i].size == sizes[i - before.size] and after[i].arrival == arrivals[i - before.size]
    }
}
