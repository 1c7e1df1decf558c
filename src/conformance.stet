// What it means for a packet to conform, in unbounded integers. Nothing here is built into the
// program. Both methods are proved to follow it.
import ./trace { is_in_order }
import ./traffic { Contract, Packet, nanobytes_per_byte }

// The nanobytes that packet `index` may spend: what the packet before it left, and what the rate
// has earned since, up to the burst size. After the last packet, it's what that one left.
pub spec fn credit(contract: Contract, packets: [Packet], index: Int) -> Int {
  full = contract.burst * nanobytes_per_byte
  if index <= 0 or index > packets.size { return full }

  previous = packets[index - 1]
  had = credit(contract, packets, index - 1)
  left = if price(previous) <= had { had - price(previous) } else { had }
  min(full, left + (time_at(packets, index) - previous.arrival) * contract.rate)
}

// When a packet that passed arrived, and the nanobytes that it left.
pub spec data Pass { time: Int, left: Int }

// The last pass before packet `index`, or else the full burst at time 0. Each method's whole state
// is claimed to follow from this, so a marked packet can't change it.
pub spec fn last_pass(contract: Contract, packets: [Packet], index: Int) -> Pass {
  if index <= 0 or index > packets.size {
    return Pass { time: 0, left: contract.burst * nanobytes_per_byte }
  }

  previous = packets[index - 1]
  left = credit(contract, packets, index - 1) - price(previous)
  if left >= 0 {
    Pass { time: previous.arrival, left }
  } else {
    last_pass(contract, packets, index - 1)
  }
}

// When packet `index` arrives. After the last packet, time stands still.
pub spec fn time_at(packets: [Packet], index: Int) -> Int {
  if 0 <= index < packets.size { packets[index].arrival } else { packets.last()?.arrival else 0 }
}

pub spec fn price(packet: Packet) -> Int { packet.size * nanobytes_per_byte }

// Whether there's one verdict for each packet, which is true just if it can pay its price.
pub spec fn are_exact(verdicts: [Bool], contract: Contract, packets: [Packet]) -> Bool {
  verdicts.size == packets.size and every i in 0..packets.size {
    verdicts[i] == (price(packets[i]) <= credit(contract, packets, i))
  }
}

// The program only ever has one batch of a trace. So a method's claims are about the whole trace up
// to the end of that batch, and this has it, and the index of the next packet to decide.
pub spec data Position { contract: Contract, whole: List<Packet>, index: Int }

pub spec fn Position.skip(self, count: Int) -> Position {
  Position { ..self, index: @index + count }
}

// Whether these are the trace's next packets.
pub spec fn Position.leads_to(self, packets: [Packet]) -> Bool {
  is_in_order(@whole)
    and 0 <= @index <= @whole.size - packets.size
    and every i in 0..packets.size { packets[i] == @whole[@index + i] }
}

// Whether the verdicts on the next `count` packets are right.
pub spec fn Position.has_verdicts(self, verdicts: [Bool], count: Int) -> Bool {
  0 <= @index <= @whole.size - count
    and count <= verdicts.size
    and every i in @index..@index + count {
      verdicts[i - @index] == (price(@whole[i]) <= credit(@contract, @whole, i))
    }
}

// Whether a method with this rate and burst, in nanobytes, is following the contract.
pub spec fn Position.has_terms(self, rate: Int, full: Int) -> Bool {
  rate == @contract.rate and full == @contract.burst * nanobytes_per_byte
}

pub spec fn Position.next_time(self) -> Int { time_at(@whole, @index) }

pub spec fn Position.next_credit(self) -> Int { credit(@contract, @whole, @index) }

pub spec fn Position.last_pass(self) -> Pass { last_pass(@contract, @whole, @index) }

// Packets that come later change nothing that was decided before them, and the first of them finds
// what the others left, and what has been earned since.
pub proof fn later_packets_change_nothing(contract: Contract, seen: [Packet], later: [Packet]) {
  spec whole = seen + later
  spec wait = time_at(whole, seen.size) - time_at(seen, seen.size)

  require is_in_order(whole)

  claim every i in 0..seen.size { credit(contract, whole, i) == credit(contract, seen, i) }
  claim every i in 0..=seen.size {
    last_pass(contract, whole, i) == last_pass(contract, seen, i)
  }

  claim credit(contract, whole, seen.size) == min(
    contract.burst * nanobytes_per_byte,
    credit(contract, seen, seen.size) + wait * contract.rate,
  )
}
