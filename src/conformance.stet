// What it means for a packet to conform, in unbounded integers. Nothing here is built into the
// program. Both methods are proved to follow it.
import ./trace { is_in_order }
import ./traffic { Contract, Packet, nanobytes_per_byte }

// The nanobytes that packet `index` may spend: what the packet before it left, and what the rate
// has earned since, up to the burst size.
pub spec fn credit(contract: Contract, packets: [Packet], index: Int) -> Int {
  full = contract.burst * nanobytes_per_byte
  if index <= 0 or index >= packets.size { return full }

  previous = packets[index - 1]
  had = credit(contract, packets, index - 1)
  left = if price(previous) <= had { had - price(previous) } else { had }
  min(full, left + (packets[index].arrival - previous.arrival) * contract.rate)
}

pub spec fn price(packet: Packet) -> Int { packet.size * nanobytes_per_byte }

// Whether there's one verdict for each packet, which is true just if it can pay its price.
pub spec fn are_exact(verdicts: [Bool], contract: Contract, packets: [Packet]) -> Bool {
  verdicts.size == packets.size and every i in 0..packets.size {
    verdicts[i] == (price(packets[i]) <= credit(contract, packets, i))
  }
}

// The program only ever has one batch of a trace. So a method's claims are about any whole trace
// that the batch could be part of, and this says which, and the index of the batch's first packet.
pub spec data Position { contract: Contract, whole: List<Packet>, index: Int }

// For a caller that proves nothing from those claims.
pub fn anywhere() -> ProofOnly<Position> {
  proof_only(Position { contract: Contract { rate: 0, burst: 0 }, whole: [], index: 0 })
}

pub spec fn Position.skip(self, count: Int) -> Position {
  Position { ..self, index: @index + count }
}

// Whether these are the trace's next packets.
pub spec fn Position.leads_to(self, packets: [Packet]) -> Bool {
  is_in_order(@whole)
    and 0 <= @index <= @whole.size - packets.size
    and every i in 0..packets.size { packets[i] == @whole[@index + i] }
}

// Whether the verdicts on the next `count` packets are right.
pub spec fn Position.has_verdicts(self, verdicts: [Bool], count: Int) -> Bool {
  0 <= @index <= @whole.size - count
    and count <= verdicts.size
    and every i in @index..@index + count {
      verdicts[i - @index] == (price(@whole[i]) <= credit(@contract, @whole, i))
    }
}

// Whether a method with this rate and burst, in nanobytes, is following the contract.
pub spec fn Position.has_terms(self, rate: Int, full: Int) -> Bool {
  rate == @contract.rate and full == @contract.burst * nanobytes_per_byte
}

// When the next packet arrives, if there is one.
pub spec fn Position.next_time(self) -> Int? {
  if 0 <= @index < @whole.size { @whole[@index].arrival } else { none }
}

pub spec fn Position.next_credit(self) -> Int { credit(@contract, @whole, @index) }
