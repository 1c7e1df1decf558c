// What it means for a packet to conform, in unbounded integers. Nothing here is built into the
// program. Both methods are proved to follow it.
import ./traffic { Contract, Packet, nanobytes_per_byte }

// The nanobytes that packet `index` may spend: what the packet before it left, and what the rate
// has earned since, up to the burst size.
pub spec fn credit(contract: Contract, packets: [Packet], index: Int) -> Int {
  full = contract.burst * nanobytes_per_byte
  if index <= 0 or index >= packets.size { return full }

  previous = packets[index - 1]
  had = credit(contract, packets, index - 1)
  left = if price(previous) <= had { had - price(previous) } else { had }
  min(full, left + (packets[index].arrival - previous.arrival) * contract.rate)
}

pub spec fn price(packet: Packet) -> Int { packet.size * nanobytes_per_byte }

// Whether there's one verdict for each packet, which is true just if it can pay its price.
pub spec fn are_exact(verdicts: [Bool], contract: Contract, packets: [Packet]) -> Bool {
  verdicts.size == packets.size and every i in 0..packets.size {
    verdicts[i] == (price(packets[i]) <= credit(contract, packets, i))
  }
}
