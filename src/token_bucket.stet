// A token bucket that's refilled lazily, when a packet arrives.
import u128 { U128 }
import ./conformance { are_exact, credit, price }
import ./trace { Trace }
import ./traffic { Contract, Packet, Rate, nanobytes, nanobytes_per_byte }

// The capacity and the tokens are in nanobytes. `tokens` is what the bucket held at `refilled_at`.
pub type Bucket {
  pub readonly rate: Rate,
  pub readonly capacity: U128,
  pub readonly tokens: U128,
  pub readonly refilled_at: u64,
}
  // Tokens never exceed the burst size.
  claim @tokens.value() <= @capacity.value()
  claim @capacity.value() < (1 << 64) * nanobytes_per_byte

// A new bucket is full.
pub fn Bucket.new(contract: Contract) -> Bucket {
  claim result.capacity.value() == contract.burst * nanobytes_per_byte

  capacity = nanobytes(contract.burst)
  Bucket { rate: contract.rate, capacity, tokens: capacity, refilled_at: 0 }
}

// The nanobytes that the bucket has at `time`, if nothing is taken before then.
pub spec fn Bucket.tokens_at(self, time: Int) -> Int {
  min(@capacity.value(), @tokens.value() + (time - @refilled_at) * @rate)
}

// Returns whether the packet conforms, and if so takes its tokens.
pub inline fn Bucket.admit(edit self, packet: Packet) -> Bool {
  require packet.arrival >= @refilled_at

  spec exact = (old self).tokens_at(packet.arrival)

  // The 128-bit arithmetic below is exact: it never wraps.
  claim result == (price(packet) <= exact)
  claim if result {
    @tokens.value() == exact - price(packet) and @refilled_at == packet.arrival
  }

  claim if not result { identical(self, old self) }
  claim @rate == old @rate and @capacity == old @capacity
  claim never allocates
  claim never frees
  claim never panics

  earned = u128.mul_wide(packet.arrival - @refilled_at, @rate)
  refilled = @tokens.wrapping_add(earned)
  available = if refilled.less(@capacity) { refilled } else { @capacity }
  cost = nanobytes(packet.size)

  // The refill isn't stored for a marked packet. The next packet earns it again, from the same
  // starting time.
  if available.less(cost) { return false }

  @tokens = available.wrapping_sub(cost)
  @refilled_at = packet.arrival
  true
}

// Returns a verdict for each packet, which is true if it conforms.
pub fn police(contract: Contract, trace: Trace) -> List<Bool> {
  claim are_exact(result, contract, trace.packets)
  claim never panics

  packets = trace.packets[..]
  var bucket = Bucket(contract), verdicts = List.filled(packets.size, false)
  for at, packet in packets {
    // Refilling late gives the same credit as refilling at every packet would.
    invariant if at < packets.size {
      bucket.refilled_at <= packets[at].arrival
        and bucket.tokens_at(packets[at].arrival) == credit(contract, packets, at)
    }

    verdicts[at] = bucket.admit(packet)
  }

  verdicts
}
