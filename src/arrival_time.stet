// The theoretical-arrival-time test, which is also known as virtual scheduling or GCRA.
//
// Sending a byte takes 10^9 / rate nanoseconds, which is seldom a whole number. So times are kept
// in ticks of 1 / rate nanoseconds, in each of which the rate sends exactly one nanobyte.
import u128 { U128 }
import ./conformance { are_exact, credit, price }
import ./trace { Trace }
import ./traffic { Contract, Packet, Rate, nanobytes, nanobytes_per_byte }

// `due` is the theoretical arrival time: when all that has passed would have been sent, at exactly
// the contracted rate. A packet may push it ahead of the clock by `tolerance`, the time that a
// burst takes. Both are in ticks.
pub type Schedule { pub readonly rate: Rate, pub readonly tolerance: U128, pub readonly due: U128 }
  claim @due.value() <= (1 << 127) + @tolerance.value()
  claim @tolerance.value() < (1 << 64) * nanobytes_per_byte

pub fn Schedule.new(contract: Contract) -> Schedule {
  claim result.tolerance.value() == contract.burst * nanobytes_per_byte

  Schedule { rate: contract.rate, tolerance: nanobytes(contract.burst), due: u128.zero }
}

// How many ticks the theoretical arrival time is ahead of `time`, which is in nanoseconds.
pub spec fn Schedule.lead_at(self, time: Int) -> Int { max(@due.value() - time * @rate, 0) }

// Returns whether the packet conforms, and if so moves the theoretical arrival time past it.
pub inline fn Schedule.admit(edit self, packet: Packet) -> Bool {
  spec lead = (old self).lead_at(packet.arrival) + price(packet)

  // The 128-bit arithmetic below is exact: it never wraps.
  claim result == (lead <= @tolerance.value())
  claim if result { @due.value() == packet.arrival * @rate + lead }
  claim if not result { identical(self, old self) }
  claim @rate == old @rate and @tolerance == old @tolerance
  claim never allocates
  claim never frees
  claim never panics

  now = u128.mul_wide(packet.arrival, @rate)
  start = if @due.less(now) { now } else { @due }
  finish = start.wrapping_add(nanobytes(packet.size))
  if now.wrapping_add(@tolerance).less(finish) { return false }

  @due = finish
  true
}

// Returns a verdict for each packet, which is true if it conforms.
pub fn police(contract: Contract, trace: Trace) -> List<Bool> {
  claim are_exact(result, contract, trace.packets)
  claim never panics

  packets = trace.packets[..]
  var schedule = Schedule(contract), verdicts = List.filled(packets.size, false)
  for at, packet in packets {
    // The tolerance that's unused is the same number as a bucket's tokens.
    invariant if at < packets.size {
      schedule.tolerance.value() - schedule.lead_at(packets[at].arrival)
        == credit(contract, packets, at)
    }

    verdicts[at] = schedule.admit(packet)
  }

  verdicts
}
