// Makes up traces that offer a given share of the contracted rate.
import random
import ./trace { Trace }
import ./traffic { Contract, Packet }

// `percent` is the mean rate that's offered, as a share of the contract's.
pub table Load | percent: Int {
  sparse       | 1
  light        | 50
  matched      | 100
  overloaded   | 200
  saturating   | 1000
}

// These are about the smallest and largest packets on Ethernet.
const smallest_size: u64 = 64
const largest_size: u64 = 1500

pub table Impossible | message: LogLine {
  empty_contract     | "a load can't be made for a rate or a burst of 0"
  out_of_time        | "at this rate, that many packets would take over 2^64 ns"
}

// Packets arrive independently of each other, as in a Poisson process, so even a light load has
// bursts. None is larger than the burst size, since that could never pass. The same seed gives the
// same trace.
pub fn generate(contract: Contract, load: Load, count: Size, seed: Int) -> Trace {
  if contract.rate == 0 or contract.burst == 0 { fail Impossible.empty_contract }

  smallest = Int(min(smallest_size, contract.burst))
  largest = Int(min(largest_size, contract.burst))
  offered_per_ns = F64(contract.rate) * F64(load.percent) / 100.0 / 1e9
  mean_gap = F64(smallest + largest) / 2.0 / offered_per_ns

  // At a high rate a gap is less than a nanosecond, so its fraction is kept for the next one.
  var made = Trace(), rng = random.new(seed), now = u64(0), pending = 0.0
  for _ in 0..count {
    pending -= mean_gap * (1.0 - rng.float()).ln()
    gap = pending.floor().to_int() else panic("a gap is at most 37 times the mean")
    pending -= F64(gap)
    now = now.checked_add(u64(gap)) else fail Impossible.out_of_time

    packet = Packet { size: u64(rng.between(smallest, largest)), arrival: now }
    made.add(packet) catch _ { panic("a gap is never negative") }
  }

  made
}
