// The contract as its customer would put it, with no bucket and no schedule: over any stretch of a
// trace, they may send the burst size plus the rate multiplied by the time. This is the check that
// the rule in conformance.stet neither invents credit nor loses it.
import ./conformance { Position, are_exact, credit }
import ./trace { is_in_order }
import ./traffic { Contract, Packet }

// A trace and the verdicts that it got.
pub spec data Run { contract: Contract, packets: List<Packet>, verdicts: List<Bool> }

pub spec fn Run.start(contract: Contract) -> Run { Run { contract, packets: [], verdicts: [] } }

pub spec fn Run.then(self, packets: [Packet], verdicts: [Bool]) -> Run {
  Run { ..self, packets: @packets + packets, verdicts: @verdicts + verdicts }
}

// The end of the run, in a trace that goes on with `later`.
pub spec fn Run.position(self, later: [Packet]) -> Position {
  Position { contract: @contract, whole: @packets + later, index: @packets.size }
}

pub spec fn Run.is_exact(self) -> Bool {
  is_in_order(@packets) and are_exact(@verdicts, @contract, @packets)
}

// No stretch of the trace passes more than the contract allows.
pub spec fn Run.invents_no_credit(self) -> Bool {
  every last in 0..@packets.size {
    every first in 0..=last { @allows(first, last, @passed_bytes(first, last + 1)) }
  }
}

// A packet is marked only if passing it would have put some stretch over the contract.
pub spec fn Run.loses_no_credit(self) -> Bool {
  every last in 0..@packets.size {
    if @verdicts.get(last) != true {
      any first in 0..=last {
        not @allows(first, last, @passed_bytes(first, last) + @packets[last].size)
      }
    }
  }
}

// Whether the contract allows that many bytes from the arrival of `first` to that of `last`.
spec fn Run.allows(self, first: Int, last: Int, bytes: Int) -> Bool {
  @headroom(first, last, bytes) >= 0
}

// How many billionths of a byte more the contract would allow.
spec fn Run.headroom(self, first: Int, last: Int, bytes: Int) -> Int {
  if not (0 <= first <= last < @packets.size) { return 0 }

  nanoseconds = @packets[last].arrival - @packets[first].arrival
  (@contract.burst - bytes) * 1_000_000_000 + @contract.rate * nanoseconds
}

// The total size of the packets that passed, from `first` up to but not including `end`.
spec fn Run.passed_bytes(self, first: Int, end: Int) -> Int {
  if not (0 <= first < end <= @packets.size) { return 0 }

  earlier = @passed_bytes(first, end - 1)
  if @verdicts.get(end - 1) == true { earlier + @packets[end - 1].size } else { earlier }
}

pub proof fn exact_verdicts_keep_the_contract(run: Run) {
  require run.is_exact()

  claim run.invents_no_credit()
  claim run.loses_no_credit()

  prove every last in 0..run.packets.size {
    every first in 0..=last { run.allows(first, last, run.passed_bytes(first, last + 1)) }
  } by {
    credit_is_the_least_headroom(run, last)
  }

  prove every last in 0..run.packets.size {
    if run.verdicts.get(last) != true {
      any first in 0..=last {
        not run.allows(first, last, run.passed_bytes(first, last) + run.packets[last].size)
      }
    }
  } by {
    credit_is_the_least_headroom(run, last)
  }
}

// A packet's credit is the headroom of the tightest stretch that ends with it.
proof fn credit_is_the_least_headroom(run: Run, last: Int) {
  require run.is_exact()
  require 0 <= last < run.packets.size

  spec available = credit(run.contract, run.packets, last)

  claim available >= 0
  claim every first in 0..=last {
    available <= run.headroom(first, last, run.passed_bytes(first, last))
  }

  claim any first in 0..=last {
    available == run.headroom(first, last, run.passed_bytes(first, last))
  }

  if last > 0 { credit_is_the_least_headroom(run, last - 1) }
}
