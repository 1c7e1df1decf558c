// What it means for an answer of `fit` to be right, by the rule in conformance.stet that `replay`
// is proved to follow. This is rule 10 in NOTES.md. Nothing here is built into the program.
part proofs/sufficiency

import ./backlog { but_last, bytes_in, ends_full, fits, is_first_excess, last_full }
import ./conformance { credit, price }
import ./envelope { Run }
import ./fitter { Answer, Question }
import ./stretch { Stretch }
import ./trace { is_in_order }
import ./traffic { Contract, Packet, nanobytes_per_byte }

// The largest value that `replay` takes for what the question seeks.
pub spec fn largest(question: Question) -> u64 {
  match question {
    :burst_for(_) => u64.max_value()
    :rate_for(_) => u64.max_value() / 2
  }
}

pub spec fn contract_with(question: Question, value: u64) -> Contract {
  require value <= largest(question)

  match question {
    :burst_for(rate) => Contract { rate, burst: value }
    :rate_for(burst) => Contract { rate: value, burst }
  }
}

// Whether none of the first `count` packets is marked.
pub spec fn passes(contract: Contract, packets: [Packet], count: Int) -> Bool {
  count <= packets.size
    and every i in 0..count { price(packets[i]) <= credit(contract, packets, i) }
}

// Whether the stretch ends at the first packet that's marked, and starts at the last one up to
// there that finds the bucket full.
pub spec fn is_to_blame(blame: Stretch, contract: Contract, packets: [Packet]) -> Bool {
  full = contract.burst * nanobytes_per_byte
  blame.first <= blame.last < packets.size
    and passes(contract, packets, blame.last)
    and price(packets[blame.last]) > credit(contract, packets, blame.last)
    and credit(contract, packets, blame.first) == full
    and (every i in blame.first + 1..blame.last + 1 { credit(contract, packets, i) < full })
    and blame.bytes == packets[blame.first..blame.last + 1].sum(packet => packet.size)
    and blame.nanoseconds == packets[blame.last].arrival - packets[blame.first].arrival
}

pub spec fn is_right(answer: Answer, question: Question, packets: [Packet]) -> Bool {
  match answer {
    :zero => passes(contract_with(question, 0), packets, packets.size)
    :needs(least, blame) => 0 < least <= largest(question)
      and passes(contract_with(question, least), packets, packets.size)
      and is_to_blame(blame, contract_with(question, least - 1), packets)
    :none_enough(blame) => is_to_blame(blame, contract_with(question, largest(question)), packets)
  }
}

// No one buys too little, buys more than they need or gives up on a trace that could be passed: a
// replay with any value marks nothing just if that's at least the answer.
pub proof fn replay_agrees(answer: Answer, question: Question, value: u64, replayed: Run) {
  require value <= largest(question), replayed.contract == contract_with(question, value)
  require replayed.is_exact(), is_right(answer, question, replayed.packets)

  claim (not replayed.verdicts.has(false)) == match answer {
    :zero => true
    :needs(least, _) => value >= least
    :none_enough(_) => false
  }

  spec packets = replayed.packets
  match answer {
    :zero => more_passes(contract_with(question, 0), replayed.contract, packets)
    :needs(least, _) => if value >= least {
      more_passes(contract_with(question, least), replayed.contract, packets)
    } else {
      more_passes(replayed.contract, contract_with(question, least - 1), packets)
    }
    :none_enough(_) =>
      more_passes(replayed.contract, contract_with(question, largest(question)), packets)
  }
}
