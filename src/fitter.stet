// Takes one of `fit`'s questions through a trace, a batch at a time.
import ./backlog
import ./least_burst { LeastBurst }
import ./least_rate { LeastRate }
import ./stretch { Offered, Stretch }
import ./sufficiency
import ./trace { Trace, is_in_order }
import ./traffic { Packet, Rate }

pub type Question = burst_for(rate: Rate) | rate_for(burst: u64)

// The smallest value that marks nothing, and the stretch that rules out one less. If there's no
// such value, the stretch is the one that rules out the largest.
pub type Answer = zero | needs(u64, Stretch) | none_enough(Stretch)

pub fn Answer.of(least: u64?, blame: Stretch) -> Answer {
  value = least else return :none_enough(blame)
  if value == 0 { :zero } else { :needs(value, blame) }
}

type Search = burst(LeastBurst) | rate(LeastRate)

spec fn Search.question(self) -> Question {
  match self {
    :burst(search) => :burst_for(search.rate)
    :rate(search) => :rate_for(search.burst)
  }
}

spec fn Search.has_seen(self, packets: [Packet]) -> Bool {
  match self {
    :burst(search) => search.has_seen(packets)
    :rate(search) => search.has_seen(packets)
  }
}

// `packets` has every packet that it has been given.
pub type Fitter {
  search: Search,
  pub readonly offered: Offered = Offered {},
  pub readonly packets: ProofOnly<List<Packet>> = proof_only([]),
}
  claim is_in_order(@packets) and @offered.is_total_of(@packets)
  claim @search.has_seen(@packets)

pub spec fn Fitter.question(self) -> Question { @search.question() }

pub fn Fitter.new(question: Question) -> Fitter {
  claim result.question() == question and result.packets.size == 0

  match question {
    :burst_for(rate) => Fitter { search: :burst(LeastBurst(rate)) }
    :rate_for(burst) => Fitter { search: :rate(LeastRate(burst)) }
  }
}

pub fn Fitter.add(edit self, batch: Trace) {
  // The prover can't follow batches from core to core, so this is checked for each one.
  require batch.start == @offered.end

  claim @question() == (old self).question() and @packets == old @packets + batch.packets

  // This counts packets, and would take centuries to overflow.
  claim never panics except [Offered.add]

  for packet in batch.packets {
    invariant @search.question() == (old self).question()

    spec earlier = @packets
    point = @offered.add(packet, @packets)
    @packets = proof_only(@packets + [packet])
    prove backlog.but_last(@packets) == earlier
    match edit @search {
      :burst(search) => search.add(point, packet.size, @packets)
      :rate(search) => search.add(point, packet.size, @packets)
    }
  }
}

pub fn Fitter.answer(self) -> Answer {
  claim sufficiency.is_right(result, @question(), @packets)
  claim never panics

  match @search {
    :burst(search) => search.answer(@packets)
    :rate(search) => search.answer(@packets)
  }
}
