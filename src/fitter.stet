// Takes one of `fit`'s questions through a trace, a batch at a time.
import ./least_burst { LeastBurst }
import ./least_rate { LeastRate }
import ./stretch { Offered, Stretch }
import ./trace { Trace }
import ./traffic { Rate }

pub type Question = burst_for(rate: Rate) | rate_for(burst: u64)

// The smallest value that marks nothing, and the stretch that rules out one less. If there's no
// such value, the stretch is the one that rules out the largest.
pub type Answer = zero | needs(u64, Stretch) | none_enough(Stretch)

pub fn Answer.of(least: u64?, blame: Stretch) -> Answer {
  value = least else return :none_enough(blame)
  if value == 0 { :zero } else { :needs(value, blame) }
}

type Search = burst(LeastBurst) | rate(LeastRate)

pub type Fitter { search: Search, pub readonly offered: Offered = Offered {} }

pub fn Fitter.new(question: Question) -> Fitter {
  match question {
    :burst_for(rate) => Fitter { search: :burst(LeastBurst(rate)) }
    :rate_for(burst) => Fitter { search: :rate(LeastRate(burst)) }
  }
}

pub fn Fitter.add(edit self, batch: Trace) {
  // The prover can't follow batches from core to core, so this is checked for each one.
  require batch.start == @offered.end

  for packet in batch.packets {
    point = @offered.add(packet)
    match edit @search {
      :burst(search) => search.add(point, packet.size)
      :rate(search) => search.add(point, packet.size)
    }
  }
}

pub fn Fitter.answer(self) -> Answer {
  match @search {
    :burst(search) => search.answer()
    :rate(search) => search.answer()
  }
}
