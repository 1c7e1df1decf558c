// Makes up traces that offer a given share of the contracted rate. A seed gives every load the same
// random numbers, so the loads' traces are made together, a batch at a time: a Source draws the
// numbers, and then Clocks turn them into times.
import random
import ./trace { Place, Trace }
import ./traffic { Contract }

// `percent` is the mean rate that's offered, as a share of the contract's.
pub table Load | percent: Int {
  sparse       | 1
  light        | 50
  matched      | 100
  overloaded   | 200
  saturating   | 1000
}

// These are about the smallest and largest packets on Ethernet.
const smallest_size: u64 = 64
const largest_size: u64 = 1500

pub table Impossible | message: LogLine {
  empty_contract     | "a load can't be made for a rate or a burst of 0"
  out_of_time        | "at this rate, that many packets would take over 2^64 ns"
}

const loads = Load.all.size

// One batch of every trace. Each of `chances` is above 0 and at most 1, and decides a gap. `times`
// has all of the first load's arrival times, and then the next one's.
pub type Draft {
  sizes: List<u32> = [],
  chances: List<F64> = [],
  starts: List<Place> = [],
  times: List<u64> = [],
}

pub fn Draft.new() -> Draft { Draft {} }

// Replaces the batch with one load's packets.
pub fn Draft.copy_to(self, load: Load, edit batch: Trace) {
  batch.restart(@starts[Int(load)])

  // A gap is far less than 2^64 ns, so a clock that has wrapped has gone backward.
  times = @times[Int(load) * @sizes.size..][..@sizes.size]
  if not batch.add_all(@sizes, times) { fail Impossible.out_of_time }
}

pub type Source { rng: random.Rng, smallest: PacketSize, largest: PacketSize }
  where smallest <= largest

type PacketSize = Int where 1 <= it <= largest_size

// No packet is larger than the burst size, since that could never pass. The same seed gives the
// same traces.
pub fn Source.new(contract: Contract, seed: Int) -> Source {
  if contract.rate == 0 or contract.burst == 0 { fail Impossible.empty_contract }

  Source {
    rng: random.new(seed),
    smallest: Int(min(smallest_size, contract.burst)),
    largest: Int(min(largest_size, contract.burst)),
  }
}

// Starts a draft of the next `count` packets.
pub fn Source.draw(edit self, count: Size, edit draft: Draft) {
  resize(edit draft.sizes, count, 0)
  resize(edit draft.chances, count, 0.0)
  @fill(edit draft.sizes, edit draft.chances)
}

simd fn Source.fill(edit self, edit sizes: [u32], edit chances: [F64]) {
  require sizes.size == chances.size

  var rng = @rng
  (smallest, largest) = (@smallest, @largest)
  for at in 0..sizes.size {
    chances[at] = 1.0 - rng.float()
    sizes[at] = u32(rng.between(smallest, largest))
  }

  @rng = rng
}

// How far the traces have got. Each load is a lane of a vector, which has three to spare. At a high
// rate a gap is less than a nanosecond, so its fraction is kept in `pending` for the next one.
pub type Clocks {
  packets: Size = 0,
  mean_gap: [F64; 8],
  pending: [F64; 8] = [0.0; 8],
  now: [u64; 8] = [0; 8],
}

pub fn Clocks.new(contract: Contract, source: Source) -> Clocks {
  var mean_gap = [0.0; 8]
  for lane, load in Load.all {
    offered_per_ns = F64(contract.rate) * F64(load.percent) / 100.0 / 1e9
    mean_gap[lane] = F64(source.smallest + source.largest) / 2.0 / offered_per_ns
  }

  Clocks { mean_gap }
}

// Finishes a draft. Packets arrive independently of each other, as in a Poisson process, so even a
// light load has bursts.
pub fn Clocks.space_out(edit self, edit draft: Draft) {
  draft.starts = List.filled_by(loads, lane => Place { index: @packets, time: @now[lane] })
  resize(edit draft.times, loads * draft.chances.size, 0)
  @fill(draft.chances, edit draft.times)
  @packets += draft.chances.size
}

// Adding this to a smaller whole number puts that in the float's low bits. A gap is at most 37
// times the mean, which is under 2^52 ns even at 1% of 1 B/s.
const two_to_the_52 = 4_503_599_627_370_496.0

// Each gap has to wait for the last one's fraction, and the next logarithms are worked out
// meanwhile.
simd fn Clocks.fill(edit self, chances: [F64], edit times: [u64]) {
  require times.size == loads * chances.size

  (count, mean_gap) = (chances.size, @mean_gap)
  var pending = @pending, now = @now, next_logs = eight_logs(chances, 0)
  for first in 0..count by 8 {
    logs = replace(edit next_logs, eight_logs(chances, first + 8))
    for at in first..min(first + 8, count) {
      log = logs[at - first]
      var gap = [0.0; 8]
      for k in 0..8 { pending[k] -= mean_gap[k] * log }
      for k in 0..8 { gap[k] = pending[k].floor() }
      for k in 0..8 { pending[k] -= gap[k] }
      for k in 0..8 {
        now[k] +%= (gap[k] + two_to_the_52).bits() ^ two_to_the_52.bits()
      }

      for k in 0..loads { times[k * count + at] = now[k] }
    }
  }

  (@pending, @now) = (pending, now)
}

// Lanes past the end of the list are 0.
inline fn eight_logs(chances: [F64], first: Size) -> [F64; 8] {
  var logs = [0.0; 8]
  if first + 8 <= chances.size {
    for k in 0..8 { logs[k] = chances[first + k].ln() }
  } else {
    for at in first..chances.size { logs[at - first] = chances[at].ln() }
  }

  logs
}

fn resize<T: Copy + Owned>(edit items: List<T>, size: Size, filler: T) {
  items.truncate(size)
  items.grow_to(size, filler)
}
