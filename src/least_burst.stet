// Finds the smallest burst size at which a rate marks nothing. Until a packet is marked, the burst
// size has no bearing on when the bucket is full, so it can be raised as the packets go by.
import ./backlog { but_last, fits, is_first_excess, last_full, spot }
import ./fitter { Answer }
import ./stretch { Point, Stretch }
import ./sufficiency
import ./trace { is_in_order }
import ./traffic { Packet, Rate, nanobytes_per_byte }

// `start` is the last packet that found the bucket full. `least` is the answer so far, or none if
// no burst size is enough, and `blame` is the stretch that last raised it.
pub type LeastBurst {
  pub readonly rate: Rate,
  start: Point = Point {},
  least: u64? = 0,
  blame: Stretch = Stretch {},
}

pub spec fn LeastBurst.has_seen(self, packets: [Packet]) -> Bool {
  burst = @least else return is_first_excess(@blame, @rate, (1 << 64) - 1, packets)
  spot(@start) == last_full(@rate, packets)
    and fits(@rate, burst, packets)
    and (burst == 0 or is_first_excess(@blame, @rate, burst - 1, packets))
}

pub fn LeastBurst.new(rate: Rate) -> LeastBurst {
  claim result.rate == rate and result.has_seen([])

  LeastBurst { rate }
}

pub inline fn LeastBurst.add(edit self, point: Point, size: u64, packets: ProofOnly<List<Packet>>) {
  proved require backlog.ends_with(packets, point, size) and @has_seen(but_last(packets))
  claim @rate == old @rate and @has_seen(packets)
  claim never panics

  burst = @least else return

  proof backlog.refill_is_exact(@rate, @start, point, size, packets)
  if stretch.refills(@rate, @start, point) { @start = point }
  proof backlog.backlog_is_exact(@rate, @start, point, size, packets)
  latest = Stretch.between(@start, point, size)
  if latest.exceeds(@rate, burst) {
    earned = i128(@rate) * i128(latest.nanoseconds) / nanobytes_per_byte
    (@least, @blame) = (u64.of(latest.bytes - earned), latest)
    spec needed = latest.bytes - earned
    proof backlog.more_is_enough(@rate, burst, @rate, needed, but_last(packets))
    proof backlog.more_is_enough(@rate, burst, @rate, min(needed, 1 << 64) - 1, but_last(packets))
  }
}

pub fn LeastBurst.answer(self, packets: ProofOnly<List<Packet>>) -> Answer {
  proved require is_in_order(packets) and @has_seen(packets)
  claim sufficiency.is_right(result, :burst_for(@rate), packets)

  proof sufficiency.least_is_right(:burst_for(@rate), @least, @blame, packets)
  Answer.of(@least, @blame)
}
