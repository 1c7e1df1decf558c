// Finds the smallest rate at which a burst size marks nothing, in one pass. The last packet that
// found the bucket full depends on the rate, and a later packet may raise that. So this keeps that
// packet for every rate that could still be the answer. They're few, unless the traffic keeps
// getting faster.
import ./backlog { but_last, ends_full, ends_with, fits, is_first_excess, last_full, spot }
import ./fitter { Answer }
import ./stretch { Point, Stretch }
import ./sufficiency
import ./trace { is_in_order }
import ./traffic { Packet, Rate, nanobytes_per_byte }

// The last packet that found the bucket full, at each rate from `from` up to the next Start's. A
// higher rate fills the bucket more often, so it has a later packet.
data Start { from: Rate, point: Point }

// The first start is from the answer so far, and there's none if no rate is enough. `blame` is the
// stretch that last raised the answer.
pub type LeastRate { pub readonly burst: u64, starts: Deque<Start>, blame: Stretch = Stretch {} }

// Whether each start is right for its rates, of which the last one's stop before `end`.
spec fn are_right(starts: Deque<Start>, end: Int, packets: [Packet]) -> Bool {
  every k in 0..starts.size {
    until: Int = starts.get(k + 1)?.from else end
    starts[k].from < until <= end
      and every rate in starts[k].from..until { last_full(rate, packets) == spot(starts[k].point) }
  }
}

spec fn LeastRate.least(self) -> Int { @starts.first()?.from else beyond }

// Whether the answer so far is the smallest rate for these packets.
spec fn LeastRate.is_least_for(self, packets: [Packet]) -> Bool {
  (@least() == beyond or fits(@least(), @burst, packets))
    and (@least() == 0 or is_first_excess(@blame, @least() - 1, @burst, packets))
}

pub spec fn LeastRate.has_seen(self, packets: [Packet]) -> Bool {
  are_right(@starts, beyond, packets) and @is_least_for(packets)
}

pub fn LeastRate.new(burst: u64) -> LeastRate {
  claim result.burst == burst and result.has_seen([])

  LeastRate { burst, starts: Deque.of([Start { from: 0, point: Point {} }]) }
}

pub inline fn LeastRate.add(edit self, point: Point, size: u64, packets: ProofOnly<List<Packet>>) {
  proved require ends_with(packets, point, size) and @has_seen(but_last(packets))
  claim @burst == old @burst and @has_seen(packets)
  claim never panics

  arrive(edit @starts, point, size, packets)
  @raise(point, size, packets)
}

// Makes the packet the start for every rate at which it finds the bucket full.
inline fn arrive(
  edit starts: Deque<Start>,
  point: Point,
  size: u64,
  packets: ProofOnly<List<Packet>>,
) {
  proved require ends_with(packets, point, size) and are_right(starts, beyond, but_last(packets))
  claim are_right(starts, beyond, packets)
  claim starts.first()?.from == (old starts).first()?.from
  claim never panics

  var from = beyond
  while starts.last() is some(start) {
    invariant from <= beyond and are_right(starts, from, but_last(packets))
    invariant from == beyond or ends_full(from, packets)
    invariant (starts.first()?.from else from) == ((old starts).first()?.from else beyond)

    proof backlog.refill_is_exact(start.from, start.point, point, size, packets)
    if not stretch.refills(start.from, start.point, point) {
      gap = Stretch.between(start.point, point, 0)
      spec until = from
      from = min(from, rate_to_earn(gap.nanoseconds, gap.bytes))
      prove start.from < from
      proof backlog.refill_is_exact(from - 1, start.point, point, size, packets)
      prove not ends_full(from - 1, packets)
      prove if from < until { ends_full(from, packets) } by {
        backlog.refill_is_exact(from, start.point, point, size, packets)
      }

      prove are_right(starts, from, but_last(packets))
      break
    }

    from = start.from
    starts.pop_back()
  }

  prove if starts.size > 0 {
    every rate in 0..from {
      last_full(rate, packets) == last_full(rate, but_last(packets))
    }
  } by {
    backlog.none_full_below(from, packets)
  }

  prove are_right(starts, from, packets)
  if from < beyond {
    proof backlog.all_full_from(from, packets)
    starts.push_back(Start { from, point })
  }
}

// Drops the rates that mark the packet.
inline fn LeastRate.raise(edit self, point: Point, size: u64, packets: ProofOnly<List<Packet>>) {
  proved require ends_with(packets, point, size) and are_right(@starts, beyond, packets)
  proved require @is_least_for(but_last(packets))
  claim @burst == old @burst and @has_seen(packets)
  claim never panics

  while @starts.first() is some(start) {
    invariant @burst == old @burst and are_right(@starts, beyond, packets)
    invariant @least() == beyond or fits(@least(), @burst, but_last(packets))

    // The blame is always for the last rate that was dropped, which is one less than the answer.
    invariant @least() == 0 or is_first_excess(@blame, @least() - 1, @burst, packets)

    proof backlog.backlog_is_exact(start.from, start.point, point, size, packets)
    latest = Stretch.between(start.point, point, size)
    if not latest.exceeds(start.from, @burst) { return }

    @blame = latest
    needed = rate_to_earn(latest.nanoseconds, latest.bytes - i128(@burst))
    until = @starts.get(1)?.from else beyond
    spec raised = min(needed, until)
    prove start.from < raised
    proof backlog.backlog_is_exact(raised - 1, start.point, point, size, packets)
    proof backlog.more_is_enough(start.from, @burst, raised - 1, @burst, but_last(packets))
    proof backlog.more_is_enough(start.from, @burst, raised, @burst, but_last(packets))
    prove (raised - 1) * latest.nanoseconds <= (needed - 1) * latest.nanoseconds
    prove is_first_excess(latest, raised - 1, @burst, packets)
    if needed < until {
      proof backlog.backlog_is_exact(needed, start.point, point, size, packets)
      prove fits(needed, @burst, packets)
      @starts[0].from = needed
      return
    }

    @starts.pop_front()
  }
}

pub fn LeastRate.answer(self, packets: ProofOnly<List<Packet>>) -> Answer {
  proved require is_in_order(packets) and @has_seen(packets)
  claim sufficiency.is_right(result, :rate_for(@burst), packets)

  least: u64? = @starts.first()?.from
  proof sufficiency.least_is_right(:rate_for(@burst), least, @blame, packets)
  Answer.of(least, @blame)
}

// One more than the highest rate.
const beyond: u64 = 1 << 63

// The smallest rate that earns that many bytes in that time, or `beyond` if none does.
inline fn rate_to_earn(nanoseconds: u64, bytes: i128) -> u64 {
  require bytes > 0
  claim 0 < result <= beyond and (result - 1) * nanoseconds < bytes * nanobytes_per_byte
  claim result == beyond or bytes * nanobytes_per_byte <= result * nanoseconds
  claim never panics

  if not stretch.earns(beyond - 1, nanoseconds, bytes) { return beyond }

  u64((bytes * nanobytes_per_byte - 1) / i128(nanoseconds) + 1)
}
