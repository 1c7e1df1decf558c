// Finds the smallest rate at which a burst size marks nothing, in one pass. The last packet that
// found the bucket full depends on the rate, and a later packet may raise that. So this keeps that
// packet for every rate that could still be the answer. They're few, unless the traffic keeps
// getting faster.
import ./fitter { Answer }
import ./stretch { Point, Stretch }
import ./traffic { Rate, nanobytes_per_byte }

// The last packet that found the bucket full, at each rate from `from` up to the next Start's. A
// higher rate fills the bucket more often, so it has a later packet.
data Start { from: Rate, point: Point }

// The first start is from the answer so far, and there's none if no rate is enough. `blame` is the
// stretch that last raised the answer.
pub type LeastRate { burst: u64, starts: Deque<Start>, blame: Stretch = Stretch {} }

pub fn LeastRate.new(burst: u64) -> LeastRate {
  LeastRate { burst, starts: Deque.of([Start { from: 0, point: Point {} }]) }
}

pub inline fn LeastRate.add(edit self, point: Point, size: u64) {
  @arrive(point)
  @raise(point, size)
}

// Makes the packet the start for every rate at which it finds the bucket full.
inline fn LeastRate.arrive(edit self, point: Point) {
  var from = beyond
  while @starts.last() is some(start) {
    if not stretch.refills(start.from, start.point, point) {
      gap = Stretch.between(start.point, point, 0)
      from = min(from, rate_to_earn(gap.nanoseconds, gap.bytes))
      break
    }

    from = start.from
    @starts.pop_back()
  }

  if from < beyond { @starts.push_back(Start { from, point }) }
}

// Drops the rates that mark the packet.
inline fn LeastRate.raise(edit self, point: Point, size: u64) {
  while @starts.first() is some(start) {
    latest = Stretch.between(start.point, point, size)
    if not latest.exceeds(start.from, @burst) { return }

    @blame = latest
    needed = rate_to_earn(latest.nanoseconds, latest.bytes - i128(@burst))
    if needed < (@starts.get(1)?.from else beyond) {
      @starts[0].from = needed
      return
    }

    @starts.pop_front()
  }
}

pub fn LeastRate.answer(self) -> Answer { Answer.of(@starts.first()?.from, @blame) }

// One more than the highest rate.
const beyond: u64 = 1 << 63

// The smallest rate that earns that many bytes in that time, or `beyond` if none does.
inline fn rate_to_earn(nanoseconds: u64, bytes: i128) -> u64 {
  require bytes > 0

  if not stretch.earns(beyond - 1, nanoseconds, bytes) { return beyond }

  u64((bytes * nanobytes_per_byte - 1) / i128(nanoseconds) + 1)
}
