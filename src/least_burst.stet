// Finds the smallest burst size at which a rate marks nothing. Until a packet is marked, the burst
// size has no bearing on when the bucket is full, so it can be raised as the packets go by.
import ./fitter { Answer }
import ./stretch { Point, Stretch }
import ./traffic { Rate, nanobytes_per_byte }

// `start` is the last packet that found the bucket full. `least` is the answer so far, or none if
// no burst size is enough, and `blame` is the stretch that last raised it.
pub type LeastBurst {
  rate: Rate,
  start: Point = Point {},
  least: u64? = 0,
  blame: Stretch = Stretch {},
}

pub fn LeastBurst.new(rate: Rate) -> LeastBurst { LeastBurst { rate } }

pub inline fn LeastBurst.add(edit self, point: Point, size: u64) {
  burst = @least else return

  if stretch.refills(@rate, @start, point) { @start = point }
  latest = Stretch.between(@start, point, size)
  if latest.exceeds(@rate, burst) {
    earned = i128(@rate) * i128(latest.nanoseconds) / nanobytes_per_byte
    (@least, @blame) = (u64.of(latest.bytes - earned), latest)
  }
}

pub fn LeastBurst.answer(self) -> Answer { Answer.of(@least, @blame) }
