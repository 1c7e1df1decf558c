// Most packets can be policed in 64-bit integers, which is quicker than in 128 bits. A method
// measures time from the start of a window, so the size of the arrival times doesn't matter, and
// goes on until a packet falls outside it.
//
// This line has the compiler search until it has removed the guards on the products below.
must only panic explicitly

import u128 { U128 }
import ./traffic { Packet, Rate, nanobytes_per_byte }

// In nanobytes, this is about 2.3 GB. Three such amounts add up to less than 2^63.
pub const limit = 1 << 61

// Nanobytes or ticks.
pub type Amount = Int where 0 <= it < limit

// How many packets the 64-bit loops take at a time. It's small enough that they're unrolled.
pub const group_size = 4

// How many packets are policed in 128 bits between two windows. On a trace that's too sparse for
// windows, this spreads the cost of opening one.
pub const packets_between_windows = 128

// The time from `start` in which the rate earns less than the limit. `capacity` is the burst size
// in nanobytes.
pub data Window { rate: Rate, capacity: Amount, burst: u64, start: u64, length: u64 }
  where length < limit, length * rate < limit, burst == capacity / nanobytes_per_byte

// Returns none if the burst size is over the limit.
pub inline fn Window.open(rate: Rate, capacity: U128, start: u64) -> Window? {
  small = try amount(capacity)
  Window {
    rate,
    capacity: small,
    burst: u64(small / nanobytes_per_byte),
    start,
    length: (limit - 1) / max(rate, 1),
  }
}

// What the rate earns from the start of the window until any time.
pub spec fn Window.scale(self, time: Int) -> Int { (time - @start) * @rate }

// The same, or none if the time is outside the window.
pub fn Window.earned_by(self, time: u64) -> Amount? {
  require time >= @start
  claim if result is some(now) { now == @scale(time) }

  elapsed = time - @start
  if elapsed <= @length { Int(elapsed) * Int(@rate) } else { none }
}

// The packet's size in nanobytes, or none if it's larger than the burst size.
pub inline fn Window.cost(self, packet: Packet) -> Amount? {
  if packet.size <= @burst { Int(packet.size) * nanobytes_per_byte } else { none }
}

pub inline fn amount(wide: U128) -> Amount? {
  if wide.high == 0 and wide.low < limit { Int(wide.low) } else { none }
}

pub inline fn widen(amount: Int) -> U128 {
  require amount >= 0

  U128 { low: u64(amount) }
}
