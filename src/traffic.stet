// What both policing methods are given: a contract, and packets.
//
// They count credit in nanobytes, which are billionths of a byte. A rate in bytes per second is the
// same number in nanobytes per nanosecond, so any gap earns a whole number of them, and nothing is
// ever divided or rounded.
import u128 { U128 }

pub const nanobytes_per_byte = 1_000_000_000

// Bytes per second. With the top bit clear, a time multiplied by a rate is below 2^127, which
// leaves room in 128 bits to add a burst and a packet to it.
pub type Rate = u64 where it < 1 << 63

// The burst size is in bytes.
pub data Contract { rate: Rate, burst: u64 }

// The size is in bytes, and the arrival time in nanoseconds.
pub data Packet { size: u64, arrival: u64 }

pub inline fn nanobytes(bytes: u64) -> U128 {
  claim result.value() == bytes * nanobytes_per_byte

  u128.mul_wide(bytes, nanobytes_per_byte)
}
