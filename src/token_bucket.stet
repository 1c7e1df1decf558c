// A token bucket that's refilled lazily, when a packet arrives.
import hint
import u128 { U128 }
import ./conformance { are_exact, credit, price }
import ./narrow { Amount, Window }
import ./trace { Trace }
import ./traffic { Contract, Packet, Rate, nanobytes, nanobytes_per_byte }

// The capacity and the tokens are in nanobytes. `tokens` is what the bucket held at `refilled_at`.
pub type Bucket {
  pub readonly rate: Rate,
  pub readonly capacity: U128,
  pub readonly tokens: U128,
  pub readonly refilled_at: u64,
}
  // Tokens never exceed the burst size.
  claim @tokens.value() <= @capacity.value()
  claim @capacity.value() < (1 << 64) * nanobytes_per_byte

// A new bucket is full.
pub fn Bucket.new(contract: Contract) -> Bucket {
  claim result.capacity.value() == contract.burst * nanobytes_per_byte

  capacity = nanobytes(contract.burst)
  Bucket { rate: contract.rate, capacity, tokens: capacity, refilled_at: 0 }
}

// The nanobytes that the bucket has at `time`, if nothing is taken before then.
pub spec fn Bucket.tokens_at(self, time: Int) -> Int {
  min(@capacity.value(), @tokens.value() + (time - @refilled_at) * @rate)
}

inline fn Bucket.available_at(self, time: u64) -> U128 {
  require time >= @refilled_at

  refilled = @tokens.wrapping_add(u128.mul_wide(time - @refilled_at, @rate))
  if refilled.less(@capacity) { refilled } else { @capacity }
}

// Returns whether the packet conforms, and if so takes its tokens.
pub inline fn Bucket.admit(edit self, packet: Packet) -> Bool {
  require packet.arrival >= @refilled_at

  spec exact = (old self).tokens_at(packet.arrival)

  // The 128-bit arithmetic below is exact: it never wraps.
  claim result == (price(packet) <= exact)
  claim if result {
    @tokens.value() == exact - price(packet) and @refilled_at == packet.arrival
  }

  claim if not result { identical(self, old self) }
  claim @rate == old @rate and @capacity == old @capacity
  claim never allocates
  claim never frees
  claim never panics

  available = @available_at(packet.arrival)
  cost = nanobytes(packet.size)

  // The refill isn't stored for a marked packet. The next packet earns it again, from the same
  // starting time.
  if available.less(cost) { return false }

  @tokens = available.wrapping_sub(cost)
  @refilled_at = packet.arrival
  true
}

// Admits each packet in turn, and writes whether it conforms.
pub fn Bucket.admit_all(edit self, packets: [Packet], edit verdicts: [Bool]) {
  require verdicts.size == packets.size

  var done: Size = 0
  while done < packets.size {
    done += @admit_window(packets[done..], edit verdicts[done..])
    end = min(done + narrow.packets_between_windows, packets.size)
    @admit_each(packets[done..end], edit verdicts[done..end])
    done = end
  }
}

fn Bucket.admit_each(edit self, packets: [Packet], edit verdicts: [Bool]) {
  require verdicts.size == packets.size

  var bucket = self
  for at, packet in packets { verdicts[at] = bucket.admit(packet) }
  self = bucket
}

// Admits the packets that fit one window, and returns how many there were.
fn Bucket.admit_window(edit self, packets: [Packet], edit verdicts: [Bool]) -> Size {
  require verdicts.size == packets.size

  if packets.size < narrow.group_size { return 0 }

  start = packets[0].arrival
  window = Window.open(@rate, @capacity, start) else return 0
  tokens = narrow.amount(@available_at(start)) else return 0

  var bucket = NarrowBucket { tokens, refilled_at: 0 }
  count = bucket.admit_all(window, packets, edit verdicts)
  if verdicts[..count].find_last_where(conforms => conforms) is some(last) {
    (@tokens, @refilled_at) = (narrow.widen(bucket.tokens), packets[last].arrival)
  }

  count
}

// A bucket inside a window. Its time is multiplied by the rate, so that no decision has to wait
// for a multiplication that depends on the one before.
data NarrowBucket { tokens: Amount, refilled_at: Amount }

// Each `if` but the first only chooses a value, so the time doesn't depend on the verdicts.
inline fn NarrowBucket.admit(edit self, window: Window, now: Amount, packet: Packet) -> Bool {
  cost = window.cost(packet) else {
    hint.cold_path()
    return false
  }

  left = now - cost - @refilled_at + @tokens
  conforms = left >= 0
  uncapped = if conforms { left } else { @tokens }
  @refilled_at = if conforms { now } else { @refilled_at }
  @tokens = if left > window.capacity - cost { window.capacity - cost } else { uncapped }
  conforms
}

// Returns how many packets it decided.
fn NarrowBucket.admit_all(
  edit self,
  window: Window,
  packets: [Packet],
  edit verdicts: [Bool],
) -> Size {
  require verdicts.size == packets.size
  claim result <= packets.size

  hint.no_inline()
  var state = self, done: Size = 0
  while done + narrow.group_size <= packets.size {
    for k in 0..narrow.group_size {
      packet = packets[done + k]
      now = window.earned_by(packet.arrival) else {
        self = state
        return done + k
      }

      verdicts[done + k] = state.admit(window, now, packet)
    }

    done += narrow.group_size
  }

  self = state
  done
}

// Returns a verdict for each packet, which is true if it conforms.
pub fn police(contract: Contract, trace: Trace) -> List<Bool> {
  tested claim are_exact(result, contract, trace.packets)

  var bucket = Bucket(contract), verdicts = List.filled(trace.packets.size, false)
  bucket.admit_all(trace.packets, edit verdicts)
  verdicts
}
