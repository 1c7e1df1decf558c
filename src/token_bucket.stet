// A token bucket that's refilled lazily, when a packet arrives.
import u128 { U128 }
import ./conformance { Pass, Position, price }
import ./envelope { Run }
import ./narrow { Amount, Window }
import ./policer { Method }
import ./traffic { Contract, Packet, Rate, nanobytes, nanobytes_per_byte }

// The capacity and the tokens are in nanobytes. `tokens` is what the bucket held at `refilled_at`.
pub type Bucket {
  pub readonly rate: Rate,
  pub readonly capacity: U128,
  pub readonly tokens: U128,
  pub readonly refilled_at: u64,
}
  // Tokens never exceed the burst size.
  claim @tokens.value() <= @capacity.value()
  claim @capacity.value() < (1 << 64) * nanobytes_per_byte

// The nanobytes that the bucket has at `time`, if nothing is taken before then.
pub spec fn Bucket.tokens_at(self, time: Int) -> Int {
  min(@capacity.value(), @tokens.value() + (time - @refilled_at) * @rate)
}

inline fn Bucket.available_at(self, time: u64) -> U128 {
  require time >= @refilled_at

  refilled = @tokens.wrapping_add(u128.mul_wide(time - @refilled_at, @rate))
  if refilled.less(@capacity) { refilled } else { @capacity }
}

// Returns whether the packet conforms, and if so takes its tokens.
pub inline fn Bucket.admit(edit self, packet: Packet) -> Bool {
  require packet.arrival >= @refilled_at

  spec exact = (old self).tokens_at(packet.arrival)

  // The 128-bit arithmetic below is exact: it never wraps.
  claim result == (price(packet) <= exact)
  claim if result {
    @tokens.value() == exact - price(packet) and @refilled_at == packet.arrival
  }

  claim if not result { identical(self, old self) }
  claim @rate == old @rate and @capacity == old @capacity
  claim never allocates
  claim never frees
  claim never panics

  available = @available_at(packet.arrival)
  cost = nanobytes(packet.size)

  // The refill isn't stored for a marked packet. The next packet earns it again, from the same
  // starting time.
  if available.less(cost) { return false }

  @tokens = available.wrapping_sub(cost)
  @refilled_at = packet.arrival
  true
}

// Whether the bucket is as the last packet that passed left it, and has just the credit that the
// next packet may spend. So refilling late gives the same credit as refilling at every packet
// would.
spec fn Bucket.is_ready_for(self, at: Position) -> Bool {
  at.has_terms(@rate, @capacity.value())
    and at.last_pass() == Pass { time: @refilled_at, left: @tokens.value() }
    and @refilled_at <= at.next_time()
    and @tokens_at(at.next_time()) == at.next_credit()
}

pub Bucket is Method {
  // A new bucket is full.
  fn new(contract: Contract) -> Bucket {
    claim result.capacity.value() == contract.burst * nanobytes_per_byte

    capacity = nanobytes(contract.burst)
    Bucket { rate: contract.rate, capacity, tokens: capacity, refilled_at: 0 }
  }

  spec fn has_policed(self, run: Run) -> Bool { @is_ready_for(run.position([])) }

  fn admit_all(edit self, packets: [Packet], edit verdicts: [Bool], earlier: ProofOnly<Run>) {
    claim if not verdicts[..packets.size].has(true) { identical(self, old self) }
    claim never allocates
    claim never frees
    claim never panics

    spec at = earlier.position(packets)
    proof conformance.later_packets_change_nothing(earlier.contract, earlier.packets, packets)
    prove at.leads_to(packets) and @is_ready_for(at)

    var done: Size = 0
    while done < packets.size {
      invariant at.has_verdicts(verdicts, done) and @is_ready_for(at.skip(done))
      invariant if not verdicts[..done].has(true) { identical(self, old self) }

      prove at.skip(done).leads_to(packets[done..])
      done += @admit_window(packets[done..], edit verdicts[done..], proof_only(at.skip(done)))
      end = min(done + narrow.packets_between_windows, packets.size)
      prove at.skip(done).leads_to(packets[done..end]) and @is_ready_for(at.skip(done))
      spec before = verdicts
      @admit_each(packets[done..end], edit verdicts[done..end], proof_only(at.skip(done)))
      prove verdicts[..end] == before[..done] + verdicts[done..end]
      done = end
    }
  }
}

fn Bucket.admit_each(edit self, packets: [Packet], edit verdicts: [Bool], at: ProofOnly<Position>) {
  require verdicts.size == packets.size
  proved require at.leads_to(packets) and @is_ready_for(at)
  claim at.has_verdicts(verdicts, packets.size) and @is_ready_for(at.skip(packets.size))
  claim if not verdicts[..packets.size].has(true) { identical(self, old self) }
  claim never panics

  var bucket = self
  for i, packet in packets {
    invariant at.has_verdicts(verdicts, i) and bucket.is_ready_for(at.skip(i))
    invariant if not verdicts[..i].has(true) { identical(bucket, self) }

    verdicts[i] = bucket.admit(packet)
  }

  self = bucket
}

// Admits the packets that fit one window, and returns how many there were.
fn Bucket.admit_window(
  edit self,
  packets: [Packet],
  edit verdicts: [Bool],
  at: ProofOnly<Position>,
) -> Size {
  require verdicts.size == packets.size
  proved require at.leads_to(packets) and @is_ready_for(at)
  claim result <= packets.size
  claim at.has_verdicts(verdicts, result) and @is_ready_for(at.skip(result))
  claim if not verdicts[..result].has(true) { identical(self, old self) }
  claim never panics

  if packets.size < narrow.group_size { return 0 }

  start = packets[0].arrival
  window = Window.open(@rate, @capacity, start) else return 0
  tokens = narrow.amount(@available_at(start)) else return 0

  var bucket = NarrowBucket { tokens, refilled_at: 0 }
  count = bucket.admit_all(window, packets, edit verdicts, at)
  if verdicts[..count].find_last_where(conforms => conforms) is some(last) {
    (@tokens, @refilled_at) = (narrow.widen(bucket.tokens), packets[last].arrival)
  }

  count
}

// A bucket inside a window. Its time is multiplied by the rate, so that no decision has to wait
// for a multiplication that depends on the one before.
data NarrowBucket { tokens: Amount, refilled_at: Amount }

// Each `if` only chooses a value, so the only branch is for a packet that's larger than the burst.
inline fn NarrowBucket.admit(edit self, window: Window, now: Amount, packet: Packet) -> Bool {
  spec exact = min(window.capacity, old @tokens + now - old @refilled_at)

  claim result == (price(packet) <= exact)
  claim if result { @tokens == exact - price(packet) and @refilled_at == now }
  claim if not result { identical(self, old self) }

  cost = window.cost(packet) else return false

  left = now - cost - @refilled_at + @tokens
  conforms = left >= 0
  uncapped = if conforms { left } else { @tokens }
  @refilled_at = if conforms { now } else { @refilled_at }
  @tokens = if left > window.capacity - cost { window.capacity - cost } else { uncapped }
  conforms
}

spec fn NarrowBucket.is_ready_for(self, window: Window, at: Position) -> Bool {
  now = window.scale(at.next_time())
  at.has_terms(window.rate, window.capacity)
    and window.start <= at.next_time()
    and @refilled_at <= now
    and min(window.capacity, @tokens + now - @refilled_at) == at.next_credit()
}

// Whether the bucket was last changed by the last of the first `count` packets that passed.
spec fn NarrowBucket.came_from(
  self,
  first: NarrowBucket,
  window: Window,
  packets: [Packet],
  verdicts: [Bool],
  at: Position,
  count: Int,
) -> Bool {
  0 <= count <= packets.size
    and count <= verdicts.size
    and (verdicts[..count].has(true)
      or (identical(self, first) and at.skip(count).last_pass() == at.last_pass()))
    and every last in 0..count {
      if verdicts[last] and every later in last + 1..count { not verdicts[later] } {
        @tokens <= window.capacity
          and @refilled_at == window.scale(packets[last].arrival)
          and at.skip(count).last_pass() == Pass { time: packets[last].arrival, left: @tokens }
      }
    }
}

// Returns how many packets it decided.
fn NarrowBucket.admit_all(
  edit self,
  window: Window,
  packets: [Packet],
  edit verdicts: [Bool],
  at: ProofOnly<Position>,
) -> Size {
  require verdicts.size == packets.size
  proved require at.leads_to(packets) and @is_ready_for(window, at)
  claim result <= packets.size
  claim at.has_verdicts(verdicts, result) and @is_ready_for(window, at.skip(result))
  claim @came_from(old self, window, packets, verdicts, at, result)
  claim never panics

  var state = self, done: Size = 0
  while done + narrow.group_size <= packets.size {
    invariant at.has_verdicts(verdicts, done) and state.is_ready_for(window, at.skip(done))

    for k in 0..narrow.group_size {
      invariant at.has_verdicts(verdicts, done + k)
        and state.is_ready_for(window, at.skip(done + k))
      invariant state.came_from(self, window, packets, verdicts, at, done + k)

      packet = packets[done + k]
      now = window.earned_by(packet.arrival) else {
        self = state
        return done + k
      }

      verdicts[done + k] = state.admit(window, now, packet)
    }

    done += narrow.group_size
  }

  self = state
  done
}
