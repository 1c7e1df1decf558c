// The theoretical-arrival-time test, which is also known as virtual scheduling or GCRA.
//
// Sending a byte takes 10^9 / rate nanoseconds, which is seldom a whole number. So times are kept
// in ticks of 1 / rate nanoseconds, in each of which the rate sends exactly one nanobyte.
import u128 { U128 }
import ./conformance { Position, price }
import ./envelope { Run }
import ./narrow { Amount, Window }
import ./policer { Method }
import ./traffic { Contract, Packet, Rate, nanobytes, nanobytes_per_byte }

// `due` is the theoretical arrival time: when all that has passed would have been sent, at exactly
// the contracted rate. A packet may push it ahead of the clock by `tolerance`, the time that a
// burst takes. Both are in ticks.
pub type Schedule { pub readonly rate: Rate, pub readonly tolerance: U128, pub readonly due: U128 }
  claim @due.value() <= (1 << 127) + @tolerance.value()
  claim @tolerance.value() < (1 << 64) * nanobytes_per_byte

// How many ticks the theoretical arrival time is ahead of `time`, which is in nanoseconds.
pub spec fn Schedule.lead_at(self, time: Int) -> Int { max(@due.value() - time * @rate, 0) }

// Returns whether the packet conforms, and if so moves the theoretical arrival time past it.
pub inline fn Schedule.admit(edit self, packet: Packet) -> Bool {
  spec lead = (old self).lead_at(packet.arrival) + price(packet)

  // The 128-bit arithmetic below is exact: it never wraps.
  claim result == (lead <= @tolerance.value())
  claim if result { @due.value() == packet.arrival * @rate + lead }
  claim if not result { identical(self, old self) }
  claim @rate == old @rate and @tolerance == old @tolerance
  claim never allocates
  claim never frees
  claim never panics

  now = u128.mul_wide(packet.arrival, @rate)
  start = if @due.less(now) { now } else { @due }
  finish = start.wrapping_add(nanobytes(packet.size))
  if now.wrapping_add(@tolerance).less(finish) { return false }

  @due = finish
  true
}

// Whether the schedule is as the last packet that passed left it, and the tolerance that's unused
// is just the credit that the next packet may spend.
spec fn Schedule.is_ready_for(self, at: Position) -> Bool {
  at.has_terms(@rate, @tolerance.value())
    and @due.value() == at.last_pass().time * @rate + @tolerance.value() - at.last_pass().left
    and @tolerance.value() - @lead_at(at.next_time()) == at.next_credit()
}

pub Schedule is Method {
  fn new(contract: Contract) -> Schedule {
    claim result.tolerance.value() == contract.burst * nanobytes_per_byte

    Schedule { rate: contract.rate, tolerance: nanobytes(contract.burst), due: u128.zero }
  }

  spec fn has_policed(self, run: Run) -> Bool { @is_ready_for(run.position([])) }

  fn admit_all(edit self, packets: [Packet], edit verdicts: [Bool], earlier: ProofOnly<Run>) {
    claim if not verdicts[..packets.size].has(true) { identical(self, old self) }
    claim never allocates
    claim never frees
    claim never panics

    spec at = earlier.position(packets)
    proof conformance.later_packets_change_nothing(earlier.contract, earlier.packets, packets)
    prove at.leads_to(packets) and @is_ready_for(at)

    var done: Size = 0
    while done < packets.size {
      invariant at.has_verdicts(verdicts, done) and @is_ready_for(at.skip(done))
      invariant if not verdicts[..done].has(true) { identical(self, old self) }

      done += @admit_window(packets[done..], edit verdicts[done..], proof_only(at.skip(done)))
      end = min(done + narrow.packets_between_windows, packets.size)
      @admit_each(packets[done..end], edit verdicts[done..end], proof_only(at.skip(done)))
      done = end
    }
  }
}

fn Schedule.admit_each(
  edit self,
  packets: [Packet],
  edit verdicts: [Bool],
  at: ProofOnly<Position>,
) {
  require verdicts.size == packets.size
  proved require at.leads_to(packets) and @is_ready_for(at)
  claim at.has_verdicts(verdicts, packets.size) and @is_ready_for(at.skip(packets.size))
  claim if not verdicts[..packets.size].has(true) { identical(self, old self) }
  claim never panics

  var schedule = self
  for i, packet in packets {
    invariant at.has_verdicts(verdicts, i) and schedule.is_ready_for(at.skip(i))

    verdicts[i] = schedule.admit(packet)
  }

  self = schedule
}

// Admits the packets that fit one window, and returns how many there were.
fn Schedule.admit_window(
  edit self,
  packets: [Packet],
  edit verdicts: [Bool],
  at: ProofOnly<Position>,
) -> Size {
  require verdicts.size == packets.size
  proved require at.leads_to(packets) and @is_ready_for(at)
  claim result <= packets.size
  claim at.has_verdicts(verdicts, result) and @is_ready_for(at.skip(result))
  claim if not verdicts[..result].has(true) { identical(self, old self) }
  claim never panics

  if packets.size < narrow.group_size { return 0 }

  start = packets[0].arrival
  origin = u128.mul_wide(start, @rate)
  window = Window.open(@rate, @tolerance, start) else return 0
  due = narrow.amount(@due.checked_sub(origin) else u128.zero) else return 0

  var schedule = NarrowSchedule { due }
  count = schedule.admit_all(window, packets, edit verdicts, at)
  if verdicts[..count].has(true) { @due = origin.wrapping_add(narrow.widen(schedule.due)) }
  count
}

// A schedule inside a window, in ticks from its start.
data NarrowSchedule { due: Due }

type Due = Int where 0 <= it < 2 * narrow.limit

// Each `if` only chooses a value, so the only branch is for a packet that's larger than the burst.
inline fn NarrowSchedule.admit(edit self, window: Window, now: Amount, packet: Packet) -> Bool {
  spec lead = max(old @due - now, 0) + price(packet)

  claim result == (lead <= window.capacity)
  claim if result { @due == now + lead }
  claim if not result { identical(self, old self) }

  cost = window.cost(packet) else return false

  // A packet that isn't early always conforms. Testing that last leaves the next packet less to
  // wait for than taking the later of the two times first would.
  conforms = @due <= now + window.capacity - cost
  if_early = if conforms { @due + cost } else { @due }
  @due = if @due < now { now + cost } else { if_early }
  conforms
}

spec fn NarrowSchedule.is_ready_for(self, window: Window, at: Position) -> Bool {
  at.has_terms(window.rate, window.capacity)
    and window.start <= at.next_time()
    and window.capacity - max(@due - window.scale(at.next_time()), 0) == at.next_credit()
}

// Whether the schedule is unchanged if none of the first `count` packets passed, and otherwise is
// as the last to pass left it, and due no later than a Schedule can be.
spec fn NarrowSchedule.came_from(
  self,
  first: NarrowSchedule,
  window: Window,
  verdicts: [Bool],
  at: Position,
  count: Int,
) -> Bool {
  pass = at.skip(count).last_pass()
  0 <= count <= verdicts.size
    and if verdicts[..count].has(true) {
      @due == window.scale(pass.time) + window.capacity - pass.left
        and window.start * window.rate + @due <= (1 << 127) + window.capacity
    } else {
      identical(self, first) and pass == at.last_pass()
    }
}

// Returns how many packets it decided.
fn NarrowSchedule.admit_all(
  edit self,
  window: Window,
  packets: [Packet],
  edit verdicts: [Bool],
  at: ProofOnly<Position>,
) -> Size {
  require verdicts.size == packets.size
  proved require at.leads_to(packets) and @is_ready_for(window, at)
  claim result <= packets.size
  claim at.has_verdicts(verdicts, result) and @is_ready_for(window, at.skip(result))
  claim @came_from(old self, window, verdicts, at, result)
  claim never panics

  var state = self, done: Size = 0
  while done + narrow.group_size <= packets.size {
    for k in 0..narrow.group_size {
      invariant at.has_verdicts(verdicts, done + k)
        and state.is_ready_for(window, at.skip(done + k))
      invariant state.came_from(self, window, verdicts, at, done + k)

      packet = packets[done + k]
      now = window.earned_by(packet.arrival) else {
        self = state
        return done + k
      }

      verdicts[done + k] = state.admit(window, now, packet)
    }

    done += narrow.group_size
  }

  self = state
  done
}
