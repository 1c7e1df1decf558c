import ./policer { Method }
import ./trace { Place }
import ./traffic { Contract }

// Polices the trace in batches of the sizes in `cuts`, and then one of the rest.
fn police_in_batches<M: Method>(contract: Contract, whole: Trace, cuts: [Size]) -> List<Bool> {
  var policing = Policer<M>(contract), batch = Trace(), verdicts = List<Bool>()
  for size in cuts + [whole.packets.size] {
    batch.restart(batch.end())
    for packet in whole.packets[verdicts.size..].first_items(size) { batch.add(packet) }
    verdicts.append(policing.police(batch))
  }

  expect policing.passed == verdicts.count(conforms => conforms)
  expect verdicts == policer.police_whole<M>(contract, whole)
  verdicts
}

// Gives a test both methods' verdicts on a whole trace. The program gets its own from the rig.
pub fn police_both_ways(contract: Contract, whole: Trace, cuts: [Size] = []) -> Verdicts {
  Verdicts {
    bucket: police_in_batches<Bucket>(contract, whole, cuts),
    schedule: police_in_batches<Schedule>(contract, whole, cuts),
  }
}

// The plain version of what the rig counts as the batches go by.
pub fn plain_tally(whole: Trace, verdicts: Verdicts) -> Tally {
  Tally {
    packets: whole.packets.size,
    bucket_passed: verdicts.bucket.count(conforms => conforms),
    schedule_passed: verdicts.schedule.count(conforms => conforms),
    disagreements: find_disagreements(whole, verdicts),
  }
}

fn trace_from_packets(packets: [Packet]) -> Trace {
  var made = Trace()
  for packet in packets { made.add(packet) }
  made
}

fn expect_verdicts(contract: Contract, packets: [(u64, u64)], expected: List<Bool>) {
  replayed = trace_from_packets(packets.map(((size, arrival)) => Packet { size, arrival }))
  expect police_both_ways(contract, replayed) == Verdicts { bucket: expected, schedule: expected }
  expect police_both_ways(contract, replayed, cuts: [1, 0, 6, 150])
    == Verdicts { bucket: expected, schedule: expected }
}

test "an empty trace has no verdicts" { expect_verdicts(Contract { rate: 1, burst: 1 }, [], []) }

test "a rate of zero passes one burst for all time" {
  expect_verdicts(
    Contract { rate: 0, burst: 10 },
    [(6, 0), (5, 1), (4, 2), (1, u64.max_value())],
    [true, false, true, false],
  )
}

test "a burst of zero passes only empty packets" {
  expect_verdicts(Contract { rate: 1000, burst: 0 }, [(0, 0), (1, 1 << 60)], [true, false])
}

test "a fraction that's earned while the bucket is full isn't kept" {
  // The bucket is full two thirds of a nanosecond before the second packet arrives.
  expect_verdicts(
    Contract { rate: 3, burst: 1 },
    [(1, 0), (1, 333_333_334), (1, 666_666_667), (1, 666_666_668)],
    [true, true, false, true],
  )
}

test "a million gaps that each earn a fraction of a byte add up exactly" {
  // Each microsecond earns 0.007 bytes.
  packets = List.filled_by(1_000_001, i => Packet { size: 1, arrival: u64(i * 1000) })
  verdicts = police_both_ways(Contract { rate: 7000, burst: 2 }, trace_from_packets(packets))
  expect verdicts.bucket.count(passed => passed) == 2 + 7000
  expect verdicts.schedule == verdicts.bucket
}

test "every disagreement is found" {
  verdicts = Verdicts { bucket: [true, true, false, false], schedule: [false, true, false, true] }
  var batch = trace_from_packets(List.filled_by(4, i => Packet { size: u64(i), arrival: 0 }))
  expect batch.move_to(Place { index: 100 })
  expect find_disagreements(batch, verdicts).map(found => found.index) == [100, 103]
}

// With no rate, a burst of 0 passes just the empty packets, and a huge one passes them all.
test "a tally counts each method's passes" (are_empty: List<Bool>, copies: u8) {
  all = List.filled(copies % 20, are_empty).flatten()
  var bucket = Policer<Bucket>(Contract { rate: 0, burst: 0 })
  var schedule = Policer<Schedule>(Contract { rate: 0, burst: 1 << 40 })
  var batch =
    trace_from_packets(all.map(is_empty => Packet { size: u64(Int(not is_empty)), arrival: 0 }))
  var found = List<Disagreement>()
  for _ in 0..2 {
    expect batch.move_to(bucket.place)
    verdicts = Verdicts { bucket: bucket.police(batch), schedule: schedule.police(batch) }
    found.extend(find_disagreements(batch, verdicts))
  }

  tally = Tally.of(bucket, schedule, found)
  expect tally.packets == 2 * all.size
  expect tally.bucket_passed == 2 * all.count(is_empty => is_empty)
  expect tally.schedule_passed == 2 * all.size
  expect tally.disagreements.size == 2 * all.count(is_empty => not is_empty)
}

// The plain model keeps every packet that passed, and divides where the real code multiplies. It
// returns the first nanosecond at which a packet of this size would keep every stretch within the
// contract, or none if there's no such time.
fn earliest_arrival(contract: Contract, passed: [Packet], size: u64) -> i128? {
  var excess = i128(size) - i128(contract.burst), earliest = i128(0)
  if excess > 0 { return none }

  for first in reverse passed {
    excess += i128(first.size)
    if excess <= 0 { continue }
    if contract.rate == 0 { return none }

    rate = i128(contract.rate)
    earliest = max(earliest, i128(first.arrival) + (excess * 1_000_000_000 + rate - 1) / rate)
  }

  earliest
}

// Random times seldom land on a rounding boundary, so most of these aim at one.
type Timing = just_early | just_in_time | just_late | after(u64)
data Step { size: u64, timing: Timing }

fn expect_the_model(contract: Contract, steps: [Step]) {
  var packets = List<(u64, u64)>(), passed = List<Packet>(), expected = List<Bool>(), now = u64(0)
  for step in steps {
    earliest = earliest_arrival(contract, passed, step.size)
    boundary = earliest else i128(now)
    wanted = match step.timing {
      :just_early => boundary - 1
      :just_in_time => boundary
      :just_late => boundary + 1
      :after(gap) => i128(now) + i128(gap)
    }

    // A trace can't go backward, or past the last nanosecond.
    now = u64(min(max(wanted, i128(now)), i128(u64.max_value())))
    conforms = earliest is some(time) and time <= i128(now)
    packets.push((step.size, now))
    expected.push(conforms)
    if conforms { passed.push(Packet { size: step.size, arrival: now }) }
  }

  expect_verdicts(contract, packets, expected)
}

test "both methods match the plain model" (contract: Contract, steps: List<Step>) {
  expect_the_model(contract, steps)
}

test "both methods match the plain model when packets are about as large as the burst" (
  rate: traffic.Rate,
  steps: List<(u8, Timing)>,
) {
  expect_the_model(Contract { rate, burst: 255 }, steps.map(((size, timing)) => Step {
    size,
    timing,
  }))
}

test "both methods match the plain model on each side of every boundary in a long run" {
  rate = each(1, 3, 7, 999_999_999, 1_000_000_001, 12_500_000_000, (1 << 63) - 1)
  unit = each(1, 1 << 50)
  timings: List<Timing> = [:just_early, :just_in_time, :just_early, :just_late]
  steps = List.filled_by(400, i => {
    Step { size: u64((1 + i / 2 * 37 % 1500) * unit), timing: timings[i % 4] }
  })

  expect_the_model(Contract { rate: u64(rate), burst: u64(3000 * unit) }, steps)
}
