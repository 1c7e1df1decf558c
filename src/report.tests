import ./comparison { Verdicts }
import ./stopwatch { Stopwatch }
import ./trace { Trace }

// The real methods never disagree, so these verdicts are made up.
test "each disagreement is reported with its packet" {
  var replayed = Trace()
  for size in [10, 20, 30] {
    replayed.add(Packet { size: u64(size), arrival: u64(size * 100) })
  }

  verdicts = Verdicts { bucket: [true, true, false], schedule: [false, true, true] }
  expect summary(comparison.plain_tally(replayed, verdicts)) == """
    packets:           3
    token bucket:      2 passed, 1 marked
    arrival-time test: 2 passed, 1 marked
    disagreements:     2
    disagreement on packet 0 (10 B at 1000 ns): the token bucket passes it, and the arrival-time test marks it
    disagreement on packet 2 (30 B at 3000 ns): the token bucket marks it, and the arrival-time test passes it

    """
}

test "the faster method is named, whichever it is" {
  expect times(Speeds { bucket_ns: 3.0, schedule_ns: 2.0, schedule_is: :faster(1.5) }) == """
    token bucket:      3.00 ns per packet
    arrival-time test: 2.00 ns per packet
    faster:            arrival-time test, 1.50x

    """
  expect winner(Speeds { bucket_ns: 2.0, schedule_ns: 4.0, schedule_is: :slower(0.5) })
    == "token bucket, 2.00x"
  expect winner(Speeds { bucket_ns: 2.0, schedule_ns: 2.0, schedule_is: :inconclusive(1.0) })
    == "too close to tell"
}

test "a marked packet's numbers are printed in full" (packet: Packet) {
  var replayed = Trace()
  replayed.add(packet)
  expect marked(Marks.of(replayed, [false]))
    == "marked packet 0 ({packet.size} B at {packet.arrival} ns)\n".bytes
}

// The bucket takes 1.1 times as long, but another process has half of the core in 51 of the
// arrival-time test's rounds, and in 45 of the bucket's.
test "a busy core doesn't give the faster method the longer time" {
  var bucket = Stopwatch(), schedule = Stopwatch()
  for round in 0..100 {
    bucket.add_lap(1_000_000, if round < 45 { 6_600_000 } else { 3_300_000 })
    schedule.add_lap(1_000_000, if 5 <= round < 56 { 6_000_000 } else { 3_000_000 })
  }

  expect times(stopwatch.compare(bucket, schedule)) == """
    token bucket:      3.30 ns per packet
    arrival-time test: 3.00 ns per packet
    faster:            arrival-time test, 1.10x

    """
}
