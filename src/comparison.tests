import ./traffic { Packet }

fn trace_of(packets: [Packet]) -> Trace {
  var made = Trace()
  for packet in packets { made.add(packet) }
  made
}

fn expect_verdicts(contract: Contract, packets: [(u64, u64)], expected: List<Bool>) {
  replayed = trace_of(packets.map(((size, arrival)) => Packet { size, arrival }))
  expect compare(contract, replayed) == Verdicts { bucket: expected, schedule: expected }
}

test "an empty trace has no verdicts" { expect_verdicts(Contract { rate: 1, burst: 1 }, [], []) }

test "a rate of zero passes one burst for all time" {
  expect_verdicts(
    Contract { rate: 0, burst: 10 },
    [(6, 0), (5, 1), (4, 2), (1, u64.max_value())],
    [true, false, true, false],
  )
}

test "a burst of zero passes only empty packets" {
  expect_verdicts(Contract { rate: 1000, burst: 0 }, [(0, 0), (1, 1 << 60)], [true, false])
}

test "a fraction that's earned while the bucket is full isn't kept" {
  // The bucket is full two thirds of a nanosecond before the second packet arrives.
  expect_verdicts(
    Contract { rate: 3, burst: 1 },
    [(1, 0), (1, 333_333_334), (1, 666_666_667), (1, 666_666_668)],
    [true, true, false, true],
  )
}

test "a million gaps that each earn a fraction of a byte add up exactly" {
  // Each microsecond earns 0.007 bytes.
  packets = List.filled_by(1_000_001, i => Packet { size: 1, arrival: u64(i * 1000) })
  verdicts = compare(Contract { rate: 7000, burst: 2 }, trace_of(packets))
  expect verdicts.bucket.count(passed => passed) == 2 + 7000
  expect verdicts.disagreements().is_empty()
}

test "every disagreement is found" {
  verdicts = Verdicts { bucket: [true, true, false, false], schedule: [false, true, false, true] }
  expect verdicts.disagreements() == [0, 3]
}
