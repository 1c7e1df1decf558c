// The real methods never disagree, so these verdicts are made up.
test "each disagreement is reported with its packet" {
  var replayed = Trace()
  for size in [10, 20, 30] {
    replayed.add(Packet { size: u64(size), arrival: u64(size * 100) })
  }

  verdicts = Verdicts { bucket: [true, true, false], schedule: [false, true, true] }
  expect summary(replayed, verdicts) == """
    3 packets
    token bucket:      2 passed, 1 marked
    arrival-time test: 2 passed, 1 marked
    2 disagreements
    disagreement on packet 0 (10 B at 1000 ns): the token bucket passes it, and the arrival-time test marks it
    disagreement on packet 2 (30 B at 3000 ns): the token bucket marks it, and the arrival-time test passes it

    """
}
