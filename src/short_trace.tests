import ./traffic { Packet }

fn ShortTrace.add_packets(edit self, edit batch: Trace, count: Size) {
  batch.restart(batch.end())
  for _ in 0..count { batch.add(Packet { size: 1, arrival: 7 }) }
  @add(batch)
}

test "a trace is kept up to the limit for its origin, and no further" {
  (origin, limit) = each(
    (Origin.stream, 131_072),
    (Origin.large_file, 16_384),
    (Origin.generated(131_072), 131_072),
  )

  var short = ShortTrace(origin), batch = Trace()
  short.add_packets(edit batch, limit - 1)
  short.add_packets(edit batch, 1)
  expect short.whole?.packets.size == limit

  short.add_packets(edit batch, 1)
  expect short.whole is none
}

test "nothing is kept of a trace that's known from the start not to be repeated" {
  expect ShortTrace(:generated(131_073)).whole is none
  expect ShortTrace(:stream, may_repeat: false).whole is none
}
