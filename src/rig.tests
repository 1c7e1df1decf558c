import sim
import tasks
import ./traffic { Packet }

test "a trace whose last batch wasn't policed gets no outcome" {
  sim.allow_panics(1)
  contract = Contract { rate: 1, burst: 1 }
  expect tasks.isolated(() => {
    with Buckets = buckets(1, contract),
        Schedules = schedules(1, contract),
        Records = records(1, ShortTrace(:stream, may_repeat: false)) {
      var batch = Trace()
      batch.add(Packet { size: 1, arrival: 9 })
      _ = police(0, 0, batch)
      finish(0, contract, 2)
    }
  }) fails tasks.StopReport { .. }
}
