import sim
import tasks

test "a batch that's skipped, repeated or out of order isn't policed" {
  sim.allow_panics(1)
  start = each(Place { index: 2, time: 9 }, Place {}, Place { index: 1, time: 8 })
  expect tasks.isolated(() => {
    var policing = Policer<Bucket>(Contract { rate: 1, burst: 1 }), batch = Trace()
    batch.add(Packet { size: 1, arrival: 9 })
    _ = policing.police(batch)
    batch.restart(start)
    policing.police(batch)
  }) fails tasks.StopReport { .. }
}
