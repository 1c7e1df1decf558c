const second = 1_000_000_000

test "a new schedule passes one burst and no more" {
  var schedule = Schedule(Contract { rate: 1000, burst: 1500 })
  expect schedule.admit(Packet { size: 1000, arrival: 0 })
  expect not schedule.admit(Packet { size: 501, arrival: 0 })
  expect schedule.admit(Packet { size: 500, arrival: 0 })
  expect not schedule.admit(Packet { size: 1, arrival: 0 })
}

test "a fraction of a nanosecond is carried forward" {
  // A byte takes 333,333,333 1/3 ns to send, so the third is due at exactly one second.
  var schedule = Schedule(Contract { rate: 3, burst: 2 })
  expect schedule.admit(Packet { size: 2, arrival: 0 })
  for due in [333_333_334, 666_666_667, second] {
    expect not schedule.admit(Packet { size: 1, arrival: u64(due - 1) })
    expect schedule.admit(Packet { size: 1, arrival: u64(due) })
  }
}

test "the largest time, rate and burst don't overflow" {
  most = u64.max_value()
  var schedule = Schedule(Contract { rate: (1 << 63) - 1, burst: most })
  expect schedule.admit(Packet { size: most, arrival: most })
  expect not schedule.admit(Packet { size: each(1, most), arrival: most })
}

test "a marked packet leaves the schedule unchanged" {
  var schedule = Schedule(Contract { rate: 3, burst: 10 })
  expect schedule.admit(Packet { size: 10, arrival: 5 })
  before = schedule

  // The second of these comes after the theoretical arrival time, and is too large for any burst.
  expect not schedule.admit(Packet { size: 4, arrival: second })
  expect not schedule.admit(Packet { size: 11, arrival: 9 * second })
  expect schedule == before
}
