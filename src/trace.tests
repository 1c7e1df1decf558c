test "packets may arrive together" {
  var trace = Trace()
  for size in [1, 2, 3] { trace.add(Packet { size: u64(size), arrival: 7 }) }
  expect trace.packets.map(packet => packet.size) == [1, 2, 3]
}

test "a time that goes backward is refused with its index" {
  var trace = Trace()
  trace.add(Packet { size: 1, arrival: 5 })
  trace.add(Packet { size: 1, arrival: 9 })
  expect trace.add(Packet { size: 1, arrival: 8 }) fails WentBackward {
    index: 2,
    arrival: 8,
    previous: 9,
  }

  expect trace.packets.size == 2
}

test "several packets are added together, unless any goes backward" {
  var trace = Trace()
  expect trace.add_all([1, 2], [5, 9])
  expect not trace.add_all([3, 4], [8, 9]) and not trace.add_all([3, 4], [10, 9])
  expect trace.packets == [Packet { size: 1, arrival: 5 }, Packet { size: 2, arrival: 9 }]
}

test "a batch goes on from the one before it" {
  var trace = Trace()
  trace.add(Packet { size: 1, arrival: 9 })
  trace.restart(trace.end())
  expect trace.add(Packet { size: 1, arrival: 8 }) fails WentBackward {
    index: 1,
    arrival: 8,
    previous: 9,
  }

  expect not trace.add_all([1], [8])
  expect trace.end() == Place { index: 1, time: 9 }
}

test "a batch can't be moved to after its first packet" {
  var trace = Trace()
  trace.add(Packet { size: 1, arrival: 9 })
  expect not trace.move_to(Place { index: 5, time: 10 })
  expect trace.move_to(Place { index: 5, time: 9 })
  expect trace.end() == Place { index: 6, time: 9 }
}
