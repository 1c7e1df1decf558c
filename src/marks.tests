pub fn unpack(marks: Marks) -> List<(Int, Packet)> {
  var cursor = marks.start()
  List.filled_by(marks.count, _ => marks.next(edit cursor))
}

test "marked packets come back as they were" (
  drawn: List<(u64, u64, Bool)>,
  copies: u8,
  start: u32,
) {
  all = List.filled(1 + copies % 20, drawn).flatten().sorted_by(item => item.1)
  var batch = Trace(), expected = List<(Int, Packet)>()
  batch.restart(Place { index: start })
  for at, (size, arrival, conforms) in all {
    batch.add(Packet { size, arrival })
    if not conforms { expected.push((start + at, Packet { size, arrival })) }
  }

  expect unpack(Marks.of(batch, all.map(item => item.2))) == expected
}

test "a column keeps numbers of any width" {
  largest = u64.max_value() >> each(0..64)
  numbers =
    List.filled_by(20, n => if n % 3 == 0 { largest } else { largest / u64(n) - largest / 19 })
  column = Column(numbers)
  expect List.filled_by(20, n => column.get(n)) == numbers
}
