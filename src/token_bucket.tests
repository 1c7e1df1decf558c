const second = 1_000_000_000

test "a new bucket passes one burst and no more" {
  var bucket = Bucket(Contract { rate: 1000, burst: 1500 })
  expect bucket.admit(Packet { size: 1000, arrival: 0 })
  expect not bucket.admit(Packet { size: 501, arrival: 0 })
  expect bucket.admit(Packet { size: 500, arrival: 0 })
  expect not bucket.admit(Packet { size: 1, arrival: 0 })
}

test "a fraction of a byte is carried forward" {
  // A byte takes 333,333,333 1/3 ns to earn, so the third is due at exactly one second.
  var bucket = Bucket(Contract { rate: 3, burst: 2 })
  expect bucket.admit(Packet { size: 2, arrival: 0 })
  for due in [333_333_334, 666_666_667, second] {
    expect not bucket.admit(Packet { size: 1, arrival: u64(due - 1) })
    expect bucket.admit(Packet { size: 1, arrival: u64(due) })
  }

  expect bucket.tokens == u128.zero
}

test "the longest gap at the highest rate earns just one burst" {
  var bucket = Bucket(Contract { rate: (1 << 63) - 1, burst: 1500 })
  expect bucket.admit(Packet { size: 0, arrival: u64.max_value() })
  expect bucket.tokens == nanobytes(1500)
}

test "a refill of exactly 2^64 nanobytes isn't mistaken for none" {
  var bucket = Bucket(Contract { rate: 1 << 32, burst: 1500 })
  expect bucket.admit(Packet { size: 1500, arrival: 0 })
  expect bucket.admit(Packet { size: 1500, arrival: 1 << 32 })
}

test "a marked packet leaves the bucket unchanged" {
  var bucket = Bucket(Contract { rate: 3, burst: 10 })
  expect bucket.admit(Packet { size: 10, arrival: 5 })
  before = bucket
  expect not bucket.admit(Packet { size: 4, arrival: second })
  expect bucket == before
}
