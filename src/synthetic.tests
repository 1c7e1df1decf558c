import ./comparison

const gigabit = Contract { rate: 125_000_000, burst: 15_000 }

test "a trace offers the load that it's named for, even with gaps under a nanosecond" {
  load = each(Load.all)
  rate = each(7, 125_000_000, 1_000_000_000_000)
  packets = generate(Contract { rate: u64(rate), burst: 15_000 }, load, 20_000, 1).packets
  seconds = F64(packets[packets.size - 1].arrival) / 1e9
  percent = 100.0 * F64(packets.sum(packet => Int(packet.size))) / seconds / F64(rate)
  expect 0.97 < percent / F64(load.percent) < 1.03
}

test "sizes run from 64 to 1,500 bytes, or up to a smaller burst" {
  (burst, smallest, largest) = each((15_000, 64, 1500), (100, 64, 100), (1, 1, 1))
  made = generate(Contract { rate: 1000, burst: u64(burst) }, :light, 20_000, 1)
  sizes = made.packets.map(packet => Int(packet.size))
  expect sizes.min() == smallest and sizes.max() == largest
}

test "the seed decides the trace" {
  expect generate(gigabit, :light, 50, 1).packets == generate(gigabit, :light, 50, 1).packets
  expect generate(gigabit, :light, 50, 1).packets != generate(gigabit, :light, 50, 2).packets
}

test "any contract gives a trace, unless it allows nothing" (
  contract: Contract,
  load: Load,
  count: u8,
  seed: Int,
) {
  if contract.rate == 0 or contract.burst == 0 {
    expect generate(contract, load, count, seed) fails :empty_contract
  } else {
    expect generate(contract, load, count, seed).packets.size == count
  }
}

test "a trace that would outlast the clock is refused" {
  expect generate(Contract { rate: 1, burst: 1500 }, :sparse, 300_000, 1) fails :out_of_time
}

// Small packets fit where large ones don't, so more than a tenth of the packets pass.
test "a tenth of a saturating trace's bytes pass" {
  made = generate(gigabit, :saturating, 100_000, 1)
  var offered = 0, passed = 0
  for index, conforms in comparison.compare(gigabit, made).bucket {
    offered += Int(made.packets[index].size)
    if conforms { passed += Int(made.packets[index].size) }
  }

  expect 0.099 < F64(passed) / F64(offered) < 0.101
}
