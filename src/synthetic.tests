import ./comparison
import ./traffic { Packet }

const gigabit = Contract { rate: 125_000_000, burst: 15_000 }

// The plain version makes one load's trace, a packet at a time.
pub fn plain_generate(contract: Contract, load: Load, count: Size, seed: Int) -> Trace {
  if contract.rate == 0 or contract.burst == 0 { fail Impossible.empty_contract }

  smallest = Int(min(smallest_size, contract.burst))
  largest = Int(min(largest_size, contract.burst))
  offered_per_ns = F64(contract.rate) * F64(load.percent) / 100.0 / 1e9
  mean_gap = F64(smallest + largest) / 2.0 / offered_per_ns

  // At a high rate a gap is less than a nanosecond, so its fraction is kept for the next one.
  var made = Trace(), rng = random.new(seed), now = u64(0), pending = 0.0
  for _ in 0..count {
    pending -= mean_gap * (1.0 - rng.float()).ln()
    gap = pending.floor().to_int() else panic("a gap is at most 37 times the mean")
    pending -= F64(gap)
    now = now.checked_add(u64(gap)) else fail Impossible.out_of_time

    packet = Packet { size: u64(rng.between(smallest, largest)), arrival: now }
    made.add(packet) catch _ { panic("a gap is never negative") }
  }

  made
}

fn generate(
  contract: Contract,
  load: Load,
  count: Size,
  seed: Int,
  batch_size: Size = 1000,
) -> Trace {
  var source = Source(contract, seed), clocks = Clocks(contract, source)
  var draft = Draft(), batch = Trace(), whole = Trace()
  while whole.packets.size < count {
    source.draw(min(batch_size, count - whole.packets.size), edit draft)
    clocks.space_out(edit draft)
    draft.copy_to(load, edit batch)
    expect batch.start == whole.end()
    for packet in batch.packets { whole.add(packet) }
  }

  whole
}

test "batches make the plain version's trace" (
  contract: Contract,
  load: Load,
  count: u8,
  seed: Int,
  cut: u8,
) {
  if contract.rate == 0 or contract.burst == 0 { return }

  expect generate(contract, load, count, seed, 1 + Int(cut)).packets
    == plain_generate(contract, load, count, seed).packets
}

test "batches make the plain version's trace at the lowest, the usual and the highest rate" {
  contract = Contract { rate: u64(each(1, 125_000_000, (1 << 63) - 1)), burst: 15_000 }
  load = each(Load.all)
  expect generate(contract, load, 2501, 1).packets
    == plain_generate(contract, load, 2501, 1).packets
}

test "a trace offers the load that it's named for, even with gaps under a nanosecond" {
  load = each(Load.all)
  rate = each(7, 125_000_000, 1_000_000_000_000)
  packets = generate(Contract { rate: u64(rate), burst: 15_000 }, load, 20_000, 1).packets
  seconds = F64(packets[packets.size - 1].arrival) / 1e9
  percent = 100.0 * F64(packets.sum(packet => Int(packet.size))) / seconds / F64(rate)
  expect 0.97 < percent / F64(load.percent) < 1.03
}

test "sizes run from 64 to 1,500 bytes, or up to a smaller burst" {
  (burst, smallest, largest) = each((15_000, 64, 1500), (100, 64, 100), (1, 1, 1))
  made = generate(Contract { rate: 1000, burst: u64(burst) }, :light, 20_000, 1)
  sizes = made.packets.map(packet => Int(packet.size))
  expect sizes.min() == smallest and sizes.max() == largest
}

test "the seed decides the trace" {
  expect generate(gigabit, :light, 50, 1).packets == generate(gigabit, :light, 50, 1).packets
  expect generate(gigabit, :light, 50, 1).packets != generate(gigabit, :light, 50, 2).packets
}

test "any contract gives a trace, unless it allows nothing" (
  contract: Contract,
  load: Load,
  count: u8,
  seed: Int,
) {
  if contract.rate == 0 or contract.burst == 0 {
    expect generate(contract, load, count, seed) fails :empty_contract
  } else {
    expect generate(contract, load, count, seed).packets.size == count
  }
}

test "a trace that would outlast the clock is refused" {
  expect generate(Contract { rate: 1, burst: 1500 }, :sparse, 300_000, 1) fails :out_of_time
}

// Small packets fit where large ones don't, so more than a tenth of the packets pass.
test "a tenth of a saturating trace's bytes pass" {
  made = generate(gigabit, :saturating, 100_000, 1)
  var offered = 0, passed = 0
  for index, conforms in comparison.police_both_ways(gigabit, made).bucket {
    offered += Int(made.packets[index].size)
    if conforms { passed += Int(made.packets[index].size) }
  }

  expect 0.099 < F64(passed) / F64(offered) < 0.101
}
