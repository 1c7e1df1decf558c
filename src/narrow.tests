import random
import ./arrival_time { Schedule }
import ./envelope { Run }
import ./token_bucket { Bucket }
import ./traffic { Contract, nanobytes }

test "a window ends just before the rate has earned the limit" {
  window = Window.open(1 << 20, nanobytes(1500), 7) else panic("the burst is small")
  expect window.earned_by(7) == 0
  expect window.earned_by(7 + (1 << 41) - 1) == limit - (1 << 20)
  expect window.earned_by(7 + (1 << 41)) is none
}

test "a burst over the limit has no window" {
  expect Window.open(1, nanobytes(2_305_843_009), 0) is not none
  expect Window.open(1, nanobytes(2_305_843_010), 0) is none
}

// Sizes go a little over the burst, and a gap is now and then about as long as a window.
fn any_packets(contract: Contract, edit rng: random.Rng) -> List<Packet> {
  rate = Int(max(contract.rate, 1))
  burst = Int(contract.burst)
  time_to_fill = Int(i128(burst) * 1_000_000_000 / i128(rate))
  var now = rng.next() >> (1 + rng.below(63))
  List.filled_by(rng.below(600), _ => {
    gap = match rng.below(200) {
      0 => max(limit / rate + rng.between(-2, 1), 0)
      1..=20 => 0
      else => rng.between(0, time_to_fill / 2 + 1)
    }

    now = now.saturating_add(u64(gap))
    Packet { size: u64(rng.between(0, burst + burst / 8 + 1)), arrival: now }
  })
}

// `admit` is the plain version of each method, and always counts in 128 bits.
test "windows change no verdict and no state, wherever the packets are cut" (seed: Int, cut: u8) {
  var rng = random.new(seed)
  contract = Contract {
    rate: u64(each(0, 3, 400_000_000, 12_500_000_001, (1 << 63) - 1)),
    burst: u64(each(0, 1, 15_000, 2_305_843_009, 2_305_843_010)),
  }

  packets = any_packets(contract, edit rng)
  var bucket = Bucket(contract), plain_bucket = copy bucket
  var schedule = Schedule(contract), plain_schedule = copy schedule
  unproved: ProofOnly<Run> = proof_only(Run.start(contract))
  for batch in packets.chunks(1 + Int(cut)) {
    var verdicts = List.filled(batch.size, false)
    bucket.admit_all(batch, edit verdicts, unproved)
    for at, packet in batch { expect verdicts[at] == plain_bucket.admit(packet) }
    expect bucket == plain_bucket

    verdicts.fill(true)
    schedule.admit_all(batch, edit verdicts, unproved)
    for at, packet in batch { expect verdicts[at] == plain_schedule.admit(packet) }
    expect schedule == plain_schedule
  }
}
