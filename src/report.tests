import sim
import ./comparison { Verdicts }
import ./stopwatch { Stopwatch }
import ./trace { Trace }
import ./traffic { Packet }

// The real methods never disagree, so these verdicts are made up.
test "each disagreement is reported with its packet" {
  var replayed = Trace()
  for size in [10, 20, 30] {
    replayed.add(Packet { size: u64(size), arrival: u64(size * 100) })
  }

  verdicts = Verdicts { bucket: [true, true, false], schedule: [false, true, true] }
  expect summary(comparison.plain_tally(replayed, verdicts)) == """
    packets:           3
    token bucket:      2 passed, 1 marked
    arrival-time test: 2 passed, 1 marked
    disagreements:     2
    disagreement on packet 0 (10 B at 1000 ns): the token bucket passes it, and the arrival-time test marks it
    disagreement on packet 2 (30 B at 3000 ns): the token bucket marks it, and the arrival-time test passes it

    """
}

test "the faster method is named, whichever it is" {
  expect times(Speeds { bucket_ns: 3.0, schedule_ns: 2.0, ranking: :settled }) == """
    token bucket:      3.00 ns per packet
    arrival-time test: 2.00 ns per packet
    faster:            arrival-time test, 1.50x

    """
  expect winner(Speeds { bucket_ns: 2.0, schedule_ns: 4.0, ranking: :settled })
    == "token bucket, 2.00x"
  expect winner(Speeds { bucket_ns: 2.0, schedule_ns: 2.0, ranking: :unsettled })
    == "too close to tell"
}

test "no method is named if the rounds don't settle it, or the times print alike" {
  expect winner(Speeds { bucket_ns: 3.0, schedule_ns: 2.0, ranking: :unsettled })
    == "too close to tell"
  expect winner(Speeds { bucket_ns: 0.054, schedule_ns: 0.046, ranking: :settled })
    == "too close to tell"
}

// The bucket takes 1.1 times as long, but another process has half of the core in 51 of the
// arrival-time test's rounds, and in 45 of the bucket's.
test "a busy core doesn't give the faster method the longer time" {
  var bucket = Stopwatch(), schedule = Stopwatch()
  for round in 0..100 {
    bucket.add_lap(1_000_000, if round < 45 { 6_600_000 } else { 3_300_000 })
    schedule.add_lap(1_000_000, if 5 <= round < 56 { 6_000_000 } else { 3_000_000 })
  }

  expect times(stopwatch.compare(bucket, schedule)) == """
    token bucket:      3.30 ns per packet
    arrival-time test: 3.00 ns per packet
    faster:            arrival-time test, 1.10x

    """
}

fn number_before(unit: Str, word: Str) -> F64 {
  word.trim_suffix(unit).to_float() else panic("a figure is a number")
}

// Takes the figures as they're printed, so each may have been rounded by up to 0.005.
fn expect_figures_to_agree(bucket: Str, schedule: Str, faster: Str) {
  if faster is "too close to tell" | "too quick to measure" { return }

  (shorter, longer) = match faster.cut_text(", ").0 {
    "token bucket" => (number_before("", bucket), number_before("", schedule))
    "arrival-time test" => (number_before("", schedule), number_before("", bucket))
    else => panic("there are two methods")
  }

  ratio = number_before("x", faster.cut_text(", ").1 else panic("a ratio follows the name"))
  expect shorter < longer
  expect (ratio - 0.005) * (shorter - 0.005) <= longer + 0.005
  expect (ratio + 0.005) * (shorter + 0.005) >= longer - 0.005
}

// Reads back both replay's lines and bench's row.
fn expect_reports_to_agree(speeds: Speeds) {
  [bucket, schedule, faster] = times(speeds).lines().map(line => line[19..]) else {
    panic("the times take three lines")
  }

  expect_figures_to_agree(bucket.cut(' ').0, schedule.cut(' ').0, faster)

  tally = Tally { packets: 100, bucket_passed: 100, schedule_passed: 100, disagreements: [] }
  shown = load_table([Row { load: :sparse, tally, speeds }])
  cells = shown.lines()[1].words().list()
  expect_figures_to_agree(cells[4], cells[6], cells[8..].join(" "))
}

// Either method may be the faster, on a trace with slow stretches and a machine with any load.
test "faster agrees with the times of any rounds" (laps: u8, usual_ns: (u16, u16), load: u8) {
  var bucket = Stopwatch(), schedule = Stopwatch()
  for _ in 0..=laps {
    stretch = 1 + Sim.below(3)
    bucket.add_lap(2048, stretch * usual_ns.0 + interruption(load))
    schedule.add_lap(2048, stretch * usual_ns.1 + interruption(load))
  }

  expect_reports_to_agree(stopwatch.compare(bucket, schedule))
}

fn interruption(load: u8) -> Int {
  if Sim.below(256) < load { Sim.below(20_000) } else { 0 }
}
