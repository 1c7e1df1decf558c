test "a whole trace's time is shared among its packets" {
  bucket = timing.Case { name: "bucket", samples_ns: List.filled(25, 4000.0) }
  schedule = timing.Case { name: "schedule", samples_ns: List.filled(25, 2000.0) }
  expect reconcile(bucket, schedule).divided_among(1000)
    == Speeds { bucket_ns: 4.0, schedule_ns: 2.0, ranking: :settled }
}

test "a clock that misses half of the rounds gives no ratio" {
  bucket = timing.Case { name: "bucket", samples_ns: [4000.0, 4000.0] }
  schedule = timing.Case { name: "schedule", samples_ns: [0.0, 4000.0] }
  expect reconcile(bucket, schedule).divided_among(1000)
    == Speeds { bucket_ns: 4.0, schedule_ns: 2.0, ranking: :unmeasured }
}

test "an interrupted lap doesn't change the time, and a slow stretch of the trace does" {
  var bucket = Stopwatch(), schedule = Stopwatch()
  for lap in 0..4 * max_rounds {
    bucket.add_lap(1000, if lap < max_rounds { 10_000 } else { 2000 })
    schedule.add_lap(1000, if lap == 7 { 5_000_000 } else { 2000 })
  }

  expect compare(bucket, schedule) == Speeds { bucket_ns: 4.0, schedule_ns: 2.0, ranking: :settled }
}

// Short traces and long ones both get their times here. The ratio is the steady figure on a busy
// machine, so the times have to follow it, even if it's too close to name a method.
test "the times are in the rounds' ratio, and neither is made up" (rounds: List<(u16, u16)>) {
  if rounds.is_empty() { return }

  bucket = timing.Case { name: "bucket", samples_ns: rounds.map(ns => 1.0 + F64(ns.0)) }
  schedule = timing.Case { name: "schedule", samples_ns: rounds.map(ns => 1.0 + F64(ns.1)) }
  speeds = reconcile(bucket, schedule).divided_among(100)

  ratios = rounds.map(ns => (1.0 + F64(ns.0)) / (1.0 + F64(ns.1)))
  ratio = timing.Case { name: "ratios", samples_ns: ratios }.median()
  expect (speeds.bucket_ns / speeds.schedule_ns / ratio - 1.0).abs() < 1e-9
  for (ns, case) in [(speeds.bucket_ns, bucket), (speeds.schedule_ns, schedule)] {
    expect case.best() - 1e-6 <= ns * 100.0 <= case.median() + 1e-6
  }
}
