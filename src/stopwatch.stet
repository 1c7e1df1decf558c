// Times the two methods on one trace, in alternating rounds.
import extra/timing
import ./arrival_time
import ./token_bucket
import ./trace { Trace }
import ./traffic { Contract }

// Each time is the median of the rounds, in nanoseconds per packet. `schedule_is` says how the
// arrival-time test compares with the bucket.
pub data Speeds { bucket_ns: F64, schedule_ns: F64, schedule_is: timing.Comparison }

// A decision takes about as long as the benchmark's own loop, so each timed call polices the whole
// trace. Those are the same calls that give the verdicts.
pub fn measure(contract: Contract, timed: Trace) -> Speeds {
  require not timed.packets.is_empty()

  // The contract is an input too, so that the compiler can't fold a known rate into the code.
  inputs = timing.inputs([Job { contract, timed }])
  report = timing.run(timing.Options { time_per_case: 250ms, rounds: 25 }, (edit bench) => {
    bench.time("bucket", inputs, job => token_bucket.police(job.contract, job.timed))
    bench.time("schedule", inputs, job => arrival_time.police(job.contract, job.timed))
  })

  [bucket, schedule] = report.cases else panic("two cases were timed")
  per_packet(bucket, schedule, timed.packets.size)
}

data Job { contract: Contract, timed: read Trace }

fn per_packet(bucket: timing.Case, schedule: timing.Case, packets: Int) -> Speeds {
  Speeds {
    bucket_ns: bucket.median() / F64(packets),
    schedule_ns: schedule.median() / F64(packets),
    schedule_is: schedule.compare(bucket),
  }
}

test "a whole trace's time is shared among its packets" {
  bucket = timing.Case { name: "bucket", samples_ns: List.filled(25, 4000.0) }
  schedule = timing.Case { name: "schedule", samples_ns: List.filled(25, 2000.0) }
  expect per_packet(bucket, schedule, 1000)
    == Speeds { bucket_ns: 4.0, schedule_ns: 2.0, schedule_is: :faster(2.0) }
}
