// Times the two methods. A long trace is timed as it's policed, a lap at a time. A short one would
// be over too soon for that, so it's policed again and again. short_trace.stet says which is which.
import extra/timing
import ./arrival_time { Schedule }
import ./policer
import ./token_bucket { Bucket }
import ./trace { Trace }
import ./traffic { Contract }

// The times are in nanoseconds per packet. Which method is faster, and by how much, is worked out
// from them alone, so it can't contradict them.
pub data Speeds { bucket_ns: F64, schedule_ns: F64, ranking: Ranking }

// Whether the rounds settle that one method is faster.
pub type Ranking = settled | unsettled | unmeasured

// With fewer packets, the cost of starting each pass would show in the times.
pub const min_trace = 100

// The most packets in a lap. Reading the clock adds under 1% to so many.
pub const lap_size = 2048

// A batch of so many packets has laps that are at least two thirds full.
pub const min_batch = 2 * lap_size

// Laps are dealt out to the rounds in turn, so that each round covers every part of the trace, and
// the median leaves out those that were interrupted.
const max_rounds = 100

// The time that one method has taken on a trace.
pub type Stopwatch { laps: Size = 0, rounds: List<Round> = [] }

data Round { packets: Int = 0, ns: Int = 0 }

pub fn Stopwatch.new() -> Stopwatch { Stopwatch {} }

// How many of a batch's remaining packets go in the next lap, so that its laps are about equal.
pub fn next_lap(remaining: Size) -> Size {
  require remaining > 0
  claim 0 < result <= remaining

  remaining / remaining.ceil_div(lap_size)
}

pub fn Stopwatch.add_lap(edit self, packets: Int, ns: Int) {
  if @laps < max_rounds { @rounds.push(Round {}) }
  edit round = @rounds[@laps % max_rounds]
  round.packets += packets
  round.ns += ns
  @laps += 1
}

// Both watches have timed the same batches.
pub fn compare(bucket: Stopwatch, schedule: Stopwatch) -> Speeds {
  reconcile(bucket.case("bucket"), schedule.case("schedule"))
}

// Each sample is a round's time per packet.
fn Stopwatch.case(self, name: Str) -> timing.Case {
  timing.Case { name, samples_ns: @rounds.map(round => F64(round.ns) / F64(round.packets)) }
}

// A decision takes about as long as the benchmark's own loop, so each timed call polices the whole
// trace.
pub fn time_repeatedly(contract: Contract, timed: Trace) -> Speeds {
  require not timed.packets.is_empty()

  // The contract is an input too, so that the compiler can't fold a known rate into the code.
  inputs = timing.inputs([Job { contract, timed }])
  report = timing.run(timing.Options { time_per_case: 10ms, rounds: 25 }, (edit bench) => {
    bench.time("bucket", inputs, job => policer.police_whole<Bucket>(job.contract, job.timed))
    bench.time("schedule", inputs, job => policer.police_whole<Schedule>(job.contract, job.timed))
  })

  [bucket, schedule] = report.cases else panic("two cases were timed")
  reconcile(bucket, schedule).divided_among(timed.packets.size)
}

data Job { contract: Contract, timed: read Trace }

// Chooses a ratio from the rounds, and two times that are in that ratio. They're for whatever each
// sample timed, which is a packet or a whole trace.
//
// On a busy machine, one method's median round may have been interrupted when the other's wasn't.
// The rounds' median ratio is far steadier, and with it either method's median gives both times. An
// interruption only adds time, so the lower pair is the one that's kept.
fn reconcile(bucket: timing.Case, schedule: timing.Case) -> Speeds {
  (bucket_ns, schedule_ns) = (bucket.median(), schedule.median())
  (ratio, ranking) = match schedule.compare(bucket) {
    :faster(found) | :slower(found) if found.is_finite() => (found, Ranking.settled)
    :inconclusive(found) if found.is_finite() => (found, Ranking.unsettled)
    // The ratio is infinite if the clock didn't tick in half of the schedule's rounds.
    else => return Speeds { bucket_ns, schedule_ns, ranking: :unmeasured }
  }

  Speeds {
    bucket_ns: min(bucket_ns, schedule_ns * ratio),
    schedule_ns: min(schedule_ns, bucket_ns / ratio),
    ranking,
  }
}

// Turns a whole trace's times into times per packet.
fn Speeds.divided_among(self, packets: Size) -> Speeds {
  Speeds { ..self, bucket_ns: @bucket_ns / F64(packets), schedule_ns: @schedule_ns / F64(packets) }
}
