// Polices traces both ways as their batches come, so that none is ever in memory all at once. Each
// trace has a lane in three relays. So while one core has its bucket, another can have its
// schedule.
import ./arrival_time { Schedule }
import ./comparison { Tally, Verdicts }
import ./relay { Relay }
import ./stopwatch { Speeds, Stopwatch }
import ./token_bucket { Bucket }
import ./trace { Trace }
import ./traffic { Contract }

pub locked port Buckets = Relay<Timed<Bucket>>
pub locked port Schedules = Relay<Timed<Schedule>>
pub locked port Records = Relay<Record>

pub type Timed<Method> { method: Method, watch: Stopwatch }

// `short` has the whole trace, until that has more than `max_kept` packets.
pub type Record { tally: Tally, short: Trace?, max_kept: Size }

pub fn buckets(traces: Size, contract: Contract) -> Relay<Timed<Bucket>> {
  relay.new(traces, () => Timed { method: Bucket(contract), watch: Stopwatch() })
}

pub fn schedules(traces: Size, contract: Contract) -> Relay<Timed<Schedule>> {
  relay.new(traces, () => Timed { method: Schedule(contract), watch: Stopwatch() })
}

// A trace of up to `max_kept` packets is kept, to be timed by repeating it.
pub fn records(traces: Size, max_kept: Size) -> Relay<Record> {
  relay.new(traces, () => Record { tally: Tally {}, short: Trace(), max_kept })
}

// Polices batch `number` of a trace, after those before it.
pub fn police(lane: Size, number: Int, batch: Trace) -> Verdicts {
  size = batch.packets.size
  var bucket = List.filled(size, false), schedule = List.filled(size, false)
  relay.in_turn(Buckets, lane, number, (edit timed) => {
    timed.watch.time(batch, edit bucket, (lap, edit out) => timed.method.admit_all(lap, edit out))
  })

  relay.in_turn(Schedules, lane, number, (edit timed) => {
    timed.watch.time(batch, edit schedule, (lap, edit out) => timed.method.admit_all(lap, edit out))
  })

  verdicts = Verdicts { bucket, schedule }
  tally = Tally.of(batch, verdicts)
  relay.in_turn(Records, lane, number, (edit record) => record.add(batch, tally))
  verdicts
}

fn Record.add(edit self, batch: Trace, tally: Tally) {
  @tally.add(tally)
  if @tally.packets > @max_kept { @short = none }
  if edit @short is some(short) {
    for packet in batch.packets {
      short.add(packet) catch _ { panic("batches come in order") }
    }
  }
}

// An empty trace has no speeds.
pub data Outcome { tally: Tally, speeds: Speeds? }

// Call this after a trace's last batch.
pub fn finish(lane: Size, contract: Contract) -> Outcome {
  Record { tally, short, .. } = relay.finish(Records, lane)
  if tally.packets == 0 { return Outcome { tally, speeds: none } }

  speeds = match short {
    some(whole) => stopwatch.time_repeatedly(contract, whole)
    none =>
      stopwatch.compare(relay.finish(Buckets, lane).watch, relay.finish(Schedules, lane).watch)
  }

  Outcome { tally, speeds }
}
