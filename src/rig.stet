// Polices traces both ways as their batches come, so that none is ever in memory all at once. Each
// trace has a lane in three relays. So while one core has its bucket, another can have its
// schedule.
import ./arrival_time { Schedule }
import ./comparison { Disagreement, Tally, Verdicts }
import ./policer { Policer }
import ./relay { Relay }
import ./short_trace { ShortTrace }
import ./stopwatch { Speeds }
import ./token_bucket { Bucket }
import ./trace { Trace }
import ./traffic { Contract }

pub locked port Buckets = Relay<Policer<Bucket>>
pub locked port Schedules = Relay<Policer<Schedule>>
pub locked port Records = Relay<Record>

pub type Record { disagreements: List<Disagreement>, short: ShortTrace }

pub fn buckets(traces: Size, contract: Contract) -> Relay<Policer<Bucket>> {
  relay.new(traces, () => Policer<Bucket>(contract))
}

pub fn schedules(traces: Size, contract: Contract) -> Relay<Policer<Schedule>> {
  relay.new(traces, () => Policer<Schedule>(contract))
}

pub fn records(traces: Size, short: ShortTrace) -> Relay<Record> {
  relay.new(traces, () => Record { disagreements: [], short })
}

// Polices batch `number` of a trace, after those before it.
pub fn police(lane: Size, number: Int, batch: Trace) -> Verdicts {
  // Each method is given this batch once, and its own verdicts are the ones that are returned.
  claim if succeeds { Policer.police.calls.size == 2 }
  claim if succeeds {
    any Policer<Bucket>.police(_, given) returned found {
      given == batch and found == result.bucket
    }
  }

  claim if succeeds {
    any Policer<Schedule>.police(_, given) returned found {
      given == batch and found == result.schedule
    }
  }

  bucket = relay.in_turn(Buckets, lane, number, (edit policer) => policer.police(batch))
  schedule = relay.in_turn(Schedules, lane, number, (edit policer) => policer.police(batch))
  verdicts = Verdicts { bucket, schedule }
  found = comparison.find_disagreements(batch, verdicts)
  relay.in_turn(Records, lane, number, (edit record) => record.add(batch, found))
  verdicts
}

fn Record.add(edit self, batch: Trace, found: [Disagreement]) {
  claim @disagreements == old @disagreements + found

  @disagreements.extend(found)
  @short.add(batch)
}

pub type Outcome { pub readonly tally: Tally, pub readonly speeds: Speeds? }
  claim (@speeds is none) == (@tally.packets < 100)

// Call this after a trace's last batch, with the number of packets that were read or made.
pub fn finish(lane: Size, contract: Contract, packets: Int) -> Outcome {
  claim any Tally.of returned tally { tally == result.tally }
  claim result.tally.packets == packets

  Record { disagreements, short, .. } = relay.finish(Records, lane)
  (bucket, schedule) = (relay.finish(Buckets, lane), relay.finish(Schedules, lane))
  tally = Tally.of(bucket, schedule, disagreements)
  if tally.packets != packets { panic("every packet is policed") }
  if tally.packets < stopwatch.min_trace { return Outcome { tally, speeds: none } }

  speeds = match short.whole {
    some(whole) => stopwatch.time_repeatedly(contract, whole)
    none => stopwatch.compare(bucket.watch, schedule.watch)
  }

  Outcome { tally, speeds }
}
