// Polices a trace both ways as its batches come, so that it's never in memory all at once.
import ./arrival_time { Schedule }
import ./comparison { Tally, Verdicts }
import ./stopwatch { Speeds, Stopwatch }
import ./token_bucket { Bucket }
import ./trace { Trace }
import ./traffic { Contract }

// `short` has the whole trace, until that's too long to be timed by repeating it.
pub type Rig {
  contract: Contract,
  bucket: Bucket,
  bucket_watch: Stopwatch = Stopwatch(),
  schedule: Schedule,
  schedule_watch: Stopwatch = Stopwatch(),
  pub readonly tally: Tally = Tally {},
  short: Trace? = Trace(),
}

pub fn Rig.new(contract: Contract) -> Rig {
  Rig { contract, bucket: Bucket(contract), schedule: Schedule(contract) }
}

// Polices the trace's next batch.
pub fn Rig.police(edit self, batch: Trace) -> Verdicts {
  var bucket = List.filled(batch.packets.size, false)
  var schedule = List.filled(batch.packets.size, false)
  @bucket_watch.time(
    batch,
    edit bucket,
    (lap, edit verdicts) => @bucket.admit_all(lap, edit verdicts),
  )
  @schedule_watch.time(
    batch,
    edit schedule,
    (lap, edit verdicts) => @schedule.admit_all(lap, edit verdicts),
  )

  verdicts = Verdicts { bucket, schedule }
  @tally.add(Tally.of(batch, verdicts))
  if @tally.packets > stopwatch.max_short_trace { @short = none }
  if edit @short is some(short) {
    for packet in batch.packets {
      short.add(packet) catch _ { panic("batches come in order") }
    }
  }

  verdicts
}

// Returns none for an empty trace.
pub fn Rig.speeds(self) -> Speeds? {
  short = @short else return stopwatch.compare(@bucket_watch, @schedule_watch)
  if short.packets.is_empty() { none } else { stopwatch.time_repeatedly(@contract, short) }
}
