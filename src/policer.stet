// Takes one method through a trace, a batch at a time. Every verdict that's reported comes from
// here, so this is where rules 1 to 3 and 6 in NOTES.md are claimed.
import masks
import ./arrival_time { Schedule }
import ./envelope { Run }
import ./stopwatch { Stopwatch }
import ./token_bucket { Bucket }
import ./trace { Place, Trace, is_in_order }
import ./traffic { Contract, Packet }

// A way to police packets, and what it has to prove.
pub trait Method: Copy + Owned {
  // Whether it has just the credit that the run has left, and is as the run's last pass left it.
  spec has_policed(self, run: Run) -> Bool

  new(contract: Contract) -> Self uses nothing
    claim result.has_policed(Run.start(contract))

  // Admits each packet in turn, and writes whether it conforms.
  admit_all(
    edit self,
    packets: [Packet],
    edit verdicts: [Bool],
    earlier: ProofOnly<Run>,
  ) uses nothing
    require verdicts.size == packets.size
    proved require earlier.is_exact() and @has_policed(earlier)
    proved require is_in_order(earlier.packets + packets)
    claim earlier.then(packets, verdicts).is_exact()
    claim @has_policed(earlier.then(packets, verdicts))
}

// `run` has every packet that it has been given, and every verdict that it has returned. `place` is
// where the next batch has to start.
pub type Policer<M: Method> {
  method: M,
  pub readonly place: Place,
  pub readonly passed: Int,
  pub readonly watch: Stopwatch,
  pub readonly run: ProofOnly<Run>,
}
  claim @run.is_exact()
  claim @run.invents_no_credit()
  claim @run.loses_no_credit()
  claim @passed == @run.verdicts.count(conforms => conforms)
  claim @method.has_policed(@run)
  claim @place.is_end_of(@run.packets)

pub fn Policer.new(contract: Contract) -> Policer<M> {
  claim result.run == Run.start(contract)

  Policer {
    method: M.new(contract),
    place: Place {},
    passed: 0,
    watch: Stopwatch(),
    run: proof_only(Run.start(contract)),
  }
}

// Returns a verdict for each packet, which is true if it conforms, and times the method in laps.
pub fn Policer.police(edit self, batch: Trace) -> List<Bool> {
  // The prover can't follow batches from core to core, so this is checked for each one.
  require batch.start == @place

  claim result.size == batch.packets.size
  claim @run == (old @run).then(batch.packets, result)

  // These two count packets and nanoseconds, and would take centuries to overflow.
  claim never panics except [Trace.end, Stopwatch.add_lap]

  packets = batch.packets[..]
  spec earlier = @run

  var verdicts = List.filled(packets.size, false), done: Size = 0
  while done < packets.size {
    // Each lap goes on from the run so far, as a batch does.
    invariant earlier.then(packets[..done], verdicts[..done]).is_exact()
    invariant @method.has_policed(earlier.then(packets[..done], verdicts[..done]))

    spec so_far = earlier.then(packets[..done], verdicts[..done])
    end = done + stopwatch.next_lap(packets.size - done)
    warm(packets[done..end])
    started = FineClock.nanos()
    @method.admit_all(packets[done..end], edit verdicts[done..end], proof_only(so_far))
    @watch.add_lap(end - done, FineClock.nanos() - started)
    done = end
  }

  proof envelope.exact_verdicts_keep_the_contract(earlier.then(packets, verdicts))
  (@place, @run) = (batch.end(), proof_only(earlier.then(packets, verdicts)))
  @passed += count_passes(verdicts)
  verdicts
}

// Loads the packets into this core's cache, which holds four to a line. Otherwise the method that
// goes first would be timed as it fetched them for both.
fn warm(packets: [Packet]) {
  for at in 0..packets.size by 4 { packets.prefetch(at) }
}

simd fn count_passes(verdicts: [Bool]) -> Int {
  claim result == verdicts.count(conforms => conforms)

  var count = 0, at: Size = 0
  while at + 64 <= verdicts.size {
    passes = masks.bitmask_x64(k => verdicts[at + k])
    prove passes.count_ones() == verdicts[at..at + 64].count(conforms => conforms)
    count += passes.count_ones()
    at += 64
  }

  count + verdicts[at..].count(conforms => conforms)
}

// Two methods that are given the same packets return the same verdicts, however those were cut into
// batches.
pub proof fn methods_agree(bucket: Policer<Bucket>, schedule: Policer<Schedule>) {
  require bucket.run.contract == schedule.run.contract, bucket.run.packets == schedule.run.packets
  claim bucket.run.verdicts == schedule.run.verdicts
}

// Polices a whole trace with no laps, for a caller that times it.
pub fn police_whole<M: Method>(contract: Contract, whole: Trace) -> List<Bool> {
  claim Run { contract, packets: whole.packets, verdicts: result }.is_exact()
  claim never panics

  var method = M.new(contract), verdicts = List.filled(whole.packets.size, false)
  method.admit_all(whole.packets, edit verdicts, proof_only(Run.start(contract)))
  verdicts
}
