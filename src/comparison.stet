// Runs both methods on one trace, and finds where they differ.
import masks
import ./arrival_time
import ./conformance { are_exact }
import ./envelope { Run }
import ./token_bucket
import ./trace { Trace }
import ./traffic { Contract, Packet }

// Each method's verdict on each packet, which is true if the packet conforms.
pub data Verdicts { bucket: List<Bool>, schedule: List<Bool> } where bucket.size == schedule.size

// This states what's proved of the two methods, for a trace that's cut into batches of any sizes.
// The program gives the same batches to the same `admit_all` functions, in rig.stet.
pub fn compare(contract: Contract, trace: Trace, cuts: [Size] = []) -> Verdicts {
  // The two methods pass exactly the same packets.
  claim result.bucket == result.schedule
  claim are_exact(result.bucket, contract, trace.packets)
  claim Run { contract, packets: trace.packets, verdicts: result.bucket }.invents_no_credit()
  claim Run { contract, packets: trace.packets, verdicts: result.bucket }.loses_no_credit()
  claim never panics

  bucket = token_bucket.police(contract, trace, cuts)
  schedule = arrival_time.police(contract, trace, cuts)
  proof envelope.exact_verdicts_keep_the_contract(Run {
    contract,
    packets: trace.packets,
    verdicts: bucket,
  })

  Verdicts { bucket, schedule }
}

// `compare` is proved to give none of these, so one that turns up points to a fault in the compiler
// or the machine.
pub data Disagreement { index: Int, packet: Packet, bucket_passes: Bool }

// What the verdicts on a trace come to.
pub data Tally {
  packets: Int = 0,
  bucket_passed: Int = 0,
  schedule_passed: Int = 0,
  disagreements: List<Disagreement> = [],
}

pub fn Tally.of(batch: Trace, verdicts: Verdicts) -> Tally {
  require verdicts.bucket.size == batch.packets.size

  passed = count_passes(verdicts.bucket)
  var tally = Tally { packets: batch.packets.size, bucket_passed: passed, schedule_passed: passed }
  if are_equal(verdicts.bucket, verdicts.schedule) { return tally }

  tally.schedule_passed = count_passes(verdicts.schedule)
  for at, bucket_passes in verdicts.bucket {
    if bucket_passes != verdicts.schedule[at] {
      index = batch.start.index + at
      tally.disagreements.push(Disagreement { index, packet: batch.packets[at], bucket_passes })
    }
  }

  tally
}

pub fn Tally.add(edit self, later: Tally) {
  @packets += later.packets
  @bucket_passed += later.bucket_passed
  @schedule_passed += later.schedule_passed
  @disagreements.extend(later.disagreements)
}

simd fn count_passes(verdicts: [Bool]) -> Int {
  var count = 0, at: Size = 0
  while at + 64 <= verdicts.size {
    count += masks.bitmask_x64(k => verdicts[at + k]).count_ones()
    at += 64
  }

  count + verdicts[at..].count(conforms => conforms)
}

simd fn are_equal(some_verdicts: [Bool], others: [Bool]) -> Bool {
  require some_verdicts.size == others.size

  var differ = false
  for at, verdict in some_verdicts { differ |= verdict != others[at] }
  not differ
}
