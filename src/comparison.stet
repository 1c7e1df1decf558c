// Counts the two methods' verdicts, and finds where they differ.
import ./arrival_time { Schedule }
import ./policer { Policer }
import ./token_bucket { Bucket }
import ./trace { Trace }
import ./traffic { Packet }

// Each method's verdict on each packet, which is true if the packet conforms.
pub data Verdicts { bucket: List<Bool>, schedule: List<Bool> } where bucket.size == schedule.size

// The methods are proved to agree on the same packets, so one of these points to a fault in handing
// the packets over, or in the compiler or the machine.
pub data Disagreement { index: Int, packet: Packet, bucket_passes: Bool }

// The packets of a batch that got different verdicts, in order.
pub fn find_disagreements(batch: Trace, verdicts: Verdicts) -> List<Disagreement> {
  require verdicts.bucket.size == batch.packets.size

  spec differing = differences(verdicts, batch.packets.size)

  claim result.is_empty() == (verdicts.bucket == verdicts.schedule)
  claim result.size == differing.size and every n, at in differing {
    result[n].index == batch.start.index + at
      and result[n].packet == batch.packets.get(at)
      and result[n].bucket_passes == verdicts.bucket.get(at)
  }

  var found = List<Disagreement>()
  if are_equal(verdicts.bucket, verdicts.schedule) { return found }

  for at, bucket_passes in verdicts.bucket {
    if bucket_passes != verdicts.schedule[at] {
      index = batch.start.index + at
      found.push(Disagreement { index, packet: batch.packets[at], bucket_passes })
    }
  }

  found
}

// Which of the first `count` packets got different verdicts.
spec fn differences(verdicts: Verdicts, count: Int) -> List<Int> {
  range_list(0, count).filter(at => verdicts.bucket.get(at) != verdicts.schedule.get(at))
}

simd fn are_equal(some_verdicts: [Bool], others: [Bool]) -> Bool {
  require some_verdicts.size == others.size
  claim result == (some_verdicts == others)

  var differ = false
  for at, verdict in some_verdicts { differ |= verdict != others[at] }

  not differ
}

// What the verdicts on a trace come to.
pub data Tally {
  packets: Int,
  bucket_passed: Int,
  schedule_passed: Int,
  disagreements: List<Disagreement>,
}

pub fn Tally.of(
  bucket: Policer<Bucket>,
  schedule: Policer<Schedule>,
  take disagreements: List<Disagreement>,
) -> Tally {
  require bucket.place == schedule.place

  claim result.packets == bucket.run.packets.size and result.packets == schedule.run.packets.size
  claim result.bucket_passed == bucket.run.verdicts.count(conforms => conforms)
  claim result.schedule_passed == schedule.run.verdicts.count(conforms => conforms)
  claim result.disagreements == old disagreements

  Tally {
    packets: bucket.place.index,
    bucket_passed: bucket.passed,
    schedule_passed: schedule.passed,
    disagreements,
  }
}
