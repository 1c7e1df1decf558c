// Counts the two methods' verdicts, and finds where they differ.
import masks
import ./trace { Trace }
import ./traffic { Packet }

// Each method's verdict on each packet, which is true if the packet conforms.
pub data Verdicts { bucket: List<Bool>, schedule: List<Bool> } where bucket.size == schedule.size

// The methods are proved to agree on the same packets, so one of these points to a fault in handing
// the packets over, or in the compiler or the machine.
pub data Disagreement { index: Int, packet: Packet, bucket_passes: Bool }

// What the verdicts on a trace come to.
pub data Tally {
  packets: Int = 0,
  bucket_passed: Int = 0,
  schedule_passed: Int = 0,
  disagreements: List<Disagreement> = [],
}

pub fn Tally.of(batch: Trace, verdicts: Verdicts) -> Tally {
  require verdicts.bucket.size == batch.packets.size

  passed = count_passes(verdicts.bucket)
  var tally = Tally { packets: batch.packets.size, bucket_passed: passed, schedule_passed: passed }
  if are_equal(verdicts.bucket, verdicts.schedule) { return tally }

  tally.schedule_passed = count_passes(verdicts.schedule)
  for at, bucket_passes in verdicts.bucket {
    if bucket_passes != verdicts.schedule[at] {
      index = batch.start.index + at
      tally.disagreements.push(Disagreement { index, packet: batch.packets[at], bucket_passes })
    }
  }

  tally
}

pub fn Tally.add(edit self, later: Tally) {
  @packets += later.packets
  @bucket_passed += later.bucket_passed
  @schedule_passed += later.schedule_passed
  @disagreements.extend(later.disagreements)
}

simd fn count_passes(verdicts: [Bool]) -> Int {
  var count = 0, at: Size = 0
  while at + 64 <= verdicts.size {
    count += masks.bitmask_x64(k => verdicts[at + k]).count_ones()
    at += 64
  }

  count + verdicts[at..].count(conforms => conforms)
}

simd fn are_equal(some_verdicts: [Bool], others: [Bool]) -> Bool {
  require some_verdicts.size == others.size

  var differ = false
  for at, verdict in some_verdicts { differ |= verdict != others[at] }
  not differ
}
