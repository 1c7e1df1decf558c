// Runs both methods on one trace, and finds where they differ.
import ./arrival_time
import ./conformance { are_exact }
import ./envelope { Run }
import ./token_bucket
import ./trace { Trace }
import ./traffic { Contract }

// Each method's verdict on each packet, which is true if the packet conforms.
pub data Verdicts { bucket: List<Bool>, schedule: List<Bool> } where bucket.size == schedule.size

pub fn compare(contract: Contract, trace: Trace) -> Verdicts {
  // The two methods pass exactly the same packets.
  claim result.bucket == result.schedule
  claim are_exact(result.bucket, contract, trace.packets)
  claim Run { contract, packets: trace.packets, verdicts: result.bucket }.invents_no_credit()
  claim Run { contract, packets: trace.packets, verdicts: result.bucket }.loses_no_credit()
  claim never panics

  bucket = token_bucket.police(contract, trace)
  schedule = arrival_time.police(contract, trace)
  proof envelope.exact_verdicts_keep_the_contract(Run {
    contract,
    packets: trace.packets,
    verdicts: bucket,
  })

  Verdicts { bucket, schedule }
}

// Returns the indexes of the packets on which the methods disagree. `compare` is proved to give
// none, so one that turns up points to a fault in the compiler or the machine.
pub fn Verdicts.disagreements(self) -> List<Int> {
  var indexes = List<Int>()
  for index, verdict in @bucket {
    if verdict != @schedule[index] { indexes.push(index) }
  }

  indexes
}
