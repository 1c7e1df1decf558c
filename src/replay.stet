// Reads a recorded trace and polices it.
import ./batches { Sharing }
import ./marks { Marks }
import ./relay { Relay }
import ./rig { Buckets, Outcome, Records, Schedules }
import ./short_trace { Origin, ShortTrace }
import ./traffic { Contract }

// `marked` is empty unless it was asked for. It can't be printed any sooner, since a bad line
// refuses the whole trace.
pub data Replayed { outcome: Outcome, marked: List<Marks> }

pub data Request { contract: Contract, list_marked: Bool }

locked port Listing = Relay<List<Marks>>

// Reads standard input if there's no path.
pub fn run(
  path: Path?,
  request: Request,
  sharing: Sharing = Sharing {},
  has_header: Bool = false,
  may_repeat: Bool = true,
) -> Replayed {
  input = batches.open(path, has_header, sharing)
  origin: Origin = if input is :stream(_) { :stream } else { :large_file }
  with Buckets = rig.buckets(1, request.contract),
      Schedules = rig.schedules(1, request.contract),
      Records = rig.records(1, ShortTrace(origin, may_repeat)),
      Listing = relay.new(1, () => List<Marks>()) {
    packets = batches.for_each(input, sharing, (number, batch) => {
      verdicts = rig.police(0, number, batch)
      if request.list_marked {
        found = Marks.of(batch, verdicts.bucket)
        relay.in_turn(Listing, 0, number, (edit marked) => marked.push(found))
      }
    })

    Replayed { outcome: rig.finish(0, request.contract, packets), marked: relay.finish(Listing, 0) }
  }
}
