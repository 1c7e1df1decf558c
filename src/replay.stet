// Reads a recorded trace and polices it: a large file on several cores, and any other input on one.
import cores
import io
import ./joining { Progress }
import ./marks { Marks }
import ./pieces
import ./relay { Relay }
import ./rig { Buckets, Outcome, Records, Schedules }
import ./stopwatch
import ./trace { Trace }
import ./trace_file
import ./traffic { Contract }

// `marked` is empty unless it was asked for. It can't be printed any sooner, since a bad line
// refuses the whole trace.
pub data Replayed { outcome: Outcome, marked: List<Marks> }

pub data Request { contract: Contract, list_marked: Bool }

// The sizes are in bytes. A piece and its packets fit in a core's cache, and a smaller file may
// hold a trace that's short enough to be timed by repeating it. A larger one has as few as
// `max_repeated` packets only if it's mostly comments, so little memory is spent on that. Pieces
// are policed together until they have `min_batch` packets, or the times would mostly be the
// clock's.
pub data Sharing {
  piece_size: Size where it > 0 = 256 << 10,
  min_file_size: Size = 4 << 20,
  max_repeated: Size = stopwatch.max_short_trace / 8,
  min_batch: Size = stopwatch.min_batch,
}

// How many packets of a stream are gathered before they're policed.
const batch_size = 1 << 13

// Reads standard input if there's no path.
pub fn run(path: Path?, request: Request, sharing: Sharing = Sharing {}) -> Replayed {
  file = if path is some(named) {
    io.open(named)
  } else {
    io.open_stdin() else return from_stream(io.stdin(), request)
  }

  stat = file.stat()
  if stat.kind is not :file or stat.size < sharing.min_file_size {
    return from_stream(file.into_reader(), request)
  }

  from_file(file, stat.size, sharing, request)
}

fn from_stream(take input: io.Reader, request: Request) -> Replayed {
  with Buckets = rig.buckets(1, request.contract),
      Schedules = rig.schedules(1, request.contract),
      Records = rig.records(1, stopwatch.max_short_trace) {
    var batch = Trace(), number = 0, lines = 0, marked = List<Marks>()
    pieces.each_from_stream(input, (text, is_last) => {
      lines = trace_file.add_lines(edit batch, text, lines)
      if batch.packets.size < batch_size and not is_last { return }

      verdicts = rig.police(0, number, batch)
      if request.list_marked { marked.push(Marks.of(batch, verdicts.bucket)) }
      batch.restart(batch.end())
      number += 1
    })

    Replayed { outcome: rig.finish(0, request.contract, batch.end().index), marked }
  }
}

locked port Reading = Relay<Progress>
locked port Gathering = Relay<Trace>
locked port Listing = Relay<List<Marks>>

fn from_file(file: io.File, size: Size, sharing: Sharing, request: Request) -> Replayed {
  piece_size = sharing.piece_size
  count = size.ceil_div(piece_size)
  workers = relay.cores_for(count)
  with Buckets = rig.buckets(1, request.contract),
      Schedules = rig.schedules(1, request.contract),
      Records = rig.records(1, sharing.max_repeated),
      Reading = relay.new(1, () => Progress()),
      Gathering = relay.new(1, () => Trace()),
      Listing = relay.new(1, () => List<Marks>()) {
    cores.each(workers, core => {
      var buffer = List<u8>(), batch = Trace()
      for number in core..count by workers {
        from = number * piece_size
        (start, end) =
          pieces.read_from_file(file, size, from, min(from + piece_size, size), edit buffer)
        text = buffer[start..end]
        early = joining.read_early(text, edit batch)
        relay.in_turn(Reading, 0, number, (edit progress) => progress.join(text, edit batch, early))
        least = if number == count - 1 { 0 } else { sharing.min_batch }
        relay.in_turn(
          Gathering,
          0,
          number,
          (edit held) => joining.gather(edit held, edit batch, least),
        )
        verdicts = rig.police(0, number, batch)
        if request.list_marked {
          found = Marks.of(batch, verdicts.bucket)
          relay.in_turn(Listing, 0, number, (edit marked) => marked.push(found))
        }
      }
    })

    packets = relay.finish(Reading, 0).place.index
    Replayed { outcome: rig.finish(0, request.contract, packets), marked: relay.finish(Listing, 0) }
  }
}
