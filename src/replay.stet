// Reads a recorded trace and polices it: a large file on several cores, and any other input on one.
import cores
import io
import ./marks { Marks }
import ./pieces
import ./relay { Relay }
import ./rig { Buckets, Outcome, Records, Schedules }
import ./stopwatch
import ./trace { Place, Trace }
import ./trace_file
import ./traffic { Contract }

// `marked` is empty unless it was asked for. It can't be printed any sooner, since a bad line
// refuses the whole trace.
pub data Replayed { outcome: Outcome, marked: List<Marks> }

pub data Request { contract: Contract, list_marked: Bool }

// Sizes in bytes. A piece and its packets fit in a core's cache, and a smaller file may hold a
// trace that's short enough to be timed by repeating it.
pub data Sharing { piece_size: Size where it > 0 = 256 << 10, min_file_size: Size = 4 << 20 }

// How many packets of a stream are gathered before they're policed.
const batch_size = 1 << 13

// Reads standard input if there's no path.
pub fn run(path: Path?, request: Request, sharing: Sharing = Sharing {}) -> Replayed {
  file = if path is some(named) {
    io.open(named)
  } else {
    io.open_stdin() else return from_stream(io.stdin(), request)
  }

  stat = file.stat()
  if stat.kind is not :file or stat.size < sharing.min_file_size {
    return from_stream(file.into_reader(), request)
  }

  from_file(file, stat.size, sharing.piece_size, request)
}

fn from_stream(take input: io.Reader, request: Request) -> Replayed {
  with Buckets = rig.buckets(1, request.contract),
      Schedules = rig.schedules(1, request.contract),
      Records = rig.records(1, stopwatch.max_short_trace) {
    var batch = Trace(), number = 0, lines = 0, marked = List<Marks>()
    pieces.each_from_stream(input, (text, is_last) => {
      lines = trace_file.add_lines(edit batch, text, lines)
      if batch.packets.size < batch_size and not is_last { return }

      verdicts = rig.police(0, number, batch)
      if request.list_marked { marked.push(Marks.of(batch, verdicts.bucket)) }
      batch.restart(batch.end())
      number += 1
    })

    Replayed { outcome: rig.finish(0, request.contract), marked }
  }
}

// How much of a file has been found to be valid.
data Progress { lines: Int = 0, place: Place = Place {} }

locked port Reading = Relay<Progress>
locked port Listing = Relay<List<Marks>>

// A large file has few packets only if it's mostly comments, so little memory is spent on that.
const max_kept_from_file = stopwatch.max_short_trace / 8

fn from_file(file: io.File, size: Size, piece_size: Size, request: Request) -> Replayed {
  require piece_size > 0

  count = size.ceil_div(piece_size)
  workers = relay.cores_for(count)
  with Buckets = rig.buckets(1, request.contract),
      Schedules = rig.schedules(1, request.contract),
      Records = rig.records(1, max_kept_from_file),
      Reading = relay.new(1, () => Progress {}),
      Listing = relay.new(1, () => List<Marks>()) {
    cores.each(workers, core => {
      var buffer = List<u8>(), batch = Trace()
      for number in core..count by workers {
        from = number * piece_size
        (start, end) =
          pieces.read_from_file(file, size, from, min(from + piece_size, size), edit buffer)
        read_batch(number, buffer[start..end], edit batch)
        verdicts = rig.police(0, number, batch)
        if request.list_marked {
          found = Marks.of(batch, verdicts.bucket)
          relay.in_turn(Listing, 0, number, (edit marked) => marked.push(found))
        }
      }
    })

    Replayed { outcome: rig.finish(0, request.contract), marked: relay.finish(Listing, 0) }
  }
}

// A piece is read before it's known what came before it. If anything is wrong, it's read again in
// its turn, so that the first bad line is the one that's refused, with the right numbers.
fn read_batch(number: Int, text: [u8], edit batch: Trace) {
  batch.restart(Place {})
  lines: Int? = trace_file.add_lines(edit batch, text, 0) catch _ { none }
  relay.in_turn(Reading, 0, number, (edit progress) => {
    if lines is some(count) and batch.move_to(progress.place) {
      progress.lines += count
    } else {
      batch.restart(progress.place)
      progress.lines = trace_file.add_lines(edit batch, text, progress.lines)
    }

    progress.place = batch.end()
  })
}
