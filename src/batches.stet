// Reads a recorded trace a batch at a time: a large file on several cores, and any other input on
// one. Every command that takes a trace reads it here, so they all refuse the same ones.
import cores
import io
import ./joining { Progress }
import ./pieces { LargeFile }
import ./relay { Relay }
import ./stopwatch
import ./trace { Trace }
import ./trace_file

// How a file is shared among the cores. Tests make these small.
pub data Sharing {
  // How many bytes a core reads at a time. A piece and its packets fit in the core's cache.
  piece_size: Size where it > 0 = 256 << 10,

  // A file of fewer bytes is read as a stream, since it may well hold a short trace.
  min_file_size: Size = 4 << 20,

  // Pieces are gathered until they have this many packets. The time for just a few would mostly be
  // the clock's.
  min_batch: Size = stopwatch.min_batch,
}

pub type Input = stream(io.Reader) | large_file(LargeFile)

// Opens standard input if there's no path.
pub fn open(path: Path?, has_header: Bool, sharing: Sharing) -> Input {
  file = if path is some(named) {
    io.open(named)
  } else {
    io.open_stdin() else return open_stream(io.stdin(), has_header)
  }

  stat = file.stat()
  if stat.kind is not :file or stat.size < sharing.min_file_size {
    return open_stream(file.into_reader(), has_header)
  }

  start_offset = if has_header { header_size(file, stat.size) } else { 0 }
  :large_file(LargeFile { file, start_offset, end_offset: stat.size })
}

fn header_size(file: io.File, file_size: Size) -> Size {
  var reader = file.reader(max_bytes: file_size)
  pieces.skip_header(edit reader)
  reader.position()
}

fn open_stream(take reader: io.Reader, has_header: Bool) -> Input {
  if has_header { pieces.skip_header(edit reader) }
  :stream(reader)
}

// Passes on each batch with its number, counting from 0, and returns how many packets there were.
// Several cores may call `handle` at once, so it uses a relay for whatever has to go in order.
pub fn for_each<E: Copy>(
  take input: Input,
  sharing: Sharing,
  handle: concurrent fn(Int, Trace) fails E,
) -> Size {
  match take input {
    :stream(reader) => from_stream(reader, handle)
    :large_file(large) => from_file(large, sharing, handle)
  }
}

// How many packets of a stream are gathered before they're passed on.
const batch_size = 1 << 13

fn from_stream<E>(take input: io.Reader, handle: fn(Int, Trace) fails E) -> Size {
  var batch = Trace(), number = 0, lines = 0
  pieces.each_from_stream(input, (text, is_last) => {
    lines = trace_file.add_lines(edit batch, text, lines)
    if batch.packets.size < batch_size and not is_last { return }

    handle(number, batch)
    batch.restart(batch.end())
    number += 1
  })

  batch.end().index
}

locked port Reading = Relay<Progress>
locked port Gathering = Relay<Trace>

fn from_file<E: Copy>(
  large: LargeFile,
  sharing: Sharing,
  handle: concurrent fn(Int, Trace) fails E,
) -> Size {
  piece_size = sharing.piece_size
  count = (large.end_offset - large.start_offset).ceil_div(piece_size)
  workers = relay.cores_for(count)
  with Reading = relay.new(1, () => Progress()), Gathering = relay.new(1, () => Trace()) {
    cores.each(workers, core => {
      var buffer = List<u8>(), batch = Trace()
      for number in core..count by workers {
        from_offset = large.start_offset + number * piece_size
        to_offset = min(from_offset + piece_size, large.end_offset)
        (start_index, end_index) = large.read_piece(from_offset, to_offset, edit buffer)
        text = buffer[start_index..end_index]
        early = joining.read_early(text, edit batch)
        relay.in_turn(Reading, 0, number, (edit progress) => progress.join(text, edit batch, early))
        least = if number == count - 1 { 0 } else { sharing.min_batch }
        relay.in_turn(
          Gathering,
          0,
          number,
          (edit held) => joining.gather(edit held, edit batch, least),
        )
        handle(number, batch)
      }
    })

    relay.finish(Reading, 0).place.index
  }
}
