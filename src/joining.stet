// Joins up the pieces of a file, which several cores read before it's known what came before them.
// This is what refuses a time that goes backward between two pieces.
import ./trace { Place, Trace, is_in_order }
import ./trace_file
import ./trace_format { has_lines, is_flawless, line_at, line_start, packets_on }
import ./traffic { Packet }

// How much of a file has been found to be valid. `packets` has all of the packets so far.
pub type Progress {
  lines: Size = 0,
  pub readonly place: Place = Place {},
  packets: ProofOnly<List<Packet>> = proof_only([]),
}
  claim is_in_order(@packets) and @place.is_end_of(@packets)

pub fn Progress.new() -> Progress { Progress {} }

// Whether the batch has just the packets on the text's first `count` lines, which have no flaw.
pub spec fn holds_lines(batch: Trace, text: [u8], count: Int) -> Bool {
  is_flawless(text, count) and batch.packets == packets_on(text, count)
}

// Reads a piece by itself, and returns how many lines it has, or none if anything is wrong.
pub fn read_early(text: [u8], edit batch: Trace) -> Int? {
  claim if result is some(count) { has_lines(text, count) and holds_lines(batch, text, count) }
  claim never panics

  batch.restart(Place {})
  trace_file.add_lines(edit batch, text, 0) catch _ { none }
}

// Puts the next piece in its place. `early` is what `read_early` returned. If anything is wrong,
// the piece is read again, so that the first bad line is the one that's refused, with the right
// numbers.
pub fn Progress.join(edit self, text: [u8], edit batch: Trace, early: Int?) {
  proved require if early is some(count) {
    has_lines(text, count) and holds_lines(batch, text, count)
  }

  claim batch.start == old @place
  claim if succeeds {
    has_lines(text, @lines - old @lines)
      and holds_lines(batch, text, @lines - old @lines)
      and @packets == old @packets + batch.packets
  }

  claim if fails bad {
    index = bad.number - old @lines - 1
    index >= 0
      and line_start(text, index) < text.size
      and holds_lines(batch, text, index)
      and bad.problem.is_true_of(line_at(text, index), batch)
  }

  if early is some(count) and batch.move_to(@place) {
    @lines += count
  } else {
    batch.restart(@place)
    @lines = trace_file.add_lines(edit batch, text, @lines)
  }

  (@place, @packets) = (batch.end(), proof_only(@packets + batch.packets))
}

// Puts the packets that were held back in front of the batch's. If that makes fewer than `least`,
// they're all held back for the next batch, and this one is left empty.
pub fn gather(edit held: Trace, edit batch: Trace, least: Size) {
  require batch.start == held.end()

  // No packet is lost, repeated or moved.
  claim batch.packets + held.packets == old held.packets + old batch.packets
  claim batch.start == old held.start and held.start == batch.end()
  claim if batch.packets.size + held.packets.size < least {
    batch.packets.is_empty()
  } else {
    held.packets.is_empty()
  }

  // The usual piece has enough packets by itself, and they aren't copied.
  if not held.packets.is_empty() or batch.packets.size < least {
    held.append(batch)
    batch.restart(held.start)
    if held.packets.size < least { return }

    batch.append(held)
  }

  held.restart(batch.end())
}
