// Decides which traces are timed by repeating them, and keeps their packets for that. Any other
// trace is timed as it's policed.
import ./stopwatch
import ./trace { Trace }

// Where a trace comes from, which is all that's known of it before it's policed.
pub type Origin = stream | large_file | generated(packets: Size)

// The most packets in a trace that's repeated.
fn max_repeated(origin: Origin) -> Size {
  // A longer trace has enough laps to be timed by them, and no longer fits in a core's cache.
  usual = 64 * stopwatch.lap_size

  // A large file is short only if it's mostly comments, so little memory is spent on that chance.
  if origin is :large_file { usual / 8 } else { usual }
}

// `whole` has all of a trace's packets so far, or is none once it's known not to be repeated.
pub type ShortTrace { origin: Origin, pub readonly whole: Trace? }

// A test turns `may_repeat` off to have a few packets timed as a long trace's are.
pub fn ShortTrace.new(origin: Origin, may_repeat: Bool = true) -> ShortTrace {
  is_too_long = origin is :generated(packets) and packets > max_repeated(origin)
  ShortTrace { origin, whole: if may_repeat and not is_too_long { Trace() } else { none } }
}

// Adds the batch that comes next.
pub fn ShortTrace.add(edit self, batch: Trace) {
  if batch.end().index > max_repeated(@origin) { @whole = none }
  if edit @whole is some(whole) { whole.append(batch) }
}
