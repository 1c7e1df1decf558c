// What replay.tests and fit.tests share.
import sim
import ./trace_file { BadLine }

// What comes of reading a trace, as a value that a test can compare.
pub type Reading<T> = accepted(T) | refused(BadLine)

pub fn attempt<T, E>(read_trace: fn() -> T fails BadLine | E) -> Reading<T> fails E {
  :accepted(read_trace() catch BadLine(bad) { return :refused(bad) })
}

// A trace's text, which now and then has a comment, a bad line or a time that goes backward.
pub fn damaged_trace(lines: Size) -> Text {
  var text = "", time = 1_799_300_000_000_000_000
  for _ in 0..lines {
    time += if Sim.below(400) == 0 { -1 } else { Sim.below(1500) }
    text.add(match Sim.below(300) {
      0 => sim.one_of(["bad\n", "#\rhidden\n"])
      1..=3 => "# note\n"
      else => "{sim.one_of([64, 576, 1500])} {time}\n"
    })
  }

  text
}
