// Words the reports, the warnings and the errors, and leaves main.stet to print them. A report's
// parts are whole lines, each with its LF.
import big { Integer }
import unicode
import ./comparison { Disagreement, Tally }
import ./fitter { Answer, Question }
import ./stopwatch { Speeds }
import ./stretch { Offered, Stretch }
import ./synthetic { Load }
import ./trace_file { BadLine }
import ./traffic { Contract }

// The report of `replay`.

// How many packets each method passed and marked, and then any that they disagree on.
pub fn summary(tally: Tally) -> Text {
  "packets:           {tally.packets}\n"
    + "token bucket:      {counts(tally.bucket_passed, tally.packets)}\n"
    + "arrival-time test: {counts(tally.schedule_passed, tally.packets)}\n"
    + "disagreements:     {tally.disagreements.size}\n"
    + disagreements(tally, "")
}

pub fn times(speeds: Speeds) -> Text {
  "token bucket:      {speeds.bucket_ns.to_fixed(2)} ns per packet\n"
    + "arrival-time test: {speeds.schedule_ns.to_fixed(2)} ns per packet\n"
    + "faster:            {winner(speeds)}\n"
}

pub fn no_times() -> Text {
  "times:             too few packets to measure (under {stopwatch.min_trace})\n"
}

fn counts(passed: Int, packets: Int) -> Text { "{passed} passed, {packets - passed} marked" }

// The report of `fit`.

pub fn offered(total: Offered) -> Text {
  mean = if mean_rate(total) is some(rate) { " ({rate} B/s)" } else { "" }
  "packets:           {total.end.index}\n"
    + "offered:           {total.bytes} B in {total.nanoseconds()} ns{mean}\n"
}

// In bytes per second, rounded down, or none if no time has passed. It may not fit in 128 bits.
fn mean_rate(total: Offered) -> Integer? {
  spec elapsed = total.end.time - total.first_arrival

  claim (result is none) == (elapsed == 0)
  claim if result is some(rate) {
    rate.value() * elapsed <= total.bytes * 1_000_000_000 < (rate.value() + 1) * elapsed
  }

  nanobytes = Integer.from_i128(total.bytes).mul_int(traffic.nanobytes_per_byte)
  nanobytes.div_rem_floor(Integer.from_i128(total.nanoseconds()))?.quotient
}

pub fn answer(question: Question, found: Answer) -> Text {
  (given, sought, unit, enough) = match question {
    :burst_for(rate) => ("rate {rate} B/s", "burst", "B", "large enough")
    :rate_for(burst) => ("burst {burst} B", "rate", "B/s", "high enough")
  }

  match found {
    :zero => "{given} needs {sought} 0 {unit}\n"
    :needs(least, blame) => "{given} needs {sought} {least} {unit}: {packets_in(blame)}\n"
    :none_enough(blame) => "{given} has no {sought} {enough}: {packets_in(blame)}\n"
  }
}

fn packets_in(blame: Stretch) -> Text {
  "packets {blame.first} to {blame.last} ({blame.bytes} B in {blame.nanoseconds} ns)"
}

// The report of `bench`.

pub fn bench_heading(contract: Contract, packets: Int) -> Text {
  "rate {contract.rate} B/s, burst {contract.burst} B, {packets} packets a trace, times per packet\n"
}

// The results for one generated trace.
pub data Row { load: Load, tally: Tally, speeds: Speeds }

pub fn load_table(rows: [Row]) -> Text {
  var cells: List<List<Text>> = [
    ["trace", "load", "marked", "disagreements", "bucket", "arrival-time", "faster"],
  ]

  for row in rows {
    cells.push([
      row.load.name,
      "{row.load.percent}%",
      "{row.tally.packets - row.tally.bucket_passed}",
      "{row.tally.disagreements.size}",
      "{row.speeds.bucket_ns.to_fixed(2)} ns",
      "{row.speeds.schedule_ns.to_fixed(2)} ns",
      winner(row.speeds),
    ])
  }

  unicode.format_table(cells, [:left, :right, :right, :right, :right, :right])
}

// Each line starts with its trace's name.
pub fn load_disagreements(rows: [Row]) -> Text {
  rows.map(row => disagreements(row.tally, "{row.load.name}: ")).join("")
}

// What `replay` and `bench` share.

// One line for each packet that the methods disagree on.
fn disagreements(tally: Tally, label: Str) -> Text {
  var lines = ""
  for Disagreement { index, packet, bucket_passes } in tally.disagreements {
    lines.add("{label}disagreement on packet {index} ({packet.size} B at {packet.arrival} ns): ")
    lines.add("the token bucket {action(bucket_passes)} it, ")
    lines.add("and the arrival-time test {action(not bucket_passes)} it\n")
  }

  lines
}

fn action(conforms: Bool) -> Str {
  if conforms { "passes" } else { "marks" }
}

fn winner(speeds: Speeds) -> Text {
  (bucket, schedule) = (speeds.bucket_ns, speeds.schedule_ns)
  match speeds.ranking {
    :unmeasured => "too quick to measure"
    :unsettled => "too close to tell"
    :settled if bucket.to_fixed(2) == schedule.to_fixed(2) => "too close to tell"
    :settled if bucket < schedule => "token bucket, {(schedule / bucket).to_fixed(2)}x"
    :settled => "arrival-time test, {(bucket / schedule).to_fixed(2)}x"
  }
}

// What goes to standard error. Each of these is one line, without its LF.

pub fn diagnostic(message: LogLine) -> LogLine { "policer: {message}" }

pub fn bad_line(bad: BadLine) -> LogLine { diagnostic("line {bad.number}: {bad.problem}") }

// A trace that offers more than the contract's rate is there to time the methods as they mark.
pub fn load_warning(row: Row) -> LogLine? {
  if row.load.percent <= 100 or row.tally.bucket_passed != row.tally.packets { return none }

  diagnostic("the {row.load.name} trace marked nothing: use more --packets or a smaller --burst")
}
