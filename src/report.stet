// Words the results. Each function returns whole lines.
import big { Integer }
import unicode
import ./comparison { Tally }
import ./fitter { Answer, Question }
import ./stopwatch { Speeds }
import ./stretch { Offered, Stretch }
import ./synthetic { Load }
import ./traffic { Contract, Packet }

// How many packets each method passed and marked, and then any that they disagree on.
pub fn summary(tally: Tally) -> Text {
  "packets:           {tally.packets}\n"
    + "token bucket:      {counts(tally.bucket_passed, tally.packets)}\n"
    + "arrival-time test: {counts(tally.schedule_passed, tally.packets)}\n"
    + "disagreements:     {tally.disagreements.size}\n"
    + disagreements(tally)
}

// One line for each packet that the methods disagree on.
pub fn disagreements(tally: Tally) -> Text {
  var lines = ""
  for found in tally.disagreements {
    lines.add("disagreement on {describe(found.index, found.packet)}: ")
    lines.add("the token bucket {action(found.bucket_passes)} it, ")
    lines.add("and the arrival-time test {action(not found.bucket_passes)} it\n")
  }

  lines
}

pub fn times(speeds: Speeds) -> Text {
  "token bucket:      {speeds.bucket_ns.to_fixed(2)} ns per packet\n"
    + "arrival-time test: {speeds.schedule_ns.to_fixed(2)} ns per packet\n"
    + "faster:            {winner(speeds)}\n"
}

pub fn no_times() -> Text {
  "times:             too few packets to measure (under {stopwatch.min_trace})\n"
}

pub fn offered(total: Offered) -> Text {
  mean = if mean_rate(total) is some(rate) { " ({rate} B/s)" } else { "" }
  "packets:           {total.end.index}\n"
    + "offered:           {total.bytes} B in {total.nanoseconds()} ns{mean}\n"
}

// In bytes per second, rounded down, or none if no time has passed. It may not fit in 128 bits.
fn mean_rate(total: Offered) -> Integer? {
  spec elapsed = total.end.time - total.first_arrival

  claim (result is none) == (elapsed == 0)
  claim if result is some(rate) {
    rate.value() * elapsed <= total.bytes * 1_000_000_000 < (rate.value() + 1) * elapsed
  }

  nanobytes = Integer.from_i128(total.bytes).mul_int(traffic.nanobytes_per_byte)
  nanobytes.div_rem_floor(Integer.from_i128(total.nanoseconds()))?.quotient
}

pub fn answer(question: Question, found: Answer) -> Text {
  (given, sought, unit, enough) = match question {
    :burst_for(rate) => ("rate {rate} B/s", "burst", "B", "large enough")
    :rate_for(burst) => ("burst {burst} B", "rate", "B/s", "high enough")
  }

  match found {
    :zero => "{given} needs {sought} 0 {unit}\n"
    :needs(least, blame) => "{given} needs {sought} {least} {unit}: {packets_in(blame)}\n"
    :none_enough(blame) => "{given} has no {sought} {enough}: {packets_in(blame)}\n"
  }
}

fn packets_in(blame: Stretch) -> Text {
  "packets {blame.first} to {blame.last} ({blame.bytes} B in {blame.nanoseconds} ns)"
}

pub fn bench_heading(contract: Contract, packets: Int) -> Text {
  "rate {contract.rate} B/s, burst {contract.burst} B, {packets} packets a trace, times per packet\n"
}

// The results for one generated trace.
pub data Row { load: Load, tally: Tally, speeds: Speeds }

pub fn load_table(rows: [Row]) -> Text {
  var cells: List<List<Text>> = [
    ["trace", "load", "marked", "disagreements", "bucket", "arrival-time", "faster"],
  ]

  for row in rows {
    cells.push([
      row.load.name,
      "{row.load.percent}%",
      "{row.tally.packets - row.tally.bucket_passed}",
      "{row.tally.disagreements.size}",
      "{row.speeds.bucket_ns.to_fixed(2)} ns",
      "{row.speeds.schedule_ns.to_fixed(2)} ns",
      winner(row.speeds),
    ])
  }

  unicode.format_table(cells, [:left, :right, :right, :right, :right, :right])
}

// A trace that offers more than the contract's rate is there to time the methods as they mark.
pub fn load_warnings(rows: [Row]) -> Text {
  var lines = ""
  for row in rows {
    if row.load.percent > 100 and row.tally.bucket_passed == row.tally.packets {
      lines.add("policer: the {row.load.name} trace marked nothing: ")
      lines.add("use more --packets or a smaller --burst\n")
    }
  }

  lines
}

fn winner(speeds: Speeds) -> Text {
  (bucket, schedule) = (speeds.bucket_ns, speeds.schedule_ns)
  match speeds.gap {
    :unmeasured => "too quick to measure"
    :unsettled => "too close to tell"
    :settled if bucket.to_fixed(2) == schedule.to_fixed(2) => "too close to tell"
    :settled if bucket < schedule => "token bucket, {(schedule / bucket).to_fixed(2)}x"
    :settled => "arrival-time test, {(bucket / schedule).to_fixed(2)}x"
  }
}

fn describe(index: Int, packet: Packet) -> Text {
  "packet {index} ({packet.size} B at {packet.arrival} ns)"
}

fn action(conforms: Bool) -> Str {
  if conforms { "passes" } else { "marks" }
}

fn counts(passed: Int, packets: Int) -> Text { "{passed} passed, {packets - passed} marked" }
