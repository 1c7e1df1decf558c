// Words the results. Each function returns whole lines.
import unicode
import ./comparison { Verdicts }
import ./stopwatch { Speeds }
import ./synthetic { Load }
import ./trace { Trace }
import ./traffic { Contract, Packet }

// How many packets each method passed and marked, and then any that they disagree on.
pub fn summary(replayed: Trace, verdicts: Verdicts) -> Text {
  "packets:           {replayed.packets.size}\n"
    + "token bucket:      {counts(verdicts.bucket)}\n"
    + "arrival-time test: {counts(verdicts.schedule)}\n"
    + "disagreements:     {verdicts.disagreements().size}\n"
    + disagreements(replayed, verdicts)
}

// One line for each packet that the methods disagree on.
pub fn disagreements(replayed: Trace, verdicts: Verdicts) -> Text {
  var lines = ""
  for index in verdicts.disagreements() {
    lines.add("disagreement on {describe(index, replayed.packets[index])}: ")
    lines.add("the token bucket {action(verdicts.bucket[index])} it, ")
    lines.add("and the arrival-time test {action(verdicts.schedule[index])} it\n")
  }

  lines
}

pub fn times(speeds: Speeds) -> Text {
  "token bucket:      {speeds.bucket_ns.to_fixed(2)} ns per packet\n"
    + "arrival-time test: {speeds.schedule_ns.to_fixed(2)} ns per packet\n"
    + "faster:            {winner(speeds)}\n"
}

pub fn bench_heading(contract: Contract, packets: Int) -> Text {
  noun = if packets == 1 { "packet" } else { "packets" }
  "rate {contract.rate} B/s, burst {contract.burst} B, {packets} {noun} a trace, times per packet\n"
}

// The results for one generated trace.
pub data Row { load: Load, verdicts: Verdicts, speeds: Speeds }

pub fn load_table(rows: [Row]) -> Text {
  var cells: List<List<Text>> = [
    ["trace", "load", "marked", "disagreements", "bucket", "arrival-time", "faster"],
  ]

  for row in rows {
    cells.push([
      row.load.name,
      "{row.load.percent}%",
      "{row.verdicts.bucket.count(conforms => not conforms)}",
      "{row.verdicts.disagreements().size}",
      "{row.speeds.bucket_ns.to_fixed(2)} ns",
      "{row.speeds.schedule_ns.to_fixed(2)} ns",
      winner(row.speeds),
    ])
  }

  unicode.format_table(cells, [:left, :right, :right, :right, :right, :right])
}

fn winner(speeds: Speeds) -> Text {
  match speeds.schedule_is {
    :faster(ratio) => "arrival-time test, {ratio.to_fixed(2)}x"
    :slower(ratio) => "token bucket, {(1.0 / ratio).to_fixed(2)}x"
    :inconclusive(_) => "too close to tell"
    :too_short => "too quick to measure"
  }
}

pub fn marked(index: Int, packet: Packet) -> Text { "marked {describe(index, packet)}\n" }

fn describe(index: Int, packet: Packet) -> Text {
  "packet {index} ({packet.size} B at {packet.arrival} ns)"
}

fn action(conforms: Bool) -> Str {
  if conforms { "passes" } else { "marks" }
}

fn counts(verdicts: [Bool]) -> Text {
  passed = verdicts.count(conforms => conforms)
  "{passed} passed, {verdicts.size - passed} marked"
}
