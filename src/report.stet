// Words the results. Each function returns whole lines.
import ./comparison { Verdicts }
import ./stopwatch { Speeds }
import ./trace { Trace }
import ./traffic { Packet }

// How many packets each method passed and marked, and then any that they disagree on.
pub fn summary(replayed: Trace, verdicts: Verdicts) -> Text {
  "packets:           {replayed.packets.size}\n"
    + "token bucket:      {counts(verdicts.bucket)}\n"
    + "arrival-time test: {counts(verdicts.schedule)}\n"
    + "disagreements:     {verdicts.disagreements().size}\n"
    + disagreements(replayed, verdicts)
}

// One line for each packet that the methods disagree on.
pub fn disagreements(replayed: Trace, verdicts: Verdicts) -> Text {
  var lines = ""
  for index in verdicts.disagreements() {
    lines.add("disagreement on {describe(index, replayed.packets[index])}: ")
    lines.add("the token bucket {action(verdicts.bucket[index])} it, ")
    lines.add("and the arrival-time test {action(verdicts.schedule[index])} it\n")
  }

  lines
}

pub fn times(speeds: Speeds) -> Text {
  "token bucket:      {speeds.bucket_ns.to_fixed(2)} ns per packet\n"
    + "arrival-time test: {speeds.schedule_ns.to_fixed(2)} ns per packet\n"
    + "faster:            {winner(speeds)}\n"
}

fn winner(speeds: Speeds) -> Text {
  match speeds.schedule_is {
    :faster(ratio) => "arrival-time test, {ratio.to_fixed(2)}x"
    :slower(ratio) => "token bucket, {(1.0 / ratio).to_fixed(2)}x"
    :inconclusive(_) => "too close to tell"
    :too_short => "too quick to measure"
  }
}

pub fn marked(index: Int, packet: Packet) -> Text { "marked {describe(index, packet)}\n" }

fn describe(index: Int, packet: Packet) -> Text {
  "packet {index} ({packet.size} B at {packet.arrival} ns)"
}

fn action(conforms: Bool) -> Str {
  if conforms { "passes" } else { "marks" }
}

fn counts(verdicts: [Bool]) -> Text {
  passed = verdicts.count(conforms => conforms)
  "{passed} passed, {verdicts.size - passed} marked"
}
