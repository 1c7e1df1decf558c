// These tests call main's own functions. Those that run whole commands are in end_to_end/.
import system { FakeStdout }
import server/scenarios { CommandResult, run_command }
import ./rig { Buckets, Records, Schedules }
import ./short_trace { ShortTrace }
import ./trace { Trace }
import ./traffic { Packet }

// Runs one of main's reports as a command of its own.
fn run_report(print: concurrent fn() -> u8, expected: CommandResult) {
  scenarios.run(print, autostart: false, () => { expect run_command("") == expected })
}

// The real methods never disagree, so here the schedule may be given another burst size. The trace
// is 100 batches, each of one packet, and all but the first three packets are empty.
fn rigged_outcome(schedule_burst: u64) -> Outcome {
  contract = Contract { rate: 0, burst: 2 }
  with Buckets = rig.buckets(1, contract),
      Schedules = rig.schedules(1, Contract { ..contract, burst: schedule_burst }),
      Records = rig.records(1, ShortTrace(:stream)) {
    var batch = Trace()
    for number in 0..100 {
      batch.restart(batch.end())
      batch.add(Packet { size: if number < 3 { 1 } else { 0 }, arrival: u64(10 * number) })
      _ = rig.police(0, number, batch)
    }

    rig.finish(0, contract, 100)
  }
}

test "cores that race print the batches in order" {
  var batch = Trace(), marked = List<Marks>(), expected = ""
  for number in 0..6 {
    batch.restart(batch.end())
    batch.add(Packet { size: 9, arrival: 7 })
    marked.push(Marks.of(batch, [false]))
    expected.add("marked packet {number} (9 B at 7 ns)\n")
  }

  simulate(only: [], () => {
    with Stdout = FakeStdout.new() {
      print_marked(marked)
      expect Stdout.out == expected.bytes
    }
  })
}

test "replay reports a disagreement, and exits with 1" with scenarios {
  run_report(
    () => report_replay(Replayed { outcome: rigged_outcome(1), marked: [] }) catch _ { 2 },
    CommandResult {
      exit_code: 1,
      stdout: """
        packets:           100
        token bucket:      99 passed, 1 marked
        arrival-time test: 98 passed, 2 marked
        disagreements:     1
        disagreement on packet 1 (1 B at 10 ns): the token bucket passes it, and the arrival-time test marks it
        token bucket:      0.00 ns per packet
        arrival-time test: 0.00 ns per packet
        faster:            too quick to measure

        """,
    },
  )
}

test "bench reports a disagreement in just one trace, and exits with 1" with scenarios {
  run_report(
    () => report_bench(Contract { rate: 0, burst: 2 }, 100, [
      rigged_outcome(2),
      rigged_outcome(3),
      rigged_outcome(2),
    ]) catch _ {
      2
    },
    CommandResult {
      exit_code: 1,
      stdout: """
        rate 0 B/s, burst 2 B, 100 packets a trace, times per packet
        trace    load  marked  disagreements   bucket  arrival-time  faster
        sparse     1%       1              0  0.00 ns       0.00 ns  too quick to measure
        light     50%       1              1  0.00 ns       0.00 ns  too quick to measure
        matched  100%       1              0  0.00 ns       0.00 ns  too quick to measure
        light: disagreement on packet 2 (1 B at 20 ns): the token bucket marks it, and the arrival-time test passes it

        """,
    },
  )
}
