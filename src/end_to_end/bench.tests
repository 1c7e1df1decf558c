// What `bench` reports.
import server/scenarios { CommandResult, run_command }
import ./helpers { refusal, with_tool }

fn marked_nothing(trace: Str) -> Text {
  "policer: the {trace} trace marked nothing: use more --packets or a smaller --burst\n"
}

test "bench has a row for each load" with scenarios {
  with_tool(() => {
    expect run_command("bench --rate 7 --burst 900 --packets 100") == CommandResult {
      stdout: """
        rate 7 B/s, burst 900 B, 100 packets a trace, times per packet
        trace        load  marked  disagreements   bucket  arrival-time  faster
        sparse         1%       1              0  0.00 ns       0.00 ns  too quick to measure
        light         50%      14              0  0.00 ns       0.00 ns  too quick to measure
        matched      100%      28              0  0.00 ns       0.00 ns  too quick to measure
        overloaded   200%      47              0  0.00 ns       0.00 ns  too quick to measure
        saturating  1000%      76              0  0.00 ns       0.00 ns  too quick to measure

        """,
    }
  })
}

test "bench warns of an overloaded or saturating trace that marked nothing" with scenarios {
  with_tool(() => {
    for (burst, warnings) in [
      (125_000, marked_nothing("overloaded") + marked_nothing("saturating")),
      (62_500, marked_nothing("overloaded")),
      (15_000, ""),
    ] {
      outcome = run_command("bench --packets 100 --burst {burst}")
      expect outcome.stderr == warnings
      expect outcome.exit_code == 0 and outcome.stdout.lines().size == 7
    }
  })
}

test "just the rows that offer over 100% and show no marks get a warning" (burst: u8, seed: u8)
    with scenarios {
  with_tool(() => {
    outcome = run_command("bench --packets 100 --burst {400 * (1 + Int(burst))} --seed {seed}")
    var warnings = ""
    for row in outcome.stdout.lines()[2..] {
      [trace, load, marked, ..] = row.words().list() else panic("a row has these columns")
      if load.trim_suffix("%").to_int() is some(percent) and percent > 100 and marked == "0" {
        warnings.add(marked_nothing(trace))
      }
    }

    expect outcome.stderr == warnings and outcome.exit_code == 0
  })
}

test "bench refuses a trace that's too short to time" with scenarios {
  with_tool(() => {
    for packets in [0, 1, 99] {
      expect run_command("bench --packets {packets}")
        == refusal("--packets must be 100 to 281474976710656 (see --help)")
    }
  })
}

test "bench refuses traces that can't be made" with scenarios {
  with_tool(() => {
    for option in ["--rate", "--burst"] {
      expect run_command("bench {option} 0")
        == refusal("a load can't be made for a rate or a burst of 0")
    }

    expect run_command("bench --rate 1 --packets 300000")
      == refusal("at this rate, that many packets would take over 2^64 ns")
  })
}
