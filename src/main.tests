// These tests run the real main on a simulated machine.
import system { FakeStdout }
import server/scenarios { CommandResult, run_command }
import ./rig { Buckets, Records, Schedules }
import ./trace { Trace }
import ./traffic { Packet }

const thirds = """
  # size arrival
  2 0
  1 333333333
  1 333333334
  1 666666667
  1 999999999
  1 1000000000
  """

const untimed = "times:             too few packets to measure (under 100)\n"

// The simulated clock stands still while the methods run. The scripts in test/ have real times.
const timed = """
  token bucket:      0.00 ns per packet
  arrival-time test: 0.00 ns per packet
  faster:            too quick to measure

  """

// What `replay` prints before the times, when the methods agree.
fn counts(passed: Int, marked: Int) -> Text {
  """
    packets:           {passed + marked}
    token bucket:      {passed} passed, {marked} marked
    arrival-time test: {passed} passed, {marked} marked
    disagreements:     0

    """
}

const thirds_summary = counts(4, 2) + untimed

fn with_tool(scene: fn()) {
  scenarios.run(main, autostart: false, files: [("thirds", thirds)], scene)
}

fn refusal(message: Str) -> CommandResult {
  CommandResult { exit_code: 2, stderr: "policer: {message}\n" }
}

test "a trace is replayed from a file or from standard input" with scenarios {
  with_tool(() => {
    for source in ["thirds", "-", ""] {
      expect run_command("replay --rate 3 --burst 2 {source}", input: thirds)
        == CommandResult { stdout: thirds_summary }
    }
  })
}

test "a byte-order mark is dropped, but only at the start" with scenarios {
  with_tool(() => {
    expect run_command("replay --rate 3 --burst 2", input: "\u{feff}" + thirds)
      == CommandResult { stdout: thirds_summary }
    expect run_command("replay --rate 3 --burst 2", input: "1 0\n\u{feff}1 0")
      == refusal("line 2: the size isn't a whole number from 0 to 18446744073709551615")
  })
}

test "marked packets are listed on request" with scenarios {
  with_tool(() => {
    listed = "marked packet 1 (1 B at 333333333 ns)\nmarked packet 4 (1 B at 999999999 ns)\n"
    expect run_command("replay --rate 3 --burst 2 --list-marked thirds")
      == CommandResult { stdout: listed + thirds_summary }
  })
}

test "an empty trace has nothing to mark or to time" with scenarios {
  input = each("", "# nothing was captured\n")
  with_tool(() => {
    expect run_command("replay --rate 3 --burst 2", input: input)
      == CommandResult { stdout: counts(0, 0) + untimed }
  })
}

test "a trace of under 100 packets isn't timed" with scenarios {
  with_tool(() => {
    command = "replay --rate 3 --burst 2 --list-marked"
    expect run_command(command, input: "2 0\n1 333333333\n1 333333334\n") == CommandResult {
      stdout: "marked packet 1 (1 B at 333333333 ns)\n" + counts(2, 1) + untimed,
    }

    var trace = "# 99 packets on 101 lines\n\n"
    for index in 0..99 { trace.add("1000 {4000 * index}\n") }
    scenarios.write_file("short", trace)
    expect run_command("replay short --rate 125000000 --burst 3000")
      == CommandResult { stdout: counts(52, 47) + untimed }
  })
}

test "times start at 100 packets, however many lines are skipped" with scenarios {
  (packets, skipped) = (each(1, 99, 100, 101), each("", "\n# note\n"))
  with_tool(() => {
    expect run_command("replay --rate 3 --burst 2", input: "0 7\n{skipped}".repeat(packets))
      == CommandResult { stdout: counts(packets, 0) + if packets < 100 { untimed } else { timed } }
  })
}

test "lines may end in CR LF or CR CR LF, and the last in CR" with scenarios {
  with_tool(() => {
    trace = "# size time\r\n1500 0\r\r\n# twice\r\r\n\r# padded\r \t\n"
      + "1500 1499999999\r\n1500 1500000000\r\n# end\r"
    expect run_command("replay --list-marked --rate 1000 --burst 1500", input: trace)
      == CommandResult {
        stdout: "marked packet 1 (1500 B at 1499999999 ns)\n" + counts(2, 1) + untimed,
      }
  })
}

// Neither method remembers a marked packet, so neither could notice this by itself.
test "time may not go backward, even from a marked packet" with scenarios {
  with_tool(() => {
    expect run_command("replay --rate 3 --burst 2", input: "# capture\r\n1 10\r\n99 30\r\n1 20\r\n")
      == refusal("line 4: time goes backward at packet index 2: 20 ns is before 30 ns")
  })
}

test "a trace that can't be read is refused" with scenarios {
  with_tool(() => {
    expect run_command("replay --rate 3 --burst 2 absent")
      == refusal("\"absent\": no such file or folder")
    expect run_command("replay --rate 3 --burst 2", input: "1 0\n1\n")
      == refusal("line 2: expected a size in bytes and an arrival time in nanoseconds")
    expect run_command("replay --rate 3 --burst 2", input: "1 0.5")
      == refusal("line 1: the arrival time isn't a whole number from 0 to 18446744073709551615")
  })
}

test "a comment with text after a CR is a bad line" with scenarios {
  with_tool(() => {
    command = "replay --rate 1000 --burst 1500"
    problem = "a comment has text after a CR, and only LF ends a line"
    expect run_command(command, input: "# size time\r1500 0\r1500 1\r1500 2\r")
      == refusal("line 1: {problem}")

    scenarios.write_file("runs", "1500 0\n1500 1\n\n  # second run\r \t1500 2\n1500 0\n")
    expect run_command("{command} --list-marked runs") == refusal("line 4: {problem}")

    // An earlier bad line is still the one that's reported.
    expect run_command(command, input: "1500 7\n1500 6\n# late\r1500 8\n")
      == refusal("line 2: time goes backward at packet index 1: 6 ns is before 7 ns")
  })
}

test "help is printed line for line" with scenarios {
  with_tool(() => {
    expect run_command("--help") == CommandResult {
      stdout: """
        usage: policer COMMAND
        Compares a token bucket with a theoretical-arrival-time test.
          replay [FILE]  police a recorded trace, which has a line "SIZE ARRIVAL_NS" for each packet
          fit [FILE]     say what contract a recorded trace needs, and which packets are to blame
          bench          police generated traces, from sparse to saturating
          -h, --help

        """,
    }
  })
}

test "the contract has to be given, and in range" with scenarios {
  with_tool(() => {
    for contract in [
      "--rate 3",
      "--burst 2",
      "--rate -1 --burst 2",
      "--rate 9223372036854775808 --burst 2",
      "--rate 3 --burst 18446744073709551616",
    ] {
      outcome = run_command("replay {contract} thirds")
      expect outcome.exit_code == 2 and outcome.stdout == ""
    }
  })
}

test "replay and bench refuse an option that's given two values, or one twice" with scenarios {
  with_tool(() => {
    trace = "1500 0\n1500 1000\n"
    expect run_command("replay --rate 1000 --rate 1500000000 --burst 1500", input: trace)
      == refusal("--rate was given twice (see --help)")
    expect run_command("replay --burst=1500 --rate 1000 --burst 1500", input: "1500 0\n")
      == refusal("--burst was given twice (see --help)")
    expect run_command("bench --seed 1 --packets 100 --seed 2")
      == refusal("--seed was given twice (see --help)")
  })
}

// The options come from the help, so one that's added later is tried too.
test "no command drops a value that's given to any of its options" with scenarios {
  (command, others) = each(
    ("replay", ["--rate", "--burst"]),
    ("fit", ["--rate", "--burst"]),
    ("bench", ["--packets"]),
  )

  (joint, second) = (each(" ", "="), each(123, 456))
  with_tool(() => {
    var tried = 0
    for line in run_command("{command} --help").stdout.lines() {
      [option, "N", ..] = line.words().list() else continue
      between = others.filter(other => other != option).map(other => "{other} 100").join(" ")
      outcome = run_command("{command} {option} 123 {between} {option}{joint}{second}")
      if command == "fit" {
        expect outcome.stdout.count("{option.trim_prefix("--")} 123 ") == 1 + Int(second == 123)
        expect outcome.stdout.contains("{option.trim_prefix("--")} {second} ")
      } else {
        expect outcome == refusal("{option} was given twice (see --help)")
      }

      tried += 1
    }

    expect tried >= 2
  })
}

test "a flag may be repeated" with scenarios {
  with_tool(() => {
    trace =
      "size,time\r \t\u{c}\r\n1500 0\r\n\r# second call\r\n1500 1499999999\r\n1500 1500000000\r\n"
    command = "replay --header --list-marked --rate 1000 --burst 1500 --header --list-marked"
    expect run_command(command, input: trace) == CommandResult {
      stdout: "marked packet 1 (1500 B at 1499999999 ns)\n" + counts(2, 1) + untimed,
    }

    once = run_command("fit --header --rate 1000", input: trace)
    expect once.exit_code == 0
    expect run_command("fit --header --rate 1000 --header", input: trace) == once
  })
}

fn expect_fit(arguments: Str, input: Str, lines: Str) {
  with_tool(() => {
    scenarios.write_file("trace.txt", input)
    expect run_command("fit {arguments}", input: input) == CommandResult { stdout: "{lines}\n" }
  })
}

test "fit reads a file or standard input, and answers a repeated question twice" with scenarios {
  expect_fit("--rate 3 --rate 0 --rate 3 {each("thirds", "-", "")}", thirds, """
    packets:           6
    offered:           7 B in 1000000000 ns (7 B/s)
    rate 3 B/s needs burst 4 B: packets 0 to 4 (6 B in 999999999 ns)
    rate 0 B/s needs burst 7 B: packets 0 to 5 (7 B in 1000000000 ns)
    rate 3 B/s needs burst 4 B: packets 0 to 4 (6 B in 999999999 ns)
    """)
}

test "fit answers every rate and every burst, even one that's given twice" with scenarios {
  expect_fit(
    "--rate 1000 --burst 1500 --rate 1500000000 --rate 1000 --burst 1500",
    "1500 0\n1500 1000\n",
    """
      packets:           2
      offered:           3000 B in 1000 ns (3000000000 B/s)
      rate 1000 B/s needs burst 3000 B: packets 0 to 1 (3000 B in 1000 ns)
      rate 1500000000 B/s needs burst 1500 B: packets 0 to 0 (1500 B in 0 ns)
      rate 1000 B/s needs burst 3000 B: packets 0 to 1 (3000 B in 1000 ns)
      burst 1500 B needs rate 1500000000 B/s: packets 0 to 1 (3000 B in 1000 ns)
      burst 1500 B needs rate 1500000000 B/s: packets 0 to 1 (3000 B in 1000 ns)
      """,
  )
}

test "fit gives no mean rate if no time passes" with scenarios {
  expect_fit(
    "--rate 5",
    "0 7\n1500 7\n",
    """
      packets:           2
      offered:           1500 B in 0 ns
      rate 5 B/s needs burst 1500 B: packets 1 to 1 (1500 B in 0 ns)
      """,
  )
}

test "fit prints a mean rate of over 2^64 in full" with scenarios {
  expect_fit(
    "--rate 0",
    "18446744073709551615 4\n18446744073709551615 11\n",
    """
      packets:           2
      offered:           36893488147419103230 B in 7 ns (5270498306774157604285714285 B/s)
      rate 0 B/s has no burst large enough: packets 0 to 1 (36893488147419103230 B in 7 ns)
      """,
  )
}

test "fit answers both questions at a rounding boundary" with scenarios {
  expect_fit(
    "--rate 3 --burst 2",
    "2 0\n1 333333333\n1 333333334\n",
    """
      packets:           3
      offered:           4 B in 333333334 ns (11 B/s)
      rate 3 B/s needs burst 3 B: packets 0 to 1 (3 B in 333333333 ns)
      burst 2 B needs rate 6 B/s: packets 0 to 2 (4 B in 333333334 ns)
      """,
  )
}

test "fit answers the rates and then the bursts, each in the order given" with scenarios {
  trace = "# size time\r\n1500 1799300000000000000\r\n1500 1799300000000012000\r\n"
    + "1500 1799300000000013000\r\n1500 1799300000000014000\r\n\r\n"
    + "# second call\r\n64 1799300000000100000\r\n1000 1799300000000200000\r\n"
    + "1000 1799300000000204000\r\n1000 1799300000000208000\r\n1000 1799300000000212000\r\n"
    + "1000 1799300000000216000\r\n1000 1799300000000220000\r\n1000 1799300000000224000\r\n"
  expect_fit(
    "trace.txt --burst 1500 --rate 125000000 --burst 6000 --rate 50000000 --rate 1500000000 --burst 4250",
    trace,
    """
      packets:           12
      offered:           13064 B in 224000 ns (58321428 B/s)
      rate 125000000 B/s needs burst 4250 B: packets 1 to 3 (4500 B in 2000 ns)
      rate 50000000 B/s needs burst 5800 B: packets 5 to 11 (7000 B in 24000 ns)
      rate 1500000000 B/s needs burst 1500 B: packets 0 to 0 (1500 B in 0 ns)
      burst 1500 B needs rate 1500000000 B/s: packets 1 to 2 (3000 B in 1000 ns)
      burst 6000 B needs rate 41666667 B/s: packets 5 to 11 (7000 B in 24000 ns)
      burst 4250 B needs rate 125000000 B/s: packets 0 to 3 (6000 B in 14000 ns)
      """,
  )
}

test "no rate helps a packet that's too large, or several that arrive together" with scenarios {
  expect_fit(
    "--burst 1499 --burst 1500 --burst 1999 --burst 2000 --burst 3600 --rate 0",
    "100 0\n1500 1000\n0 5000\n1000 5000\n1000 5000\n",
    """
      packets:           5
      offered:           3600 B in 5000 ns (720000000 B/s)
      rate 0 B/s needs burst 3600 B: packets 0 to 4 (3600 B in 5000 ns)
      burst 1499 B has no rate high enough: packets 1 to 1 (1500 B in 0 ns)
      burst 1500 B has no rate high enough: packets 3 to 4 (2000 B in 0 ns)
      burst 1999 B has no rate high enough: packets 3 to 4 (2000 B in 0 ns)
      burst 2000 B needs rate 375000000 B/s: packets 1 to 4 (3500 B in 4000 ns)
      burst 3600 B needs rate 0 B/s
      """,
  )
}

test "an empty trace needs nothing" with scenarios {
  expect_fit(
    "--rate 1000 --burst 0",
    "# nothing was captured\n",
    """
      packets:           0
      offered:           0 B in 0 ns
      rate 1000 B/s needs burst 0 B
      burst 0 B needs rate 0 B/s
      """,
  )
}

test "fit's totals go past 2^64" with scenarios {
  most = u64.max_value()
  expect_fit(
    "--rate 0 --rate 9223372036854775807 --burst 18446744073709551615 --burst 0",
    "{most} 0\n{most} 2000000000\n{most} {most}\n",
    """
      packets:           3
      offered:           55340232221128654845 B in 18446744073709551615 ns (3000000000 B/s)
      rate 0 B/s has no burst large enough: packets 0 to 1 (36893488147419103230 B in 2000000000 ns)
      rate 9223372036854775807 B/s has no burst large enough: packets 0 to 1 (36893488147419103230 B in 2000000000 ns)
      burst 18446744073709551615 B has no rate high enough: packets 0 to 1 (36893488147419103230 B in 2000000000 ns)
      burst 0 B has no rate high enough: packets 0 to 0 (18446744073709551615 B in 0 ns)
      """,
  )
}

test "a stretch starts at a bucket that has only just filled" with scenarios {
  expect_fit(
    "--rate 1000 --burst 1000 --burst 2000",
    "1000 0\n1000 1000000000\n500 1500000000\n1000 2000000000\n1000 10000000000\n1000 10500000000\n",
    """
      packets:           6
      offered:           5500 B in 10500000000 ns (523 B/s)
      rate 1000 B/s needs burst 1500 B: packets 1 to 3 (2500 B in 1000000000 ns)
      burst 1000 B needs rate 2000 B/s: packets 4 to 5 (2000 B in 500000000 ns)
      burst 2000 B needs rate 750 B/s: packets 0 to 3 (3500 B in 2000000000 ns)
      """,
  )
}

test "fit refuses a bad line that comes after every answer is settled" with scenarios {
  with_tool(() => {
    expect run_command("fit --burst 1000", input: "1500 5\n# noted\n64 7\n64 6\n")
      == refusal("line 4: time goes backward at packet index 2: 6 ns is before 7 ns")
  })
}

test "fit needs a question" with scenarios {
  with_tool(() => {
    expect run_command("fit", input: "1500 0\n")
      == refusal("--rate or --burst is needed (see --help)")
  })
}

test "fit refuses a bad option or a missing file in replay's words" with scenarios {
  with_tool(() => {
    for arguments in [
      "--rate -1 --burst 2",
      "--rate 9223372036854775808 --burst 2",
      "--rate 3 --burst 18446744073709551616",
      "--rate 3 --burst 1.5",
      "--rate 3 --burst",
      "--rate 3 --burst 2 absent",
    ] {
      outcome = run_command("fit {arguments}")
      expect outcome.exit_code == 2 and outcome == run_command("replay {arguments}")
    }
  })
}

test "replay skips a header, from a file or from standard input" with scenarios {
  with_tool(() => {
    trace = "frame.len time_ns\n2 0\n1 333333333\n1 333333334\n"
    scenarios.write_file("export", trace)
    for source in ["export", "-", ""] {
      expect run_command("replay --header {source} --rate 3 --burst 2 --list-marked", input: trace)
        == CommandResult {
          stdout: "marked packet 1 (1 B at 333333333 ns)\n" + counts(2, 1) + untimed,
        }
    }
  })
}

test "fit skips a header that has a byte-order mark" with scenarios {
  trace = "\u{feff}\"Frame length (B)\"\t\"Arrival (ns)\"\r\n1500\t1799300000000000000\r\n"
    + "1500\t1799300000000012000\r\n1500\t1799300000000013000\r\n# second call\r\n\r\n"
    + "64\t1799300000000100000\r\n"
  expect_fit("trace.txt --rate 125000000 --header --burst 2000", trace, """
    packets:           4
    offered:           4564 B in 100000 ns (45640000 B/s)
    rate 125000000 B/s needs burst 2875 B: packets 1 to 2 (3000 B in 1000 ns)
    burst 2000 B needs rate 1000000000 B/s: packets 1 to 2 (3000 B in 1000 ns)
    """)
}

test "a header may be what looks like a packet, or a blank or a comment" with scenarios {
  trace = each("9000 700", "", "# port 3") + "\n1000 0\n1000 500\n"
  expect_fit("--header --rate 1000000000 --burst 1000", trace, """
    packets:           2
    offered:           2000 B in 500 ns (4000000000 B/s)
    rate 1000000000 B/s needs burst 1500 B: packets 0 to 1 (2000 B in 500 ns)
    burst 1000 B needs rate 2000000000 B/s: packets 0 to 1 (2000 B in 500 ns)
    """)
}

test "a header isn't among the 100 packets that timing needs" with scenarios {
  with_tool(() => {
    command = "replay --header --rate 50000000 --burst 1000"
    var trace = ""
    for index in 0..100 { trace.add("100 {1000 * index}\n") }
    expect run_command(command, input: trace) == CommandResult { stdout: counts(59, 40) + untimed }
    expect run_command(command, input: "\n" + trace)
      == CommandResult { stdout: counts(59, 41) + timed }
  })
}

test "input that's empty or has only a header is an empty trace" with scenarios {
  trace = each("", "size time", "size time\n", "size time\r", "1 0", "x", "\u{feff}")
  expect_fit("--header --rate 1000 --burst 0", trace, """
    packets:           0
    offered:           0 B in 0 ns
    rate 1000 B/s needs burst 0 B
    burst 0 B needs rate 0 B/s
    """)
}

test "an error counts the header as a line, but not as a packet" with scenarios {
  with_tool(() => {
    trace = "size time\n1500 5\n# noted\n64 7\n64 6\n"
    expect run_command("replay --header --rate 1000 --burst 1500", input: trace)
      == refusal("line 5: time goes backward at packet index 2: 6 ns is before 7 ns")
  })
}

test "only line 1 is a header, and only on request" with scenarios {
  with_tool(() => {
    problem = "the size isn't a whole number from 0 to 18446744073709551615"
    for trace in ["# port 3\nsize time\n1500 0\n", "\nsize time\n", "size time\n\u{feff}1500 0\n"] {
      expect run_command("fit --header --burst 1500", input: trace) == refusal("line 2: {problem}")
    }

    expect run_command("replay --rate 1000 --burst 1500", input: "size time\n1500 0\n")
      == refusal("line 1: {problem}")
  })
}

const text_in_header = "line 1: the header has text after a CR, and only LF ends a line"

test "a trace with CR endings doesn't pass for a header" with scenarios {
  command = each("replay", "fit") + " --header --rate 1000 --burst 1500"
  with_tool(() => {
    expect run_command(command, input: "size time\r1500 0\r1500 1\r1500 2\r")
      == refusal(text_in_header)
    for trace in ["# size time\r1500 0\r1500 1\r", "\u{feff}# size\rtime\n1500 0\n"] {
      expect run_command(command, input: trace) == refusal(text_in_header)
    }
  })
}

test "nor does one whose packets are in another form, or a header that goes on after a CR"
    with scenarios {
  with_tool(() => {
    for trace in ["size,time\r1500,0\r1500,1\r", "# port 3\rsize time\n1500 0\n"] {
      expect run_command("replay --header --rate 1000 --burst 1500", input: trace)
        == refusal(text_in_header)
    }

    scenarios.write_file("export.txt", "\u{feff}\r \t1500 0.000001\r1500 0.000002\r\n")
    expect run_command("fit export.txt --header --rate 1000") == refusal(text_in_header)
  })
}

test "replay and fit have --header in their help, and bench has no such option" with scenarios {
  with_tool(() => {
    for command in ["replay", "fit"] {
      help = run_command("{command} --help").stdout.words().list().join(" ")
      expect help.contains("--header skip line 1 of the trace, which is a header")
    }

    expect run_command("bench --header") == refusal("unknown option --header (see --help)")
  })
}

test "bench has a row for each load" with scenarios {
  with_tool(() => {
    expect run_command("bench --rate 7 --burst 900 --packets 100") == CommandResult {
      stdout: """
        rate 7 B/s, burst 900 B, 100 packets a trace, times per packet
        trace        load  marked  disagreements   bucket  arrival-time  faster
        sparse         1%       1              0  0.00 ns       0.00 ns  too quick to measure
        light         50%      14              0  0.00 ns       0.00 ns  too quick to measure
        matched      100%      28              0  0.00 ns       0.00 ns  too quick to measure
        overloaded   200%      47              0  0.00 ns       0.00 ns  too quick to measure
        saturating  1000%      76              0  0.00 ns       0.00 ns  too quick to measure

        """,
    }
  })
}

fn marked_nothing(trace: Str) -> Text {
  "policer: the {trace} trace marked nothing: use more --packets or a smaller --burst\n"
}

test "bench warns of an overloaded or saturating trace that marked nothing" with scenarios {
  with_tool(() => {
    for (burst, warnings) in [
      (125_000, marked_nothing("overloaded") + marked_nothing("saturating")),
      (62_500, marked_nothing("overloaded")),
      (15_000, ""),
    ] {
      outcome = run_command("bench --packets 100 --burst {burst}")
      expect outcome.stderr == warnings
      expect outcome.exit_code == 0 and outcome.stdout.lines().size == 7
    }
  })
}

test "just the rows that offer over 100% and show no marks get a warning" (burst: u8, seed: u8)
    with scenarios {
  with_tool(() => {
    outcome = run_command("bench --packets 100 --burst {400 * (1 + Int(burst))} --seed {seed}")
    var warnings = ""
    for row in outcome.stdout.lines()[2..] {
      [trace, load, marked, ..] = row.words().list() else panic("a row has these columns")
      if load.trim_suffix("%").to_int() is some(percent) and percent > 100 and marked == "0" {
        warnings.add(marked_nothing(trace))
      }
    }

    expect outcome.stderr == warnings and outcome.exit_code == 0
  })
}

test "bench refuses a trace that's too short to time" with scenarios {
  with_tool(() => {
    for packets in [0, 1, 99] {
      expect run_command("bench --packets {packets}")
        == refusal("--packets must be 100 to 281474976710656 (see --help)")
    }
  })
}

test "bench refuses traces that can't be made" with scenarios {
  with_tool(() => {
    expect run_command("bench --rate 0")
      == refusal("a load can't be made for a rate or a burst of 0")
    expect run_command("bench --rate 1 --packets 300000")
      == refusal("at this rate, that many packets would take over 2^64 ns")
  })
}

// Each packet is 100 bytes, and 30 bytes are earned between two of them.
fn long_trace(packets: Int) -> Text {
  var text = ""
  for index in 0..packets { text.add("100 {1_799_300_000_000_000_000 + 30 * index}\n") }
  text
}

test "a long trace carries its credit and its numbering from batch to batch" with scenarios {
  with_tool(() => {
    command = "replay --rate 1000000000 --burst 200 --list-marked"
    trace = long_trace(140_000)
    output = run_command(command, input: trace).stdout
    expect output.count("marked packet") == 97_999
    expect output.ends_with("""
      marked packet 139999 (100 B at 1799300000004199970 ns)
      packets:           140000
      token bucket:      42001 passed, 97999 marked
      arrival-time test: 42001 passed, 97999 marked
      disagreements:     0
      token bucket:      0.00 ns per packet
      arrival-time test: 0.00 ns per packet
      faster:            too quick to measure

      """)
    expect run_command(command, input: trace + "\n1 5") == refusal(
      "line 140002: time goes backward at packet index 140000: 5 ns is before 1799300000004199970 ns"
    )
  })
}

test "cores that race print the batches in order" {
  var batch = Trace(), marked = List<Marks>(), expected = ""
  for number in 0..6 {
    batch.restart(batch.end())
    batch.add(Packet { size: 9, arrival: 7 })
    marked.push(Marks.of(batch, [false]))
    expected.add("marked packet {number} (9 B at 7 ns)\n")
  }

  simulate(only: [], () => {
    with Stdout = FakeStdout.new() {
      print_marked(marked)
      expect Stdout.out == expected.bytes
    }
  })
}

// The real methods never disagree, so here the schedule may be given another burst size. The trace
// is 100 batches, each of one packet, and all but the first three packets are empty.
fn rigged_outcome(schedule_burst: u64) -> Outcome {
  contract = Contract { rate: 0, burst: 2 }
  with Buckets = rig.buckets(1, contract),
      Schedules = rig.schedules(1, Contract { ..contract, burst: schedule_burst }),
      Records = rig.records(1, 100) {
    var batch = Trace()
    for number in 0..100 {
      batch.restart(batch.end())
      batch.add(Packet { size: if number < 3 { 1 } else { 0 }, arrival: u64(10 * number) })
      _ = rig.police(0, number, batch)
    }

    rig.finish(0, contract, 100)
  }
}

// Runs one of main's reports as a command of its own.
fn run_report(print: concurrent fn() -> u8, expected: CommandResult) {
  scenarios.run(print, autostart: false, () => { expect run_command("") == expected })
}

test "replay reports a disagreement, and exits with 1" with scenarios {
  run_report(
    () => report_replay(Replayed { outcome: rigged_outcome(1), marked: [] }) catch _ { 2 },
    CommandResult {
      exit_code: 1,
      stdout: """
        packets:           100
        token bucket:      99 passed, 1 marked
        arrival-time test: 98 passed, 2 marked
        disagreements:     1
        disagreement on packet 1 (1 B at 10 ns): the token bucket passes it, and the arrival-time test marks it
        token bucket:      0.00 ns per packet
        arrival-time test: 0.00 ns per packet
        faster:            too quick to measure

        """,
    },
  )
}

test "so does bench, if just one trace has one" with scenarios {
  run_report(
    () => report_bench(Contract { rate: 0, burst: 2 }, 100, [
      rigged_outcome(2),
      rigged_outcome(3),
      rigged_outcome(2),
    ]) catch _ {
      2
    },
    CommandResult {
      exit_code: 1,
      stdout: """
        rate 0 B/s, burst 2 B, 100 packets a trace, times per packet
        trace    load  marked  disagreements   bucket  arrival-time  faster
        sparse     1%       1              0  0.00 ns       0.00 ns  too quick to measure
        light     50%       1              1  0.00 ns       0.00 ns  too quick to measure
        matched  100%       1              0  0.00 ns       0.00 ns  too quick to measure
        light: disagreement on packet 2 (1 B at 20 ns): the token bucket marks it, and the arrival-time test passes it

        """,
    },
  )
}
