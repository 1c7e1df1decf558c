// What `replay` reports.
import server/scenarios { CommandResult, run_command }
import ./helpers { counts, refusal, thirds, thirds_summary, timed, untimed, with_tool }

// Each packet is 100 bytes, and 30 bytes are earned between two of them.
fn long_trace(packets: Int) -> Text {
  var text = ""
  for index in 0..packets { text.add("100 {1_799_300_000_000_000_000 + 30 * index}\n") }
  text
}

test "a trace is replayed from a file or from standard input" with scenarios {
  with_tool(() => {
    for source in ["thirds", "-", ""] {
      expect run_command("replay --rate 3 --burst 2 {source}", input: thirds)
        == CommandResult { stdout: thirds_summary }
    }
  })
}

test "marked packets are listed on request" with scenarios {
  with_tool(() => {
    listed = "marked packet 1 (1 B at 333333333 ns)\nmarked packet 4 (1 B at 999999999 ns)\n"
    expect run_command("replay --rate 3 --burst 2 --list-marked thirds")
      == CommandResult { stdout: listed + thirds_summary }
  })
}

test "a rate of 0 passes one burst for all time, to the last byte" with scenarios {
  with_tool(() => {
    trace = "1501 0\n1000 0\n501 0\n500 7\n0 7\n1 18446744073709551615\n"
    listed = "marked packet 0 (1501 B at 0 ns)\nmarked packet 2 (501 B at 0 ns)\n"
      + "marked packet 5 (1 B at 18446744073709551615 ns)\n"
    expect run_command("replay --rate 0 --burst 1500 --list-marked", input: trace)
      == CommandResult { stdout: listed + counts(3, 3) + untimed }
  })
}

test "an idle day earns one burst and no more" with scenarios {
  with_tool(() => {
    trace = "1500 0\n1500 86400000000000\n1 86400000000000\n1 86400000999999\n1 86400001000000\n"
    listed = "marked packet 2 (1 B at 86400000000000 ns)\n"
      + "marked packet 3 (1 B at 86400000999999 ns)\n"
    expect run_command("replay - --rate 1000 --burst 1500 --list-marked", input: trace)
      == CommandResult { stdout: listed + counts(3, 2) + untimed }
  })
}

test "the largest rate, burst, size and time are policed exactly" with scenarios {
  with_tool(() => {
    most = u64.max_value()
    trace = "{most} 0\n{most} 2000000000\n{most - 1} 2000000000\n{most} {most}\n1 {most}\n"
    listed = "marked packet 1 ({most} B at 2000000000 ns)\nmarked packet 4 (1 B at {most} ns)\n"
    command = "replay --rate 9223372036854775807 --burst {most} --list-marked"
    expect run_command(command, input: trace)
      == CommandResult { stdout: listed + counts(3, 2) + untimed }
  })
}

test "an empty trace has nothing to mark or to time" with scenarios {
  input = each("", "# nothing was captured\n")
  with_tool(() => {
    expect run_command("replay --rate 3 --burst 2", input: input)
      == CommandResult { stdout: counts(0, 0) + untimed }
  })
}

test "a trace of under 100 packets isn't timed" with scenarios {
  with_tool(() => {
    command = "replay --rate 3 --burst 2 --list-marked"
    expect run_command(command, input: "2 0\n1 333333333\n1 333333334\n") == CommandResult {
      stdout: "marked packet 1 (1 B at 333333333 ns)\n" + counts(2, 1) + untimed,
    }

    var trace = "# 99 packets on 101 lines\n\n"
    for index in 0..99 { trace.add("1000 {4000 * index}\n") }
    scenarios.write_file("short", trace)
    expect run_command("replay short --rate 125000000 --burst 3000")
      == CommandResult { stdout: counts(52, 47) + untimed }
  })
}

test "times start at 100 packets, however many lines are skipped" with scenarios {
  (packets, skipped) = (each(1, 99, 100, 101), each("", "\n# note\n"))
  with_tool(() => {
    expect run_command("replay --rate 3 --burst 2", input: "0 7\n{skipped}".repeat(packets))
      == CommandResult { stdout: counts(packets, 0) + if packets < 100 { untimed } else { timed } }
  })
}

test "a long trace carries its credit and its numbering from batch to batch" with scenarios {
  with_tool(() => {
    command = "replay --rate 1000000000 --burst 200 --list-marked"
    trace = long_trace(140_000)
    output = run_command(command, input: trace).stdout
    expect output.count("marked packet") == 97_999
    expect output.ends_with("""
      marked packet 139999 (100 B at 1799300000004199970 ns)
      packets:           140000
      token bucket:      42001 passed, 97999 marked
      arrival-time test: 42001 passed, 97999 marked
      disagreements:     0
      token bucket:      0.00 ns per packet
      arrival-time test: 0.00 ns per packet
      faster:            too quick to measure

      """)
    expect run_command(command, input: trace + "\n1 5") == refusal(
      "line 140002: time goes backward at packet index 140000: 5 ns is before 1799300000004199970 ns"
    )
  })
}
