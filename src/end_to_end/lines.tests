// Which lines of a trace are read, and which refuse it.
import server/scenarios { CommandResult, run_command }
import ./helpers { counts, expect_fit, refusal, thirds, thirds_summary, untimed, with_tool }

test "a byte-order mark is dropped, but only at the start" with scenarios {
  with_tool(() => {
    expect run_command("replay --rate 3 --burst 2", input: "\u{feff}" + thirds)
      == CommandResult { stdout: thirds_summary }
    expect run_command("replay --rate 3 --burst 2", input: "1 0\n\u{feff}1 0")
      == refusal("line 2: the size isn't a whole number from 0 to 18446744073709551615")
  })
}

test "lines may end in CR LF or CR CR LF, and the last in CR" with scenarios {
  with_tool(() => {
    trace = "# size time\r\n1500 0\r\r\n# twice\r\r\n\r# padded\r \t\n"
      + "1500 1499999999\r\n1500 1500000000\r\n# end\r"
    expect run_command("replay --list-marked --rate 1000 --burst 1500", input: trace)
      == CommandResult {
        stdout: "marked packet 1 (1500 B at 1499999999 ns)\n" + counts(2, 1) + untimed,
      }
  })
}

test "a form feed or a tab is white space, and a number may have leading zeros" with scenarios {
  trace = "\u{feff}1500\u{c}0\n\u{c}# second\n\t0064\t001000 "
  expect_fit("trace.txt --rate 0 --burst 1500", trace, """
    packets:           2
    offered:           1564 B in 1000 ns (1564000000 B/s)
    rate 0 B/s needs burst 1564 B: packets 0 to 1 (1564 B in 1000 ns)
    burst 1500 B needs rate 64000000 B/s: packets 0 to 1 (1564 B in 1000 ns)
    """)
}

test "a comment after a packet is a bad line, and no earlier mark is listed" with scenarios {
  with_tool(() => {
    command = "replay --list-marked --rate 1000 --burst 1500"
    expect run_command(command, input: "1501 0\n64 9 # late\n")
      == refusal("line 2: expected a size in bytes and an arrival time in nanoseconds")
  })
}

// Neither method remembers a marked packet, so neither could notice this by itself.
test "time may not go backward, even from a marked packet" with scenarios {
  with_tool(() => {
    expect run_command("replay --rate 3 --burst 2", input: "# capture\r\n1 10\r\n99 30\r\n1 20\r\n")
      == refusal("line 4: time goes backward at packet index 2: 20 ns is before 30 ns")
  })
}

test "a trace that can't be read is refused" with scenarios {
  with_tool(() => {
    expect run_command("replay --rate 3 --burst 2 absent")
      == refusal("\"absent\": no such file or folder")
    expect run_command("replay --rate 3 --burst 2", input: "1 0\n1\n")
      == refusal("line 2: expected a size in bytes and an arrival time in nanoseconds")
    expect run_command("replay --rate 3 --burst 2", input: "1 0.5")
      == refusal("line 1: the arrival time isn't a whole number from 0 to 18446744073709551615")
  })
}

test "a comment with text after a CR is a bad line" with scenarios {
  with_tool(() => {
    command = "replay --rate 1000 --burst 1500"
    problem = "a comment has text after a CR, and only LF ends a line"
    expect run_command(command, input: "# size time\r1500 0\r1500 1\r1500 2\r")
      == refusal("line 1: {problem}")

    scenarios.write_file("runs", "1500 0\n1500 1\n\n  # second run\r \t1500 2\n1500 0\n")
    expect run_command("{command} --list-marked runs") == refusal("line 4: {problem}")

    // An earlier bad line is still the one that's reported.
    expect run_command(command, input: "1500 7\n1500 6\n# late\r1500 8\n")
      == refusal("line 2: time goes backward at packet index 1: 6 ns is before 7 ns")
  })
}
