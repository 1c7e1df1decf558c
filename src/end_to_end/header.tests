// What `--header` does in `replay` and `fit`.
import server/scenarios { CommandResult, run_command }
import ./helpers { counts, expect_fit, refusal, timed, untimed, with_tool }

const text_in_header = "line 1: the header has text after a CR, and only LF ends a line"

test "replay skips a header, from a file or from standard input" with scenarios {
  with_tool(() => {
    trace = "frame.len time_ns\n2 0\n1 333333333\n1 333333334\n"
    scenarios.write_file("export", trace)
    for source in ["export", "-", ""] {
      expect run_command("replay --header {source} --rate 3 --burst 2 --list-marked", input: trace)
        == CommandResult {
          stdout: "marked packet 1 (1 B at 333333333 ns)\n" + counts(2, 1) + untimed,
        }
    }
  })
}

test "fit skips a header that has a byte-order mark" with scenarios {
  trace = "\u{feff}\"Frame length (B)\"\t\"Arrival (ns)\"\r\n1500\t1799300000000000000\r\n"
    + "1500\t1799300000000012000\r\n1500\t1799300000000013000\r\n# second call\r\n\r\n"
    + "64\t1799300000000100000\r\n"
  expect_fit("trace.txt --rate 125000000 --header --burst 2000", trace, """
    packets:           4
    offered:           4564 B in 100000 ns (45640000 B/s)
    rate 125000000 B/s needs burst 2875 B: packets 1 to 2 (3000 B in 1000 ns)
    burst 2000 B needs rate 1000000000 B/s: packets 1 to 2 (3000 B in 1000 ns)
    """)
}

test "a header may be what looks like a packet, or a blank or a comment" with scenarios {
  trace = each("9000 700", "", "# port 3") + "\n1000 0\n1000 500\n"
  expect_fit("--header --rate 1000000000 --burst 1000", trace, """
    packets:           2
    offered:           2000 B in 500 ns (4000000000 B/s)
    rate 1000000000 B/s needs burst 1500 B: packets 0 to 1 (2000 B in 500 ns)
    burst 1000 B needs rate 2000000000 B/s: packets 0 to 1 (2000 B in 500 ns)
    """)
}

test "a header isn't among the 100 packets that timing needs" with scenarios {
  with_tool(() => {
    command = "replay --header --rate 50000000 --burst 1000"
    var trace = ""
    for index in 0..100 { trace.add("100 {1000 * index}\n") }
    expect run_command(command, input: trace) == CommandResult { stdout: counts(59, 40) + untimed }
    expect run_command(command, input: "\n" + trace)
      == CommandResult { stdout: counts(59, 41) + timed }
  })
}

test "input that's empty or has only a header is an empty trace" with scenarios {
  trace = each("", "size time", "size time\n", "size time\r", "1 0", "x", "\u{feff}")
  expect_fit("--header --rate 1000 --burst 0", trace, """
    packets:           0
    offered:           0 B in 0 ns
    rate 1000 B/s needs burst 0 B
    burst 0 B needs rate 0 B/s
    """)
}

test "an error counts the header as a line, but not as a packet" with scenarios {
  with_tool(() => {
    trace = "size time\n1500 5\n# noted\n64 7\n64 6\n"
    expect run_command("replay --header --rate 1000 --burst 1500", input: trace)
      == refusal("line 5: time goes backward at packet index 2: 6 ns is before 7 ns")
  })
}

test "only line 1 is a header, and only on request" with scenarios {
  with_tool(() => {
    problem = "the size isn't a whole number from 0 to 18446744073709551615"
    for trace in ["# port 3\nsize time\n1500 0\n", "\nsize time\n", "size time\n\u{feff}1500 0\n"] {
      expect run_command("fit --header --burst 1500", input: trace) == refusal("line 2: {problem}")
    }

    expect run_command("replay --rate 1000 --burst 1500", input: "size time\n1500 0\n")
      == refusal("line 1: {problem}")
  })
}

test "replay doesn't drop a byte-order mark that comes after a header" with scenarios {
  with_tool(() => {
    trace = "size time\n\u{feff}1500 0\n"
    expect run_command("replay --header --rate 1000 --burst 1500", input: trace)
      == refusal("line 2: the size isn't a whole number from 0 to 18446744073709551615")
  })
}

test "a trace with CR endings doesn't pass for a header" with scenarios {
  command = each("replay", "fit") + " --header --rate 1000 --burst 1500"
  with_tool(() => {
    expect run_command(command, input: "size time\r1500 0\r1500 1\r1500 2\r")
      == refusal(text_in_header)
    for trace in ["# size time\r1500 0\r1500 1\r", "\u{feff}# size\rtime\n1500 0\n"] {
      expect run_command(command, input: trace) == refusal(text_in_header)
    }
  })
}

test "a header is refused for text after a CR that isn't a packet that could be read"
    with scenarios {
  with_tool(() => {
    for trace in ["size,time\r1500,0\r1500,1\r", "# port 3\rsize time\n1500 0\n"] {
      expect run_command("replay --header --rate 1000 --burst 1500", input: trace)
        == refusal(text_in_header)
    }

    scenarios.write_file("export.txt", "\u{feff}\r \t1500 0.000001\r1500 0.000002\r\n")
    expect run_command("fit export.txt --header --rate 1000") == refusal(text_in_header)
  })
}

test "a vertical tab after a header's CR is text" with scenarios {
  with_tool(() => {
    expect run_command("fit --header --rate 1000", input: "size time\r\u{b}\n1500 0\n")
      == refusal(text_in_header)
  })
}

test "replay and fit have --header in their help, and bench has no such option" with scenarios {
  with_tool(() => {
    for command in ["replay", "fit"] {
      help = run_command("{command} --help").stdout.words().list().join(" ")
      expect help.contains("--header skip line 1 of the trace, which is a header")
    }

    expect run_command("bench --header") == refusal("unknown option --header (see --help)")
  })
}
