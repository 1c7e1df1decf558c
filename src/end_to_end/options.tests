// The help, and options that are missing, out of range or repeated.
import server/scenarios { CommandResult, run_command }
import ./helpers { counts, refusal, untimed, with_tool }

test "help is printed line for line" with scenarios {
  with_tool(() => {
    expect run_command("--help") == CommandResult {
      stdout: """
        usage: policer COMMAND
        Compares a token bucket with a theoretical-arrival-time test.
          replay [FILE]  police a recorded trace, which has a line "SIZE ARRIVAL_NS" for each packet
          fit [FILE]     say what contract a recorded trace needs, and which packets are to blame
          bench          police generated traces, from sparse to saturating
          -h, --help

        """,
    }
  })
}

test "the contract has to be given, and in range" with scenarios {
  with_tool(() => {
    for contract in [
      "--rate 3",
      "--burst 2",
      "--rate -1 --burst 2",
      "--rate 9223372036854775808 --burst 2",
      "--rate 3 --burst 18446744073709551616",
    ] {
      outcome = run_command("replay {contract} thirds")
      expect outcome.exit_code == 2 and outcome.stdout == ""
    }
  })
}

test "fit needs a question" with scenarios {
  with_tool(() => {
    expect run_command("fit", input: "1500 0\n")
      == refusal("--rate or --burst is needed (see --help)")
  })
}

test "fit refuses a bad option or a missing file in replay's words" with scenarios {
  with_tool(() => {
    for arguments in [
      "--rate -1 --burst 2",
      "--rate 9223372036854775808 --burst 2",
      "--rate 3 --burst 18446744073709551616",
      "--rate 3 --burst 1.5",
      "--rate 3 --burst",
      "--rate 3 --burst 2 absent",
    ] {
      outcome = run_command("fit {arguments}")
      expect outcome.exit_code == 2 and outcome == run_command("replay {arguments}")
    }
  })
}

test "replay and bench refuse an option that's given two values, or one twice" with scenarios {
  with_tool(() => {
    trace = "1500 0\n1500 1000\n"
    expect run_command("replay --rate 1000 --rate 1500000000 --burst 1500", input: trace)
      == refusal("--rate was given twice (see --help)")
    expect run_command("replay --burst=1500 --rate 1000 --burst 1500", input: "1500 0\n")
      == refusal("--burst was given twice (see --help)")
    expect run_command("bench --seed 1 --packets 100 --seed 2")
      == refusal("--seed was given twice (see --help)")
  })
}

// The options come from the help, so one that's added later is tried too.
test "no command drops a value that's given to any of its options" with scenarios {
  (command, others) = each(
    ("replay", ["--rate", "--burst"]),
    ("fit", ["--rate", "--burst"]),
    ("bench", ["--packets"]),
  )

  (joint, second) = (each(" ", "="), each(123, 456))
  with_tool(() => {
    var tried = 0
    for line in run_command("{command} --help").stdout.lines() {
      [option, "N", ..] = line.words().list() else continue
      between = others.filter(other => other != option).map(other => "{other} 100").join(" ")
      outcome = run_command("{command} {option} 123 {between} {option}{joint}{second}")
      if command == "fit" {
        expect outcome.stdout.count("{option.trim_prefix("--")} 123 ") == 1 + Int(second == 123)
        expect outcome.stdout.contains("{option.trim_prefix("--")} {second} ")
      } else {
        expect outcome == refusal("{option} was given twice (see --help)")
      }

      tried += 1
    }

    expect tried >= 2
  })
}

test "a flag may be repeated" with scenarios {
  with_tool(() => {
    trace =
      "size,time\r \t\u{c}\r\n1500 0\r\n\r# second call\r\n1500 1499999999\r\n1500 1500000000\r\n"
    command = "replay --header --list-marked --rate 1000 --burst 1500 --header --list-marked"
    expect run_command(command, input: trace) == CommandResult {
      stdout: "marked packet 1 (1500 B at 1499999999 ns)\n" + counts(2, 1) + untimed,
    }

    once = run_command("fit --header --rate 1000", input: trace)
    expect once.exit_code == 0
    expect run_command("fit --header --rate 1000 --header", input: trace) == once
  })
}
