// What `fit` reports.
import server/scenarios { CommandResult, run_command }
import ./helpers { expect_fit, refusal, thirds, with_tool }

test "fit reads a file or standard input, and answers a repeated question twice" with scenarios {
  expect_fit("--rate 3 --rate 0 --rate 3 {each("thirds", "-", "")}", thirds, """
    packets:           6
    offered:           7 B in 1000000000 ns (7 B/s)
    rate 3 B/s needs burst 4 B: packets 0 to 4 (6 B in 999999999 ns)
    rate 0 B/s needs burst 7 B: packets 0 to 5 (7 B in 1000000000 ns)
    rate 3 B/s needs burst 4 B: packets 0 to 4 (6 B in 999999999 ns)
    """)
}

test "fit answers both questions at a rounding boundary" with scenarios {
  expect_fit(
    "--rate 3 --burst 2",
    "2 0\n1 333333333\n1 333333334\n",
    """
      packets:           3
      offered:           4 B in 333333334 ns (11 B/s)
      rate 3 B/s needs burst 3 B: packets 0 to 1 (3 B in 333333333 ns)
      burst 2 B needs rate 6 B/s: packets 0 to 2 (4 B in 333333334 ns)
      """,
  )
}

test "fit answers the rates and then the bursts, each in the order given" with scenarios {
  trace = "# size time\r\n1500 1799300000000000000\r\n1500 1799300000000012000\r\n"
    + "1500 1799300000000013000\r\n1500 1799300000000014000\r\n\r\n"
    + "# second call\r\n64 1799300000000100000\r\n1000 1799300000000200000\r\n"
    + "1000 1799300000000204000\r\n1000 1799300000000208000\r\n1000 1799300000000212000\r\n"
    + "1000 1799300000000216000\r\n1000 1799300000000220000\r\n1000 1799300000000224000\r\n"
  expect_fit(
    "trace.txt --burst 1500 --rate 125000000 --burst 6000 --rate 50000000 --rate 1500000000 --burst 4250",
    trace,
    """
      packets:           12
      offered:           13064 B in 224000 ns (58321428 B/s)
      rate 125000000 B/s needs burst 4250 B: packets 1 to 3 (4500 B in 2000 ns)
      rate 50000000 B/s needs burst 5800 B: packets 5 to 11 (7000 B in 24000 ns)
      rate 1500000000 B/s needs burst 1500 B: packets 0 to 0 (1500 B in 0 ns)
      burst 1500 B needs rate 1500000000 B/s: packets 1 to 2 (3000 B in 1000 ns)
      burst 6000 B needs rate 41666667 B/s: packets 5 to 11 (7000 B in 24000 ns)
      burst 4250 B needs rate 125000000 B/s: packets 0 to 3 (6000 B in 14000 ns)
      """,
  )
}

test "fit answers every rate and every burst, even one that's given twice" with scenarios {
  expect_fit(
    "--rate 1000 --burst 1500 --rate 1500000000 --rate 1000 --burst 1500",
    "1500 0\n1500 1000\n",
    """
      packets:           2
      offered:           3000 B in 1000 ns (3000000000 B/s)
      rate 1000 B/s needs burst 3000 B: packets 0 to 1 (3000 B in 1000 ns)
      rate 1500000000 B/s needs burst 1500 B: packets 0 to 0 (1500 B in 0 ns)
      rate 1000 B/s needs burst 3000 B: packets 0 to 1 (3000 B in 1000 ns)
      burst 1500 B needs rate 1500000000 B/s: packets 0 to 1 (3000 B in 1000 ns)
      burst 1500 B needs rate 1500000000 B/s: packets 0 to 1 (3000 B in 1000 ns)
      """,
  )
}

test "no rate helps a packet that's too large, or several that arrive together" with scenarios {
  expect_fit(
    "--burst 1499 --burst 1500 --burst 1999 --burst 2000 --burst 3600 --rate 0",
    "100 0\n1500 1000\n0 5000\n1000 5000\n1000 5000\n",
    """
      packets:           5
      offered:           3600 B in 5000 ns (720000000 B/s)
      rate 0 B/s needs burst 3600 B: packets 0 to 4 (3600 B in 5000 ns)
      burst 1499 B has no rate high enough: packets 1 to 1 (1500 B in 0 ns)
      burst 1500 B has no rate high enough: packets 3 to 4 (2000 B in 0 ns)
      burst 1999 B has no rate high enough: packets 3 to 4 (2000 B in 0 ns)
      burst 2000 B needs rate 375000000 B/s: packets 1 to 4 (3500 B in 4000 ns)
      burst 3600 B needs rate 0 B/s
      """,
  )
}

test "a stretch starts at a bucket that has only just filled" with scenarios {
  expect_fit(
    "--rate 1000 --burst 1000 --burst 2000",
    "1000 0\n1000 1000000000\n500 1500000000\n1000 2000000000\n1000 10000000000\n1000 10500000000\n",
    """
      packets:           6
      offered:           5500 B in 10500000000 ns (523 B/s)
      rate 1000 B/s needs burst 1500 B: packets 1 to 3 (2500 B in 1000000000 ns)
      burst 1000 B needs rate 2000 B/s: packets 4 to 5 (2000 B in 500000000 ns)
      burst 2000 B needs rate 750 B/s: packets 0 to 3 (3500 B in 2000000000 ns)
      """,
  )
}

test "fit finds that an empty trace needs nothing" with scenarios {
  expect_fit(
    "--rate 1000 --burst 0",
    "# nothing was captured\n",
    """
      packets:           0
      offered:           0 B in 0 ns
      rate 1000 B/s needs burst 0 B
      burst 0 B needs rate 0 B/s
      """,
  )
}

test "fit gives no mean rate if no time passes" with scenarios {
  expect_fit(
    "--rate 5",
    "0 7\n1500 7\n",
    """
      packets:           2
      offered:           1500 B in 0 ns
      rate 5 B/s needs burst 1500 B: packets 1 to 1 (1500 B in 0 ns)
      """,
  )
}

test "fit prints a mean rate of over 2^64 in full" with scenarios {
  expect_fit(
    "--rate 0",
    "18446744073709551615 4\n18446744073709551615 11\n",
    """
      packets:           2
      offered:           36893488147419103230 B in 7 ns (5270498306774157604285714285 B/s)
      rate 0 B/s has no burst large enough: packets 0 to 1 (36893488147419103230 B in 7 ns)
      """,
  )
}

test "fit's totals go past 2^64" with scenarios {
  most = u64.max_value()
  expect_fit(
    "--rate 0 --rate 9223372036854775807 --burst 18446744073709551615 --burst 0",
    "{most} 0\n{most} 2000000000\n{most} {most}\n",
    """
      packets:           3
      offered:           55340232221128654845 B in 18446744073709551615 ns (3000000000 B/s)
      rate 0 B/s has no burst large enough: packets 0 to 1 (36893488147419103230 B in 2000000000 ns)
      rate 9223372036854775807 B/s has no burst large enough: packets 0 to 1 (36893488147419103230 B in 2000000000 ns)
      burst 18446744073709551615 B has no rate high enough: packets 0 to 1 (36893488147419103230 B in 2000000000 ns)
      burst 0 B has no rate high enough: packets 0 to 0 (18446744073709551615 B in 0 ns)
      """,
  )
}

test "fit refuses a bad line that comes after every answer is settled" with scenarios {
  with_tool(() => {
    expect run_command("fit --burst 1000", input: "1500 5\n# noted\n64 7\n64 6\n")
      == refusal("line 4: time goes backward at packet index 2: 6 ns is before 7 ns")
  })
}
