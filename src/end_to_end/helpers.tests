// The tests in this folder run the real main on a simulated machine, and share these helpers.
import server/scenarios { CommandResult, run_command }
import ../main

pub const thirds = """
  # size arrival
  2 0
  1 333333333
  1 333333334
  1 666666667
  1 999999999
  1 1000000000
  """

pub const untimed = "times:             too few packets to measure (under 100)\n"

// The simulated clock stands still while the methods run. The scripts in test/ have real times.
pub const timed = """
  token bucket:      0.00 ns per packet
  arrival-time test: 0.00 ns per packet
  faster:            too quick to measure

  """

// What `replay` prints before the times, when the methods agree.
pub fn counts(passed: Int, marked: Int) -> Text {
  """
    packets:           {passed + marked}
    token bucket:      {passed} passed, {marked} marked
    arrival-time test: {passed} passed, {marked} marked
    disagreements:     0

    """
}

pub const thirds_summary = counts(4, 2) + untimed

// Runs the scene on a simulated machine, which has the real main and a trace in the file "thirds".
pub fn with_tool(scene: fn()) {
  scenarios.run(main.main, autostart: false, files: [("thirds", thirds)], scene)
}

pub fn refusal(message: Str) -> CommandResult {
  CommandResult { exit_code: 2, stderr: "policer: {message}\n" }
}

pub fn expect_fit(arguments: Str, input: Str, lines: Str) {
  with_tool(() => {
    scenarios.write_file("trace.txt", input)
    expect run_command("fit {arguments}", input: input) == CommandResult { stdout: "{lines}\n" }
  })
}
