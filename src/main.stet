// The command line. Exits with 1 if the methods disagree on a packet, and with 2 for a bad option
// or a trace that can't be used.
import cli
import io
import ./comparison
import ./report
import ./stopwatch
import ./trace { Trace }
import ./trace_file
import ./traffic { Contract, Rate }

// Compares a token bucket with a theoretical-arrival-time test.
type Command =
  | replay(Replay)  // police a recorded trace, which has a line "SIZE ARRIVAL_NS" for each packet

data Replay {
  file: cli.FileOrDash?,  // the trace, or standard input if it's left out
  rate: Rate,             // the contracted rate, in bytes per second
  burst: u64,             // the burst size, in bytes
  list_marked: Bool,      // print each marked packet
}

Command is cli.Cli
Replay is cli.Cli { file as "FILE" }

data BadLine { number: Int, problem: trace_file.Problem }

fn read_trace(file: cli.FileOrDash?) -> Trace {
  var recorded = Trace(), number = 0
  io.reader_or_stdin(file?.path()).each_line(line => {
    number += 1
    trace_file.add_line(edit recorded, line) catch problem { fail BadLine { number, problem } }
  })

  recorded
}

// Returns whether the methods agreed on every packet.
fn replay(options: Replay) -> Bool {
  recorded = read_trace(options.file)
  contract = Contract { rate: options.rate, burst: options.burst }
  verdicts = comparison.compare(contract, recorded)
  io.with_stdout(add => {
    if options.list_marked {
      for index, packet in recorded.packets {
        if not verdicts.bucket[index] { add(report.marked(index, packet)) }
      }
    }

    add(report.summary(recorded, verdicts))
    if not recorded.packets.is_empty() { add(report.times(stopwatch.measure(contract, recorded))) }
  })

  verdicts.disagreements().is_empty()
}

fn main() -> u8 {
  command = cli.read<Command>("policer") catch e { return cli.report(e) }
  agreed = match command {
    :replay(options) => replay(options)
  } catch e {
    return match e {
      BadLine(bad) => io.report(2, "policer: line {bad.number}: {bad.problem}")
      io.Error(error) => io.report(2, "policer: {error}")
    }
  }

  if agreed { 0 } else { 1 }
}
