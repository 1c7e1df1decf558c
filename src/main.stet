// The command line. Exits with 1 if the methods disagree on a packet, and with 2 for a bad option,
// a trace that can't be used or output that can't be written.
import cli
import io
import ./comparison
import ./pieces
import ./report
import ./stopwatch
import ./synthetic { Load }
import ./trace { Trace }
import ./trace_file { BadLine }
import ./traffic { Contract, Rate }

// Compares a token bucket with a theoretical-arrival-time test.
type Command =
  | replay(Replay)  // police a recorded trace, which has a line "SIZE ARRIVAL_NS" for each packet
  | bench(Bench)    // police generated traces, from sparse to saturating

data Replay {
  file: cli.FileOrDash?,  // the trace, or standard input if it's left out
  rate: Rate,             // the contracted rate, in bytes per second
  burst: u64,             // the burst size, in bytes
  list_marked: Bool,      // print each marked packet
}

data Bench {
  rate: Rate = 125_000_000,        // the contracted rate, in bytes per second
  burst: u64 = 15_000,             // the burst size, in bytes
  packets: PacketCount = 100_000,  // how many packets each trace has
  seed: Int = 1,                   // the same seed gives the same traces
}

type PacketCount = Int where 1 <= it <= 1 << 48  // No list can be longer.

Command is cli.Cli
Bench is cli.Cli
Replay is cli.Cli { file as "FILE" }

fn read_trace(file: cli.FileOrDash?) -> Trace {
  var recorded = Trace(), lines = 0
  pieces.each_from_stream(io.reader_or_stdin(file?.path()), text => {
    lines = trace_file.add_lines(edit recorded, text, lines)
  })

  recorded
}

// Returns whether the methods agreed on every packet.
fn replay(options: Replay) -> Bool {
  recorded = read_trace(options.file)
  contract = Contract { rate: options.rate, burst: options.burst }
  verdicts = comparison.compare(contract, recorded)
  io.with_stdout(add => {
    if options.list_marked {
      for index, packet in recorded.packets {
        if not verdicts.bucket[index] { add(report.marked(index, packet)) }
      }
    }

    add(report.summary(recorded, verdicts))
    if not recorded.packets.is_empty() { add(report.times(stopwatch.measure(contract, recorded))) }
  })

  verdicts.disagreements().is_empty()
}

// Returns whether the methods agreed on every packet.
fn bench(options: Bench) -> Bool {
  contract = Contract { rate: options.rate, burst: options.burst }
  var rows = List<report.Row>(), disagreements = ""
  for load in Load.all {
    generated = synthetic.generate(contract, load, options.packets, options.seed)
    verdicts = comparison.compare(contract, generated)
    for line in report.disagreements(generated, verdicts).lines() {
      disagreements.add("{load.name}: {line}\n")
    }

    rows.push(report.Row { load, verdicts, speeds: stopwatch.measure(contract, generated) })
  }

  io.with_stdout(add => {
    add(report.bench_heading(contract, options.packets))
    add(report.load_table(rows))
    add(disagreements)
  })

  disagreements.is_empty()
}

fn main() -> u8 {
  command = cli.read<Command>("policer") catch e { return cli.report(e) }
  agreed = match command {
    :replay(options) => replay(options)
    :bench(options) => bench(options)
  } catch e {
    return match e {
      BadLine(bad) => io.report(2, "policer: line {bad.number}: {bad.problem}")
      synthetic.Impossible(reason) => io.report(2, "policer: {reason.message}")
      io.Error(error) => io.report(2, "policer: {error}")
    }
  }

  if agreed { 0 } else { 1 }
}
