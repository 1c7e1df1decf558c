// The command line. Exits with 1 if the methods disagree on a packet, and with 2 for a bad option,
// a trace that can't be used or output that can't be written.
import cli
import cores
import io
import ./bench
import ./marks { Marks }
import ./relay
import ./replay { Replayed }
import ./report
import ./synthetic { Load }
import ./trace_file { BadLine }
import ./traffic { Contract, Rate }

// Compares a token bucket with a theoretical-arrival-time test.
type Command =
  | replay(Replay)  // police a recorded trace, which has a line "SIZE ARRIVAL_NS" for each packet
  | bench(Bench)    // police generated traces, from sparse to saturating

data Replay {
  file: cli.FileOrDash?,  // the trace, or standard input if it's left out
  rate: Rate,             // the contracted rate, in bytes per second
  burst: u64,             // the burst size, in bytes
  list_marked: Bool,      // print each marked packet
}

data Bench {
  rate: Rate = 125_000_000,        // the contracted rate, in bytes per second
  burst: u64 = 15_000,             // the burst size, in bytes
  packets: PacketCount = 100_000,  // how many packets each trace has
  seed: Int = 1,                   // the same seed gives the same traces
}

type PacketCount = Int where 1 <= it <= 1 << 48

Command is cli.Cli
Bench is cli.Cli
Replay is cli.Cli { file as "FILE" }

// Words the lines on several cores, and prints them in order.
fn print_marked(marked: [Marks]) {
  _ = cores.fold(
    marked,
    :in_order,
    0,
    report.marked,
    (edit _, take lines) => io.with_stdout(add => add(lines)),
  )
}

// Returns whether the methods agreed on every packet.
fn run_replay(options: Replay) -> Bool {
  contract = Contract { rate: options.rate, burst: options.burst }
  Replayed { outcome, marked } =
    replay.run(options.file?.path(), replay.Request { contract, list_marked: options.list_marked })
  print_marked(marked)
  io.with_stdout(add => {
    add(report.summary(outcome.tally))
    if outcome.speeds is some(speeds) { add(report.times(speeds)) }
  })

  outcome.tally.disagreements.is_empty()
}

// Returns whether the methods agreed on every packet.
fn run_bench(options: Bench) -> Bool {
  contract = Contract { rate: options.rate, burst: options.burst }
  var rows = List<report.Row>(), disagreements = ""
  for lane, outcome in bench.run(contract, options.packets, options.seed) {
    load = Load.all[lane]
    for line in report.disagreements(outcome.tally).lines() {
      disagreements.add("{load.name}: {line}\n")
    }

    speeds = outcome.speeds else panic("a trace has at least one packet")
    rows.push(report.Row { load, tally: outcome.tally, speeds })
  }

  io.with_stdout(add => {
    add(report.bench_heading(contract, options.packets))
    add(report.load_table(rows))
    add(disagreements)
  })

  disagreements.is_empty()
}

fn main() -> u8 {
  command = cli.read<Command>("policer") catch e { return cli.report(e) }
  agreed = match command {
    :replay(options) => run_replay(options)
    :bench(options) => run_bench(options)
  } catch e {
    return match e {
      BadLine(bad) => io.report(2, "policer: line {bad.number}: {bad.problem}")
      synthetic.Impossible(reason) => io.report(2, "policer: {reason.message}")
      relay.Abandoned(_) => panic("a core gives up only after another has failed")
      io.Error(error) => io.report(2, "policer: {error}")
    }
  }

  if agreed { 0 } else { 1 }
}
