// The command line. Exits with 1 if the methods disagree on a packet, and with 2 for a bad option,
// a trace that can't be used or output that can't be written.
import cli
import io
import ./pieces
import ./report
import ./rig { Rig }
import ./synthetic { Load }
import ./trace { Trace }
import ./trace_file { BadLine }
import ./traffic { Contract, Packet, Rate }

// Compares a token bucket with a theoretical-arrival-time test.
type Command =
  | replay(Replay)  // police a recorded trace, which has a line "SIZE ARRIVAL_NS" for each packet
  | bench(Bench)    // police generated traces, from sparse to saturating

data Replay {
  file: cli.FileOrDash?,  // the trace, or standard input if it's left out
  rate: Rate,             // the contracted rate, in bytes per second
  burst: u64,             // the burst size, in bytes
  list_marked: Bool,      // print each marked packet
}

data Bench {
  rate: Rate = 125_000_000,        // the contracted rate, in bytes per second
  burst: u64 = 15_000,             // the burst size, in bytes
  packets: PacketCount = 100_000,  // how many packets each trace has
  seed: Int = 1,                   // the same seed gives the same traces
}

type PacketCount = Int where 1 <= it <= 1 << 48  // No list can be longer.

Command is cli.Cli
Bench is cli.Cli
Replay is cli.Cli { file as "FILE" }

// How many packets are gathered before they're policed. They fit in a core's cache.
const batch_size = 1 << 14

// Returns whether the methods agreed on every packet.
fn replay(options: Replay) -> Bool {
  var rig = Rig(Contract { rate: options.rate, burst: options.burst }), batch = Trace(), lines = 0
  var marked = List<(Int, Packet)>()
  pieces.each_from_stream(io.reader_or_stdin(options.file?.path()), (text, is_last) => {
    lines = trace_file.add_lines(edit batch, text, lines)
    if batch.packets.size < batch_size and not is_last { return }

    for at, conforms in rig.police(batch).bucket {
      if options.list_marked and not conforms {
        marked.push((batch.start.index + at, batch.packets[at]))
      }
    }

    batch.restart(batch.end())
  })

  io.with_stdout(add => {
    for (index, packet) in marked { add(report.marked(index, packet)) }
    add(report.summary(rig.tally))
    if rig.speeds() is some(speeds) { add(report.times(speeds)) }
  })

  rig.tally.disagreements.is_empty()
}

// Returns whether the methods agreed on every packet.
fn bench(options: Bench) -> Bool {
  contract = Contract { rate: options.rate, burst: options.burst }
  var rows = List<report.Row>(), disagreements = ""
  for load in Load.all {
    var rig = Rig(contract)
    _ = rig.police(synthetic.generate(contract, load, options.packets, options.seed))
    for line in report.disagreements(rig.tally).lines() {
      disagreements.add("{load.name}: {line}\n")
    }

    speeds = rig.speeds() else panic("a trace has at least one packet")
    rows.push(report.Row { load, tally: rig.tally, speeds })
  }

  io.with_stdout(add => {
    add(report.bench_heading(contract, options.packets))
    add(report.load_table(rows))
    add(disagreements)
  })

  disagreements.is_empty()
}

fn main() -> u8 {
  command = cli.read<Command>("policer") catch e { return cli.report(e) }
  agreed = match command {
    :replay(options) => replay(options)
    :bench(options) => bench(options)
  } catch e {
    return match e {
      BadLine(bad) => io.report(2, "policer: line {bad.number}: {bad.problem}")
      synthetic.Impossible(reason) => io.report(2, "policer: {reason.message}")
      io.Error(error) => io.report(2, "policer: {error}")
    }
  }

  if agreed { 0 } else { 1 }
}
