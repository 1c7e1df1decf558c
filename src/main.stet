// The command line. Exits with 1 if the methods disagree on a packet, and with 2 for a bad option,
// a trace that can't be used or output that can't be written. After a closed pipe, the runtime
// exits with 141.
import cli
import cores
import io
import ./bench
import ./fit { Fitted }
import ./fitter { Question }
import ./listing
import ./marks { Marks }
import ./relay { Relay }
import ./replay { Replayed }
import ./report
import ./rig { Outcome }
import ./stopwatch
import ./synthetic { Load }
import ./trace_file { BadLine }
import ./traffic { Contract, Rate }

// Compares a token bucket with a theoretical-arrival-time test.
type Command =
  | replay(Replay)  // police a recorded trace, which has a line "SIZE ARRIVAL_NS" for each packet
  | fit(Fit)        // say what contract a recorded trace needs, and which packets are to blame
  | bench(Bench)    // police generated traces, from sparse to saturating

data Replay {
  file: cli.FileOrDash?,  // the trace, or standard input if it's left out
  rate: Rate,             // the contracted rate, in bytes per second
  burst: u64,             // the burst size, in bytes
  header: Bool,           // skip line 1 of the trace, which is a header
  list_marked: Bool,      // print each marked packet
}

data Fit {
  file: cli.FileOrDash?,  // the trace, or standard input if it's left out
  rate: List<Rate>,       // find the smallest burst size for this rate, in bytes per second
  burst: List<u64>,       // find the smallest rate for this burst size, in bytes
  header: Bool,           // skip line 1 of the trace, which is a header
} where rate.size > 0 or burst.size > 0, "--rate or --burst is needed"

data Bench {
  rate: Rate = 125_000_000,        // the contracted rate, in bytes per second
  burst: u64 = 15_000,             // the burst size, in bytes
  packets: PacketCount = 100_000,  // how many packets each trace has
  seed: Int = 1,                   // the same seed gives the same traces
}

type PacketCount = Int where stopwatch.min_trace <= it <= 1 << 48

Command is cli.Cli
Bench is cli.Cli
Replay is cli.Cli { file as "FILE" }
Fit is cli.Cli { file as "FILE" }

locked port Printing = Relay<()>

// Words the lines on several cores, and prints them in order. They take far more memory than the
// marks do, so each core prints one batch before it words another.
fn print_marked(marked: [Marks]) {
  workers = relay.cores_for(marked.size)
  with Printing = relay.new(1, () => ()) {
    cores.each(workers, core => {
      for number in core..marked.size by workers {
        lines = listing.marked(marked[number])
        relay.in_turn(Printing, 0, number, (edit _) => io.with_stdout(add => add(lines)))
      }
    })
  }
}

// 1 if the methods disagreed on any packet of any trace, and otherwise 0.
spec fn is_exit_code_for(code: u8, outcomes: [Outcome]) -> Bool {
  code == if every outcome in outcomes { outcome.tally.disagreements.size == 0 } { 0 } else { 1 }
}

fn exit_code(outcomes: [Outcome]) -> u8 {
  claim is_exit_code_for(result, outcomes)

  if outcomes.all(outcome => outcome.tally.disagreements.is_empty()) { 0 } else { 1 }
}

// Returns the exit code.
fn report_replay(replayed: Replayed) -> u8 {
  claim if succeeds { is_exit_code_for(result, [replayed.outcome]) }
  claim before report.times(_) { replayed.outcome.tally.packets >= 100 }

  print_marked(replayed.marked)
  io.with_stdout(add => {
    add(report.summary(replayed.outcome.tally))
    match replayed.outcome.speeds {
      some(speeds) => add(report.times(speeds))
      none => add(report.no_times())
    }
  })

  exit_code([replayed.outcome])
}

// Returns the exit code.
fn report_bench(contract: Contract, packets: Int, outcomes: [Outcome]) -> u8 {
  claim if succeeds { is_exit_code_for(result, outcomes) }
  claim before report.load_table(shown) {
    every row in shown { row.tally.packets >= 100 }
  }

  var rows = List<report.Row>()
  for lane, outcome in outcomes {
    speeds = outcome.speeds else panic("--packets is enough to time")
    rows.push(report.Row { load: Load.all[lane], tally: outcome.tally, speeds })
  }

  io.with_stdout(add => {
    add(report.bench_heading(contract, packets))
    add(report.load_table(rows))
    add(report.load_disagreements(rows))
  })

  for warning in rows.filter_map(report.load_warning) { io.print_error(warning.unquoted()) }

  exit_code(outcomes)
}

// Returns the exit code, which is 0 even if nothing is enough.
fn report_fit(fitted: Fitted) -> u8 {
  io.with_stdout(add => {
    add(report.offered(fitted.offered))
    for (question, answer) in fitted.answers { add(report.answer(question, answer)) }
  })

  0
}

fn print_help(lines: [LogLine]) {
  io.with_stdout(add => for line in lines { add(line.unquoted() + "\n") })
}

// Returns the exit code.
fn report_io_error(error: io.Error) -> u8 { io.report(2, report.diagnostic("{error}")) }

fn main() -> u8 {
  // Unless it ends in an error, the exit code says whether a disagreement was found.
  claim result == 2 or every replay.run returned found { is_exit_code_for(result, [found.outcome]) }
  claim result == 2 or every bench.run returned outcomes { is_exit_code_for(result, outcomes) }

  // A trace that's refused gets no report.
  claim if replay.run failed _ { result == 2 and report_replay never called }
  claim if fit.run failed _ { result == 2 and report_fit never called }

  // All output goes through with_stdout, which fails if it's lost. Any that cli printed would end
  // the run with 101 instead.
  claim never uses Console except [io.with_stdout, cli.read, cli.report]
  claim before cli.read<Command>(_, _, _, _, prints_help) { not prints_help }
  claim before cli.report(stop) { stop.reason is not :help }

  command = cli.read<Command>("policer", reject_repeats: true, prints_help: false) catch e {
    if e.reason is not :help { return cli.report(e) }

    print_help(e.help) catch error { return report_io_error(error) }
    return 0
  }

  match command {
    :replay(Replay { file, rate, burst, header, list_marked }) => {
      request = replay.Request { contract: Contract { rate, burst }, list_marked }
      report_replay(replay.run(file?.path(), request, has_header: header))
    }
    :fit(Fit { file, rate, burst, header }) => {
      questions =
        rate.map(given => Question.burst_for(given)) + burst.map(given => Question.rate_for(given))
      report_fit(fit.run(file?.path(), questions, has_header: header))
    }
    :bench(Bench { rate, burst, packets, seed }) => {
      contract = Contract { rate, burst }
      report_bench(contract, packets, bench.run(contract, packets, seed))
    }
  } catch e {
    match e {
      BadLine(bad) => io.report(2, report.bad_line(bad))
      synthetic.Impossible(reason) => io.report(2, report.diagnostic(reason.message))
      relay.Abandoned(_) => panic("a core gives up only after another has failed")
      io.Error(error) => report_io_error(error)
    }
  }
}
