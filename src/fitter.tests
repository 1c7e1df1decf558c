import sim
import tasks
import ./policer
import ./token_bucket { Bucket }
import ./trace { Place }
import ./traffic { Contract, Packet }

// Each step is a packet's size and the gap before it. Time stops at the last nanosecond.
fn trace_from_gaps(steps: [(u64, u64)]) -> Trace {
  var made = Trace()
  for (size, gap) in steps {
    made.add(Packet { size, arrival: made.end().time.saturating_add(gap) })
  }

  made
}

fn answer_in_batches(question: Question, whole: Trace, batch_size: Size) -> Answer {
  var fitting = Fitter(question), batch = Trace()
  for packets in whole.packets.chunks(batch_size) {
    batch.restart(batch.end())
    for packet in packets { batch.add(packet) }
    fitting.add(batch)
  }

  fitting.answer()
}

fn first_marked(contract: Contract, whole: Trace) -> Int? {
  policer.police_whole<Bucket>(contract, whole).find(false)
}

// A packet finds the bucket full if one as large as the burst would have passed in its place.
fn finds_it_full(contract: Contract, whole: Trace, index: Int) -> Bool {
  var probe = Trace()
  for packet in whole.packets[..index] { probe.add(packet) }
  probe.add(Packet { size: contract.burst, arrival: whole.packets[index].arrival })
  first_marked(contract, probe) is none
}

fn plain_blame(contract: Contract, whole: Trace) -> Stretch {
  last = first_marked(contract, whole) else panic("this contract marks a packet")
  var first = last
  while not finds_it_full(contract, whole, first) { first -= 1 }

  Stretch {
    first,
    last,
    bytes: whole.packets[first..last + 1].sum(packet => i128(packet.size)),
    nanoseconds: whole.packets[last].arrival - whole.packets[first].arrival,
  }
}

fn contract_with(question: Question, value: u64) -> Contract {
  match question {
    :burst_for(rate) => Contract { rate, burst: value }
    :rate_for(burst) => Contract { rate: value, burst }
  }
}

// The plain version searches by hand, with a replay for each bit of the answer.
fn plain_answer(question: Question, whole: Trace) -> Answer {
  var too_low = u64(0)
  var enough = if question is :rate_for(_) { u64.max_value() / 2 } else { u64.max_value() }
  if first_marked(contract_with(question, too_low), whole) is none { return :zero }
  if first_marked(contract_with(question, enough), whole) is not none {
    return :none_enough(plain_blame(contract_with(question, enough), whole))
  }

  while enough - too_low > 1 {
    middle = too_low + (enough - too_low) / 2
    if first_marked(contract_with(question, middle), whole) is none {
      enough = middle
    } else {
      too_low = middle
    }
  }

  :needs(enough, plain_blame(contract_with(question, too_low), whole))
}

fn expect_the_plain_answer(question: Question, steps: [(u64, u64)]) {
  whole = trace_from_gaps(steps)
  expected = plain_answer(question, whole)
  for batch_size in [1, 3, 1000] {
    expect answer_in_batches(question, whole, batch_size) == expected
  }
}

test "an answer is the one that replays would find" (question: Question, steps: List<(u64, u64)>) {
  expect_the_plain_answer(question, steps)
}

// Small numbers give many ties, and thirds of a second fall beside the rounding boundaries.
test "an answer is what replays would find when the trace is full of ties" (
  value: u8,
  steps: List<(u8, u8)>,
) {
  unit = each(1, 333_333_333, 500_000_000)
  small = steps.map(((size, gap)) => (u64(size % 5), u64(gap % 4) * u64(unit)))
  expect_the_plain_answer(:burst_for(value % 12), small)
  expect_the_plain_answer(:rate_for(value % 24), small)
}

// Each packet of the ramp is the start for some rate, and what follows it picks among them.
test "an answer is what replays would find when the traffic keeps getting faster" (
  burst: u16,
  steps: List<(u8, u8)>,
) {
  ramp = List.filled_by(60, i => (u64(3 * i), u64(1_000_000_000)))
  later = steps.first_items(20).map(((size, gap)) => (8 * u64(size), 40_000_000 * u64(gap)))
  expect_the_plain_answer(:rate_for(burst % 8000), ramp + later)
}

test "the highest rate is an answer, and one more isn't" {
  (highest, second) = (u64.max_value() / 2, u64(1_000_000_000))
  question = Question.rate_for(highest + 1)
  expect answer_in_batches(question, trace_from_gaps([(highest + 1, 0), (highest, second)]), 2)
    == :needs(highest, Stretch { first: 0, last: 1, bytes: (1 << 64) - 1, nanoseconds: second })
  expect answer_in_batches(question, trace_from_gaps([(highest + 1, 0), (highest + 1, second)]), 2)
    == :none_enough(Stretch { first: 0, last: 1, bytes: 1 << 64, nanoseconds: second })
}

test "the largest burst size is an answer, and one more isn't" {
  most = u64.max_value()
  expect answer_in_batches(:burst_for(1), trace_from_gaps([(most, 0), (1, 1_000_000_000)]), 2)
    == :needs(most, Stretch { first: 0, last: 0, bytes: i128(most), nanoseconds: 0 })
  expect answer_in_batches(:burst_for(1), trace_from_gaps([(most, 0), (1, 999_999_999), (9, 0)]), 2)
    == :none_enough(Stretch { first: 0, last: 1, bytes: 1 << 64, nanoseconds: 999_999_999 })
}

test "a batch that's skipped, repeated or out of order isn't fitted" {
  sim.allow_panics(1)
  start = each(Place { index: 2, time: 9 }, Place {}, Place { index: 1, time: 8 })
  expect tasks.isolated(() => {
    var fitting = Fitter(:burst_for(1)), batch = trace_from_gaps([(1, 9)])
    fitting.add(batch)
    batch.restart(start)
    fitting.add(batch)
  }) fails tasks.StopReport { .. }
}
