import ./comparison { Tally }

const contract = Contract { rate: 125_000_000, burst: 3000 }

fn plain_tallies(packets: Size) -> List<Tally> {
  Load.all.map(load => {
    whole = synthetic.plain_generate(contract, load, packets, 7)
    comparison.plain_tally(whole, comparison.police_both_ways(contract, whole))
  })
}

test "each load gets the plain version's tally" {
  expect run(contract, 50, 7, batch_size: 9).map(outcome => outcome.tally) == plain_tallies(50)
}

// Repeating a trace to time it comes after the race, and would leave time for few orders of it.
test "cores that race give each load the plain version's tally" {
  (packets, batch_size) = each((6, 2), (50, 9))
  expected = plain_tallies(packets)
  expect cores.count() > 1
  simulate(only: [], () => {
    outcomes = run(contract, packets, 7, batch_size, may_repeat: false)
    expect outcomes.map(outcome => outcome.tally) == expected
  })
}
