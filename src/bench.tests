import ./comparison

test "cores that race give each load the plain version's tally" {
  contract = Contract { rate: 125_000_000, burst: 3000 }
  expected = Load.all.map(load => {
    whole = synthetic.plain_generate(contract, load, 50, 7)
    comparison.plain_tally(whole, comparison.compare(contract, whole))
  })

  simulate(only: [], () => {
    expect run(contract, 50, 7, batch_size: 9).map(outcome => outcome.tally) == expected
  })
}
