// Joins the backlog, which the searches follow, to the credit that decides a verdict.
part of sufficiency

// Until a packet is marked, the credit is the burst size less the backlog.
proof fn credit_is_the_rest(contract: Contract, packets: [Packet], index: Int) {
  spec full = contract.burst * nanobytes_per_byte
  spec had = credit(contract, packets, index)

  require is_in_order(packets), 0 <= index < packets.size, passes(contract, packets, index)

  claim had - price(packets[index]) == full - backlog.backlog(contract.rate, packets[..index + 1])
  claim had <= full and (had == full) == ends_full(contract.rate, packets[..index + 1])

  if index > 0 { credit_is_the_rest(contract, packets, index - 1) }
}

proof fn fits_if_it_passes(contract: Contract, packets: [Packet], count: Int) {
  require is_in_order(packets), 0 <= count <= packets.size

  claim fits(contract.rate, contract.burst, packets[..count]) == passes(contract, packets, count)

  if count > 0 {
    fits_if_it_passes(contract, packets, count - 1)
    if passes(contract, packets, count - 1) { credit_is_the_rest(contract, packets, count - 1) }
  }
}

proof fn last_full_by_credit(contract: Contract, packets: [Packet], index: Int) {
  spec full = contract.burst * nanobytes_per_byte
  spec start = last_full(contract.rate, packets[..index + 1])

  require is_in_order(packets), 0 <= index < packets.size, passes(contract, packets, index)

  claim 0 <= start.index <= index
    and start.arrival == packets[start.index].arrival
    and start.bytes_before == bytes_in(packets[..start.index])
    and credit(contract, packets, start.index) == full
    and every i in start.index + 1..index + 1 { credit(contract, packets, i) < full }

  credit_is_the_rest(contract, packets, index)
  if index > 0 { last_full_by_credit(contract, packets, index - 1) }
}

proof fn first_excess_is_to_blame(
  blame: Stretch,
  contract: Contract,
  packets: [Packet],
  count: Int,
) {
  require is_in_order(packets), 0 <= count <= packets.size
  require is_first_excess(blame, contract.rate, contract.burst, packets[..count])

  claim is_to_blame(blame, contract, packets)

  if blame.last == count - 1 {
    fits_if_it_passes(contract, packets, blame.last)
    credit_is_the_rest(contract, packets, blame.last)
    last_full_by_credit(contract, packets, blame.last)
  } else {
    first_excess_is_to_blame(blame, contract, packets, count - 1)
  }
}

proof fn more_passes(lesser: Contract, greater: Contract, packets: [Packet]) {
  require is_in_order(packets), lesser.rate <= greater.rate, lesser.burst <= greater.burst

  claim if passes(lesser, packets, packets.size) { passes(greater, packets, packets.size) }

  fits_if_it_passes(lesser, packets, packets.size)
  backlog.more_is_enough(lesser.rate, lesser.burst, greater.rate, greater.burst, packets)
}

// What each search knows at the end makes its answer right.
pub proof fn least_is_right(question: Question, least: u64?, blame: Stretch, packets: [Packet]) {
  spec enough = contract_with(question, least else 0)
  spec too_little = contract_with(
    question,
    if least is some(value) { max(value, 1) - 1 } else { largest(question) },
  )

  require is_in_order(packets), (least else 0) <= largest(question)
  require least is none or fits(enough.rate, enough.burst, packets)
  require least == 0 or is_first_excess(blame, too_little.rate, too_little.burst, packets)

  claim is_right(Answer.of(least, blame), question, packets)

  fits_if_it_passes(enough, packets, packets.size)
  if least != 0 {
    first_excess_is_to_blame(blame, too_little, packets, packets.size)
  }
}
