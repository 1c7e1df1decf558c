import sim

fn expect_wherever_it_is_cut(line: [u8], expected: Problem?) {
  for cut in 0..=line.size {
    var header = Header()
    header.add(line[..cut])
    header.add(line[cut..])
    expect header.problem() == expected
  }

  var header = Header()
  for byte in line { header.add([byte]) }
  expect header.problem() == expected
}

// The plain version has the whole line.
fn plain_problem(line: [u8]) -> Problem? {
  if line.trim_end().has('\r') { :text_after_cr_in_header } else { none }
}

test "a header may be names, a blank, a comment or a packet, with any ending" {
  line = each("size time", "", "# size time", "1500 0", "1 2 3") + each("", "\r", "\r\r", "\r \t")
  expect_wherever_it_is_cut(line, none)
}

test "a header is refused for any text after a CR, whether or not it's a packet or in a comment" {
  opening = each(
    "",
    "size",
    "size time",
    "1500",
    "1500 0",
    "#",
    " # size time",
    "\r#",
    "a\r1 2 3",
    "size\rtime\r\r# note",
  )

  packets = ["1500 0", " 0\t18446744073709551615 ", "0".repeat(30) + "1 2", "1500 0\r1500 1"]
  others: List<Text> = ["time", "size time", "x", "0", "4", "# size", "# a", "# a\rb"]
  for text in packets + others {
    for ending in ["", "\r", "\rend"] {
      expect_wherever_it_is_cut("{opening}\r{text}{ending}".bytes, :text_after_cr_in_header)
    }
  }
}

test "a generated header is judged as the plain version judges it" (runs: u8) {
  var line = List<u8>()
  for _ in 0..runs % 10 {
    if Sim.below(4) == 0 {
      line.extend(sim.one_of(["\r1 ", "\r1 2", "\r1 1844674407370955161"]))
    }

    byte = sim.one_of([u8('\r'), '\r', '0', '5', '6', ' ', '\t', 0x0b, 0x0c, '#', 0xff])
    line.grow_by(sim.one_of([1, 1, 1, 2, 23]), byte)
  }

  expect_wherever_it_is_cut(line, plain_problem(line))
}
