import sim

fn expect_wherever_it_is_cut(line: [u8], expected: Problem?) {
  for cut in 0..=line.size {
    var header = Header()
    header.add(line[..cut])
    header.add(line[cut..])
    expect header.problem() == expected
  }

  var header = Header()
  for byte in line { header.add([byte]) }
  expect header.problem() == expected
}

test "a header may be names, a blank, a comment or a packet, with any ending" {
  line = each("size time", "", "# size time", "1500 0", "1 2 3") + each("", "\r", "\r\r", "\r \t")
  expect_wherever_it_is_cut(line, none)
}

test "text after a CR is skipped if it hides no packet" {
  line = each("size\rtime", "\rsize time", "\r# size", "1500\r0", "1500 0\r# a\rb", "a\r1 2 3\r4")
  expect_wherever_it_is_cut(line, none)
}

test "a packet after a CR is refused" {
  opening = each("size time", "", "1500 0", "size\rtime\r\r# note")
  packet = each("1500 0", " 0\t18446744073709551615 ", "0".repeat(30) + "1 2")
  expect_wherever_it_is_cut("{opening}\r{packet}{each("", "\r", "\rend")}".bytes, :packet_in_header)
}

test "a comment is refused for any text after a CR, as on other lines" {
  line = each("#", " # size time", "\r#") + "\r" + each("x", "1500 0\r1500 1\r")
  expect_wherever_it_is_cut(line, :flawed(:text_after_cr))
}

// The plain version has the whole line, and doesn't use the trace's parser.
fn plain_problem(line: [u8]) -> Problem? {
  if line.trim().starts_with("#") and line.trim().has('\r') { return :flawed(:text_after_cr) }

  for index, part in line.split('\r') {
    fields = part.words().list()
    if index > 0 and fields.size == 2 and fields.all(field => field.to_u64() is not none) {
      return :packet_in_header
    }
  }

  none
}

test "a generated header is judged as the plain version judges it" (runs: u8) {
  var line = List<u8>()
  for _ in 0..runs % 10 {
    if Sim.below(4) == 0 {
      line.extend(sim.one_of(["\r1 ", "\r1 2", "\r1 1844674407370955161"]))
    }

    byte = sim.one_of([u8('\r'), '\r', '0', '5', '6', ' ', '\t', 0x0b, 0x0c, '#', 0xff])
    line.grow_by(sim.one_of([1, 1, 1, 2, 23]), byte)
  }

  expect_wherever_it_is_cut(line, plain_problem(line))
}
