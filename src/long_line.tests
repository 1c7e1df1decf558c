import sim
import ./trace { Trace }
import ./trace_file { BadLine }
import ./traffic { Packet }

fn read_line(line: [u8]) -> (List<Packet>, BadLine?) {
  var recorded = Trace()
  _ = trace_file.add_lines(edit recorded, line, 0) catch bad { return ([], bad) }
  (recorded.packets, none)
}

fn expect_the_same_meaning(line: [u8]) {
  for cut in 0..=line.size {
    expect read_line(concat([shorten(line[..cut]), line[cut..]])) == read_line(line)
  }
}

test "a line means the same wherever its start is shortened" {
  size = each("0", "0064", "0#", "#", "x", "0".repeat(30) + "18446744073709551615", "1".repeat(30))
  arrival = each("", "9", "18446744073709551616", "0100000000000000000000", "0".repeat(30) + "x")
  expect_the_same_meaning(each("", " \t") + size + "  " + arrival + each("", " \r", " 1 2 3"))
}

test "a generated line means the same wherever its start is shortened" (runs: u8) {
  var line = List<u8>()
  for _ in 0..runs % 8 {
    byte = sim.one_of([u8('0'), '0', '1', '9', ' ', ' ', '\t', '\r', 0x0b, 0x0c, '#', 0xff])
    line.grow_by(sim.one_of([1, 1, 2, 19, 20, 21, 22, 23]), byte)
  }

  expect_the_same_meaning(line)
}

test "any comment is refused just if it has text after a CR, wherever it's shortened" (runs: u8) {
  var line = copy sim.one_of(["#", " #", "\r#"]).bytes, has_cr = false, is_bad = false
  for _ in 0..runs % 8 {
    byte = sim.one_of([u8('\r'), '\r', ' ', '\t', 0x0c, 0x0b, '#', '0', 0xff])
    line.grow_by(sim.one_of([1, 1, 2, 30]), byte)
    is_bad |= has_cr and byte is not '\r' | ' ' | '\t' | 0x0c
    has_cr |= byte == '\r'
  }

  refusal = BadLine { number: 1, problem: :flawed(:text_after_cr) }
  expect read_line(line) == ([], if is_bad { refusal } else { none })
  expect_the_same_meaning(line)
}
