import sim

test "any packet reads back as it was written" (packet: Packet) {
  expect parse_line("{packet.size} {packet.arrival}") == packet
}

test "spaces, tabs and CRs may surround the fields" {
  expect parse_line(each("64 9", "64\t9", "  64 \t 9 ", "064 009", "\r64\r9\r\r\n"))
    == Packet { size: 64, arrival: 9 }
}

test "blank lines and comments have no packet" {
  expect parse_line(each("", " \t", "#", "# size arrival", " #1 2")) is none
}

test "a CR may come before a comment, or in the white space that ends it" {
  expect parse_line(each("# a\r\n", "# a\r\r\n", "# a\r", "\r# a\r \t\n")) is none
}

test "a line needs exactly two fields" {
  expect parse_line(each("64", "64,9", "64 9 1", "64 9 # late")) fails :not_two_fields
}

test "a field has to be a whole number that fits 64 bits" {
  field = each("-1", "+1", "1.5", "1e9", "0x10", "x", "18446744073709551616")
  expect parse_line("{field} 0") fails :bad_size
  expect parse_line("0 {field}") fails :bad_arrival
}

test "a backward packet's index doesn't count skipped lines" {
  var recorded = Trace()
  for line in ["# size arrival", "64 9", ""] { _ = add_line(edit recorded, line) }
  expect add_line(edit recorded, "64 8") fails :went_backward(WentBackward { index: 1, .. })
}

// The plain version of `add_lines`, which returns the packets before any bad line.
fn plain_read(text: [u8]) -> (List<Packet>, BadLine?) {
  var recorded = Trace()
  for index, line in text.split('\n') {
    _ = add_line(edit recorded, line) catch problem {
      return (recorded.packets, BadLine { number: index + 1, problem })
    }
  }

  (recorded.packets, none)
}

fn expect_the_plain_reading(text: [u8]) {
  var recorded = Trace()
  lines = add_lines(edit recorded, text, 0) catch bad {
    expect plain_read(text) == (recorded.packets, bad)
    return
  }

  expect plain_read(text) == (recorded.packets, none)
  expect lines == text.count(byte => byte == '\n') + Int(text.size > 0 and not text.ends_with("\n"))
}

test "blocks read what single lines do" (count: u8, damage: u8) {
  separator = sim.one_of([" ", " ", "\t", "   ", " 000", " ".repeat(14)])
  ending = sim.one_of(["\n", "\n", "\r\n", " \t\n", " ".repeat(16) + "\n"])
  size_digits = 1 + Sim.below(9)
  gap = 10.pow(Sim.below(15))

  // Some of these gain a digit, or change one above the last 16, partway through.
  var time = sim.one_of([
    u64(0),
    99_999_000,
    1_799_300_000_000_000_000,
    1_799_999_999_999_000_000,
    18_440_000_000_000_000_000,
    u64(10).pow(Sim.below(20)),
  ])
  var text = List<u8>()
  for _ in 0..2 * Int(count) {
    time = time.saturating_add(u64(Sim.below(gap)))
    text.extend("{Sim.below(10.pow(1 + Sim.below(size_digits)))}{separator}{time}{ending}")
  }

  for _ in 0..min(damage % 3, text.size) {
    text[Sim.below(text.size)] = sim.one_of([u8('0'), '9', '/', ':', ' ', '\n', '#', 0, 0xb5, 0xff])
  }

  expect_the_plain_reading(text)
}

test "a block notices a change to any one byte" {
  var text = List<u8>()
  for index in 0..24 {
    text.extend("{[64, 576, 1500][index % 3]} {1_799_300_000_000_000_000 + 1111 * index}\r\n")
  }

  byte = each(u8('0'), '9', '/', ':', ' ', '\n', '#', 0xb5)
  for at in 250..330 {
    var changed = copy text
    changed[at] = byte
    expect_the_plain_reading(changed)
  }
}

test "lines that look alike are read as a block" {
  line = each("1500 1799300000000000000\n", "0\t7\r\n", "99999999  000123456789 \n")
  packet = parse_line(line) else panic("it has a packet")
  shape = Shape.of(line, packet.arrival) else panic("it has a shape")
  var recorded = Trace()
  expect add_blocks(edit recorded, shape, line.repeat(300), 8 * line.size, proof_only(8))
    >= 250 * line.size
  expect recorded.packets.all(added => added == packet)
}

test "a block of nothing but line ends is declined" {
  expect_the_plain_reading("1 2\n".repeat(8 + each(0, 127)) + "\n".repeat(400) + "3 4")
}
