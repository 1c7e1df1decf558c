test "any packet reads back as it was written" (packet: Packet) {
  expect parse_line("{packet.size} {packet.arrival}") == packet
}

test "spaces and tabs may surround the fields" {
  expect parse_line(each("64 9", "64\t9", "  64 \t 9 ", "064 009"))
    == Packet { size: 64, arrival: 9 }
}

test "blank lines and comments have no packet" {
  expect parse_line(each("", " \t", "#", "# size arrival", " #1 2")) is none
}

test "a line needs exactly two fields" {
  expect parse_line(each("64", "64,9", "64 9 1", "64 9 # late")) fails :not_two_fields
}

test "a field has to be a whole number that fits 64 bits" {
  field = each("-1", "+1", "1.5", "1e9", "0x10", "x", "18446744073709551616")
  expect parse_line("{field} 0") fails :bad_size
  expect parse_line("0 {field}") fails :bad_arrival
}

test "a backward packet's index doesn't count skipped lines" {
  var recorded = Trace()
  for line in ["# size arrival", "64 9", ""] { add_line(edit recorded, line) }
  expect add_line(edit recorded, "64 8") fails :went_backward(WentBackward { index: 1, .. })
}
