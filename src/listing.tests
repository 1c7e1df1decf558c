import ./trace { Trace }
import ./traffic { Packet }

test "a marked packet's numbers are printed in full" (packet: Packet) {
  var replayed = Trace()
  replayed.add(packet)
  expect marked(Marks.of(replayed, [false]))
    == "marked packet 0 ({packet.size} B at {packet.arrival} ns)\n".bytes
}
