part of line_shape

// Whether `bytes[from..]` has a number at `first..stop`, and white space on both sides of it.
spec fn is_tail(bytes: [u8], from: Int, first: Int, stop: Int) -> Bool {
  0 <= from < first < stop <= bytes.size and every at in from..bytes.size {
    if first <= at < stop { '0' <= bytes[at] <= '9' } else { bytes[at].is_space() }
  }
}

// Positions in the template: where the tail starts, where the digits that may vary start, and where
// the time ends.
spec fn Shape.tail_from(self) -> Int { tail_size - @length }
spec fn Shape.varies_from(self) -> Int { max(@time_from, tail_size - @digits_from) }
spec fn Shape.time_to(self) -> Int { tail_size - @digits_from + 16 }

// What the comment on Shape says, of a template that's itself a valid tail.
spec fn Shape.is_sound(self) -> Bool {
  is_tail(@template, @tail_from(), @time_from, @time_to())
    and (every at in @tail_from()..tail_size {
      if @varies_from() <= at < @time_to() {
        @template[at] == '0' and @leeway[at] == 9
      } else {
        @leeway[at] == 0
      }
    })
    and (every k in 0..16 {
      @digit_mask[k] == if tail_size - @digits_from + k >= @time_from { 0x0f } else { 0 }
    })
    and @earliest == value_of_digits(@template[@time_from..@varies_from()], 10) * ten_to_the_16
}

// A time is its last 16 digits, and 10^16 times any before them.
proof fn time_splits(bytes: [u8], first: Int, stop: Int) {
  spec middle = max(first, stop - 16)

  require 0 <= first <= stop <= bytes.size, are_digits(bytes[first..stop])

  claim value_of_digits(bytes[middle..stop], 10) < ten_to_the_16
  claim value_of_digits(bytes[first..stop], 10)
    == value_of_digits(bytes[first..middle], 10) * ten_to_the_16
      + value_of_digits(bytes[middle..stop], 10)

  words.digits_join(bytes[first..middle], bytes[middle..stop])
  words.digits_bound(bytes[middle..stop])
  prove 10.power(16) == ten_to_the_16 by { unfold 10.power(16) 17 }
}

// What follows the size on a packet's line is a tail.
proof fn line_has_a_tail(line: [u8], arrival: u64) {
  spec tail = line[line.skip(0, digits)..]
  spec first = tail.word_start(0)
  spec stop = tail.trim_end().size

  require meaning(line) is :packet(packet) and packet.arrival == arrival
  require tail.size < line.size

  claim is_tail(tail, 0, first, stop) and arrival == value_of_digits(tail[first..stop], 10)

  unfold meaning(line)
  spec size_end = line.word_end(1)
  prove line.word_start(0) == 0
  prove size_end == line.skip(0, digits)

  spec end = tail.word_end(first + 1)
  prove tail.word_list() == [tail[first..end]] + tail[end..].word_list()
  prove every at in end..tail.size { tail[end..][at - end].is_space() and tail[at].is_space() }
  prove stop == end
}

// And a size that's followed by a tail is a packet's line.
proof fn tail_makes_a_line(line: [u8], from: Int, first: Int, stop: Int, packet: Packet) {
  require from > 0, is_tail(line, from, first, stop), are_digits(line[..from])
  require packet.size == value_of_digits(line[..from], 10)
  require packet.arrival == value_of_digits(line[first..stop], 10)
  claim meaning(line) == :packet(packet)

  words.spaces_are_skipped(line[stop..], [])
  words.spaces_are_skipped(line[from..first], line[first..stop] + line[stop..])
  words.first_word(line[..from], line[from..first] + (line[first..stop] + line[stop..]))
}
