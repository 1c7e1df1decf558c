part of line_shape

// Whether `read_block` has taken in the first `count` lines.
spec fn Shape.has_gathered(
  self,
  text: [u8],
  starts: [Size],
  count: Int,
  openings: [u64],
  times: [u8],
  furthest: [u8],
) -> Bool {
  0 <= count <= openings.size and count < starts.size and every line in 0..count {
    starts[line] + 8 <= text.size
      and openings[line] == text.load_le64(starts[line])
      and @is_within(text, starts[line + 1], furthest)
      and @has_time_digits(text, starts[line + 1], times, line)
  }
}

// Whether no byte of the 32 before `end` differs from the template by more than its limit.
spec fn Shape.is_within(self, text: [u8], end: Int, limits: [u8]) -> Bool {
  tail_size <= end <= text.size
    and limits.size == tail_size
    and every k in 0..tail_size { text[end - tail_size + k] ^ @template[k] <= limits[k] }
}

spec fn Shape.has_time_digits(self, text: [u8], end: Int, times: [u8], line: Int) -> Bool {
  tail_size <= end <= text.size
    and 0 <= 16 * line <= times.size - 16
    and every at in 16 * line..16 * line + 16 {
      times[at] == text[end - @digits_from + at - 16 * line] & @digit_mask[at - 16 * line]
    }
}

// The 32 bytes before `end` are a tail, whose time is worth what the vectors make of it.
proof fn Shape.tail_is_read(self, text: [u8], end: Int, times: [u8], line: Int) {
  spec base = end - tail_size

  require @is_within(text, end, @leeway), @has_time_digits(text, end, times, line)

  claim is_tail(text[..end], base + @tail_from(), base + @time_from, base + @time_to())
  claim are_digit_values(times, 16 * line, 16)
  claim value_of_digits(text[base + @time_from..base + @time_to()], 10)
    == @earliest + worth(times, 16 * line, 16)

  spec first = base + @time_from
  spec middle = base + @varies_from()
  spec stop = base + @time_to()
  prove every at in end - @length..end {
    if middle <= at < stop {
      '0' <= text[at] <= '9' and text[at] & 0x0f == text[at] - '0'
    } else {
      text[at] == @template[at - base]
    }
  }

  digit_rows.padding_is_worthless(times, 16 * line, 16, text[middle..stop])
  time_splits(text, first, stop)
}

proof fn Shape.line_is_read(
  self,
  text: [u8],
  start: Int,
  end: Int,
  times: [u8],
  line: Int,
  packet: Packet,
) {
  require 0 <= start <= text.size - 8
  require @is_within(text, end, @leeway), @has_time_digits(text, end, times, line)
  require opens_with(text.load_le64(start), end - start - @length, packet.size)
  require if are_digit_values(times, 16 * line, 16) {
    packet.arrival == @earliest + worth(times, 16 * line, 16)
  }

  claim meaning(text[start..end]) == :packet(packet)

  spec count = end - start - @length
  spec base = end - tail_size - start
  @tail_is_read(text, end, times, line)
  loaded_word_has_bytes(text, start)
  tail_makes_a_line(text[start..end], count, base + @time_from, base + @time_to(), packet)
}

// Whether the first `count` arrivals are worth what their digits are, wherever those are digits.
spec fn has_times(arrivals: [u64], count: Int, times: [u8], earliest: Int) -> Bool {
  count <= arrivals.size and every line in 0..count {
    if are_digit_values(times, 16 * line, 16) {
      arrivals[line] == earliest + worth(times, 16 * line, 16)
    }
  }
}

proof fn four_times_are_a_slice(times: [u8], first: Int) {
  spec four = times[16 * first..][..64]

  require 0 <= 16 * first <= times.size - 64

  claim every line in first..first + 4 {
    worth(four, 16 * (line - first), 16) == worth(times, 16 * line, 16)
      and if are_digit_values(times, 16 * line, 16) {
        are_digit_values(four, 16 * (line - first), 16)
      }
  }
}
