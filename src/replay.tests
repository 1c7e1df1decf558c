// These tests replay a file in pieces of many sizes. The command is tested in end_to_end/.
import cores
import io
import sim
import system { FakeDisk }
import ./comparison { Tally }
import ./reading_helpers { Reading, attempt, damaged_trace }
import ./trace { Trace }
import ./trace_file { BadLine }
import ./traffic { Packet }
import ./stopwatch

with Fs, Disk, FileInfo, FileControl = FakeDisk.new()

const contract = Contract { rate: 400_000_000, burst: 2000 }

// All that a replay finds, apart from the times.
data Findings { tally: Tally, marked: List<(Int, Packet)> }

// The plain version reads a line at a time, and then polices the whole trace.
fn plain_replay() -> Reading<Findings> {
  attempt(() => {
    var whole = Trace(), lines = 0
    io.open("trace").each_line(line => {
      lines = trace_file.add_lines(edit whole, concat([line, "\n"]), lines)
    })

    verdicts = comparison.police_both_ways(contract, whole)
    var marked = List<(Int, Packet)>()
    for index, packet in whole.packets {
      if not verdicts.bucket[index] { marked.push((index, packet)) }
    }

    Findings { tally: comparison.plain_tally(whole, verdicts), marked }
  })
}

fn replay_file(
  sharing: Sharing,
  has_header: Bool = false,
  may_repeat: Bool = true,
) -> Reading<Findings> {
  attempt(() => {
    request = Request { contract, list_marked: true }
    replayed = run("trace", request, sharing, has_header, may_repeat)
    Findings { tally: replayed.outcome.tally, marked: replayed.marked.flat_map(marks.unpack) }
  })
}

fn expect_the_plain_replay(text: [u8], piece_size: Size) {
  Fs.files["trace"] = copy text
  expected = plain_replay()
  for min_batch in [0, 2, stopwatch.min_batch] {
    expect replay_file(Sharing { piece_size, min_file_size: 0, min_batch }) == expected
  }

  expect replay_file(Sharing {}) == expected
}

// Returns the plain answer for the text alone, with any bad line's number one higher, and then puts
// the header in front of it.
fn write_with_header(header: [u8], text: [u8]) -> Reading<Findings> {
  Fs.files["trace"] = copy text
  plain = plain_replay()
  Fs.files["trace"] = concat([header, "\n", text])
  if plain is :refused(bad) { :refused(BadLine { ..bad, number: bad.number + 1 }) } else { plain }
}

const header_refused: Reading<Findings> =
  :refused(BadLine { number: 1, problem: :text_after_cr_in_header })

fn expect_with_a_header(expected: Reading<Findings>, piece_size: Size) {
  expect replay_file(Sharing { piece_size, min_file_size: 0 }, has_header: true) == expected
  expect replay_file(Sharing {}, has_header: true) == expected
}

// Reading this clock takes about as long as reading a real one, and nothing else takes any time.
shared type SlowClock { now: Int = 0 }

SlowClock is FineClock {
  fn nanos(edit self) -> Int {
    @now += 25
    @now
  }
}

// A decision takes about 2 ns, so this allows the clock to add about 1%.
fn expect_little_of_the_clock_in_the_times(sharing: Sharing) {
  replayed = run("trace", Request { contract, list_marked: false }, sharing, may_repeat: false)
  speeds = replayed.outcome.speeds else panic("the trace has packets")
  expect 0.0 < speeds.bucket_ns < 0.025 and 0.0 < speeds.schedule_ns < 0.025
}

test "a file gives the same answer wherever it's cut" {
  text = each(
    "",
    "\u{feff}1500 5\r\n\n# note\n1500 6\n64 9000",
    "1500 5\n\u{feff}1500 6\n",
    "1500 5\n# note\n1500 9\n\n\n1500 8\nx\n",
    "1500 5\n1500 9\n1500\n1500 8\n",
  )

  for piece_size in 1..=text.size + 1 { expect_the_plain_replay(text, piece_size) }
}

test "a line may be far longer than a piece" {
  text = "1500 5\n#{"x".repeat(1500)}\n1500{" ".repeat(900)}6" + each("", "\n", "\n1 4")
  expect_the_plain_replay(text, each(50, 400))
}

test "a line that's too long to hold is read as a short one would be" {
  (zeros, spaces) = ("0".repeat(15_000), " ".repeat(15_000))
  line = each(
    "#" + "x ".repeat(15_000),
    spaces + spaces,
    "{spaces}{zeros}2001{spaces}{zeros}6{spaces}",
    "1500 {zeros}4",
    "1500 6{zeros}",
    "{zeros}x{zeros} 6",
    "1500 6{spaces}7",
    zeros + zeros,
  )

  text = each("", "\u{feff}", "1500 5\n") + line + each("", "\n1500 7\n1500 8")
  expect_the_plain_replay(text, 5000)
}

test "a line that runs past a piece is the same wherever the reads end" {
  opening = each("", "\u{feff}", "1500 5\n")
  for length in 240..=320 {
    expect_the_plain_replay("{opening}{" ".repeat(length)}2001 06\n1500 7".bytes, 48)
  }
}

// A long gap outlasts a read, so the #, the CR and the text may never be held together.
test "a comment of any length is refused just if it has text after a CR" {
  gap = " ".repeat(70_000)
  (opening, text) = (each("#\r{gap}", "#x y z{gap}\r", "{gap}#{gap}\r{gap}"), each("", "1500 6"))
  ending = each("", "{gap}\n1500 7")
  Fs.files["trace"] = "1500 5\n{ending}".into_bytes()
  expected: Reading<Findings> = if text.is_empty() {
    plain_replay()
  } else {
    :refused(BadLine { number: 2, problem: :flawed(:text_after_cr) })
  }

  Fs.files["trace"] = "1500 5\n{opening}{text}{ending}".into_bytes()
  expect replay_file(Sharing { piece_size: 9000, min_file_size: 0 }) == expected
  expect replay_file(Sharing {}) == expected
}

test "generated files give the plain answer" (lines: u8, pieces: u8) {
  text = damaged_trace(lines)
  expect_the_plain_replay(text, 1 + text.size / (1 + pieces % 8))
}

test "cores that race refuse the first bad line" {
  Fs.files["trace"] = copy "1500 5\n1500 9\n1500 8\nbad\n1 2 3\n".bytes
  expected = plain_replay()
  expect cores.count() > 1
  simulate(only: [], () => {
    expect replay_file(Sharing { piece_size: 7, min_file_size: 0, min_batch: 0 }) == expected
  })
}

test "cores that race join a file's pieces in order, and notice a time that goes back between two" {
  Fs.files["trace"] = "1500 5\n1500 6\n# note\n0500 {each(7, 5)}\n1500 8\n".into_bytes()
  sharing = Sharing { piece_size: 7, min_file_size: 0, min_batch: each(0, 3) }
  expected = plain_replay()
  simulate(only: [], () => { expect replay_file(sharing, may_repeat: false) == expected })
}

test "a header changes only the line numbers, wherever the file is cut" {
  header = each("", "\u{feff}", "size time\r", "9000 700", "# note")
  text = each("", "1500 5\r\n\n# note\n1500 6\n64 9000", "size time\n", "1500 5\n1500 9\n1500 8\n")
  expected = write_with_header(header, text)
  for piece_size in 1..=text.size + 2 { expect_with_a_header(expected, piece_size) }
}

test "a header may be any bytes but a CR or an LF" (bytes: List<u8>, piece: u8) {
  header = bytes.filter(byte => byte is not '\r' | '\n')
  expect_with_a_header(write_with_header(header, "1500 5\n1500 6\n"), 1 + piece % 16)
}

// A reader's first read is of 4,096 bytes.
test "a header may end anywhere in a read, or outlast several" {
  header = List.filled(each(4093, 4094, 4095, 4096, 4097, 150_000), each(u8(0xff), ' ', '\r'))
  if_skipped = write_with_header(concat([header, "x 1"]), "1500 5\n1500 6\n1500")
  expect_with_a_header(if header.has('\r') { header_refused } else { if_skipped }, 5)
  expect_with_a_header(write_with_header(header, "1500 5\n1500 6\n"), 5)
}

test "a header with no ending is an empty trace, however long it is" {
  expected = write_with_header("", "")
  Fs.files["trace"] = ("1500 " + "0".repeat(each(1, 4091, 150_000))).into_bytes()
  expect_with_a_header(expected, 5)
}

test "a long header is refused if it would hide a packet" {
  gap = " ".repeat(70_000)
  (opening, packet) = (each("size", "#"), each("1500{gap}6", "{gap}1500,6"))
  Fs.files["trace"] = "{gap}{opening}{gap}\r{packet}{each("", "\r", "\n1500 7")}".into_bytes()
  expect_with_a_header(header_refused, 9000)
}

test "a byte-order mark after a header isn't dropped from a large file" {
  Fs.files["trace"] = "{each("", "size time")}\n\u{feff}1500 5\n".into_bytes()
  expect_with_a_header(:refused(BadLine { number: 2, problem: :flawed(:bad_size) }), each(1, 50))
}

test "cores that race skip only the header" {
  expected = write_with_header("9000 700 and more", "1500 5\n1500 6\n1500 {each(7, 5)}\n")
  simulate(only: [], () => {
    expect replay_file(Sharing { piece_size: 7, min_file_size: 0, min_batch: 0 }, true) == expected
  })
}

test "comments between a large file's packets don't change their times"
    with FineClock = SlowClock {} {
  Fs.files["trace"] = "1500 5\n#{"x".repeat(100)}\n".repeat(5000).into_bytes()
  expect_little_of_the_clock_in_the_times(Sharing { piece_size: 2000, min_file_size: 0 })
}

test "a large file's layout doesn't change its times, wherever it's cut" (
  padding: u8,
  padded_of_eight: u8,
  piece: u16,
) with FineClock = SlowClock {} {
  filler = sim.one_of(["\n", " ", "\n#"]).repeat(padding % 32)
  group =
    "1500 5{filler}\n".repeat(padded_of_eight % 9) + "1500 5\n".repeat(8 - padded_of_eight % 9)
  Fs.files["trace"] = group.repeat(600).into_bytes()
  expect_little_of_the_clock_in_the_times(Sharing {
    piece_size: 1000 + Int(piece),
    min_file_size: 0,
  })
}
