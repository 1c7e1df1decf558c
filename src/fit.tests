import cores
import system { FakeDisk }
import ./reading_helpers { Reading, attempt, damaged_trace }
import ./replay
import ./trace_file { BadLine }
import ./traffic { Contract }

with Fs, Disk, FileInfo, FileControl = FakeDisk.new()

const questions: List<Question> = [
  :burst_for(400_000_000),
  :rate_for(3000),
  :rate_for(0),
  :burst_for(0),
]

fn fit_file(sharing: Sharing, has_header: Bool = false) -> Reading<Fitted> {
  attempt(() => run("trace", questions, sharing, has_header))
}

fn replay_refusal() -> BadLine? {
  request = replay.Request { contract: Contract { rate: 1, burst: 1 }, list_marked: false }
  _ = replay.run("trace", request) catch BadLine(bad) { return bad }
  none
}

test "a file that's cut anywhere is answered as a stream is, or refused as replay refuses it" (
  lines: u8,
  pieces: u8,
) {
  text = damaged_trace(lines)
  Fs.files["trace"] = copy text.bytes
  expected = fit_file(Sharing {})
  match expected {
    :accepted(_) => expect replay_refusal() is none
    :refused(bad) => expect replay_refusal() == bad
  }

  piece_size = 1 + text.size / (1 + pieces % 8)
  for min_batch in [0, 50] {
    expect fit_file(Sharing { piece_size, min_file_size: 0, min_batch }) == expected
  }
}

test "a header changes no answer, wherever the file is cut" {
  text = "1500 5\n1500 6\n# note\n500 7\n1500 8\n"
  Fs.files["trace"] = copy text.bytes
  expected = fit_file(Sharing {})
  Fs.files["trace"] = "{each("size time", "9000 0", "")}\n{text}".into_bytes()
  for piece_size in 1..=text.size + 1 {
    expect fit_file(Sharing { piece_size, min_file_size: 0 }, has_header: true) == expected
  }
}

test "cores that race give each question the batches in order" {
  Fs.files["trace"] = "1500 5\n1500 6\n# note\n0500 {each(7, 5)}\n1500 8\n".into_bytes()
  expected = fit_file(Sharing {})
  expect cores.count() > 1
  simulate(only: [], () => {
    expect fit_file(Sharing { piece_size: 7, min_file_size: 0, min_batch: 0 }) == expected
  })
}
