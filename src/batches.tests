import system { FakeDisk }
import ./trace_file { BadLine }

with Fs, Disk, FileInfo, FileControl = FakeDisk.new()

// Counts the packets of a file that has the first text as it's opened, and the second from then on.
fn count_as_it_changes(opened: Str, changed: Str, min_file_size: Size) -> Size {
  sharing = Sharing { piece_size: 8, min_file_size }
  Fs.files["trace"] = copy opened.bytes
  input = open("trace", false, sharing)
  Fs.files["trace"] = copy changed.bytes
  for_each(input, sharing, (_, _) => {})
}

test "a file that shrinks while it's read is refused" {
  Fs.files["trace"] = copy "1500 5\n".bytes
  expect for_each(
    :large_file(LargeFile { file: io.open("trace"), start_offset: 0, end_offset: 20 }),
    Sharing { piece_size: 8 },
    (_, _) => {},
  ) fails io.Error { reason: :busy, .. }
}

test "a file of any size is read only as far as it went when it was opened" {
  min_file_size = each(0, 100)
  whole = "1500 5\n1500 60\n1500 700\n"
  expect count_as_it_changes(whole[..15], whole, min_file_size) == 2
  expect count_as_it_changes(whole, whole[..15], min_file_size) fails io.Error { reason: :busy, .. }
}

test "a half-written line is read as if it ended there" {
  min_file_size = each(0, 100)
  whole = "1500 5\n1500 60\n1500 700\n"
  expect count_as_it_changes(whole[..17], whole, min_file_size) fails BadLine {
    number: 3,
    problem: :flawed(:not_two_fields),
  }

  expect count_as_it_changes(whole[..21], whole, min_file_size) fails BadLine {
    number: 3,
    problem: :went_backward(_),
  }

  expect count_as_it_changes(whole[..22], whole, min_file_size) == 3
}
