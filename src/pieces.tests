import system { FakeDisk }

with Fs, Disk, FileInfo, FileControl = FakeDisk.new()

test "a stream's long line is never held whole" {
  Fs.files["trace"] = ("1 2".repeat(400_000) + each("", "\n")).into_bytes()
  var passed_on = 0
  each_from_stream(io.reader("trace"), (piece, _) => { passed_on += piece.size })
  expect 0 < passed_on < 100_000
}
