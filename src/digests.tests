import system { FakeDisk, FileTime }
import ./fixtures { details, early, file, scanned_file }

with Fs, Disk, FileInfo, FileControl = FakeDisk.new()

test "a file that's read in pieces has the digest of the whole" {
  var contents = ""
  for number in 0..30_000 { contents.add_int(number) }
  contents.truncate(each(0, 1, 4095, 4096, 4097, 65_536, 131_073))
  (top, node) = scanned_file(contents)
  expect read_and_put_back(top, node, :refuse(:anyones)) == sha256.sha256(contents)
}

test "a file that was replaced or resized after the scan has no digest" {
  (top, node) = scanned_file("abc")
  if each(false, true) { file("t/a", "abd") } else { top.open_to_write("a").resize(each(2, 4)) }
  expect read_and_put_back(top, node, :refuse(:anyones)) fails io.Error { reason: :changed, .. }
}

test "a file that ends too soon has no digest, and keeps its access time" {
  (top, node) = scanned_file("abc")
  Disk.read_at_yielding.answer_next(each(:ok(0), :failed(:other)))
  expect read_and_put_back(top, node, :refuse(:anyones)) fails io.Error { .. }
  expect details("t/a").accessed == FileTime.from_seconds(early)
}
