import system { FakeDisk, FileTime }
import ./fixtures { details, early, file, folder, set_time }
import ./scan

with Fs, Disk, FileInfo, FileControl = FakeDisk.new()

// Scans a tree that holds just the file t/a.
fn scanned(contents: Str) -> (io.Folder, Node) {
  folder("t")
  file("t/a", contents)
  set_time("t/a", early)
  top = io.Folder.open_to_edit("/t")
  node = copy scan.read_tree(top).nodes[1]
  (top, node)
}

test "a file that's read in pieces has the digest of the whole" {
  var contents = ""
  for number in 0..30_000 { contents.add_int(number) }
  contents.truncate(each(0, 1, 4095, 4096, 4097, 65_536, 131_073))
  (top, node) = scanned(contents)
  expect read_and_put_back(top, node, :refuse(:anyones)) == sha256.sha256(contents)
}

test "a file that was replaced or resized after the scan has no digest" {
  (top, node) = scanned("abc")
  if each(false, true) { file("t/a", "abd") } else { top.open_to_write("a").resize(each(2, 4)) }
  expect read_and_put_back(top, node, :refuse(:anyones)) fails io.Error { reason: :changed, .. }
}

test "a file that ends too soon has no digest, and keeps its access time" {
  (top, node) = scanned("abc")
  Disk.read_at_yielding.answer_next(each(:ok(0), :failed(:other)))
  expect read_and_put_back(top, node, :refuse(:anyones)) fails io.Error { .. }
  expect details("t/a").accessed == FileTime.from_seconds(early)
}
