import system { FakeDisk }
import ./fixtures { details, file, folder, hard_link }
import ./scan

with Fs, Disk, FileInfo, FileControl = FakeDisk.new()

// Scans a tree that holds just the file t/a.
fn scanned() -> (io.Folder, Node) {
  folder("t")
  file("t/a", mode: 0o600)
  top = io.Folder.open_to_edit("/t")
  node = copy scan.read_tree(top).nodes[1]
  (top, node)
}

test "a file that gained a hard link after the scan isn't altered" {
  (top, node) = scanned()
  hard_link("outside", "t/a")
  var place = Bookmark.new(top)
  expect set_mode(edit place, node, 0o644) fails NotAltered { reason: :shared, .. }
  expect details("outside").mode == 0o600
}

test "a file that took another's place after the scan isn't altered" {
  (top, node) = scanned()
  file("t/a", mode: 0o400)
  var place = Bookmark.new(top)
  expect set_mode(edit place, node, 0o644) fails NotAltered { reason: :changed, .. }
  expect details("t/a").mode == 0o400
}

test "a time that the disk doesn't keep is a failure" {
  (top, node) = scanned()
  var place = Bookmark.new(top)
  FileControl.set_times_in.answer_next(:done)
  expect set_times(edit place, node, 0, 0) fails NotAltered { reason: :time_not_kept, .. }
}
