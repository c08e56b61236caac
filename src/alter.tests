import system { FakeDisk }
import ./fixtures { details, file, hard_link, scanned_file }

with Fs, Disk, FileInfo, FileControl = FakeDisk.new()

test "a file that gained a hard link after the scan isn't altered" {
  (top, node) = scanned_file(mode: 0o600)
  hard_link("outside", "t/a")
  var place = Bookmark.new(top)
  expect set_mode(edit place, node, 0o644) fails NotAltered { reason: :shared, .. }
  expect details("outside").mode == 0o600
}

test "a file that took another's place after the scan isn't altered" {
  (top, node) = scanned_file(mode: 0o600)
  file("t/a", mode: 0o400)
  var place = Bookmark.new(top)
  expect set_mode(edit place, node, 0o644) fails NotAltered { reason: :changed, .. }
  expect details("t/a").mode == 0o400
}

test "a time that the disk doesn't keep is a failure" {
  (top, node) = scanned_file(mode: 0o600)
  var place = Bookmark.new(top)
  FileControl.set_times_in.answer_next(:done)
  expect set_times(edit place, node, 0, 0) fails NotAltered { reason: :time_not_kept, .. }
}
