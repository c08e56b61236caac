import system { FakeDisk }
import ./fixtures { early, file, late, scanned_file, set_time }

with Fs, Disk, FileInfo, FileControl = FakeDisk.new()

test "a file's turn is one reader's, until it closes the file" {
  file("a")
  first = io.open("/a")
  second = io.open("/a")
  expect take_turn(first) and not take_turn(second)
  first.close()
  expect take_turn(second) and not take_turn(io.open("/a"))
}

test "a disk without locks holds no reader up" {
  file("a")
  Disk.lock.answer_next(:failed(:unsupported))
  expect take_turn(io.open("/a"))
}

test "a time that the scan saw during another run's turn isn't the one to put back" {
  (top, scanned) = scanned_file(time: late)
  node = Node { ..scanned, lasting_read: each(none, some(:list), some(:digest)) }
  set_time("t/a", early)
  expect before_reading(top.open("a"), node) == FileTime.from_seconds(early)
}
