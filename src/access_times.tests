import system { FakeDisk }
import ./fixtures { early, file, folder, late, set_time }
import ./scan

with Fs, Disk, FileInfo, FileControl = FakeDisk.new()

test "a file's turn is one reader's, until it closes the file" {
  file("a")
  first = io.open("/a")
  second = io.open("/a")
  expect take_turn(first) and not take_turn(second)
  first.close()
  expect take_turn(second) and not take_turn(io.open("/a"))
}

test "a disk without locks holds no reader up" {
  file("a")
  Disk.lock.answer_next(:failed(:unsupported))
  expect take_turn(io.open("/a"))
}

test "a time that the scan saw during another run's turn isn't the one to put back" {
  folder("t")
  file("t/a")
  set_time("t/a", late)
  top = io.Folder.open_to_edit("/t")
  node = Node {
    ..scan.read_tree(top).nodes[1],
    lasting_read: each(none, some(:list), some(:digest)),
  }

  set_time("t/a", early)
  expect before_reading(top.open("a"), node) == FileTime.from_seconds(early)
}
