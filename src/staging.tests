import system { FakeDisk }
import ./fixtures { contents, file, folder, hard_link, paths_in }
import ./scan

test "what's written to a file after it was copied isn't lost"
    with Fs, Disk, FileInfo, FileControl = FakeDisk.new() {
  folder("t")
  file("store", "one")
  hard_link("t/a", "store")
  top = io.Folder.open_to_edit("/t")
  node = copy scan.read_tree(top).nodes[1]
  staged = create(top)
  staged.add(top, 0, node, "")

  io.append_lines("/store", "two\n")
  expect staged.put_in_place(top, 0, node) fails NotAltered { reason: :changed, .. }
  remove(top)
  expect contents("t/a") == contents("store") and paths_in("t") == ["t", "t/a"]
}
