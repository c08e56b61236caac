import system { FakeDisk }
import ./fixtures { contents, details, early, file, folder, hard_link, late, paths_in, set_time }
import ./scan

with Fs, Disk, FileInfo, FileControl = FakeDisk.new()

// Stages a copy of t/a, which is a hard link to the file store.
fn staged_copy(mode: Int = 0o644) -> (io.Folder, Node, Staging) {
  folder("t")
  file("store", "one", mode)
  set_time("store", early)
  hard_link("t/a", "store")
  top = io.Folder.open_to_edit("/t")
  node = copy scan.read_tree(top).nodes[1]
  staged = create(top)
  staged.add(top, 0, node, "")
  (top, node, staged)
}

test "what's written to a file after it was copied isn't lost" {
  (top, node, staged) = staged_copy()
  io.append_lines("/store", "two\n")
  expect staged.put_in_place(top, 0, node) fails NotAltered { reason: :changed, .. }
  remove(top)
  expect contents("t/a") == contents("store") and paths_in("t") == ["t", "t/a"]
}

type Sign = size | time | identity

test "a write is noticed even if it leaves only one sign" {
  (top, node, staged) = staged_copy()
  sign = each(Sign.all)
  written = if sign is :size { "three" } else { "two" }
  if sign is :identity { file("t/a", written) } else { top.open_to_write("a").write_at(0, written) }
  set_time("t/a", if sign is :time { late } else { early })
  expect staged.put_in_place(top, 0, node) fails NotAltered { reason: :changed, .. }
  expect contents("t/a") == written
}

test "a copy never runs with its owner's rights, even before its mode is set" {
  (top, node, staged) = staged_copy(0o6750)
  _ = staged.put_in_place(top, 0, node)
  expect details("t/a").mode == 0o750 and details("store").mode == 0o6750
}

test is_staged_name {
  "0-0"      => true
  "12-345"   => true
  "12"       => false
  "notes-1"  => false
  "1-notes"  => false
  "2027-1-6" => false
  "-"        => false
}
