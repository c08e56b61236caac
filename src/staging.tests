import system { FakeDisk, FileTime }
import ./fixtures {
  contents, details, early, file, folder, hard_link, late, link, paths_in, scan_one_entry, set_time,
}

with Fs, Disk, FileInfo, FileControl = FakeDisk.new()

// Stages a copy of t/a, which is a hard link to the file store.
fn staged_copy(mode: Int = 0o644, new_mode: Mode = 0o644) -> (io.Folder, Node, Staging) {
  share(mode)
  stage(new_mode)
}

fn share(mode: Int) {
  folder("t")
  file("store", "one", mode)
  set_time("store", early)
  hard_link("t/a", "store")
}

fn stage(new_mode: Mode) -> (io.Folder, Node, Staging) {
  (top, node) = scan_one_entry()
  staged = create(top)
  staged.add(top, 0, node, "", new_mode)
  (top, node, staged)
}

test "what's written to a file after it was copied isn't lost" {
  (top, node, staged) = staged_copy()
  io.append_lines("/store", "two\n")
  expect staged.put_in_place(top, 0, node) fails NotAltered { reason: :changed, .. }
  remove(top)
  expect contents("t/a") == contents("store") and paths_in("t") == ["t", "t/a"]
}

type Sign = size | time | identity

test "a write is noticed even if it leaves only one sign" {
  (top, node, staged) = staged_copy()
  sign = each(Sign.all)
  written = if sign is :size { "three" } else { "two" }
  if sign is :identity { file("t/a", written) } else { top.open_to_write("a").write_at(0, written) }
  set_time("t/a", if sign is :time { late } else { early })
  expect staged.put_in_place(top, 0, node) fails NotAltered { reason: :changed, .. }
  expect contents("t/a") == written
}

test "a copy never runs with its owner's rights, even before its mode is set" {
  (top, node, staged) = staged_copy(0o6750)
  _ = staged.put_in_place(top, 0, node)
  expect details("t/a").mode == 0o750 and details("store").mode == 0o6750
}

test "a copy has the special bits that stay, before it gets its name" {
  mode = each(0o4755, 0o2755, 0o1644)
  (top, node, staged) = staged_copy(mode, mode)
  _ = staged.put_in_place(top, 0, node)
  expect details("t/a").mode == mode and details("t/a").inode != details("store").inode
}

test "a copy that's to be set-ID has to keep the original's owner and group" {
  share(0o755)
  (user, group) = each((8, 0), (7, 8))
  file_details.chown("/store", user, group)
  Fs.user = 7  // Only root can give a file away, or to a group that it isn't in.
  expect stage(each(0o4755, 0o2755)) fails NotAltered { reason: :owner_not_kept, .. }
}

test "a shared link keeps the access time that another run has put back since the scan" {
  folder("t")
  link("store", "x")
  hard_link("t/a", "store")
  set_time("store", late)
  (top, node) = scan_one_entry()
  set_time("store", early)
  create(top).add(top, 0, node, "x", 0o777)
  expect details("store").accessed == FileTime.from_seconds(early)
}

test is_staged_name {
  "0-0"      => true
  "12-345"   => true
  "12"       => false
  "notes-1"  => false
  "1-notes"  => false
  "2027-1-6" => false
  "-"        => false
}
