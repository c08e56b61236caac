// Builds trees on the simulated machine, and looks at them.
import file_details
import io
import system { FileTime }
import unix { FileControl, Metadata }
import ./scan
import ./tree { Node }

// Times, in seconds since 1970.
pub const early = 1_600_000_000   // 2020-09-13T12:26:40Z
pub const cutoff = 1_700_000_000  // 2023-11-14T22:13:20Z
pub const late = 1_800_000_000    // 2027-01-15T08:00:00Z

// The numbers by which Linux tells file systems apart.
pub const ext4 = 0xef53
pub const fuse = 0x6573_5546

// Contents, with the digests that sha256sum gives them.
pub table Sample | contents: Str | digest: Str {
  empty          | ""            | "e3b0c44298fc1c149afbf4c8996fb92427ae41e4649b934ca495991b7852b855"
  abc            | "abc"         | "ba7816bf8f01cfea414140de5dae2223b00361a396177a9cb410ff61f20015ad"
  abd            | "abd"         | "a52d159f262b2c6ddb724a61840befc36eb30c88877a4030b65cbe86298449c9"
  source         | "(app)\n"     | "2e36321b78a143393d4c4a7ef79b05870fcde6abf4a589cfc6eed31307fccd72"
  cache          | ";ELC\n"      | "1a0c55988f13f70c8473594eaa76c018f7b054b91b9e715d7f91e9a5c6564c69"
  key            | "key\n"       | "a7998f247bd965694ff227fa325c81169a07471a8b6808d3e002a486c4e65975"
  su             | "su\n"        | "d928f50882dafa9d44254d694a9c1a6d56e9aaae3d5ecb39d82cbaaad56b2a9e"
  x              | "x"           | "2d711642b726b04401627ca9fbac32f5c8530fb1903cc4db02258717921a4881"
}

// Paths here are relative to the machine's root.
fn root() -> io.Folder { io.Folder.open_to_edit("/") }

pub fn folder(path: Str, mode: Int = 0o755) {
  root().make_folders(path)
  set_mode(path, mode)
}

pub fn file(path: Str, contents: Str = "", mode: Int = 0o644) {
  root().save(path, contents)
  set_mode(path, mode)
}

pub fn link(path: Str, target: Str) {
  root().with_parent(path, (parent, name) => {
    expect FileControl.any_link_in(target.bytes, parent.handle, name.bytes) is :done
  })
}

pub fn hard_link(path: Str, existing: Str) {
  file_details.make_hard_link_in(root(), existing, path)
}

pub fn set_mode(path: Str, mode: Int) { file_details.set_metadata(root(), path, mode: mode) }

pub fn set_time(path: Str, seconds: Int, nanos: Int = 0) {
  time = FileTime.from_seconds(seconds, nanos)
  file_details.set_metadata(root(), path, modified: time, accessed: time)
}

// Returns a folder's path and those of all that it holds.
pub fn paths_in(top: Str) -> List<Text> {
  var paths: List<Text> = [top]
  paths.append(root().subfolder(top).walk(enter: _ => true).map(entry => "{top}/{entry.name}"))
  paths
}

pub fn set_all_times(top: Str, seconds: Int) {
  for path in paths_in(top) { set_time(path, seconds) }
}

pub fn details(path: Str) -> Metadata {
  file_details.metadata_in(root(), path) else panic("{path} is missing")
}

pub fn contents(path: Str) -> Text { root().read_text(path) }

pub fn target(path: Str) -> Text {
  system.decode_file_name(file_details.link_target_in(root(), path))
}

// Scans the tree /t, which holds one entry, and returns its top and that entry's node.
pub fn scan_one_entry() -> (io.Folder, Node) {
  top = io.Folder.open_to_edit("/t")
  [_, node] = scan.read_tree(top).nodes else panic("/t doesn't hold just one entry")
  (top, node)
}

// Builds and scans a tree that holds just the file t/a.
pub fn scanned_file(contents: Str = "", mode: Int = 0o644, time: Int = early) -> (io.Folder, Node) {
  folder("t")
  file("t/a", contents, mode)
  set_time("t/a", time)
  scan_one_entry()
}
