// Builds trees on the simulated machine, and looks at them.
import file_details
import io
import system { FileTime }
import unix { FileControl, Metadata }
import ./scan
import ./tree { Node }

// Times, in seconds since 1970.
pub const early = 1_600_000_000   // 2020-09-13T12:26:40Z
pub const cutoff = 1_700_000_000  // 2023-11-14T22:13:20Z
pub const late = 1_800_000_000    // 2027-01-15T08:00:00Z

// Paths here are relative to the machine's root.
fn root() -> io.Folder { io.Folder.open_to_edit("/") }

pub fn folder(path: Str, mode: Int = 0o755) {
  root().make_folders(path)
  set_mode(path, mode)
}

pub fn file(path: Str, contents: Str = "", mode: Int = 0o644) {
  root().save(path, contents)
  set_mode(path, mode)
}

pub fn link(path: Str, target: Str) {
  root().with_parent(path, (parent, name) => {
    expect FileControl.any_link_in(target.bytes, parent.handle, name.bytes) is :done
  })
}

pub fn hard_link(path: Str, existing: Str) {
  file_details.make_hard_link_in(root(), existing, path)
}

pub fn set_mode(path: Str, mode: Int) { file_details.set_metadata(root(), path, mode: mode) }

pub fn set_time(path: Str, seconds: Int, nanos: Int = 0) {
  time = FileTime.from_seconds(seconds, nanos)
  file_details.set_metadata(root(), path, modified: time, accessed: time)
}

// Returns a folder's path and those of all that it holds.
pub fn paths_in(top: Str) -> List<Text> {
  var paths: List<Text> = [top]
  paths.append(root().subfolder(top).walk(enter: _ => true).map(entry => "{top}/{entry.name}"))
  paths
}

pub fn set_all_times(top: Str, seconds: Int) {
  for path in paths_in(top) { set_time(path, seconds) }
}

pub fn details(path: Str) -> Metadata {
  file_details.metadata_in(root(), path) else panic("{path} is missing")
}

pub fn contents(path: Str) -> Text { root().read_text(path) }

pub fn target(path: Str) -> Text {
  system.decode_file_name(file_details.link_target_in(root(), path))
}

// Scans the tree /t, which holds one entry, and returns its top and that entry's node.
pub fn scan_one_entry() -> (io.Folder, Node) {
  top = io.Folder.open_to_edit("/t")
  [_, node] = scan.read_tree(top).nodes else panic("/t doesn't hold just one entry")
  (top, node)
}

// Builds and scans a tree that holds just the file t/a.
pub fn scanned_file(contents: Str = "", mode: Int = 0o644, time: Int = early) -> (io.Folder, Node) {
  folder("t")
  file("t/a", contents, mode)
  set_time("t/a", time)
  scan_one_entry()
}
