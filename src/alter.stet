// Sets a file's details in place. That shows at all of its names, so each has to be in the tree.
import file_details
import io
import system
import unix { Metadata }
import ./report
import ./tree { Identity, Mode, Node }

pub table Reason | message: Str {
  replaced       | "something else took its place during the run"
  shared         | "it has a hard link outside the tree"
  mode_not_kept  | "this disk can't store its standard mode"
}

pub data NotAltered { path: Text, reason: Reason }

pub NotAltered is Shown {
  fn text(self) -> LogLine {
    system.unquoted_line("{report.path_text(@path)}: {@reason.message}")
  }
}

pub fn set_mode(top: io.Folder, node: Node, mode: Mode) {
  // Usually the first name sets them all, but an overlay file system may part them as it writes.
  for path in node.paths {
    now = look(top, path)
    if now.mode == mode { continue }
    confirm_own(now, node, path)
    file_details.set_metadata(top, path, mode: mode)
    if look(top, path).mode != mode { fail NotAltered { path, reason: :mode_not_kept } }
  }
}

// Fails unless this is still the file that was scanned, and the tree has all of its names.
fn confirm_own(now: Metadata, node: Node, path: Str) {
  if Identity.of(now) != node.identity { fail NotAltered { path, reason: :replaced } }
  if now.kind is not :folder and now.links > node.paths.size {
    fail NotAltered { path, reason: :shared }
  }
}

fn look(top: io.Folder, path: Str) -> Metadata {
  file_details.metadata_in(top, path) else fail top.error(path, :missing)
}
