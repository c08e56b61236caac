// Sets a file's details in place. That shows at all of its names, so each has to be in the tree.
import file_details
import system
import unix { Metadata }
import ./bookmark { Bookmark }
import ./inspect
import ./modes
import ./rights
import ./times { Time }
import ./tree { Identity, Mode, Node }
import ./tree_paths { path_text }

pub table Reason | message: Str {
  changed        | "another program changed it during the run"
  shared         | "it has a hard link outside the tree"
  mode_not_kept  | "this disk can't store its standard mode"
  rule_not_kept  | "the system won't give it its ruled mode"
  owner_not_kept | "its ruled mode has a set-ID bit, and a copy can't keep its owner and group"
  time_not_kept  | "this disk can't store its new time"
}

pub data NotAltered { path: Text, reason: Reason }

pub NotAltered is Shown {
  fn text(self) -> LogLine {
    system.unquoted_line("{path_text(@path)}: {@reason.message}")
  }
}

pub fn set_mode(edit place: Bookmark, node: Node, mode: Mode) {
  claim before file_details.set_metadata(_, name) { is_confirmed(node, name) }
  claim never uses files except [files.read, file_details.set_metadata]

  // Usually the first name sets them all, but an overlay file system may part them as it writes.
  for path in node.paths {
    name = place.go_to(path)
    now = inspect.look(place.folder(), name)
    if now.mode == mode { continue }
    confirm_own(now, node, path)

    // Linux would drop the bit without a word, and this user could never put it back.
    if (now.mode & mode & 0o2000) != 0 and not rights.keeps_set_group_id(now.group) {
      fail NotAltered { path, reason: :rule_not_kept }
    }

    file_details.set_metadata(place.folder(), name, mode: mode)
    if inspect.look(place.folder(), name).mode != mode {
      is_standard = mode == modes.standard(node.kind, node.mode)
      fail NotAltered { path, reason: if is_standard { :mode_not_kept } else { :rule_not_kept } }
    }
  }
}

pub fn set_times(edit place: Bookmark, node: Node, modified: Time, accessed: Time) {
  claim before file_details.set_metadata(_, name) { is_confirmed(node, name) }
  claim never uses files except [files.read, file_details.set_metadata]

  for path in node.paths {
    name = place.go_to(path)
    now = inspect.look(place.folder(), name)
    if has_times(now, modified, accessed) { continue }
    confirm_own(now, node, path)
    file_details.set_metadata(
      place.folder(),
      name,
      modified: times.to_file_time(modified),
      accessed: times.to_file_time(accessed),
    )

    // A disk that can't store a time keeps another without a word, and that may be a later one.
    if not has_times(inspect.look(place.folder(), name), modified, accessed) {
      fail NotAltered { path, reason: :time_not_kept }
    }
  }
}

// The latest look was at this name, and found the scanned file with no more names than the tree
// has.
spec fn is_confirmed(node: Node, name: Str) -> Bool {
  last inspect.look(_, name) returned now
    and now.device == node.identity.device
    and now.inode == node.identity.inode
    and (now.kind is :folder or now.links <= node.paths.size)
}

fn has_times(now: Metadata, modified: Time, accessed: Time) -> Bool {
  times.of(now.modified) == modified and times.of(now.accessed) == accessed
}

// Fails unless this is still the file that was scanned, and the tree has all of its names.
fn confirm_own(now: Metadata, node: Node, path: Str) {
  if Identity.of(now) != node.identity { fail NotAltered { path, reason: :changed } }
  if now.kind is not :folder and now.links > node.paths.size {
    fail NotAltered { path, reason: :shared }
  }
}
