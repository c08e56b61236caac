// Makes a new file that can take the place of one in the tree.
import file_details
import io
import system
import unix { FileControl, FileInfo, Metadata }
import ./access_times
import ./alter { NotAltered }
import ./inspect
import ./modes
import ./times
import ./tree { Mode, Node }

// Makes `name` in `into`, with the node's contents, permissions and times. A link gets `target`.
// `new_mode` is the mode that it's to end with.
pub fn make(top: io.Folder, node: Node, target: Str, new_mode: Mode, into: io.Folder, name: Str) {
  // No mode that it sets has a bit that the original lacked.
  claim before file_details.set_metadata(_, _, given) {
    if given is some(mode) { (mode | node.mode) == node.mode }
  }

  // A copy that's to be set-ID was seen to have the original's owner and group.
  claim if succeeds and (new_mode & 0o6000) != 0 {
    any inspect.look(_, looked_at) returned replica {
      any file_details.metadata_in(_, path) returned found {
        looked_at == name
          and path == node.paths[0]
          and found is some(original)
          and original.user == replica.user
          and original.group == replica.group
      }
    }
  }

  original = file_details.metadata_in(top, node.path()) else fail top.error(node.path(), :missing)
  match node.kind {
    :file => copy_file(top, node, into, name)
    :link => {
      if node.is_shared() { access_times.put_back_link(top, node, original) }
      made = FileControl.any_link_in(system.raw_name_bytes(target), into.handle, name)
      if made is :failed(reason) { fail top.error(node.path(), reason) }
      copy_owner(original, into, name)
    }
    :pipe => {
      made = FileControl.make_pipe_in(into.handle, name, 0o600)
      if made is :failed(reason) { fail top.error(node.path(), reason) }
      copy_owner(original, into, name)
    }
    :folder | :socket | :char_device | :block_device | :unknown =>
      panic("a plan only copies what `can_be_copied` allows")
  }

  // With another owner or group, a set-ID program would run with someone else's rights.
  if modes.has_set_id(new_mode) {
    replica = inspect.look(into, name)
    if replica.user != original.user or replica.group != original.group {
      fail NotAltered { path: node.path(), reason: :owner_not_kept }
    }
  }

  mode = modes.of_copy(node.mode, new_mode)
  file_details.set_metadata(
    into,
    name,
    mode: if node.kind is :link { none } else { mode },
    modified: times.to_file_time(node.modified),
    accessed: times.to_file_time(node.accessed),
  )

  // Linux may drop the set-group-ID bit without a word, and there may be no later step to notice.
  if modes.has_set_id(mode) and inspect.look(into, name).mode != mode {
    fail NotAltered { path: node.path(), reason: :rule_not_kept }
  }
}

fn copy_file(top: io.Folder, node: Node, into: io.Folder, name: Str) {
  original = top.open(node.path())
  replica = into.create_new(name, replacing: node.path(), replacing_in: top)
  access_times.read_in_turn(original, node, :read_anyway, () => copy_contents(original, replica))
  copy_attributes(original, replica)
  replica.close()
}

fn copy_contents(original: io.File, replica: io.File) {
  var size: Size = 0
  original.read_with(piece => {
    // Skipping zeros keeps a sparse file, such as a disk image, from filling the disk.
    if piece.any(byte => byte != 0) { replica.write_at(size, piece) }
    size += piece.size
  })

  replica.resize(size)
}

// `create_new` copies most extended attributes, but a write clears a program's capabilities.
fn copy_attributes(original: io.File, replica: io.File) {
  for bytes in file_details.attributes(original) {
    name = bytes.utf8() else fail original.error(:not_utf8)
    value = match FileInfo.get_attribute(original.handle, name) {
      :ok(value) => value
      :failed(reason) => fail original.error(reason)
    }

    if FileInfo.get_attribute(replica.handle, name) is :ok(copied) and copied == value { continue }
    if FileControl.set_attribute(replica.handle, name, value) is :failed(reason) {
      fail original.error(reason)
    }
  }
}

// Keeps the group and the owner where this user may, as `create_new` does for a regular file.
fn copy_owner(original: Metadata, into: io.Folder, name: Str) {
  file_details.set_metadata(
    into,
    name,
    group: original.group,
  ) catch io.Error { reason: :denied, .. } {}

  file_details.set_metadata(
    into,
    name,
    user: original.user,
  ) catch io.Error { reason: :denied, .. } {}
}
