// Reads a tree from the disk.
import file_details
import file_trees { WalkEntry }
import io
import system { Disk, OpenFile }
import unix { FileInfo, Metadata }
import ./access_times { FirstSeen }
import ./tree { Entry, Tree, staging_name }
import ./tree_paths { path_text }

// What's mounted in a tree is also somewhere else, or isn't part of a release at all, as /proc
// isn't.
pub data MountPoint { path: Text }

pub MountPoint is Shown {
  fn text(self) -> LogLine {
    system.unquoted_line("{path_text(@path)}: something is mounted here")
  }
}

// Fails if any part can't be read, since hard links and pairs can't be judged from part of a tree.
pub fn read_tree(top: io.Folder) -> Tree {
  metadata = file_details.metadata_of(top)
  home = Home {
    device: metadata.device,
    mount: mount_of(top.handle) catch e { fail top.error("", e) },
  }

  var entries: List<Entry> = [Entry { path: "", metadata, target: "" }], has_leftover = false
  var first_seen = FirstSeen()
  file_trees.walk_in(top, found => {
    match found.event {
      :found(_) => {}
      :failed(reason) => fail file_trees.error_at(found, reason)
      :leaving(_) => return :enter
    }

    var entry = read_entry(found)
    if is_mount_point(found, entry.metadata, home) { fail MountPoint { path: entry.path } }
    if entry.path == staging_name {
      if entry.metadata.kind is not :folder { fail file_trees.error_at(found, :not_folder) }
      has_leftover = true
      return :skip
    }

    // Reading a link moves its access time, and that shows at any other name that it has.
    if entry.metadata.kind is :link and entry.metadata.links > 1 {
      entry.metadata.accessed = first_seen.note(entry.metadata)
    }

    entries.push(entry)
    :enter
  })

  Tree { ..Tree.of(entries), has_leftover }
}

fn read_entry(found: WalkEntry) -> Entry {
  metadata = file_trees.metadata_of(found) else fail file_trees.error_at(found, :changed)
  target = if metadata.kind is :link { file_trees.link_target_of(found) } else { [] }
  Entry {
    path: system.decode_file_name(found.relative_path),
    metadata,
    target: system.decode_file_name(target),
  }
}

// Where the top of the tree is. Linux before 5.8 doesn't name the mount.
data Home { device: Int, mount: Int? }

// A bind mount keeps its device, and on an overlay a file's device may differ from its folder's. So
// the mount's own number is used where it can be had, which takes an open file.
fn is_mount_point(found: WalkEntry, metadata: Metadata, home: Home) -> Bool {
  is_on_other_device = metadata.device != home.device
  match metadata.kind {
    :link => false
    :folder => is_on_other_device or is_on_other_mount(found, home)
    :file if home.mount is not none => is_on_other_mount(found, home)
    else => is_on_other_device
  }
}

fn is_on_other_mount(found: WalkEntry, home: Home) -> Bool {
  match Disk.open(:below(found.folder, found.name), :read, :default) {
    :ok(file) => mount_of(file) != home.mount
    // Such a file can still be given its mode, and such a folder fails when the walk enters it.
    :failed(:denied) => false
    :failed(reason) => fail reason
  }
}

fn mount_of(file: OpenFile) -> Int? {
  match FileInfo.id_of(file) {
    :ok(identity) => identity.mount
    :unsupported => none
    :failed(reason) => fail reason
  }
}
