// Replaces files. All the replacements are made in one private folder and synced together, and
// only then renamed into place. So each name has its old file or a whole new one at every moment.
import file_details
import io
import unix { Metadata }
import ./alter { NotAltered }
import ./bookmark { Bookmark }
import ./inspect
import ./replicas
import ./times
import ./tree { Identity, Mode, Node, staging_name }
import ./tree_paths { parent_of }

pub type Staging { folder: io.Folder }

pub fn create(top: io.Folder) -> Staging {
  keeping_times(top, "", () => top.make_folders(staging_name, mode: 0o700))
  Staging { folder: top.subfolder(staging_name) }
}

// Makes one replacement, with a name for each of the node's paths, so that they stay one file.
pub fn Staging.add(self, top: io.Folder, number: Size, node: Node, target: Str, new_mode: Mode) {
  first = staged_name(number, 0)
  {
    replicas.make(top, node, target, new_mode, @folder, first)
    for at in 1..node.paths.size {
      file_details.make_hard_link_in(@folder, first, staged_name(number, at))
    }
  } catch io.Error(e) {
    fail top.error(node.path(), e.reason)  // A staged name would mean nothing to the user.
  }
}

pub fn Staging.sync(self) {
  claim if succeeds { io.Folder.sync_tree(_, "") returned _ }

  @folder.sync_tree()
}

// Returns the identity of the file that now has the node's paths.
pub fn Staging.put_in_place(self, top: io.Folder, number: Size, node: Node) -> Identity {
  // Stopping between two of its names would make two files of one. So first find out whether this
  // user may alter each folder, by giving it the times that it has.
  if node.paths.size > 1 {
    for folder in Set.of(node.paths.map(path => "{parent_of(path)}")) {
      keeping_times(top, folder, () => {})
    }
  }

  identity = Identity.of(inspect.look(@folder, staged_name(number, 0)))
  for at, path in node.paths {
    // What someone wrote since the scan may not be in the copy.
    now = inspect.look(top, path)
    is_unchanged = Identity.of(now) == node.identity
      and now.size == node.size
      and times.of(now.modified) == node.modified

    if not is_unchanged { fail NotAltered { path, reason: :changed } }
    keeping_times(top, parent_of(path), () => {
      @folder.rename(staged_name(number, at), path, durable: false, into: top)
    })
  }

  identity
}

// Removes the staging folder, if there is one. It fails if that holds anyone else's files.
pub fn remove(top: io.Folder) {
  claim before io.Folder.remove(_, name, _) { name == staging_name or is_staged_name(name) }
  claim never uses files except [files.read, io.Folder.remove, file_details.set_metadata]

  if not top.exists(staging_name) { return }
  folder = top.subfolder(staging_name)
  for name in folder.list_names() {
    if is_staged_name(name) { folder.remove(name, durable: false) }
  }

  keeping_times(top, "", () => top.remove(staging_name))
}

fn staged_name(number: Size, path_number: Size) -> Text { "{number}-{path_number}" }

fn is_staged_name(name: Str) -> Bool {
  (number, some(path_number)) = name.cut('-') else return false
  number.to_u64() is not none and path_number.to_u64() is not none
}

// Adding or removing a name moves a folder's time. It's put back at once, and not at the end of the
// run, since a run that stops early would leave the next one no way to know it.
fn keeping_times(top: io.Folder, folder: Str, change: fn() fails io.Error) {
  var place = Bookmark.new(top)
  name = place.go_to(folder)
  was = inspect.look(place.folder(), name)

  // Whoever may write in a folder can move its time, but only its owner can put that back. So find
  // out while there's nothing to put back.
  set_times(place.folder(), name, was)
  change() catch e {
    set_times(place.folder(), name, was)  // A call that failed may still have made its change.
    fail e
  }

  set_times(place.folder(), name, was)
}

fn set_times(parent: io.Folder, name: Str, like: Metadata) {
  file_details.set_metadata(parent, name, modified: like.modified, accessed: like.accessed)
}
