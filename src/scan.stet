// Reads a tree from the disk.
import file_details
import file_trees { WalkEntry }
import io
import system
import ./tree { Entry, Tree, staging_name }

// Fails if any part can't be read, since hard links and pairs can't be judged from part of a tree.
pub fn read_tree(top: io.Folder) -> Tree {
  var entries: List<Entry> = [
    Entry { path: "", metadata: file_details.metadata_of(top), target: "" },
  ]
  var has_leftover = false
  file_trees.walk_in(top, found => {
    if found.relative_path == staging_name.bytes {
      if found.event is not :found(:folder) { fail file_trees.error_at(found, :not_folder) }
      has_leftover = true
      return :skip
    }

    match found.event {
      :found(_) => entries.push(read_entry(found))
      :failed(reason) => fail file_trees.error_at(found, reason)
      :leaving(_) => {}
    }

    :enter
  })

  Tree { ..Tree.of(entries), has_leftover }
}

fn read_entry(found: WalkEntry) -> Entry {
  metadata = file_trees.metadata_of(found) else fail file_trees.error_at(found, :changed)
  target = if metadata.kind is :link { file_trees.link_target_of(found) } else { [] }
  Entry {
    path: system.decode_file_name(found.relative_path),
    metadata,
    target: system.decode_file_name(target),
  }
}
