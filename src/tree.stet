// A release folder as it's held in memory. Paths are relative to its top, whose own path is "".
import system { FileKind }
import unix { Metadata }
import ./times { Time }

// The folder at the top of a tree where a run prepares replacements. It's no part of the release.
pub const staging_name = ".normalize-tree-staging"

pub type Mode = Int where 0 <= it <= 0o7777

// What tells one file on the machine from another.
pub data Identity { device: Int, inode: Int }

pub fn Identity.of(metadata: Metadata) -> Identity {
  Identity { device: metadata.device, inode: metadata.inode }
}

// A read by this run whose access time isn't put back at once. The disk may then have a later time
// than the node's `accessed`, so the plan has to set that even if it's early.
pub type LastingRead =
  | scan    // The scan reads each folder and link.
  | list    // It was read before the scan, as a list of pairs or rules, or as a link to one.
  | digest  // It's still to be read for its digest, by a user who may not put its time back.

// One file, folder or link. A file that has several hard links in the tree is one node.
pub data Node {
  paths: List<Text>,  // sorted
  kind: FileKind,
  mode: Mode,
  modified: Time,
  accessed: Time,
  size: Int,
  target: Text,  // empty unless it's a symbolic link
  identity: Identity,
  link_count: Int,
  lasting_read: LastingRead?,
} where paths.size > 0

pub fn Node.path(self) -> Str { @paths[0] }

// Whether altering it would also alter what some other path names.
pub fn Node.is_shared(self) -> Bool { @kind is not :folder and @link_count > @paths.size }

pub fn Node.can_be_copied(self) -> Bool { @kind is :file | :link | :pipe }

// What a scan saw at one path.
pub data Entry { path: Text, metadata: Metadata, target: Text }

pub data Tree {
  nodes: List<Node>,
  by_path: Map<Text, Size>,    // each path's position in `nodes`, sorted by path
  has_leftover: Bool = false,  // whether a run that was killed left its staging folder
}

pub fn Tree.of(take entries: List<Entry>) -> Tree {
  // A node's paths are all names of its own file, and each entry is counted once. Otherwise a file
  // with a name outside the tree could pass for one that has none.
  claim every node in result.nodes { is_named_by(node, old entries) }
  claim result.nodes.sum(node => node.paths.size) == (old entries).size

  entries.sort_by(entry => entry.path[..])
  var tree = Tree { nodes: [], by_path: Map() }, by_identity = Map<Identity, Size>()
  for at, entry in entries {
    invariant tree.nodes.sum(node => node.paths.size) == at
    invariant every identity, i in by_identity {
      i < tree.nodes.size and tree.nodes[i].identity == identity
    }

    // Two names of one symbolic link can lead to different places, so each is a node of its own.
    can_have_other_names = entry.metadata.links > 1 and entry.metadata.kind is not :folder | :link
    index = if can_have_other_names {
      by_identity.get_or_insert(Identity.of(entry.metadata), tree.nodes.size)
    } else {
      tree.nodes.size
    }

    tree.by_path[entry.path] = index
    if index < tree.nodes.size {
      tree.nodes[index].paths.push(entry.path)
    } else {
      tree.nodes.push(node_of(entry))
    }
  }

  tree
}

spec fn is_named_by(node: Node, entries: [Entry]) -> Bool {
  (any entry in entries {
    entry.path == node.paths[0] and entry.metadata.links == node.link_count
  })
    and every path in node.paths {
      any entry in entries {
        entry.path == path
          and entry.metadata.device == node.identity.device
          and entry.metadata.inode == node.identity.inode
      }
    }
}

fn node_of(entry: Entry) -> Node {
  metadata = entry.metadata
  Node {
    paths: [entry.path],
    kind: metadata.kind,
    mode: metadata.mode,
    modified: times.of(metadata.modified),
    accessed: times.of(metadata.accessed),
    size: metadata.size,
    target: entry.target,
    identity: Identity.of(metadata),
    link_count: metadata.links,
    lasting_read: if metadata.kind is :folder | :link { :scan } else { none },
  }
}
