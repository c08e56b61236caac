// Keeps what a run prints out of its tree. Printing there would give a file a late time after it
// had been clamped, and a size that the inventory doesn't show.
import system
import ./inspect
import ./tree { Tree }
import ./tree_paths { path_text }

pub data OutputInTree { path: Text }

pub OutputInTree is Shown {
  fn text(self) -> LogLine {
    system.unquoted_line("{path_text(@path)}: the run's own output can't go into the tree")
  }
}

pub fn confirm_outside(tree: Tree) {
  streams = [inspect.identity_at("/proc/self/fd/1"), inspect.identity_at("/proc/self/fd/2")]
  if tree.nodes.first_where(node => streams.has(node.identity)) is some(node) {
    fail OutputInTree { path: node.path() }
  }
}
