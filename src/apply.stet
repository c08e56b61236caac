// Takes a plan's steps on the disk.
import io
import ./alter
import ./plan { Step }
import ./tree { Tree }

// Counts the finished steps in `done`, and stops at the first that fails.
pub fn take_steps(top: io.Folder, tree: Tree, steps: [Step], edit done: Size) {
  for step in steps {
    node = tree.nodes[step.node]
    match step.action {
      :set_mode(mode) => alter.set_mode(top, node, mode)
      :set_times(modified, accessed) => alter.set_times(top, node, modified, accessed)
    }

    done += 1
  }
}
