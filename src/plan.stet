// Decides all that a run will do, before anything is altered.
import ./modes
import ./times { Time }
import ./tree { Mode, Tree }

pub type Action = set_mode(Mode) | set_times(modified: Time, accessed: Time)

// `node` is a position in the tree's nodes.
pub data Step { node: Size, action: Action }

// Returns the steps in the order that they have to be taken.
pub fn steps_for(tree: Tree, cutoff: Time) -> List<Step> {
  var steps = List<Step>()
  for index, node in tree.nodes {
    mode = modes.standard(node.kind, node.mode)
    if mode != node.mode { steps.push(Step { node: index, action: :set_mode(mode) }) }
  }

  for index, node in tree.nodes {
    modified = min(node.modified, cutoff)
    accessed = min(node.accessed, cutoff)

    // The scan itself may have moved the access time of a folder or a link, so that's put back.
    was_read = node.kind is :folder | :link
    if was_read or modified != node.modified or accessed != node.accessed {
      steps.push(Step { node: index, action: :set_times(modified, accessed) })
    }
  }

  steps
}

// Returns the tree as it is once the steps have been taken.
pub fn outcome(take tree: Tree, steps: [Step]) -> Tree {
  for step in steps {
    edit node = tree.nodes[step.node]
    match step.action {
      :set_mode(mode) => node.mode = mode
      :set_times(modified, accessed) => (node.modified, node.accessed) = (modified, accessed)
    }
  }

  tree
}
