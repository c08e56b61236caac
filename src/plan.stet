// Decides all that a run will do, before anything is altered.
import ./modes
import ./tree { Mode, Tree }

pub type Action = set_mode(Mode)

// `node` is a position in the tree's nodes.
pub data Step { node: Size, action: Action }

// Returns the steps in the order that they have to be taken.
pub fn steps_for(tree: Tree) -> List<Step> {
  var steps = List<Step>()
  for index, node in tree.nodes {
    mode = modes.standard(node.kind, node.mode)
    if mode != node.mode { steps.push(Step { node: index, action: :set_mode(mode) }) }
  }

  steps
}

// Returns the tree as it is once the steps have been taken.
pub fn outcome(take tree: Tree, steps: [Step]) -> Tree {
  for step in steps {
    edit node = tree.nodes[step.node]
    match step.action {
      :set_mode(mode) => node.mode = mode
    }
  }

  tree
}
