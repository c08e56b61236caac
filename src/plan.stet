// Decides all that a run will do, before anything is altered.
import system
import ./modes
import ./report
import ./times { Time }
import ./tree { Mode, Node, Tree }

pub type Action = set_mode(Mode) | set_times(modified: Time, accessed: Time)

// In each of these, `node` is a position in the tree's nodes.
pub data Step { node: Size, action: Action }
pub data Replacement { node: Size, new_target: Text? }

// The parts are carried out in this order.
pub data Plan {
  removes_leftover: Bool = false,
  // These are early, since nothing can be replaced in a read-only folder.
  folder_modes: List<Step> = [],
  replacements: List<Replacement> = [],
  details: List<Step> = [],
}

// A socket or a device that would have to be altered, and has a hard link outside the tree.
pub data CannotCopy { path: Text }

pub CannotCopy is Shown {
  fn text(self) -> LogLine {
    system.unquoted_line(
      "{report.path_text(@path)}: it has a hard link outside the tree, and can't be copied"
    )
  }
}

// `new_targets` is by position in the tree's nodes.
pub fn make(tree: Tree, cutoff: Time, new_targets: Map<Size, Text>) -> Plan {
  var plan = Plan { removes_leftover: tree.has_leftover }
  for index, node in tree.nodes {
    work = work_for(node, min(node.modified, cutoff), cutoff)
    new_target = new_targets.get(index)
    if work.needs_copy or new_target is not none {
      plan.replacements.push(Replacement { node: index, new_target })
    }

    for action in work.actions {
      is_folder_mode = node.kind is :folder and action is :set_mode(_)
      edit steps = if is_folder_mode { plan.folder_modes } else { plan.details }
      steps.push(Step { node: index, action })
    }
  }

  plan
}

data Work { needs_copy: Bool, actions: List<Action> }

fn work_for(node: Node, modified: Time, cutoff: Time) -> Work {
  // A file with hard links elsewhere is only altered if it gets its own copy.
  claim if succeeds and node.kind is not :folder and node.link_count > node.paths.size {
    result.needs_copy == (result.actions.size > 0)
  }

  var actions = List<Action>()
  mode = modes.standard(node.kind, node.mode)
  if mode != node.mode { actions.push(:set_mode(mode)) }

  // The scan itself may have moved the access time of a folder or a link, so that's put back.
  was_read = node.kind is :folder | :link
  accessed = min(node.accessed, cutoff)
  if was_read or modified != node.modified or accessed != node.accessed {
    actions.push(:set_times(modified, accessed))
  }

  needs_copy = node.is_shared() and not actions.is_empty()
  if needs_copy and not node.can_be_copied() { fail CannotCopy { path: node.path() } }
  Work { needs_copy, actions }
}

// Returns the tree as an inventory shows it once the plan has been carried out.
pub fn Plan.outcome(self, take tree: Tree) -> Tree {
  for replacement in @replacements {
    if replacement.new_target is some(target) { tree.nodes[replacement.node].target = target }
  }

  for step in @folder_modes + @details {
    edit node = tree.nodes[step.node]
    match step.action {
      :set_mode(mode) => node.mode = mode
      :set_times(modified, accessed) => (node.modified, node.accessed) = (modified, accessed)
    }
  }

  tree
}
