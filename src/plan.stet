// Decides all that a run will do, before anything is altered.
import system
import ./clamp { Pair }
import ./modes
import ./report
import ./times { Time }
import ./tree { Mode, Node, Tree }

pub type Action = set_mode(Mode) | set_times(modified: Time, accessed: Time)

// In each of these, `node` is a position in the tree's nodes.
pub data Step { node: Size, action: Action, syncs_first: Bool = false }
pub data Replacement { node: Size, new_target: Text? }

// The parts are carried out in this order.
pub data Plan {
  // These are first, since nothing can be removed or replaced in a read-only folder.
  folder_modes: List<Step> = [],
  removes_leftover: Bool = false,
  replacements: List<Replacement> = [],
  details: List<Step> = [],
}

pub table Obstacle | message: Str {
  cannot_copy      | "it has a hard link outside the tree, and can't be copied"
  circle           | "the pairs say that it's generated from itself"
}

pub data Impossible { path: Text, obstacle: Obstacle }

pub Impossible is Shown {
  fn text(self) -> LogLine {
    system.unquoted_line("{report.path_text(@path)}: {@obstacle.message}")
  }
}

// `new_targets` is by position in the tree's nodes.
pub fn make(tree: Tree, cutoff: Time, pairs: [Pair], new_targets: Map<Size, Text>) -> Plan {
  new_times = clamp.new_times(tree.nodes.map(node => node.modified), pairs, cutoff) catch circle {
    fail Impossible { path: tree.nodes[circle.member].path(), obstacle: :circle }
  }

  // The earliest time is set first, so that every pair is in order even if the run stops partway.
  in_order =
    List<Size>.filled_by(tree.nodes.size, index => index).sorted_by(index => new_times[index])

  paired = Set.of(pairs.map(pair => pair.source) + pairs.map(pair => pair.generated))
  var plan = Plan { removes_leftover: tree.has_leftover }, synced_for: Time? = none
  for index in in_order {
    node = tree.nodes[index]
    work = work_for(node, new_times[index], cutoff)
    new_target = new_targets.get(index)
    if work.needs_copy or new_target is not none {
      plan.replacements.push(Replacement { node: index, new_target })
    }

    for action in work.actions {
      is_folder_mode = node.kind is :folder and action is :set_mode(_)
      edit steps = if is_folder_mode { plan.folder_modes } else { plan.details }

      // A power cut can keep a later change and lose an earlier one. So before a paired file moves,
      // all that were given earlier times are synced.
      syncs_first = action is :set_times(modified, _)
        and modified != node.modified
        and paired.has(index)
        and synced_for != modified

      if syncs_first { synced_for = new_times[index] }
      steps.push(Step { node: index, action, syncs_first })
    }
  }

  plan
}

data Work { needs_copy: Bool, actions: List<Action> }

fn work_for(node: Node, modified: Time, cutoff: Time) -> Work {
  // A file with hard links elsewhere is only altered if it gets its own copy.
  claim if succeeds and node.kind is not :folder and node.link_count > node.paths.size {
    result.needs_copy == (result.actions.size > 0)
  }

  // No time that has to change is missed.
  claim if succeeds and (node.modified != modified or node.accessed > cutoff) {
    result.actions.has(:set_times(modified, min(node.accessed, cutoff)))
  }

  var actions = List<Action>()
  mode = modes.standard(node.kind, node.mode)
  if mode != node.mode { actions.push(:set_mode(mode)) }

  // An access time that this run may have moved by reading is put back.
  accessed = min(node.accessed, cutoff)
  if node.was_read or modified != node.modified or accessed != node.accessed {
    actions.push(:set_times(modified, accessed))
  }

  needs_copy = node.is_shared() and not actions.is_empty()
  if needs_copy and not node.can_be_copied() {
    fail Impossible { path: node.path(), obstacle: :cannot_copy }
  }

  Work { needs_copy, actions }
}

// Returns the tree as an inventory shows it once the plan has been carried out.
pub fn Plan.outcome(self, take tree: Tree) -> Tree {
  for replacement in @replacements {
    if replacement.new_target is some(target) { tree.nodes[replacement.node].target = target }
  }

  for step in @folder_modes + @details {
    edit node = tree.nodes[step.node]
    match step.action {
      :set_mode(mode) => node.mode = mode
      :set_times(modified, accessed) => (node.modified, node.accessed) = (modified, accessed)
    }
  }

  tree
}
