// Decides all that a run will do, before anything is altered.
part plan_terms

import system
import ./clamp { Pair }
import ./modes
import ./times { Time }
import ./tree { Mode, Node, Tree }
import ./tree_paths { parent_of, path_text }

pub type Action = set_mode(Mode) | set_times(modified: Time, accessed: Time)

// In each of these, `node` is a position in the tree's nodes.
pub data Step { node: Size, action: Action, syncs_first: Bool = false }
pub data Replacement { node: Size, new_target: Text?, new_mode: Mode }

// The parts are carried out in this order.
pub data Plan {
  // These two are first, since nothing can be removed or replaced in a read-only folder.
  folder_modes: List<Step> = [],
  interim_modes: List<Step> = [],  // for the folders whose new modes would get in the way
  removes_leftover: Bool = false,
  replacements: List<Replacement> = [],
  details: List<Step> = [],
  final_modes: List<Step> = [],  // These give those folders their new modes again.
}

pub fn Plan.steps(self) -> List<Step> { @folder_modes + @interim_modes + @details + @final_modes }

pub table Obstacle | message: Str {
  cannot_copy      | "it has a hard link outside the tree, and can't be copied"
  circle           | "the pairs say that it's generated from itself"
}

pub data Impossible { path: Text, obstacle: Obstacle }

pub Impossible is Shown {
  fn text(self) -> LogLine {
    system.unquoted_line("{path_text(@path)}: {@obstacle.message}")
  }
}

// `new_targets` and `new_modes` are by position in the tree's nodes.
pub fn make(
  tree: Tree,
  cutoff: Time,
  pairs: [Pair],
  new_targets: Map<Size, Text>,
  new_modes: [Mode],
) -> Plan {
  require new_modes.size == tree.nodes.size

  // No time ends up later than the cutoff, or later than it was.
  claim if succeeds {
    every i, node in tree.nodes {
      result.after(i, node).modified <= min(node.modified, cutoff)
        and result.after(i, node).accessed == min(node.accessed, cutoff)
    }
  }

  // What's in no pair is only clamped.
  claim if succeeds {
    every i, node in tree.nodes {
      if every pair in pairs { pair.source != i and pair.generated != i } {
        result.after(i, node).modified == min(node.modified, cutoff)
      }
    }
  }

  // Declared pairs stay in order.
  claim if succeeds {
    every pair in pairs { keeps_order(result, pair, tree.nodes) }
  }

  claim before schedule(_, _, _, paired, _, _) {
    every pair in pairs { paired.has(pair.source) and paired.has(pair.generated) }
  }

  // Everything ends up with its new mode, and each new target goes to its own link.
  claim if succeeds {
    every i, node in tree.nodes {
      result.after(i, node).mode == new_modes[i]
        and result.after(i, node).target == (new_targets.get(i) else node.target)
    }
  }

  // Wherever a run stops, no step has given a bit that the new mode lacks, but a folder's loan.
  claim if succeeds {
    every step in result.folder_modes + result.interim_modes + result.details + result.final_modes {
      grants_no_more(step, tree.nodes, new_modes)
    }
  }

  // A file with hard links outside the tree gets its own copy before it's altered.
  claim if succeeds { copies_before_altering(result, tree.nodes) }
  claim if succeeds {
    are_called_for(result.replacements, tree.nodes, new_targets, new_modes)
  }

  // Apart from a circle of pairs, only a shared socket or device is ever refused.
  claim if fails Impossible { obstacle: :cannot_copy, .. } {
    any node in tree.nodes { is_stuck(node) }
  }

  new_times = clamp.new_times(tree.nodes.map(node => node.modified), pairs, cutoff) catch circle {
    fail Impossible { path: tree.nodes[circle.member].path(), obstacle: :circle }
  }

  paired = clamp.paired_files(pairs)
  var plan = schedule(tree, new_times, cutoff, paired, new_targets, new_modes)
  plan.interim_modes = interim_steps(tree, plan, new_modes)
  plan.final_modes = plan.interim_modes.map(step => Step {
    node: step.node,
    action: :set_mode(new_modes[step.node]),
  })

  prove every i, node in tree.nodes {
    plan.after(i, node) == normalized(node, new_times[i], cutoff, new_targets.get(i), new_modes[i])
  } by {
    needed_steps_normalize(plan, tree.nodes, new_times, cutoff, new_targets, new_modes, i)
  }

  plan
}

// Returns a step for each folder that needs another mode while the plan works inside it.
fn interim_steps(tree: Tree, plan: Plan, new_modes: [Mode]) -> List<Step> {
  claim every step in result {
    step.node < tree.nodes.size
      and tree.nodes[step.node].kind is :folder
      and step.action is :set_mode(_)
      and grants_no_more(step, tree.nodes, new_modes)
  }

  var get_names = Set<Text>(), hold_hard_links = Set<Text>()
  if plan.removes_leftover or not plan.replacements.is_empty() { get_names.add("") }  // for staging
  for replacement in plan.replacements {
    for path in tree.nodes[replacement.node].paths { get_names.add(parent_of(path)) }
  }

  for step in plan.details {
    node = tree.nodes[step.node]
    if node.kind is :folder or node.link_count == 1 { continue }
    for path in node.paths { hold_hard_links.add(parent_of(path)) }
  }

  var steps = List<Step>()
  for index, node in tree.nodes {
    if node.kind is not :folder { continue }
    mode =
      modes.interim(new_modes[index], get_names.has(node.path()), hold_hard_links.has(node.path()))
    if mode != new_modes[index] { steps.push(Step { node: index, action: :set_mode(mode) }) }
  }

  steps
}

fn schedule(
  tree: Tree,
  new_times: [Time],
  cutoff: Time,
  paired: Set<Size>,
  new_targets: Map<Size, Text>,
  new_modes: [Mode],
) -> Plan {
  require new_times.size == tree.nodes.size, new_modes.size == tree.nodes.size
  claim if succeeds { copies_before_altering(result, tree.nodes) }
  claim if fails {
    any node in tree.nodes { is_stuck(node) }
  }

  // It has all the steps and replacements that are needed, and no others.
  claim if succeeds {
    are_needed(result.folder_modes, tree.nodes, new_times, cutoff, new_modes)
      and are_needed(result.details, tree.nodes, new_times, cutoff, new_modes)
      and are_called_for(result.replacements, tree.nodes, new_targets, new_modes)
  }

  claim if succeeds {
    every i, node in tree.nodes {
      result.covers(i, node, new_times[i], cutoff, new_modes[i])
        and (not new_targets.has(i) or replaces(result.replacements, i))
    }
  }

  // The earliest time is set first, so that every pair is in order even if the run stops partway.
  claim if succeeds { is_earliest_first(result.details, new_times) }
  claim if succeeds {
    syncs_before_moving(result.details, tree.nodes, new_times, paired)
  }

  in_order =
    List<Size>.filled_by(tree.nodes.size, index => index).sorted_by(index => new_times[index])

  var plan = Plan { removes_leftover: tree.has_leftover }, synced_for: Time? = none
  for at, index in in_order {
    invariant copies_before_altering(plan, tree.nodes)

    // Neither list has a step that isn't needed.
    invariant are_needed(plan.folder_modes, tree.nodes, new_times, cutoff, new_modes)
    invariant are_needed(plan.details, tree.nodes, new_times, cutoff, new_modes)

    invariant every i in in_order[..at] { not new_targets.has(i) or replaces(plan.replacements, i) }

    node = tree.nodes[index]
    work = work_for(node, new_times[index], cutoff, new_modes[index])
    new_target = new_targets.get(index)
    if work.needs_copy or new_target is not none {
      plan.replacements.push(Replacement { node: index, new_target, new_mode: new_modes[index] })
    }

    for taken, action in work.actions {
      invariant every i in in_order[..at] {
        plan.covers(i, tree.nodes[i], new_times[i], cutoff, new_modes[i])
      }

      invariant every earlier in work.actions[..taken] { plan.takes(index, earlier) }
      invariant syncs_before_moving(plan.details, tree.nodes, new_times, paired)
      invariant if synced_for is some(time) { syncs_for(plan.details, new_times, time) }
      invariant every step in plan.details { new_times[step.node] <= new_times[index] }

      is_folder_mode = node.kind is :folder and action is :set_mode(_)
      edit steps = if is_folder_mode { plan.folder_modes } else { plan.details }

      // A power cut can keep a later change and lose an earlier one. So before a paired file moves,
      // all that were given earlier times are synced.
      syncs_first = action is :set_times(modified, _)
        and modified != node.modified
        and paired.has(index)
        and synced_for != modified

      if syncs_first { synced_for = new_times[index] }
      steps.push(Step { node: index, action, syncs_first })
    }
  }

  plan
}

data Work { needs_copy: Bool, actions: List<Action> }

fn work_for(node: Node, modified: Time, cutoff: Time, mode: Mode) -> Work {
  // A file with hard links elsewhere is only altered if it gets its own copy.
  claim if succeeds and node.kind is not :folder and node.link_count > node.paths.size {
    result.needs_copy == (result.actions.size > 0)
  }

  // It has each action that's needed, and no other.
  claim if succeeds {
    every action: Action {
      result.actions.has(action) == is_needed(action, node, modified, cutoff, mode)
    }
  }

  var actions = List<Action>()
  if mode != node.mode { actions.push(:set_mode(mode)) }

  // An access time that this run may have moved by reading is put back.
  accessed = min(node.accessed, cutoff)
  if node.lasting_read is not none or modified != node.modified or accessed != node.accessed {
    actions.push(:set_times(modified, accessed))
  }

  needs_copy = node.is_shared() and not actions.is_empty()
  if needs_copy and not node.can_be_copied() {
    fail Impossible { path: node.path(), obstacle: :cannot_copy }
  }

  Work { needs_copy, actions }
}

// Returns the tree as an inventory shows it once the plan has been carried out.
pub fn Plan.outcome(self, take tree: Tree) -> Tree {
  spec nodes = old tree.nodes
  claim result.nodes.size == nodes.size and identical(result.by_path, old tree.by_path)
  claim every i, node in nodes { result.nodes[i] == @after(i, node) }

  for at, replacement in @replacements {
    invariant every i, node in nodes {
      tree.nodes[i] == after_replacements(@replacements[..at], i, node)
    }

    if replacement.new_target is some(target) { tree.nodes[replacement.node].target = target }
  }

  steps = @steps()
  for at, step in steps {
    invariant every i, node in nodes {
      tree.nodes[i] == after_steps(steps[..at], i, after_replacements(@replacements, i, node))
    }

    edit node = tree.nodes[step.node]
    match step.action {
      :set_mode(mode) => node.mode = mode
      :set_times(modified, accessed) => (node.modified, node.accessed) = (modified, accessed)
    }
  }

  tree
}
