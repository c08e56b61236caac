// The terms that the claims about a plan use, and the lemmas that prove them. None of this runs.
part of plan

// The node at position `i` as the plan leaves it, if each part is carried out in its order.
pub spec fn Plan.after(self, i: Int, node: Node) -> Node {
  after_steps(
    @folder_modes + @interim_modes + @details + @final_modes,
    i,
    after_replacements(@replacements, i, node),
  )
}

spec fn after_replacements(replacements: [Replacement], i: Int, node: Node) -> Node {
  last = replacements.last() else return node
  before = after_replacements(replacements[..replacements.size - 1], i, node)
  if last.node == i and last.new_target is some(target) {
    Node { ..before, target }
  } else {
    before
  }
}

spec fn after_steps(steps: [Step], i: Int, node: Node) -> Node {
  last = steps.last() else return node
  before = after_steps(steps[..steps.size - 1], i, node)
  if last.node != i { return before }
  match last.action {
    :set_mode(mode) => Node { ..before, mode }
    :set_times(modified, accessed) => Node { ..before, modified, accessed }
  }
}

// A fresh file never looks stale, and a stale one never looks fresh.
spec fn keeps_order(plan: Plan, pair: Pair, nodes: [Node]) -> Bool {
  was = nodes[pair.generated].modified - nodes[pair.source].modified
  now = plan.after(pair.generated, nodes[pair.generated]).modified
    - plan.after(pair.source, nodes[pair.source]).modified

  if was > 0 { now > 0 } else if was < 0 { now < 0 } else { now >= 0 }
}

spec fn grants_no_more(step: Step, nodes: [Node], new_modes: [Mode]) -> Bool {
  :set_mode(mode) = step.action else return true
  new_mode = new_modes[step.node]
  mode == new_mode
    or (nodes[step.node].kind is :folder and (mode | new_mode | 0o200) == (new_mode | 0o200))
}

// Only folders are altered outside the details, and a file that has a name outside the tree
// is replaced before it's altered.
spec fn copies_before_altering(plan: Plan, nodes: [Node]) -> Bool {
  (every step in plan.folder_modes + plan.interim_modes + plan.final_modes {
    step.node < nodes.size and nodes[step.node].kind is :folder
  })
    and every step in plan.details {
      step.node < nodes.size
        and (not has_name_outside(nodes[step.node]) or replaces(plan.replacements, step.node))
    }
}

// Nothing is replaced but what has a new target or a name outside the tree.
spec fn are_called_for(
  replacements: [Replacement],
  nodes: [Node],
  new_targets: Map<Size, Text>,
  new_modes: [Mode],
) -> Bool {
  every replacement in replacements {
    replacement.node < nodes.size
      and replacement.new_target == new_targets.get(replacement.node)
      and new_modes.get(replacement.node) == replacement.new_mode
      and (replacement.new_target is not none or has_name_outside(nodes[replacement.node]))
  }
}

spec fn has_name_outside(node: Node) -> Bool {
  node.kind is not :folder and node.link_count > node.paths.size
}

spec fn is_stuck(node: Node) -> Bool {
  has_name_outside(node) and node.kind is not :file | :link | :pipe
}

spec fn replaces(replacements: [Replacement], i: Int) -> Bool {
  any replacement in replacements { replacement.node == i }
}

spec fn has_step(steps: [Step], i: Int, action: Action) -> Bool {
  any step in steps { step.node == i and step.action == action }
}

spec fn Plan.takes(self, i: Int, action: Action) -> Bool {
  has_step(@folder_modes, i, action) or has_step(@details, i, action)
}

// Whether a node needs this action, if it's to end up with this modification time and mode.
spec fn is_needed(action: Action, node: Node, modified: Time, cutoff: Time, mode: Mode) -> Bool {
  match action {
    :set_mode(new_mode) => new_mode == mode and mode != node.mode
    :set_times(new_modified, accessed) => new_modified == modified
      and accessed == min(node.accessed, cutoff)
      and (node.lasting_read is not none or modified != node.modified or accessed != node.accessed)
  }
}

spec fn are_needed(
  steps: [Step],
  nodes: [Node],
  new_times: [Time],
  cutoff: Time,
  new_modes: [Mode],
) -> Bool {
  every step in steps {
    step.node < nodes.size
      and step.node < new_times.size
      and step.node < new_modes.size
      and is_needed(
        step.action,
        nodes[step.node],
        new_times[step.node],
        cutoff,
        new_modes[step.node],
      )
  }
}

// The plan has every step that the node at position `i` needs.
spec fn Plan.covers(self, i: Int, node: Node, modified: Time, cutoff: Time, mode: Mode) -> Bool {
  every action: Action {
    if is_needed(action, node, modified, cutoff, mode) { @takes(i, action) }
  }
}

spec fn is_earliest_first(steps: [Step], new_times: [Time]) -> Bool {
  every k in 0..steps.size {
    every j in 0..k { new_times[steps[j].node] <= new_times[steps[k].node] }
  }
}

// Each step that moves one of these files comes at or after a sync among the steps for its time.
spec fn syncs_before_moving(
  steps: [Step],
  nodes: [Node],
  new_times: [Time],
  paired: Set<Size>,
) -> Bool {
  every k, step in steps {
    if paired.has(step.node)
        and step.action is :set_times(modified, _)
        and modified != nodes[step.node].modified {
      syncs_for(steps[..k + 1], new_times, modified)
    }
  }
}

spec fn syncs_for(steps: [Step], new_times: [Time], time: Time) -> Bool {
  any step in steps { step.syncs_first and new_times[step.node] == time }
}

proof fn replacements_set_target(replacements: [Replacement], i: Int, node: Node, target: Text?) {
  require every replacement in replacements {
    replacement.node != i or replacement.new_target == target
  }

  claim after_replacements(replacements, i, node)
    == if replaces(replacements, i) {
      Node { ..node, target: target else node.target }
    } else {
      node
    }

  if replacements.size > 0 {
    replacements_set_target(replacements[..replacements.size - 1], i, node, target)
  }
}

// `goal` has the mode and the times that all of the steps for position `i` agree on.
proof fn steps_set_details(steps: [Step], i: Int, node: Node, goal: Node) {
  spec set_mode = Action.set_mode(goal.mode)
  spec set_times = Action.set_times(goal.modified, goal.accessed)

  require every step in steps {
    step.node != i or step.action == set_mode or step.action == set_times
  }

  claim after_steps(steps, i, node) == Node {
    ..node,
    mode: if has_step(steps, i, set_mode) { goal.mode } else { node.mode },
    modified: if has_step(steps, i, set_times) { goal.modified } else { node.modified },
    accessed: if has_step(steps, i, set_times) { goal.accessed } else { node.accessed },
  }

  if steps.size > 0 { steps_set_details(steps[..steps.size - 1], i, node, goal) }
}

proof fn steps_in_turn(first: [Step], second: [Step], i: Int, node: Node) {
  claim after_steps(first + second, i, node) == after_steps(second, i, after_steps(first, i, node))

  if second.size > 0 { steps_in_turn(first, second[..second.size - 1], i, node) }
}

proof fn mode_steps_set_only_modes(steps: [Step], i: Int, node: Node) {
  require every step in steps { step.action is :set_mode(_) }

  spec after = after_steps(steps, i, node)
  claim after == Node { ..node, mode: after.mode }
  claim after == node or any step in steps { step.node == i }

  if steps.size > 0 { mode_steps_set_only_modes(steps[..steps.size - 1], i, node) }
}

// Each interim mode gives way to the new one at the end, and the final steps do nothing else.
spec fn ends_interim_modes(plan: Plan, new_modes: [Mode]) -> Bool {
  (every step in plan.interim_modes {
    step.node < new_modes.size
      and step.action is :set_mode(_)
      and has_step(plan.final_modes, step.node, :set_mode(new_modes[step.node]))
  })
    and every step in plan.final_modes {
      step.node < new_modes.size and step.action == :set_mode(new_modes[step.node])
    }
}

spec fn normalized(
  node: Node,
  modified: Time,
  cutoff: Time,
  new_target: Text?,
  mode: Mode,
) -> Node {
  Node {
    ..node,
    mode,
    modified,
    accessed: min(node.accessed, cutoff),
    target: new_target else node.target,
  }
}

// A plan that has all the steps that a node needs, and no others, normalizes it.
proof fn needed_steps_normalize(
  plan: Plan,
  nodes: [Node],
  new_times: [Time],
  cutoff: Time,
  new_targets: Map<Size, Text>,
  new_modes: [Mode],
  i: Size,
) {
  require i < nodes.size, nodes.size == new_times.size, nodes.size == new_modes.size
  require are_needed(plan.folder_modes, nodes, new_times, cutoff, new_modes)
  require are_needed(plan.details, nodes, new_times, cutoff, new_modes)
  require are_called_for(plan.replacements, nodes, new_targets, new_modes)
  require ends_interim_modes(plan, new_modes)
  require plan.covers(i, nodes[i], new_times[i], cutoff, new_modes[i])
  require not new_targets.has(i) or replaces(plan.replacements, i)

  spec goal = normalized(nodes[i], new_times[i], cutoff, new_targets.get(i), new_modes[i])
  claim plan.after(i, nodes[i]) == goal

  spec replaced = after_replacements(plan.replacements, i, nodes[i])
  replacements_set_target(plan.replacements, i, nodes[i], new_targets.get(i))

  spec opened = after_steps(plan.folder_modes, i, replaced)
  steps_set_details(plan.folder_modes, i, replaced, goal)

  spec lent = after_steps(plan.interim_modes, i, opened)
  mode_steps_set_only_modes(plan.interim_modes, i, opened)
  steps_in_turn(plan.folder_modes, plan.interim_modes, i, replaced)

  spec detailed = after_steps(plan.details, i, lent)
  steps_set_details(plan.details, i, lent, goal)
  steps_in_turn(plan.folder_modes + plan.interim_modes, plan.details, i, replaced)

  steps_set_details(plan.final_modes, i, detailed, goal)
  steps_in_turn(
    plan.folder_modes + plan.interim_modes + plan.details,
    plan.final_modes,
    i,
    replaced,
  )

  // If no step sets its mode, that was right already.
  spec set_mode = Action.set_mode(goal.mode)
  prove if is_needed(set_mode, nodes[i], new_times[i], cutoff, new_modes[i]) {
    plan.takes(i, set_mode)
  }

  // The same goes for its times.
  spec set_times = Action.set_times(goal.modified, goal.accessed)
  prove if is_needed(set_times, nodes[i], new_times[i], cutoff, new_modes[i]) {
    plan.takes(i, set_times)
  }
}
