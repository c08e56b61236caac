// Carries out a plan on the disk.
import io
import ./alter
import ./plan { Plan, Replacement, Step }
import ./staging
import ./tree { Tree }

pub data Progress {
  done: Plan = Plan {},
  altering: Size? = none,  // the node that's being altered, which a failure may leave half done
}

// Stops at the first failure. A node that's replaced gets its new identity in `tree`.
pub fn carry_out(top: io.Folder, edit tree: Tree, plan: Plan, edit progress: Progress) {
  if plan.removes_leftover {
    staging.remove(top)
    progress.done.removes_leftover = true
  }

  take_steps(top, tree, plan.folder_modes, edit progress.done.folder_modes, edit progress.altering)
  if not plan.replacements.is_empty() {
    replace_all(top, edit tree, plan.replacements, edit progress) catch e {
      as_cleanup(() => staging.remove(top)) catch second { Log.line("normalize-tree: {second}") }
      fail e
    }

    staging.remove(top)
  }

  take_steps(top, tree, plan.details, edit progress.done.details, edit progress.altering)
}

fn replace_all(
  top: io.Folder,
  edit tree: Tree,
  replacements: [Replacement],
  edit progress: Progress,
) {
  staged = staging.create(top)
  for number, replacement in replacements {
    node = tree.nodes[replacement.node]
    staged.add(top, number, node, replacement.new_target else node.target)
  }

  staged.sync()

  for number, replacement in replacements {
    progress.altering = replacement.node
    edit node = tree.nodes[replacement.node]
    node.identity = staged.put_in_place(top, number, node)
    progress.altering = none
    progress.done.replacements.push(replacement)
  }
}

fn take_steps(
  top: io.Folder,
  tree: Tree,
  steps: [Step],
  edit done: List<Step>,
  edit altering: Size?,
) {
  for step in steps {
    altering = step.node
    node = tree.nodes[step.node]
    match step.action {
      :set_mode(mode) => alter.set_mode(top, node, mode)
      :set_times(modified, accessed) => alter.set_times(top, node, modified, accessed)
    }

    altering = none
    done.push(step)
  }
}
