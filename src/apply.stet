// Carries out a plan on the disk.
import io
import sockets { SignalQueue }
import unix { FileControl }
import ./alter
import ./bookmark { Bookmark }
import ./clamp { Pair }
import ./digests { Digests }
import ./interruption { stop_if_asked }
import ./plan { Action, Plan, Replacement, Step }
import ./staging { Staging }
import ./tree { Node, Tree }

pub data Progress {
  done: Plan = Plan {},
  altering: Size? = none,  // the node that's being altered, which a failure may leave half done
}

// Stops at the first failure, since going on could put a pair out of order. A signal to stop is
// only heeded between steps. A node that's replaced gets its new identity in `tree`. `digests`,
// unless it's none, gets those of the files that were closed.
pub fn carry_out(
  top: io.Folder,
  edit tree: Tree,
  plan: Plan,
  pairs: [Pair],
  edit progress: Progress,
  edit digests: Digests?,
  signals: SignalQueue,
) {
  // A run that finishes has done all of the plan.
  claim if succeeds and old progress.done == Plan {} { progress.done == plan }

  claim (digests is none) == (old digests is none)

  // It has also synced, after its last step.
  claim if succeeds {
    after Run.take_steps(_, _, _, _, _) returned _ { sync returned _ }
  }

  // Its copies are all in place before any file's mode or time is set.
  claim before Run.take_steps(_, _, steps, _, _) {
    steps == plan.folder_modes
      or steps == plan.interim_modes
      or ((steps == plan.final_modes or steps == plan.details)
        and (plan.replacements.is_empty() or Run.replace_all returned _))
  }

  run = Run { top, signals, pairs }
  run.take_steps(tree, plan.folder_modes, edit progress.done.folder_modes, edit progress.altering)
  run.take_steps(tree, plan.interim_modes, edit progress.done.interim_modes, edit progress.altering)
  if plan.removes_leftover {
    staging.remove(top)
    progress.done.removes_leftover = true
  }

  if not plan.replacements.is_empty() {
    run.replace_all(edit tree, plan.replacements, edit progress) catch e {
      staging.remove(top) catch second { Log.line("normalize-tree: {second}") }
      fail e
    }

    staging.remove(top)
  }

  run.take_steps(tree, plan.details, edit progress.done.details, edit progress.altering)
  run.take_steps(tree, plan.final_modes, edit progress.done.final_modes, edit progress.altering)

  // The files that were closed are open now.
  if edit digests is some(wanted) { wanted.read(top, tree, Plan {}, signals) }

  // Even a run with nothing to do syncs, since an earlier one may have been killed before it did.
  sync(top, tree, [])
}

// `pairs` are those whose order rests on this sync.
fn sync(top: io.Folder, tree: Tree, pairs: [Pair]) {
  claim if succeeds {
    FileControl.sync_filesystem returned :done or io.Folder.sync_all returned _
  }

  match FileControl.sync_filesystem(top.handle) {
    :done => {}
    :failed(:invalid) => {
      // This disk can't be synced as a whole, and a file can only be synced if it can be read. One
      // that a rule has closed is left out, unless a power cut could then reverse a pair.
      paired = clamp.paired_files(pairs)
      var paths = List<Text>()
      for index, node in tree.nodes {
        if node.kind is :folder
            or (node.kind is :file and (paired.has(index) or can_read(top, node.path()))) {
          paths.push(node.path())
        }
      }

      top.sync_all(paths)
    }
    :failed(reason) => fail top.error("", reason)
    :canceled => fail top.error("", :canceled)
    :timed_out | :malformed => fail top.error("", :other)
  }
}

fn can_read(top: io.Folder, path: Str) -> Bool {
  _ = top.open(path) catch io.Error { reason: :denied, .. } { return false }
  true
}

type Run { top: read io.Folder, signals: read SignalQueue, pairs: [Pair] }

fn Run.replace_all(self, edit tree: Tree, replacements: [Replacement], edit progress: Progress) {
  // Each replacement is made from its own node, with the target and the mode that were planned.
  claim before Staging.add(_, _, number, node, target, mode) {
    number < replacements.size
      and node == (old tree.nodes)[replacements[number].node]
      and target == (replacements[number].new_target else node.target)
      and mode == replacements[number].new_mode
  }

  // No name is given to a copy until all the copies are whole and synced.
  claim before Staging.sync(_) {
    Staging.add.calls.size == replacements.size and Staging.add never failed
  }

  claim before Staging.put_in_place(_, _, number, node) {
    Staging.sync returned _
      and number == Staging.put_in_place.calls.size
      and node.paths == (old tree.nodes)[replacements[number].node].paths
  }

  claim if succeeds {
    Staging.put_in_place.calls.size == replacements.size and Staging.put_in_place never failed
  }

  claim if succeeds {
    progress.done
      == Plan { ..old progress.done, replacements: old progress.done.replacements + replacements }
  }

  claim tree.nodes.size == (old tree.nodes).size
  claim every i, node in old tree.nodes {
    tree.nodes[i] == Node { ..node, identity: tree.nodes[i].identity }
  }

  staged = staging.create(@top)
  for number, replacement in replacements {
    stop_if_asked(@signals)
    node = tree.nodes[replacement.node]
    staged.add(@top, number, node, replacement.new_target else node.target, replacement.new_mode)
  }

  staged.sync()

  for number, replacement in replacements {
    stop_if_asked(@signals)
    progress.altering = replacement.node
    edit node = tree.nodes[replacement.node]
    node.identity = staged.put_in_place(@top, number, node)
    progress.altering = none
    progress.done.replacements.push(replacement)
  }
}

fn Run.take_steps(self, tree: Tree, steps: [Step], edit done: List<Step>, edit altering: Size?) {
  // The steps are taken in order, each on its own node, and none after one that failed.
  claim before alter.set_mode(_, node, mode) { is_next(:set_mode(mode), node, steps, tree) }
  claim before alter.set_times(_, node, modified, accessed) {
    is_next(:set_times(modified, accessed), node, steps, tree)
  }

  // A time isn't set until each sync that the steps so far ask for has been made.
  claim before alter.set_times(_, _, _, _) {
    sync never failed
      and sync.calls.size == steps[..steps_begun() + 1].count(step => step.syncs_first)
  }

  claim if succeeds {
    steps_begun() == steps.size and has_no_step_failed() and done == old done + steps
  }

  claim never uses files except [files.read, alter.set_mode, alter.set_times, sync]

  // If it stops, each step that was begun is listed as done, or its node as failed.
  claim if fails {
    spec finished = done.size - (old done).size
    0 <= finished < steps.size
      and done == old done + steps[..finished]
      and (steps_begun() == finished
        or (steps_begun() == finished + 1 and altering == steps[finished].node))
  }

  var place = Bookmark.new(@top)
  for at, step in steps {
    invariant steps_begun() == at and has_no_step_failed() and done == old done + steps[..at]
    invariant sync never failed and sync.calls.size == steps[..at].count(step => step.syncs_first)

    stop_if_asked(@signals)
    if step.syncs_first { sync(@top, tree, @pairs) }
    altering = step.node
    node = tree.nodes[step.node]
    match step.action {
      :set_mode(mode) => alter.set_mode(edit place, node, mode)
      :set_times(modified, accessed) => alter.set_times(edit place, node, modified, accessed)
    }

    altering = none
    done.push(step)
  }
}

spec fn steps_begun() -> Int { alter.set_mode.calls.size + alter.set_times.calls.size }

spec fn has_no_step_failed() -> Bool {
  alter.set_mode never failed and alter.set_times never failed
}

spec fn is_next(action: Action, node: Node, steps: [Step], tree: Tree) -> Bool {
  has_no_step_failed()
    and steps.get(steps_begun()) is some(step)
    and step.action == action
    and tree.nodes.get(step.node) == node
}
