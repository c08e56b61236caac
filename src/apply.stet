// Carries out a plan on the disk.
import io
import sockets { SignalQueue }
import unix { FileControl, SignalKind }
import ./alter
import ./bookmark { Bookmark }
import ./plan { Plan, Replacement, Step }
import ./staging
import ./tree { Tree }

pub data Progress {
  done: Plan = Plan {},
  altering: Size? = none,  // the node that's being altered, which a failure may leave half done
}

pub data Interrupted { signal: SignalKind }

pub Interrupted is Shown {
  fn text(self) -> LogLine { "it was interrupted" }
}

// Stops at the first failure, since going on could put a pair out of order. A signal to stop is
// only heeded between steps. A node that's replaced gets its new identity in `tree`.
pub fn carry_out(top: io.Folder, edit tree: Tree, plan: Plan, edit progress: Progress) {
  sockets.receive_signals([:int, :term, :hup], signals => {
    run = Run { top, signals }
    run.take_steps(tree, plan.folder_modes, edit progress.done.folder_modes, edit progress.altering)
    if plan.removes_leftover {
      staging.remove(top)
      progress.done.removes_leftover = true
    }

    if not plan.replacements.is_empty() {
      run.replace_all(edit tree, plan.replacements, edit progress) catch e {
        staging.remove(top) catch second { Log.line("normalize-tree: {second}") }
        fail e
      }

      staging.remove(top)
    }

    run.take_steps(tree, plan.details, edit progress.done.details, edit progress.altering)

    // Even a run with nothing to do syncs, since an earlier one may have been killed before it did.
    sync(top, tree)
  })
}

fn sync(top: io.Folder, tree: Tree) {
  match FileControl.sync_filesystem(top.handle) {
    :done => {}
    :failed(:invalid) => {
      // This disk can't be synced as a whole.
      top.sync_all(
        tree.nodes.filter(node => node.kind is :file | :folder).map(node => node.paths[0])
      )
    }
    :failed(reason) => fail top.error("", reason)
    :canceled => fail top.error("", :canceled)
    :timed_out | :malformed => fail top.error("", :other)
  }
}

type Run { top: read io.Folder, signals: read SignalQueue }

fn Run.stop_if_asked(self) {
  if @signals.next(wait: 0s) is some(signal) { fail Interrupted { signal } }
}

fn Run.replace_all(self, edit tree: Tree, replacements: [Replacement], edit progress: Progress) {
  staged = staging.create(@top)
  for number, replacement in replacements {
    @stop_if_asked()
    node = tree.nodes[replacement.node]
    staged.add(@top, number, node, replacement.new_target else node.target)
  }

  staged.sync()

  for number, replacement in replacements {
    @stop_if_asked()
    progress.altering = replacement.node
    edit node = tree.nodes[replacement.node]
    node.identity = staged.put_in_place(@top, number, node)
    progress.altering = none
    progress.done.replacements.push(replacement)
  }
}

fn Run.take_steps(self, tree: Tree, steps: [Step], edit done: List<Step>, edit altering: Size?) {
  var place = Bookmark.new(@top)
  for step in steps {
    @stop_if_asked()
    if step.syncs_first { sync(@top, tree) }
    altering = step.node
    node = tree.nodes[step.node]
    match step.action {
      :set_mode(mode) => alter.set_mode(edit place, node, mode)
      :set_times(modified, accessed) => alter.set_times(edit place, node, modified, accessed)
    }

    altering = none
    done.push(step)
  }
}
