// normalize-tree TREE [--cutoff TIME]
import cli
import error
import io
import settings
import ./apply
import ./cutoff { Cutoff }
import ./links
import ./locate { Site }
import ./plan
import ./report
import ./scan

// Gives a release folder standard file details, and prints its inventory and what was altered.
data Options {
  tree: cli.File,
  cutoff: Cutoff?,  // the latest time to allow, if it isn't $SOURCE_DATE_EPOCH
}

Options is cli.Cli { tree as "TREE", cutoff as "--cutoff TIME" }

// The exit codes, apart from 0.
const unfinished: u8 = 1
const refused: u8 = 2  // Nothing was altered.
const output_lost: u8 = 3

fn cutoff_from_environment() -> Cutoff {
  text = settings.text("SOURCE_DATE_EPOCH")
    else fail error.other("give --cutoff, or set SOURCE_DATE_EPOCH")

  cutoff.parse(text) else fail error.other("SOURCE_DATE_EPOCH has to be whole seconds since 1970")
}

fn run(options: Options) -> u8 {
  latest = (options.cutoff else cutoff_from_environment()).time()
  top = io.Folder.open_to_edit(options.tree.path())
  var tree = scan.read_tree(top)
  site = Site.of(options.tree.path())

  var warnings = List<Text>()
  planned = plan.make(tree, latest, links.new_targets(site, tree, edit warnings))
  for warning in warnings { io.print_error("normalize-tree: warning: {warning}") }

  var progress = apply.Progress {}
  apply.carry_out(top, edit tree, planned, edit progress) catch e {
    _ = print(report.changes(tree, progress.done, progress.altering))
    return io.report(unfinished, "normalize-tree: stopped before the end: {e}")
  }

  changes = report.changes(tree, planned)
  print("{report.inventory(planned.outcome(tree))}\n{changes}")
}

// Returns the exit code.
fn print(text: Str) -> u8 {
  io.write_stdout(text) catch e {
    return io.report(output_lost, "normalize-tree: the report was lost: {e}")
  }

  0
}

fn main() -> u8 {
  options = cli.read<Options>("normalize-tree") catch e { return cli.report(e) }
  run(options) catch e { io.report(refused, "normalize-tree: {e}") }
}
