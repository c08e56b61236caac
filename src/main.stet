// normalize-tree TREE [--cutoff TIME] [--pair SOURCE GENERATED]... [--pairs FILE]...
//   [--rules FILE]... [--digests] [--dry-run]
import cli
import error
import io
import settings
import sockets { SignalQueue }
import ./access_times { FirstSeen }
import ./apply
import ./cutoff { Cutoff }
import ./digests { Digests, NoDigest }
import ./interruption { Interrupted, stop_if_asked, unless_interrupted }
import ./links
import ./lists
import ./locate { Site }
import ./output
import ./pairs { Declared }
import ./plan
import ./report
import ./rules { Rules }
import ./scan

// Gives a release folder standard file details, and prints its inventory and what was altered.
data Options {
  tree: cli.File,
  cutoff: Cutoff?,              // the latest time to allow, if it isn't $SOURCE_DATE_EPOCH
  pair: List<Declared>,         // keep these two in order, given by their paths in the tree
  pairs: List<cli.FileOrDash>,  // read more pairs, one on each line, with a tab between the paths
  rules: List<cli.FileOrDash>,  // read rules that set modes and declare pairs, by pattern
  digests: Bool,                // show the SHA-256 of each regular file in the inventory
  dry_run: Bool,                // print what a run would, and alter nothing
}

Options is cli.Cli {
  tree as "TREE",
  cutoff as "--cutoff TIME",
  pair as "--pair SOURCE GENERATED",
  pairs as "--pairs FILE",
  rules as "--rules FILE",
  dry_run as "-n --dry-run"
}

// The exit codes, apart from 0.
const unfinished: u8 = 1
const refused: u8 = 2  // Nothing was altered.
const output_lost: u8 = 3

fn cutoff_from_environment() -> Cutoff {
  text = settings.text("SOURCE_DATE_EPOCH")
    else fail error.other("give --cutoff, or set SOURCE_DATE_EPOCH")

  cutoff.parse(text) else fail error.other("SOURCE_DATE_EPOCH has to be whole seconds since 1970")
}

// fakeroot keeps modes and owners of its own, which it shows through the C library. This program
// asks the kernel itself, so its inventory wouldn't be what gets packed.
fn confirm_not_under_fakeroot() {
  if Env.get("FAKEROOTKEY") is some(key) and not key.is_empty() {
    fail error.other("it can't run under fakeroot, where tar would see other details than it does")
  }
}

// Whichever option read standard input first would leave nothing for the next.
fn confirm_one_reader(options: Options, edit first_seen: FirstSeen) {
  readers = options.rules.count(list => lists.is_stdin(list, edit first_seen))
  if readers > 1
      or (readers == 1 and options.pairs.any(list => lists.is_stdin(list, edit first_seen))) {
    fail error.other("--rules can't read standard input if another option does")
  }
}

// It only fails before it has altered anything. From then on, it returns an exit code.
fn run(options: Options, signals: SignalQueue) -> u8 {
  claim if options.dry_run or fails { apply.carry_out never called }

  // The plan is made from the given cutoff, and from the pairs and links of the tree that it's for.
  claim before plan.make(given, time, found, targets, _) {
    (if options.cutoff is some(chosen) { time == chosen.time() })
      and (last pairs.find(_, searched, _, _) returned all_found
        and identical(searched, given)
        and all_found == found)
      and (last links.new_targets(_, linked, _) returned all_targets
        and identical(linked, given)
        and identical(all_targets, targets))
  }

  // Its modes are those that the rules give that tree, once every rule has found something there.
  claim before plan.make(given, _, _, _, modes) {
    (last rules.confirm_used(_, checked) returned _ and identical(checked, given))
      and (last rules.new_modes(_, matched) returned all_modes
        and identical(matched, given)
        and all_modes == modes)
  }

  // An inventory is only printed once the plan has been carried out, or in a dry run.
  claim before report.inventory(_, _) { options.dry_run or apply.carry_out returned _ }

  // It has digests just if they were asked for.
  claim before report.inventory(_, shown) { (shown is not none) == options.digests }

  // What's carried out is the plan that was made for this tree.
  claim before apply.carry_out(_, altered, carried_out, _, _, _, _) {
    last plan.make(given, _, _, _, _) returned made
      and identical(given, altered)
      and made == carried_out
  }

  // Outside a plan, it only writes the access times that a dry run's digests have moved.
  claim never uses files except [
    files.read,
    io.Folder.open_to_edit,
    io.Folder.lock,
    apply.carry_out,
    digests.read_and_put_back,
  ]

  claim if digests.read_and_put_back called and apply.carry_out never called {
    options.dry_run
      and options.digests
      and (succeeds or fails NoDigest { .. } or fails Interrupted {})
  }

  confirm_not_under_fakeroot()
  latest = (options.cutoff else cutoff_from_environment()).time()
  var first_seen = FirstSeen()
  confirm_one_reader(options, edit first_seen)
  var declared = copy options.pair, ruled = Rules()
  unless_interrupted(signals, () => {
    for list in options.pairs {
      declared.append(pairs.read_list(lists.open(list, edit first_seen)))
    }

    for list in options.rules { ruled.read_list(lists.open(list, edit first_seen)) }
  })

  top = io.Folder.open_to_edit(options.tree.path())

  // Runs on the same tree take turns, and even a dry one moves access times as it takes digests.
  _lock =
    unless_interrupted(signals, () => top.lock(shared: options.dry_run and not options.digests))
  var tree = scan.read_tree(top)
  access_times.discount_lists(edit tree, first_seen)
  var digests: Digests? = if options.digests { Digests.prepare(top, edit tree) } else { none }
  output.confirm_outside(tree)
  site = Site.of(options.tree.path())
  rules.confirm_used(ruled, tree)
  new_modes = rules.new_modes(ruled, tree)
  declared.append(rules.declared_pairs(ruled, tree))

  var warnings = List<Text>()
  found_pairs = pairs.find(site, tree, declared, edit warnings)
  new_targets = links.new_targets(site, tree, edit warnings)
  planned = plan.make(tree, latest, found_pairs, new_targets, new_modes)

  // Ctrl-C may also have ended the program that was writing a list, so even a dry run stops.
  stop_if_asked(signals)
  for warning in warnings { io.print_error("normalize-tree: warning: {warning}") }

  if options.dry_run {
    if edit digests is some(wanted) { wanted.read(top, tree, plan.Plan {}, signals) }
  } else {
    var progress = apply.Progress {}
    apply.carry_out(
      top,
      edit tree,
      planned,
      found_pairs,
      edit progress,
      edit digests,
      signals,
    ) catch e {
      if e is NoDigest(_) and progress == apply.Progress {} {
        return io.report(refused, "normalize-tree: {e}")
      }

      return report_stop(report.changes(tree, progress.done, progress.altering), "{e}")
    }
  }

  changes = report.changes(tree, planned)
  print("{report.inventory(planned.outcome(tree), digests)}\n{changes}")
}

fn report_stop(changes: Str, why: LogLine) -> u8 {
  _ = print(changes)
  io.report(unfinished, "normalize-tree: stopped before the end: {why}")
}

// Returns the exit code.
fn print(text: Str) -> u8 {
  io.write_stdout(text) catch e {
    return io.report(output_lost, "normalize-tree: the report was lost: {e}")
  }

  0
}

fn main() -> u8 {
  options = cli.read<Options>("normalize-tree") catch e { return cli.report(e) }
  interruption.holding_signals(signals => run(options, signals) catch e {
    if e is Interrupted(_) {
      report_stop(report.changes_heading, "{e}")
    } else {
      io.report(refused, "normalize-tree: {e}")
    }
  })
}
