// normalize-tree TREE [--cutoff TIME] [--pair SOURCE GENERATED]... [--pairs FILE]...
//   [--rules FILE]... [--digests] [--dry-run]
import cli
import io
import sockets { SignalQueue }
import ./apply { Progress }
import ./interruption { Interrupted }
import ./job { prepare }
import ./options { Options }
import ./plan
import ./report

// The exit codes, apart from 0.
const unfinished: u8 = 1
const refused: u8 = 2  // Nothing was altered.
const output_lost: u8 = 3

// Returns the exit code. A failure while the job is prepared refuses the run, unless it's a signal.
// One while it's carried out stops the run, since something may have been altered by then.
fn run(options: Options, signals: SignalQueue) -> u8 {
  // Beyond what preparing writes, it only carries out a plan, and a dry or refused run never does.
  claim never uses files except [prepare, apply.carry_out]
  claim if options.dry_run or result == refused { apply.carry_out never called }

  // What's carried out is the plan that `prepare` made for this tree.
  claim never uses plan.make except [prepare]
  claim before apply.carry_out(_, altered, carried_out, _, _, _, _) {
    last plan.make(given, _, _, _, _) returned made
      and identical(given, altered)
      and made == carried_out
  }

  // An inventory is only printed once the plan has been carried out, or in a dry run.
  claim before report.inventory(_, _) { options.dry_run or apply.carry_out returned _ }

  // It has digests just if they were asked for.
  claim before report.inventory(_, shown) { (shown is not none) == options.digests }

  var job = prepare(options, signals) catch e {
    if e is Interrupted(_) { return report_stop(report.changes_heading, "{e}") }
    return io.report(refused, "normalize-tree: {e}")
  }

  if not options.dry_run {
    var progress = Progress {}
    apply.carry_out(
      job.top,
      edit job.tree,
      job.plan,
      job.pairs,
      edit progress,
      edit job.digests,
      signals,
    ) catch e {
      return report_stop(report.changes(job.tree, progress.done, progress.altering), "{e}")
    }
  }

  changes = report.changes(job.tree, job.plan)
  print("{report.inventory(job.plan.outcome(take job.tree), job.digests)}\n{changes}")
}

fn report_stop(changes: Str, why: LogLine) -> u8 {
  _ = print(changes)
  io.report(unfinished, "normalize-tree: stopped before the end: {why}")
}

// Returns the exit code.
fn print(text: Str) -> u8 {
  io.write_stdout(text) catch e {
    return io.report(output_lost, "normalize-tree: the report was lost: {e}")
  }

  0
}

fn main() -> u8 {
  options = cli.read<Options>("normalize-tree") catch e { return cli.report(e) }
  interruption.holding_signals(signals => run(options, signals))
}
