// What a run is asked to do, by its command line and its environment.
import cli
import error
import settings
import ./access_times { FirstSeen }
import ./cutoff { Cutoff }
import ./lists
import ./pairs { Declared }
import ./times { Time }

// Gives a release folder standard file details, and prints its inventory and what was altered.
pub data Options {
  tree: cli.File,
  cutoff: Cutoff?,              // the latest time to allow, if it isn't $SOURCE_DATE_EPOCH
  pair: List<Declared>,         // keep these two in order, given by their paths in the tree
  pairs: List<cli.FileOrDash>,  // read more pairs, one on each line, with a tab between the paths
  rules: List<cli.FileOrDash>,  // read rules that set modes and declare pairs, by pattern
  digests: Bool,                // show the SHA-256 of each regular file in the inventory
  dry_run: Bool,                // print what a run would, and alter nothing
}

pub Options is cli.Cli {
  tree as "TREE",
  cutoff as "--cutoff TIME",
  pair as "--pair SOURCE GENERATED",
  pairs as "--pairs FILE",
  rules as "--rules FILE",
  dry_run as "-n --dry-run"
}

pub fn Options.latest_time(self) -> Time { (@cutoff else cutoff_from_environment()).time() }

fn cutoff_from_environment() -> Cutoff {
  text = settings.text("SOURCE_DATE_EPOCH")
    else fail error.other("give --cutoff, or set SOURCE_DATE_EPOCH")

  cutoff.parse(text) else fail error.other("SOURCE_DATE_EPOCH has to be whole seconds since 1970")
}

// fakeroot keeps modes and owners of its own, which it shows through the C library. This program
// asks the kernel itself, so its inventory wouldn't be what gets packed.
pub fn confirm_not_under_fakeroot() {
  if Env.get("FAKEROOTKEY") is some(key) and not key.is_empty() {
    fail error.other("it can't run under fakeroot, where tar would see other details than it does")
  }
}

// Whichever option read standard input first would leave nothing for the next.
pub fn Options.confirm_one_reader(self, edit first_seen: FirstSeen) {
  readers = @rules.count(list => lists.is_stdin(list, edit first_seen))
  if readers > 1 or (readers == 1 and @pairs.any(list => lists.is_stdin(list, edit first_seen))) {
    fail error.other("--rules can't read standard input if another option does")
  }
}
