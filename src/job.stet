// All that a run does before it alters anything.
import io
import sockets { SignalQueue }
import ./access_times { FirstSeen }
import ./clamp { Pair }
import ./digests { Digests, NoDigest }
import ./interruption { Interrupted, stop_if_asked, unless_interrupted }
import ./links
import ./lists
import ./locate { Site }
import ./options { Options, confirm_not_under_fakeroot }
import ./output
import ./pairs { Declared }
import ./plan { Plan }
import ./rules { Rules }
import ./scan
import ./times { Time }
import ./tree { Tree }

// A plan that's ready to be carried out. Other runs wait for the tree until this is dropped.
pub data Job {
  top: io.Folder,
  lock: io.Lock,
  tree: Tree,
  plan: Plan,
  pairs: List<Pair>,
  digests: Digests?,
}

pub fn prepare(options: Options, signals: SignalQueue) -> Job {
  // The plan is made from the given cutoff, and from the pairs and links of the tree that it's for.
  claim before plan.make(given, time, found, targets, _) {
    (if options.cutoff is some(chosen) { time == chosen.time() })
      and (last pairs.find(_, searched, _, _) returned all_found
        and identical(searched, given)
        and all_found == found)
      and (last links.new_targets(_, linked, _) returned all_targets
        and identical(linked, given)
        and identical(all_targets, targets))
  }

  // Its modes are those that the rules give that tree, once every rule has found something there.
  claim before plan.make(given, _, _, _, modes) {
    (last rules.confirm_used(_, checked) returned _ and identical(checked, given))
      and (last rules.new_modes(_, matched) returned all_modes
        and identical(matched, given)
        and all_modes == modes)
  }

  // It only writes the access times that digests have moved, and those come last.
  claim never uses files except [
    files.read,
    io.Folder.open_to_edit,
    io.Folder.lock,
    digests.read_and_put_back,
  ]

  claim if digests.read_and_put_back called {
    options.digests and (succeeds or fails NoDigest { .. } or fails Interrupted {})
  }

  confirm_not_under_fakeroot()
  latest = options.latest_time()
  var first_seen = FirstSeen()
  options.confirm_one_reader(edit first_seen)
  listed = unless_interrupted(signals, () => read_lists(options, edit first_seen))

  // Runs on the same tree take turns, and even a dry one moves access times as it takes digests.
  top = io.Folder.open_to_edit(options.tree.path())
  lock =
    unless_interrupted(signals, () => top.lock(shared: options.dry_run and not options.digests))

  var tree = scan.read_tree(top), warnings = List<Text>()
  access_times.discount_lists(edit tree, first_seen)
  var digests: Digests? = if options.digests { Digests.prepare(top, edit tree) } else { none }
  output.confirm_outside(tree)
  (planned, found_pairs) =
    plan_for(Site.of(options.tree.path()), tree, latest, listed, edit warnings)

  // Ctrl-C may also have ended the program that was writing a list, so even a dry run stops.
  stop_if_asked(signals)
  for warning in warnings { io.print_error("normalize-tree: warning: {warning}") }

  // Digests are read now, since a rule may close a file. A dry run will open and copy none.
  if edit digests is some(wanted) {
    wanted.read(top, tree, if options.dry_run { Plan {} } else { planned }, signals)
  }

  Job { top, lock, tree, plan: planned, pairs: found_pairs, digests }
}

// The pairs and the rules that the options give.
data Listed { pairs: List<Declared>, rules: Rules }

fn read_lists(options: Options, edit first_seen: FirstSeen) -> Listed {
  var listed = Listed { pairs: options.pair, rules: Rules() }
  for list in options.pairs {
    listed.pairs.append(pairs.read_list(lists.open(list, edit first_seen)))
  }

  for list in options.rules { listed.rules.read_list(lists.open(list, edit first_seen)) }
  listed
}

// Returns the plan, and the pairs that it keeps in order.
fn plan_for(
  site: Site,
  tree: Tree,
  latest: Time,
  take listed: Listed,
  edit warnings: List<Text>,
) -> (Plan, List<Pair>) {
  rules.confirm_used(listed.rules, tree)
  new_modes = rules.new_modes(listed.rules, tree)
  listed.pairs.append(rules.declared_pairs(listed.rules, tree))
  found_pairs = pairs.find(site, tree, listed.pairs, edit warnings)
  new_targets = links.new_targets(site, tree, edit warnings)
  (plan.make(tree, latest, found_pairs, new_targets, new_modes), found_pairs)
}
