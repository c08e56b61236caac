// What the program prints. Fields are separated by tabs.
import codec
import ./digests { Digests }
import ./modes
import ./plan { Plan }
import ./times { Time }
import ./tree { Mode, Node, Tree, staging_name }
import ./tree_paths { escaped, path_text }

// Lists every path in order. It leaves out what differs from one machine to the next, such as
// owners, inode numbers and the sizes of folders.
pub fn inventory(tree: Tree, digests: Digests?) -> Text {
  var text = "Inventory\n"
  for path, index in tree.by_path {
    node = tree.nodes[index]
    text.add(inventory_line(path, node, digest_field(digests, index, node)))
  }

  text
}

// Includes the tab that ends the field, and is empty if no digests were asked for.
fn digest_field(digests: Digests?, index: Size, node: Node) -> Text {
  found = digests else return ""
  if node.kind is :file { "{codec.hex(found.by_node[index])}\t" } else { "-\t" }
}

fn inventory_line(path: Str, node: Node, digest: Str) -> Text {
  mode = if node.kind is :link { "-" } else { modes.text(node.mode) }
  time = times.text(node.modified)
  size = if node.kind is :file { "{node.size}" } else { "-" }
  ending = if node.kind is :link {
    "\t-> {escaped(node.target)}"
  } else if path != node.path() {
    "\t= {escaped(node.path())}"
  } else {
    ""
  }

  "{node.kind.name}\t{mode}\t{time}\t{size}\t{digest}{path_text(path)}{ending}\n"
}

pub const changes_heading = "Changes\n"

// Lists what `done` altered in `tree`, sorted by path. The node `failed` may be half done.
pub fn changes(tree: Tree, done: Plan, failed: Size? = none) -> Text {
  var by_node = List.filled(tree.nodes.size, List<Change>())
  for replacement in done.replacements {
    by_node[replacement.node].push(
      if replacement.new_target is some(target) {
        Change {
          what: "target",
          values: (escaped(tree.nodes[replacement.node].target), escaped(target)),
        }
      } else {
        Change { what: "copied" }
      }
    )
  }

  // Only a node's last mode counts, so write permission that was lent and taken back isn't listed.
  steps = done.steps()
  var last_modes = tree.nodes.map(node => node.mode)
  for step in steps {
    if step.action is :set_mode(mode) { last_modes[step.node] = mode }
  }

  for index, node in tree.nodes {
    by_node[index].append(mode_change(node.mode, last_modes[index]))
  }

  for step in steps {
    :set_times(modified, accessed) = step.action else continue
    node = tree.nodes[step.node]
    by_node[step.node].append(time_change("modified", node.modified, modified))
    by_node[step.node].append(time_change("accessed", node.accessed, accessed))
  }

  if failed is some(node) { by_node[node].push(Change { what: "failed" }) }

  var text: Text = changes_heading
  if done.removes_leftover { text.add("removed\t{staging_name}\n") }
  for path, index in tree.by_path {
    for change in by_node[index] {
      text.add("{change.what}\t{path_text(path)}")
      if change.values is some((from, to)) { text.add("\t{from}\t{to}") }
      text.add("\n")
    }
  }

  text
}

data Change { what: Text, values: (Text, Text)? = none }

fn mode_change(from: Mode, to: Mode) -> List<Change> {
  if from == to {
    []
  } else {
    [Change { what: "mode", values: (modes.text(from), modes.text(to)) }]
  }
}

fn time_change(what: Str, from: Time, to: Time) -> List<Change> {
  if from == to {
    []
  } else {
    [Change { what, values: (times.text(from), times.text(to)) }]
  }
}
