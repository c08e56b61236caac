// Decides which symbolic links to rewrite.
import system
import ./locate { Site }
import ./report
import ./spelling
import ./tree { Tree, parent_of }

// The most that Linux stores in a link.
const max_target_bytes = 4095

// Returns the new target of each link that needs one, by its position in the tree's nodes.
pub fn new_targets(site: Site, tree: Tree, edit warnings: List<Text>) -> Map<Size, Text> {
  var targets = Map<Size, Text>()
  for index, node in tree.nodes {
    if node.kind is not :link { continue }
    match respell(site, tree, parent_of(node.path()), node.target) {
      :spelled(target) => if target != node.target { targets[index] = target }
      :external => {}
      :left(why) =>
        warnings.push("{report.path_text(node.path())}: this link {why}, so it stays as it is")
    }
  }

  targets
}

type Outcome = spelled(Text) | external | left(why: Text)

// A link to a link still names that link, so a chain such as libx.so, libx.so.1, libx.so.1.2 stays.
fn respell(site: Site, tree: Tree, folder: Str, target: Str) -> Outcome {
  entry = match site.locate(tree, folder, target, :keep_link) {
    :inside(path) => path
    :broken => return :left("reaches nothing")
    :outside => return :external
  }

  spelled = spelling.relative(folder, entry)
  if system.raw_name_bytes(spelled).size > max_target_bytes {
    return :left("would be too long in its relative spelling")
  }

  // The new spelling passes through no link, so it doesn't matter which others are rewritten.
  if site.locate(tree, folder, spelled, :keep_link) != :inside(entry) {
    panic("a link's new spelling leads somewhere else")
  }

  // That check shares any mistake of the resolver's, so the system has the last word on the entry.
  identity = tree.nodes[tree.by_path[entry]].identity
  if spelled != target and site.ask_system(folder, target, identity) == false {
    return :left("doesn't lead where its spelling says")
  }

  :spelled(spelled)
}
