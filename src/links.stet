// Decides which symbolic links to rewrite.
import system
import ./locate { Site }
import ./spelling
import ./tree { Node, Tree }
import ./tree_paths { parent_of, path_text }

// The most that Linux stores in a link.
const max_target_bytes = 4095

// Returns the new target of each link that needs one, by its position in the tree's nodes.
pub fn new_targets(site: Site, tree: Tree, edit warnings: List<Text>) -> Map<Size, Text> {
  // Only a link gets a new target, and that reaches the same entry from the link's own folder.
  claim if succeeds {
    every index, target in result {
      index < tree.nodes.size and may_replace(target, tree.nodes[index])
    }
  }

  var targets = Map<Size, Text>()
  for index, node in tree.nodes {
    if node.kind is not :link { continue }
    match respell(site, tree, parent_of(node.path()), node.target) {
      :spelled(target) => if target != node.target { targets[index] = target }
      :external => {}
      :left(why) => warnings.push("{path_text(node.path())}: this link {why}, so it stays as it is")
    }
  }

  targets
}

spec fn may_replace(target: Str, node: Node) -> Bool {
  node.kind is :link and reach_the_same(node.target, target, parent_of(node.path()))
}

// The resolver found an entry for the old spelling, and the new one leads there.
spec fn reach_the_same(old_text: Str, new_text: Str, folder: Str) -> Bool {
  any Site.locate(_, _, start, path, how) returned lead {
    start == folder
      and path == old_text
      and how is :keep_link
      and lead is :inside(entry)
      and (not spelling.is_plain(entry) or spelling.leads_to(new_text, folder, entry))
  }
}

type Outcome = spelled(Text) | external | left(why: Text)

// A link to a link still names that link, so a chain such as libx.so, libx.so.1, libx.so.1.2 stays.
fn respell(site: Site, tree: Tree, folder: Str, target: Str) -> Outcome {
  claim if succeeds and result is :spelled(spelled) { reach_the_same(target, spelled, folder) }

  // A link is never respelled against the system's word.
  claim if succeeds and result is :spelled(spelled) and spelled != target {
    last Site.ask_system(_, start, path, _) returned answer
      and start == folder
      and path == target
      and answer != false
  }

  entry = match site.locate(tree, folder, target, :keep_link) {
    :inside(path) => path
    :broken => return :left("reaches nothing")
    :outside => return :external
  }

  spelled = spelling.relative(folder, entry)
  if system.raw_name_bytes(spelled).size > max_target_bytes {
    return :left("would be too long in its relative spelling")
  }

  // The new spelling passes through no link, so it doesn't matter which others are rewritten.
  if site.locate(tree, folder, spelled, :keep_link) != :inside(entry) {
    panic("a link's new spelling leads somewhere else")
  }

  // That check shares any mistake of the resolver's, so the system has the last word on the entry.
  identity = tree.nodes[tree.by_path[entry]].identity
  if spelled != target and site.ask_system(folder, target, identity) == false {
    return :left("doesn't lead where its spelling says")
  }

  :spelled(spelled)
}
