// Reads the declared pairs, and finds their files in the tree.
import system
import ./clamp { Pair }
import ./lists { OpenList }
import ./locate { Site }
import ./tree { Tree }
import ./tree_paths { path_text }

// A source and what's generated from it, as paths from the top of the tree.
pub type Declared = (Text, Text)

pub type BadPair = malformed(line_number: Int) | not_in_tree(path: Text)

pub BadPair is Shown {
  fn text(self) -> LogLine {
    match self {
      :malformed(line_number) =>
        "line {line_number} of the pairs isn't two paths with a tab between them"
      :not_in_tree(path) => "a pair names {path}, which isn't in the tree"
    }
  }
}

pub fn read_list(take list: OpenList) -> List<Declared> {
  var declared = List<Declared>()
  list.each_line((line_number, fields) => {
    [source, generated] = fields else fail BadPair.malformed(line_number)
    declared.push((system.decode_file_name(source), system.decode_file_name(generated)))
  })

  declared
}

pub fn find(site: Site, tree: Tree, declared: [Declared], edit warnings: List<Text>) -> List<Pair> {
  var pairs = List<Pair>()
  for (source_path, generated_path) in declared {
    source = node_at(site, tree, source_path)
    generated = node_at(site, tree, generated_path)
    if source == generated { continue }  // Two names of one file always have the same time.

    pairs.push(Pair { source, generated })
    if tree.nodes[generated].modified < tree.nodes[source].modified {
      warnings.push(
        "{path_text(generated_path)}: this is older than its source {path_text(source_path)}, and stays so"
      )
    }
  }

  pairs
}

// Follows a link, since a program that compares the two times would.
fn node_at(site: Site, tree: Tree, path: Str) -> Size {
  if path.is_empty() { fail BadPair.not_in_tree(path) }
  :inside(found) = site.locate(tree, "", path, :follow) else fail BadPair.not_in_tree(path)
  tree.by_path.get(found) else panic("`locate` only reaches paths that the tree has")
}
