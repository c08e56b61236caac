// Follows paths that begin in the tree. One may leave it and come back, as an absolute path does,
// so this also looks at the names outside that are on its way.
import file_details { LastLink }
import io
import system
import unix { FileInfo, Metadata }
import ./resolve { Found }
import ./tree { Identity, Tree }

// Where a tree is on this machine.
pub type Site { top: Text }

pub fn Site.of(top: Path) -> Site { Site { top: io.real_path(top).trim_suffix("/") } }

pub type Lead =
  | inside(path: Text)
  | broken   // It gets stuck in the tree, as at a missing name or in a loop of links.
  | outside  // It ends outside the tree, whether or not anything is there.

// Follows `path` from `folder`, which is a path in the tree.
pub fn Site.locate(self, tree: Tree, folder: Str, path: Str, last: LastLink) -> Lead {
  start = if folder.is_empty() { @top } else { "{@top}/{folder}" }
  match resolve.resolve(start, path, last, real => @look(tree, real), real => @can_search(real)) {
    :reached(real) => if @path_in_tree(real) is some(found) { :inside(found) } else { :outside }
    :stuck_at(real) => if @path_in_tree(real) is none { :outside } else { :broken }
  }
}

// Asks the system whether `path` from `folder` names this file. It's none if that won't say, as
// when the whole path is too long, or a folder on the way can't be searched yet.
pub fn Site.ask_system(self, folder: Str, path: Str, expected: Identity) -> Bool? {
  whole = system.any_path(if path.starts_with("/") { "{path}" } else { "{@top}/{folder}/{path}" })

  // A link before a final slash is followed, and the last name is never a link after that.
  follow = path.ends_with("/") or path.ends_with("/.")
  found = file_details.metadata(whole, follow: follow) catch io.Error {
    reason: :denied | :invalid,
    ..,
  } {
    return none
  }

  found is some(metadata) and Identity.of(metadata) == expected
}

fn Site.path_in_tree(self, real: Str) -> Text? {
  rest = try real.strip_prefix(@top)
  if rest.is_empty() { "" } else { try rest.strip_prefix("/") }
}

fn Site.look(self, tree: Tree, real: Str) -> Found {
  path = @path_in_tree(real) else return look_on_disk(real, _ => {})
  index = tree.by_path.get(path) else return :nothing
  node = tree.nodes[index]
  match node.kind {
    :folder => :folder
    :link => :link(node.target)
    else => :file
  }
}

// A folder in the tree counts as open, since it's about to get a mode that its owner can search.
fn Site.can_search(self, real: Str) -> Bool {
  @path_in_tree(real) is not none
    or FileInfo.check_access(system.any_path("{real}/"), :execute) is not :failed(:denied)
}

// Returns each link that opening `path` would read, as it was before this read it.
pub fn links_on_the_way(path: Str) -> List<Metadata> {
  // A path can still be opened from a working folder whose own path can't be had.
  start = io.real_path(if path.starts_with("/") { "/" } else { "." }) catch io.Error {
    reason: :missing | :denied | :invalid,
    ..,
  } {
    return []
  }

  var links = List<Metadata>()
  _ = resolve.resolve(
    start.trim_suffix("/"),
    path,
    :follow,
    real => look_on_disk(real, link => links.push(link)),
    _ => true,
  )
  links
}

fn look_on_disk(real: Str, before_reading: fn(Metadata)) -> Found {
  // Links in /proc, such as /proc/self/cwd, lead somewhere else for each process that follows them.
  if real == "/proc" { return :nothing }

  // A name that's forbidden or too long stops this user's own lookups too.
  path = system.any_path(real)
  found = file_details.metadata(path, follow: false) catch io.Error {
    reason: :denied | :invalid,
    ..,
  } {
    none
  }

  metadata = found else return :nothing
  match metadata.kind {
    :folder => :folder
    :link => {
      before_reading(metadata)
      :link(system.decode_file_name(file_details.link_target(path)))
    }
    else => :file
  }
}
