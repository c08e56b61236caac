// Finds what a path leads to, as Linux does (see path_resolution(7)).
//
// A real path here is absolute, and has no link, `.` or `..` on the way. The root's is "".
import file_details { LastLink }
import ./tree_paths { parent_of }

// Linux gives up after following this many links for one path.
const max_links = 40

// What's at a real path. `file` is anything that's neither a folder nor a link.
pub type Found = folder | link(target: Text) | file | nothing

// Each holds a real path.
pub type Destination = reached(Text) | stuck_at(Text)

// Follows `path` from the folder whose real path is `start`.
pub fn resolve<E>(
  start: Str,
  path: Str,
  last: LastLink,
  look: fn(Str) -> Found fails E,
  can_search: fn(Str) -> Bool,
) -> Destination {
  var at: Text = start, pending = List<Text>(), links_followed = 0
  begin(path, edit at, edit pending)
  while pending.pop() is some(name) {
    if name is "" | "." { continue }
    if name == ".." {
      if not can_search(at) { return :stuck_at(at) }  // For any other name, `look` finds that out.
      at = "{parent_of(at)}"
      continue
    }

    // A name isn't the last if a slash comes after it, since that leaves an empty one pending.
    is_last = pending.is_empty()
    next = "{at}/{name}"
    match look(next) {
      :folder => at = next
      :file => return if is_last { :reached(next) } else { :stuck_at(next) }
      :nothing => return :stuck_at(next)
      :link(target) => {
        if is_last and last is :keep_link { return :reached(next) }
        if links_followed == max_links { return :stuck_at(next) }
        links_followed += 1
        begin(target, edit at, edit pending)
      }
    }
  }

  :reached(at)
}

// Puts a path's names ahead of those that are pending. The next name is the last in that list.
fn begin(path: Str, edit at: Text, edit pending: List<Text>) {
  if path.starts_with("/") { at = "" }
  for name in reverse path.split('/').list() { pending.push(name) }
}
