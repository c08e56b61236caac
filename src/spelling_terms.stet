// What it means for a spelling to lead somewhere, and the lemmas that prove it. None of this runs,
// and it shares nothing with the resolver.
part of spelling

// Followed name by name from `folder`, the text ends at `entry`. It stays in the tree, and only
// passes through those two and the folders that hold them, so no link on the way can divert it.
pub spec fn leads_to(text: Str, folder: Str, entry: Str) -> Bool {
  names = text.bytes.parts('/')
  walk(names_in(folder), names) == names_in(entry) and every k in 0..names.size {
    walk(names_in(folder), names[..k]) is some(place)
      and (place.is_prefix_of(names_in(folder)) or place.is_prefix_of(names_in(entry)))
  }
}

// Where these names lead if none is a link. It's none if they climb out of the tree, or one is
// empty, as the first is in an absolute path.
spec fn walk(start: [[u8]], names: [[u8]]) -> [[u8]]? {
  name = names.last() else return start
  place = try walk(start, names[..names.size - 1])
  if name == "" { return none }
  if name == "." { return place }
  if name != ".." { return place + [name] }
  if place.size == 0 { none } else { place[..place.size - 1] }
}

spec fn names_in(path: Str) -> [[u8]] {
  if path.size == 0 { [] } else { path.bytes.parts('/') }
}

// As every path is that a scan finds.
pub spec fn is_plain(path: Str) -> Bool {
  every name in names_in(path) { name != "" and name != "." and name != ".." }
}

proof fn route_leads_there(text: Str, folder: Str, entry: Str, ups: Int, names: [[u8]]) {
  spec from = names_in(folder)
  spec to = names_in(entry)

  require is_plain(entry), 0 <= ups <= from.size, ups <= names.size
  require every i in 0..ups { names[i] == ".." }
  require from[..from.size - ups] + names[ups..] == to
  require text.bytes == if names.size == 0 { "." } else { names.join("/") }

  claim leads_to(text, folder, entry)

  if names.size == 0 { return }

  joined_names_split(names)
  prove every k in 0..=names.size { walk(from, names[..k]) == place_after(from, to, ups, k) }
}

// Where a route is after `k` names, if the first `ups` of them are `..`.
spec fn place_after(from: [[u8]], to: [[u8]], ups: Int, k: Int) -> [[u8]]? {
  if 0 <= k <= ups <= from.size { return from[..from.size - k] }
  depth = from.size - ups + k - ups
  if 0 <= depth <= to.size { to[..depth] } else { none }
}

proof fn joined_names_split(names: [[u8]]) {
  require names.size > 0, every name in names { not name.has('/') }
  claim names.join("/").parts('/') == names

  if names.size > 1 { joined_names_split(names[..names.size - 1]) }
}
