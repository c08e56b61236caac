// The one way to write a link from one place in a tree to another.
part spelling_terms

import ./tree_paths { names_of }

// Returns the shortest relative path from `folder` to `entry`, which are both paths in the tree.
pub fn relative(folder: Str, entry: Str) -> Text {
  claim if is_plain(entry) { leads_to(result, folder, entry) }

  to = names_of(entry)
  way = route(names_of(folder), to)
  ups = way.ups
  names = List<Str>.filled(ups, "..") + way.downs
  text: Text = if names.is_empty() { "." } else { names.join("/") }
  prove if is_plain(entry) { leads_to(text, folder, entry) } by {
    route_leads_there(text, folder, entry, ups, names.map(name => name.bytes))
  }

  text
}

data Route { ups: Size, downs: [Str] }

fn route(from: [Str], to: [Str]) -> Route {
  // It never climbs out of the tree, so it doesn't depend on where that is.
  claim result.ups <= from.size

  // It arrives.
  claim from[..from.size - result.ups] + result.downs == to

  // It doesn't go back down into a folder that it has left, so no route is shorter.
  claim if result.ups > 0 and result.downs.size > 0 {
    result.downs[0] != from[from.size - result.ups]
  }

  var common = 0
  while common < from.size and common < to.size and from[common] == to[common] { common += 1 }
  Route { ups: from.size - common, downs: to[common..] }
}

test relative {
  "", ""           => "."
  "", "a/b"        => "a/b"
  "a/b", "a/b"     => "."
  "a/b", ""        => "../.."
  "a/b", "a/c/d"   => "../c/d"
  "lib", "lib64/x" => "../lib64/x"
  "a/b", "c/b"     => "../../c/b"
}
