// Reads the lists that options name, which may be files in the tree or standard input.
import cli
import file_details
import io
import ./access_times { FirstSeen }
import ./inspect
import ./locate
import ./tree { Identity }
import ./tree_paths { path_text }

// `name` is what a message calls it.
pub type OpenList { pub readonly name: Text, reader: io.Reader }

// Notes the access times of the list and of the links to it, before reading moves them.
pub fn open(list: cli.FileOrDash, edit first_seen: FirstSeen) -> OpenList {
  if list.path() is some(path) {
    note_links_to(list, edit first_seen)
    if file_details.metadata(path, follow: true) is some(file) { _ = first_seen.note(file) }
    OpenList { name: path_text(list.text()), reader: io.reader(path) }
  } else if take io.open_stdin() is some(file) {
    // That has used up standard input, so only the file has the list now.
    _ = first_seen.note(file_details.metadata_of(file))
    OpenList { name: "standard input", reader: file.into_reader() }
  } else {
    OpenList { name: "standard input", reader: io.stdin() }
  }
}

// Passes on each line's number and its fields, which tabs separate. It leaves out empty lines and
// those that begin with #.
pub fn OpenList.each_line<E>(take self, handle: fn(Int, [[u8]]) fails E) {
  var line_number = 0
  @reader.each_line(line => {
    line_number += 1
    if line.is_empty() or line.starts_with("#") { return }
    handle(line_number, line.split('\t').list())
  })
}

// A name such as /dev/stdin counts too. A device doesn't, since /dev/null can be read twice.
pub fn is_stdin(list: cli.FileOrDash, edit first_seen: FirstSeen) -> Bool {
  path = list.path() else return true
  note_links_to(list, edit first_seen)  // Looking at the file reads them too.
  named = file_details.metadata(path, follow: true) else return false
  named.kind is not :char_device and inspect.identity_at("/proc/self/fd/0") == Identity.of(named)
}

fn note_links_to(list: cli.FileOrDash, edit first_seen: FirstSeen) {
  for link in locate.links_on_the_way(list.text()) { _ = first_seen.note(link) }
}
