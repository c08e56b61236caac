// Reads the lists that options name, which may be files in the tree or standard input.
import cli
import file_details
import io
import unix { Metadata }
import ./locate
import ./output
import ./tree { Identity }

// Passes on each line's number and its fields, which tabs separate. It leaves out empty lines and
// those that begin with #. `unread` gets the list and the links to it, as they were before.
pub fn each_line<E>(
  list: cli.FileOrDash,
  edit unread: List<Metadata>,
  handle: fn(Int, [[u8]]) fails E,
) {
  var line_number = 0
  open(list, edit unread).each_line(line => {
    line_number += 1
    if line.is_empty() or line.starts_with("#") { return }
    handle(line_number, line.split('\t').list())
  })
}

// A name such as /dev/stdin counts too. A device doesn't, since /dev/null can be read twice.
pub fn is_stdin(list: cli.FileOrDash, edit unread: List<Metadata>) -> Bool {
  path = list.path() else return true
  unread.append(locate.links_on_the_way(list.text()))  // Looking at the file reads them too.
  named = file_details.metadata(path, follow: true) else return false
  named.kind is not :char_device and output.identity_at("/proc/self/fd/0") == Identity.of(named)
}

fn open(list: cli.FileOrDash, edit unread: List<Metadata>) -> io.Reader {
  if list.path() is some(path) {
    unread.append(locate.links_on_the_way(list.text()))
    if file_details.metadata(path, follow: true) is some(file) { unread.push(file) }
    io.reader(path)
  } else if take io.open_stdin() is some(file) {
    // That has used up standard input, so only the file has the list now.
    unread.push(file_details.metadata_of(file))
    file.into_reader()
  } else {
    io.stdin()
  }
}
