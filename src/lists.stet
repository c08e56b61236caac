// Reads the lists that options name, which may be files in the tree or standard input.
import cli
import file_details
import io
import unix { Metadata }
import ./locate

// Passes on each line's number and its fields, which tabs separate. It leaves out empty lines and
// those that begin with #. `unread` gets the list and the links to it, as they were before.
pub fn each_line<E>(
  list: cli.FileOrDash,
  edit unread: List<Metadata>,
  handle: fn(Int, [[u8]]) fails E,
) {
  var line_number = 0
  open(list, edit unread).each_line(line => {
    line_number += 1
    if line.is_empty() or line.starts_with("#") { return }
    handle(line_number, line.split('\t').list())
  })
}

fn open(list: cli.FileOrDash, edit unread: List<Metadata>) -> io.Reader {
  if list.path() is some(path) {
    unread.append(locate.links_on_the_way(list.text()))
    if file_details.metadata(path, follow: true) is some(file) { unread.push(file) }
    io.reader(path)
  } else if take io.open_stdin() is some(file) {
    // That has used up standard input, so only the file has the list now.
    unread.push(file_details.metadata_of(file))
    file.into_reader()
  } else {
    io.stdin()
  }
}
