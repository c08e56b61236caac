// Keeps one folder of a tree open. Opening a folder takes several system calls for each level, and
// steps mostly come in order of their paths, so the next is usually in the same folder or below it.
import io
import ./tree_paths { parent_of }

pub type Bookmark {
  top: read io.Folder,
  path: Text = "",
  opened: io.Folder? = none,  // none at the top
}

pub fn Bookmark.new(top: io.Folder) -> Bookmark { Bookmark { top } }

pub fn Bookmark.folder(self) -> read io.Folder { @opened else @top }

// Goes to the folder that holds `path`, and returns the name in that folder. The top's name is "".
pub fn Bookmark.go_to(edit self, path: Str) -> Text {
  parent = parent_of(path)
  if parent != @path {
    @opened = if parent.is_empty() {
      none
    } else if parent.strip_prefix("{@path}/") is some(below) {
      @folder().subfolder(below)
    } else {
      @top.subfolder(parent)
    }

    @path = parent
  }

  (_, name) = path.cut_last('/')
  name else path
}
