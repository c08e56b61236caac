// Looks at a file's details, without reading or altering it.
import file_details
import io
import unix { Metadata }
import ./tree { Identity }

pub fn look(folder: io.Folder, path: Str) -> Metadata {
  file_details.metadata_in(folder, path) else fail folder.error(path, :missing)
}

// It's none if the stream is closed, or this user has no /proc.
pub fn identity_at(stream: Path) -> Identity? {
  found = file_details.metadata(stream, follow: true) catch io.Error { reason: :denied, .. } {
    none
  }

  Identity.of(try found)
}
