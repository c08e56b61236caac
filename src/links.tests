import io
import system { FakeDisk }
import ./fixtures { file, folder, link }
import ./scan

with Fs, Disk, FileInfo, FileControl = FakeDisk.new()

test "a link stays if the system disagrees with the resolver about where it leads" {
  for name in ["v1", "v2"] {
    folder("t/{name}")
    file("t/{name}/x")
  }

  link("t/current", "v1")
  link("t/x", "current/x")
  var tree = scan.read_tree(io.Folder.open_to_edit("/t")), warnings = List<Text>()
  site = Site.of("/t")
  expect new_targets(site, tree, edit warnings).values() == ["v1/x"] and warnings == []

  // This misleads the resolver alone, as a mistake in it would.
  tree.nodes[tree.by_path["current"]].target = "v2"
  expect new_targets(site, tree, edit warnings).is_empty()
  expect warnings == ["x: this link doesn't lead where its spelling says, so it stays as it is"]
}
