import system { FakeDisk }
import unix { FakeProcess }

with Fs, Disk, FileInfo, FileControl = FakeDisk.new(), Process = FakeProcess.new()

test "without /proc, only root is taken to have privileges" {
  expect of_this_run() == :anyones and keeps_set_group_id(9)
  Process.own_user = 7
  expect of_this_run() == :only(7) and not keeps_set_group_id(9)
}
