// Foresees what this run may do to a file, without touching any.
import io
import unix { Process }

pub type Rights = anyones | only(user: Int)

// CAP_FOWNER, the capability to act as any file's owner.
const as_any_owner = 1 << 3

// CAP_FSETID, the capability to keep a set-group-ID bit for any group.
const in_any_group = 1 << 4

// Whose files' times this run may set.
pub fn of_this_run() -> Rights {
  if has_capability(as_any_owner) { :anyones } else { :only(Process.user()) }
}

pub fn Rights.covers(self, owner: Int) -> Bool { self is :anyones or self == :only(owner) }

// Whether a file of this group can keep its set-group-ID bit when this run sets its mode.
pub fn keeps_set_group_id(group: Int) -> Bool {
  group == Process.group()
    or (Process.groups() is :ok(groups) and groups.has(group))
    or has_capability(in_any_group)
}

fn has_capability(capability: Int) -> Bool {
  status = io.read("/proc/self/status") catch io.Error { reason: :missing | :denied, .. } { [] }

  // Without /proc, root is taken to have them all, and other users none.
  capabilities = capabilities_in(status) else return Process.user() == 0
  (capabilities & capability) != 0
}

fn capabilities_in(status: [u8]) -> Int? {
  line = try status.split('\n').first_where(line => line.starts_with("CapEff:"))
  digits = try line.words().last()
  Int.of(try digits.parse_digits(16))
}

test capabilities_in {
  "CapPrm:\t000001ffffffffff\nCapEff:\t000001fffffffff7\n" => 0x1ff_ffff_fff7
  "Uid:\t5\t6\t7\t8\nCapEff:\t0000000000000000\n" => 0
  "" => none
}
