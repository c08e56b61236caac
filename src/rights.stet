// Foresees what this run may do to a file, without touching any.
import io
import unix { Process }

pub type Rights = anyones | only(user: Int)

// CAP_FOWNER, the capability to act as any file's owner.
const as_any_owner = 1 << 3

// CAP_FSETID, the capability to keep a set-group-ID bit for any group.
const in_any_group = 1 << 4

// Whose files' times this run may set. Without /proc, a run only learns better when it's denied.
pub fn of_this_run() -> Rights { parse(read_status()) else :anyones }

pub fn Rights.covers(self, owner: Int) -> Bool { self is :anyones or self == :only(owner) }

// Whether a file of this group can keep its set-group-ID bit when this run sets its mode.
pub fn keeps_set_group_id(group: Int) -> Bool {
  group == Process.group()
    or (Process.groups() is :ok(groups) and groups.has(group))
    or has_capability(in_any_group)
}

// Without /proc, root is taken to have them all, and other users none.
fn has_capability(capability: Int) -> Bool {
  capabilities = last_number(read_status(), "CapEff:", 16) else return Process.user() == 0
  (capabilities & capability) != 0
}

fn read_status() -> List<u8> {
  io.read("/proc/self/status") catch io.Error { reason: :missing | :denied, .. } { [] }
}

fn parse(status: [u8]) -> Rights? {
  user = try last_number(status, "Uid:", 10)  // Of its four IDs, that's the one for files.
  capabilities = try last_number(status, "CapEff:", 16)
  if (capabilities & as_any_owner) != 0 { :anyones } else { :only(user) }
}

test parse {
  "Uid:\t0\t0\t0\t0\nCapEff:\t000001ffffffffff\n" => :anyones
  "Uid:\t0\t0\t0\t0\nCapEff:\t000001fffffffff7\n" => :only(0)
  "Uid:\t5\t6\t7\t8\nCapEff:\t0000000000000000\n" => :only(8)
  "" => none
}

fn last_number(status: [u8], label: Str, radix: Int) -> Int? {
  line = try status.split('\n').first_where(line => line.starts_with(label))
  digits = try line.words().last()
  Int.of(try digits.parse_digits(radix))
}
