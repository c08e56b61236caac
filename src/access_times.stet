// Reading a file moves its access time, at its names outside the tree too. This module keeps track
// of the time that each file had before, and puts it back. Where that can't be done at once, the
// node gets a `lasting_read`, and the plan does it.
import file_details
import io
import system { Disk, FileTime, Lock }
import tasks
import unix { Metadata }
import ./inspect
import ./rights { Rights }
import ./times
import ./tree { Identity, Node, Tree }

// The access time that each file had at the first look, since reading it may spoil a later one.
pub type FirstSeen { by_file: Map<Identity, FileTime> = Map() }

pub fn FirstSeen.new() -> FirstSeen { FirstSeen {} }

// Returns the file's access time as it was first seen, which may be by this look.
pub fn FirstSeen.note(edit self, look: Metadata) -> FileTime {
  @by_file.get_or_insert(Identity.of(look), look.accessed)
}

// Gives the nodes that were read as lists, or as links to them, the times that they had before.
pub fn discount_lists(edit tree: Tree, first_seen: FirstSeen) {
  for edit node in tree.nodes {
    accessed = times.of(first_seen.by_file.get(node.identity) else continue)
    if accessed < node.accessed {
      node.accessed = accessed
      node.lasting_read = :list
    }
  }
}

// Has the plan copy each shared file whose access time this user can't put back after reading it.
pub fn foresee_digests(top: io.Folder, edit tree: Tree, allowed: Rights) {
  :only(user) = allowed else return
  for edit node in tree.nodes {
    if node.kind is :file and node.is_shared() and inspect.look(top, node.path()).user != user {
      node.lasting_read = :digest
    }
  }
}

// What to do with a file whose access time this user may not put back.
pub type IfDenied = read_anyway | refuse(Rights)

pub data WouldStayLate {}

// Runs `read` in this run's turn at the file, and puts the access time back even if that fails.
pub fn read_in_turn<R, E>(
  file: io.File,
  node: Node,
  if_denied: IfDenied,
  read: fn() -> R fails E,
) -> R {
  accessed = before_reading(file, node)

  // Another user's file would be left with a late time, so try setting that before it has moved.
  if if_denied is :refuse(allowed)
      and not allowed.covers(file_details.metadata_of(file).user)
      and not set(file, accessed) {
    fail WouldStayLate {}
  }

  outcome = read() catch e {
    _ = put_back(file, accessed)
    fail e
  }

  if not put_back(file, accessed) and if_denied is :refuse(_) { fail WouldStayLate {} }
  outcome
}

// The scan read the link, which moved its access time at its names outside the tree too. Only its
// owner, or root, may put that back.
pub fn put_back_link(top: io.Folder, node: Node, now: Metadata) {
  if Identity.of(now) != node.identity or times.of(now.accessed) == node.accessed { return }

  // A link can't be locked. If its time has been set back since the scan, the scan saw what another
  // run's reading had left.
  if times.of(now.accessed) < node.accessed <= times.of(now.changed) { return }

  file_details.set_metadata(
    top,
    node.path(),
    accessed: times.to_file_time(node.accessed),
  ) catch io.Error { reason: :denied, .. } {}
}

// Waits until no other run is reading the file, and returns the access time to put back after
// reading it. The turn lasts until the file is closed. Without turns, one run would take the time
// that another has moved for the file's own.
fn before_reading(file: io.File, node: Node) -> FileTime {
  claim never uses files except [files.read, Disk.lock]

  while not take_turn(file) {
    if tasks.sleep(1ms * (1 + Random.below(4))) is not :woke { fail file.error(:canceled) }
  }

  // The scan had no turn, so its time only counts if this run has moved the one on the disk since.
  now = file_details.metadata_of(file)
  if node.lasting_read is not none and Identity.of(now) == node.identity {
    min(now.accessed, times.to_file_time(node.accessed))
  } else {
    now.accessed
  }
}

// Returns false if the time has moved, and this user may not set it.
fn put_back(file: io.File, accessed: FileTime) -> Bool {
  file_details.metadata_of(file).accessed == accessed or set(file, accessed)
}

// Returns false if this user may not. A read-only disk needs nothing, since no time moves there.
fn set(file: io.File, accessed: FileTime) -> Bool {
  file_details.set_metadata(file, accessed: accessed) catch e {
    if e.reason is :denied { return false }
    if e.reason is not :read_only { fail e }
  }

  true
}

// A turn is a lock on this one byte, far past any file's end. An flock wouldn't do, since a run
// couldn't tell another's from that of a program which holds it for good.
const turn_byte = (1 << 62) - 1

// Returns false if another run is in the way. A reader can only take a shared lock, so it takes one
// and then looks for others. Two that come at once both give way.
fn take_turn(file: io.File) -> Bool {
  // Where there are no locks, or some program has locked the whole file, there are no turns either.
  if not set_lock(file, :shared) { return true }
  if not is_locked(file, turn_byte) or is_locked(file, turn_byte + 1) { return true }

  _ = set_lock(file, :unlock)
  false
}

fn set_lock(file: io.File, lock: Lock) -> Bool {
  match Disk.lock(file.handle, turn_byte, 1, lock) {
    :done => true
    :failed(:busy | :unsupported | :invalid) => false
    :failed(reason) => fail file.error(reason)
  }
}

fn is_locked(file: io.File, at: Int) -> Bool {
  match Disk.is_locked(file.handle, at, 1) {
    :locked => true
    :unlocked => false
    :failed(reason) => fail file.error(reason)
  }
}
