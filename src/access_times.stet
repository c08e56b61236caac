// Reading a file moves its access time, at its names outside the tree too. This module keeps track
// of the time that each file had before, and puts it back. Where that can't be done at once, the
// node gets a `lasting_read`, and the plan does it.
import file_details
import io
import system { Disk, FileTime, Lock }
import tasks
import unix { Metadata }
import ./alter
import ./rights
import ./times
import ./tree { Identity, Node, Tree }

// The access time that each file had at the first look, since reading it may spoil a later one.
pub type FirstSeen { by_file: Map<Identity, FileTime> = Map() }

pub fn FirstSeen.new() -> FirstSeen { FirstSeen {} }

// Returns the file's access time as it was first seen, which may be by this look.
pub fn FirstSeen.note(edit self, look: Metadata) -> FileTime {
  @by_file.get_or_insert(Identity.of(look), look.accessed)
}

// Gives the nodes that were read as lists, or as links to them, the times that they had before.
pub fn discount_lists(edit tree: Tree, first_seen: FirstSeen) {
  for edit node in tree.nodes {
    accessed = times.of(first_seen.by_file.get(node.identity) else continue)
    if accessed < node.accessed {
      node.accessed = accessed
      node.lasting_read = :list
    }
  }
}

// Has the plan copy each shared file whose access time this user can't put back after reading it.
pub fn foresee_digests(top: io.Folder, edit tree: Tree) {
  :only(user) = rights.of_this_run() else return
  for edit node in tree.nodes {
    if node.kind is :file and node.is_shared() and alter.look(top, node.path()).user != user {
      node.lasting_read = :digest
    }
  }
}

// Waits until no other run is reading the file, and returns the access time to put back after
// reading it. The turn lasts until the file is closed. Without turns, one run would take the time
// that another has moved for the file's own.
pub fn before_reading(file: io.File, node: Node) -> FileTime {
  claim never uses files except [files.read, Disk.lock]

  while not take_turn(file) {
    if tasks.sleep(1ms * (1 + Random.below(4))) is not :woke { fail file.error(:canceled) }
  }

  // The scan had no turn, so its time only counts if this run has moved the one on the disk since.
  now = file_details.metadata_of(file)
  if node.lasting_read is not none and Identity.of(now) == node.identity {
    min(now.accessed, times.to_file_time(node.accessed))
  } else {
    now.accessed
  }
}

// Returns false if the time has moved, and this user may not set it.
pub fn put_back(file: io.File, accessed: FileTime) -> Bool {
  file_details.metadata_of(file).accessed == accessed or set(file, accessed)
}

// Returns false if this user may not. A read-only disk needs nothing, since no time moves there.
pub fn set(file: io.File, accessed: FileTime) -> Bool {
  file_details.set_metadata(file, accessed: accessed) catch e {
    if e.reason is :denied { return false }
    if e.reason is not :read_only { fail e }
  }

  true
}

// A turn is a lock on this one byte, far past any file's end. An flock wouldn't do, since a run
// couldn't tell another's from that of a program which holds it for good.
const turn_byte = (1 << 62) - 1

// Returns false if another run is in the way. A reader can only take a shared lock, so it takes one
// and then looks for others. Two that come at once both give way.
fn take_turn(file: io.File) -> Bool {
  // Where there are no locks, or some program has locked the whole file, there are no turns either.
  if not set_lock(file, :shared) { return true }
  if not is_locked(file, turn_byte) or is_locked(file, turn_byte + 1) { return true }

  _ = set_lock(file, :unlock)
  false
}

fn set_lock(file: io.File, lock: Lock) -> Bool {
  match Disk.lock(file.handle, turn_byte, 1, lock) {
    :done => true
    :failed(:busy | :unsupported | :invalid) => false
    :failed(reason) => fail file.error(reason)
  }
}

fn is_locked(file: io.File, at: Int) -> Bool {
  match Disk.is_locked(file.handle, at, 1) {
    :locked => true
    :unlocked => false
    :failed(reason) => fail file.error(reason)
  }
}
