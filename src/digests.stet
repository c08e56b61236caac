// Reads the SHA-256 of each regular file in a tree.
import file_details
import io
import sha256 { Sha256 }
import sockets { SignalQueue }
import system { Disk, FsError }
import ./access_times { IfDenied, WouldStayLate }
import ./inspect
import ./interruption { stop_if_asked }
import ./plan { Plan }
import ./rights { Rights }
import ./times
import ./tree { Identity, Node, Tree }
import ./tree_paths { path_text }

pub type Digest = [u8; 32]

// Files are named by their positions in the tree's nodes.
pub type Digests {
  pub readonly by_node: Map<Size, Digest> = Map(),
  pending: List<Size>,
  allowed: Rights,
}

pub type Cause = unreadable(FsError) | access_time
pub data NoDigest { path: Text, cause: Cause }

pub NoDigest is Shown {
  fn text(self) -> LogLine {
    why = match @cause {
      :unreadable(reason) => "{reason}"
      :access_time => "this user may not put back the access time that reading moves"
    }

    system.unquoted_line("{path_text(@path)}: its digest can't be had: {why}")
  }
}

// Starts with every regular file pending. This comes before the plan, which may have to copy some.
pub fn Digests.prepare(top: io.Folder, edit tree: Tree) -> Digests {
  allowed = rights.of_this_run()
  access_times.foresee_digests(top, edit tree, allowed)
  var pending = List<Size>()
  for index, node in tree.nodes {
    if node.kind is :file { pending.push(index) }
  }

  Digests { pending, allowed }
}

// Reads the pending files. `to_come` is what the run has yet to carry out. A closed file that it
// will open stays pending, and one that it will copy may be left with a late access time.
pub fn Digests.read(edit self, top: io.Folder, tree: Tree, to_come: Plan, signals: SignalQueue) {
  claim are_from_own_files(@by_node, old @by_node, top, tree)

  opened = opened_by(to_come, tree)
  copied = Set.of(to_come.replacements.map(replacement => replacement.node))
  for index in replace(edit @pending, []) {
    stop_if_asked(signals)
    node = tree.nodes[index]
    found = read_or_postpone(top, node, @allowed, copied.has(index), opened.has(index)) catch e {
      fail NoDigest {
        path: node.path(),
        cause: match e {
          io.Error(error) => :unreadable(error.reason)
          WouldStayLate(_) => :access_time
        },
      }
    }

    if found is some(digest) { @by_node[index] = digest } else { @pending.push(index) }
  }
}

// Returns none for a closed file that this user is about to open.
fn read_or_postpone(
  top: io.Folder,
  node: Node,
  allowed: Rights,
  gets_copy: Bool,
  gets_opened: Bool,
) -> Digest? {
  if_denied: IfDenied = if gets_copy { :read_anyway } else { :refuse(allowed) }
  some(read_and_put_back(top, node, if_denied)) catch io.Error(e) {
    can_wait =
      e.reason is :denied and gets_opened and allowed.covers(inspect.look(top, node.path()).user)
    if can_wait { none } else { fail e }
  }
}

// What the plan makes readable to its owner. A shared file would have to be read first, for a copy.
fn opened_by(plan: Plan, tree: Tree) -> Set<Size> {
  var opened = Set<Size>()
  for step in plan.details {
    :set_mode(mode) = step.action else continue
    node = tree.nodes[step.node]
    if (mode & ~node.mode & 0o400) != 0 and not node.is_shared() { opened.add(step.node) }
  }

  opened
}

// Reading moves a file's access time, at its names outside the tree too. That's put back at once,
// so that the plan needn't alter or copy a file just because it's read.
fn read_and_put_back(top: io.Folder, node: Node, if_denied: IfDenied) -> Digest {
  claim if succeeds { was_read_from(top, node, result) }

  // It writes nothing but an access time that the file was seen to have.
  claim never uses files except [files.read, Disk.lock, file_details.set_metadata]
  claim before file_details.set_metadata(_, _, mode, modified, accessed, user, group) {
    mode is none
      and modified is none
      and user is none
      and group is none
      and (accessed == times.to_file_time(node.accessed)
        or any file_details.metadata_of(_) returned seen { accessed == seen.accessed })
  }

  // It neither reads nor writes until it has its turn, and the time that it writes is that turn's.
  claim before digest_of(_, _) { access_times.before_reading returned _ }
  claim before file_details.set_metadata(_, _, _, _, accessed) {
    last access_times.before_reading returned own and accessed == own
  }

  file = top.open(node.path())
  access_times.read_in_turn(file, node, if_denied, () => digest_of(file, node))
}

// Fails unless this is the file that was scanned, with the size that the inventory will show.
fn digest_of(file: io.File, node: Node) -> Digest {
  claim never uses files except [files.read]
  claim if succeeds { is_digest_of(file.name, node.size, result) }

  file.fail_if_changed(() => {
    now = file_details.metadata_of(file)
    if Identity.of(now) != node.identity or now.size != node.size { fail file.error(:changed) }
    hash(file, node.size)
  })
}

fn hash(file: io.File, size: Int) -> Digest {
  claim never uses files except [files.read]
  claim if succeeds { is_digest_of(file.name, size, result) }

  var input = file.reader(), state = Sha256.new()
  while input.fill(1) > 0 {
    invariant every contents: List<u8> {
      if io.holds(file.name, contents) {
        input.position() <= contents.size and state.has_input(contents[..input.position()])
      }
    }

    state.add(input.buffered())
    input.skip(input.buffered().size)
  }

  if input.position() != size { fail file.error(:changed) }

  // The state has had all of the contents, so its digest is theirs.
  prove is_digest_of(file.name, size, state.digest_spec()) by {
    prove every contents: List<u8> {
      if state.has_input(contents) { state.digest_spec() == sha256.sha256_of(contents) }
    } by {
      if state.has_input(contents) { state.digest_matches_spec(contents) }
    }
  }

  state.digest()
}

// Unless the file changed as it was read, it has this size, and all of its contents this digest.
spec fn is_digest_of(name: Str, size: Int, digest: [u8]) -> Bool {
  every contents: List<u8> {
    if io.holds(name, contents) {
      contents.size == size and digest == sha256.sha256_of(contents)
    }
  }
}

// Each digest was read from its own node's file.
spec fn are_from_own_files(
  by_node: Map<Size, Digest>,
  kept: Map<Size, Digest>,
  top: io.Folder,
  tree: Tree,
) -> Bool {
  every index, digest in by_node {
    kept.get(index) == digest
      or (index < tree.nodes.size and was_read_from(top, tree.nodes[index], digest))
  }
}

spec fn was_read_from(top: io.Folder, node: Node, digest: Digest) -> Bool {
  any io.Folder.open(folder, path) returned opened {
    folder.name == top.name and path == node.paths[0] and any digest_of(file, given) returned got {
      file.name == opened.name and given == node and got == digest
    }
  }
}
