// Looks at another process through /proc. Its files are only ever examined, and never opened.
import file_details
import io
import tasks
import unix { Metadata }
import ./fit { BlockSize, Bytes }
import ./inputs
import ./procfs { Descriptor, Mount, Status }
import ./snapshot { ClosedFile, FileId, FileSystem, NamedFile, OpenFile, Snapshot }

pub type Pid = Int where it >= 1, "has to be a process ID"

pub type Converter { pub readonly pid: Pid, pub readonly name: Text, start_time: Int }

// Returns none if no such process is running. A thread's ID, as htop lists, stands for its process.
pub fn find(id: Pid) -> Converter? {
  details = try unless_gone("/proc/{id}/status", path => io.read(path))
  pid = Pid.of(procfs.parse_process_id(details.utf8_lossy()) else id) else return none
  status = try status_in("/proc/{pid}")
  converter = Converter { pid, name: status.name, start_time: status.start_time }
  if have_all_ended(converter.threads(), converter.threads()) { none } else { converter }
}

pub fn identify(path: Path) -> NamedFile {
  metadata = file_details.metadata(path, follow: true) else fail io.error(path, :missing)
  if metadata.kind is :folder { fail io.error(path, :is_folder) }
  if metadata.kind is not :file { fail io.error(path, :not_file) }
  size = Bytes.of(metadata.size) else fail io.error(path, :invalid)
  NamedFile { id: id_of(metadata), name: path.display(), size }
}

// Each of these files that's still at the path given for it.
pub fn find_closed(files: Map<FileId, Text>) -> Map<FileId, ClosedFile> {
  Map.of_pairs(files.filter_map((id, name) => (id, try closed_file_at(name, id))))
}

// A path that can't be examined shows no more than one that's gone.
fn closed_file_at(name: Str, id: FileId) -> ClosedFile? {
  root: Path = "/"
  path = (try root.inside(try name.strip_prefix("/"))).any_links()
  metadata = try (file_details.metadata(path, follow: true) catch _ { none })
  if id_of(metadata) != id { return none }
  ClosedFile {
    size: try Bytes.of(metadata.size),
    allocated: try allocated_to(metadata),
    free: free_space(path) catch _ { none },
  }
}

// Returns none once the last thread has ended. If the thread that it's looking through ends, it
// tries another, and fails if that's still going on well after the deadline.
pub fn Converter.look(self, named: [Path], deadline: MonotonicTime) -> Snapshot? {
  loop {
    threads = @threads()
    if oldest_running(threads) is some(thread) {
      if @look_through(thread, named) is some(snapshot) { return snapshot }
    } else if have_all_ended(threads, @threads()) {
      return none
    }

    if Clock.monotonic() - deadline > 1s or tasks.sleep(1ms) is not :woke {
      fail io.error("/proc/{@pid}/task", :busy)
    }
  }
}

// A process and its descendants.
pub type Family {
  root: Converter,
  members: List<Converter>,      // every process that has been seen, until it's known to have ended
  written_to: Set<Int> = Set(),  // the file systems that have had a file open for writing
}

pub fn Family.new(root: Converter) -> Family { Family { root, members: [root] } }

// One snapshot of all their files. Returns none once they have all ended.
pub fn Family.look(edit self, named: [Path], deadline: MonotonicTime) -> Snapshot? {
  // A process that was seen is only let go once a look at it has found that it has ended.
  claim if succeeds {
    (result is none) == @members.is_empty() and every member in old @members {
      @members.has(member)
        or Converter.look(self: member) returned none
        or (any own_process_id() returned id { id == member.pid })
    }
  }

  @members.append(newcomers(@members))
  watcher = own_process_id()
  @members.retain(member => member.pid != watcher)

  // Every offset is read before any size, as it is for one process.
  listings = @members.map(member => member.list_handles() catch _ { none })
  var whole = Snapshot { files: [], memory: 0 }, running = List<Converter>()
  for at, member in @members {
    invariant every done in @members[..at] {
      running.has(done) or Converter.look(self: done) returned none
    }

    seen = member.finish_look(listings[at], deadline) catch io.Error(_) {
      Snapshot { files: [], memory: 0, unwatched: [member.pid] }
    }

    part = seen else continue
    running.push(member)
    descendant: Int? = if member == @root { none } else { member.pid }
    whole.files.append(part.files.map(file => OpenFile { ..file, descendant }))
    whole.memory = inputs.total([whole.memory, part.memory])
    whole.unwatched.extend(part.unwatched)
  }

  @members = running
  if @members.is_empty() { return none }
  whole.named = named.filter_map(path => file_at(path))
  @written_to.extend(
    whole.files.filter(file => file.is_writable()).map(file => file.file_system.id)
  )
  for id in @written_to {
    free = whole.files.first_where(file => file.file_system.id == id)?.file_system.free
    if (free else @free_on(id)) is some(bytes) { whole.free[id] = bytes }
  }

  whole
}

fn own_process_id() -> Int {
  parsed("/proc/self/status", text => procfs.parse_process_id(text))
}

// For a file system that has nothing open on it. A member that can't show it may just have ended.
fn Family.free_on(self, file_system: Int) -> Bytes? {
  for member in @members {
    if (member.free_on(file_system) catch _ { none }) is some(free) { return free }
  }

  none
}

// It goes through the process's own root, since its mounts may not be the watcher's.
fn Converter.free_on(self, file_system: Int) -> Bytes? {
  folder = @folder_of((try oldest_running(@threads())).id)
  mounts = parsed("{folder}/mountinfo", text => procfs.parse_mountinfo(text)).values()
  root: Path = "{folder}/root"
  for mount in mounts.filter(mount => mount.device == file_system) {
    path = (root.inside(mount.folder.trim_prefix("/")) else root).any_links()
    device = file_details.metadata(path, follow: true)?.device else continue

    // On Btrfs, a folder's device is that of no mount at all.
    is_covered = device != file_system and mounts.any(other => other.device == device)
    if not is_covered { return free_space(path) }
  }

  none
}

// The descendants of these processes that aren't yet among them. Only a parent's ID shows one, so
// this goes through every process. Nothing shows whose one is if its `stat` can't be read.
fn newcomers(members: [Converter]) -> List<Converter> {
  var started = Map<Int, Int>(), children = Map<Int, List<Converter>>()
  for pid in io.list_names("/proc").filter_map(name => Pid.of(try name.to_int())).sorted() {
    status = (status_in("/proc/{pid}") catch _ { none }) else continue
    started[pid] = status.start_time
    child = Converter { pid, name: status.name, start_time: status.start_time }
    children.get_or_insert(status.parent, []).push(child)
  }

  // A member that has ended may have left its ID to a stranger.
  var parents = members
    .filter(member => (started.get(member.pid) else member.start_time) == member.start_time)
    .map(member => member.pid)
  known = Set.of(parents)
  var found = List<Converter>()
  while parents.pop() is some(parent) {
    for child in children.swap_remove(parent) else [] {
      if known.has(child.pid) { continue }
      found.push(child)
      parents.push(child.pid)
    }
  }

  found
}

// The first half of a look.
data Listing { thread: Thread, handles: List<Handle> }

fn Converter.list_handles(self) -> Listing? {
  thread = try oldest_running(@threads())
  Listing { thread, handles: handles_in(@folder_of(thread.id)) }
}

// If anything has gone wrong so far, a look of its own finds out why.
fn Converter.finish_look(self, listing: Listing?, deadline: MonotonicTime) -> Snapshot? {
  if listing is some(Listing { thread, handles }) {
    seen: Snapshot? = measure_all(@folder_of(thread.id), handles) catch _ { none }
    if seen is not none and @is_running(thread) { return seen }
  }

  @look([], deadline)
}

data Thread { id: Int, status: Status }

// The oldest is the likeliest to last.
fn oldest_running(threads: [Thread]) -> Thread? {
  threads.filter(thread => not thread.status.has_ended).min_by(thread => thread.status.start_time)
}

// A process's files, mounts and memory only show in the folder of a thread that's running.
fn Converter.folder_of(self, thread: Int) -> Path {
  if thread == @pid { "/proc/{@pid}" } else { "/proc/{@pid}/task/{thread}" }
}

// A thread can end in the middle of a look, which then fails or sees only some of the files.
fn Converter.look_through(self, thread: Thread, named: [Path]) -> Snapshot? {
  seen = snapshot_of(@folder_of(thread.id), named) catch e {
    if @is_running(thread) { fail e } else { return none }
  }

  if @is_running(thread) { seen } else { none }
}

fn Converter.is_running(self, thread: Thread) -> Bool {
  status = status_in(@folder_of(thread.id)) else return false
  not status.has_ended and status.start_time == thread.status.start_time
}

// The main thread, and the others too if it has ended. It's there until the process is collected.
fn Converter.threads(self) -> List<Thread> {
  status = status_in(@folder_of(@pid)) else return []
  if status.start_time != @start_time { return [] }
  var threads: List<Thread> = [Thread { id: @pid, status }]
  if not status.has_ended { return threads }

  names = unless_gone("/proc/{@pid}/task", path => io.list_names(path)) else return []
  for id in names.filter_map(name => name.to_int()) {
    if id != @pid and status_in(@folder_of(id)) is some(other) {
      threads.push(Thread { id, status: other })
    }
  }

  threads
}

// One listing isn't enough, since a thread can start another and end while it's being made. But if
// two are the same, the kernel's count was taken between them, and shows any that both left out.
fn have_all_ended(first: [Thread], second: [Thread]) -> Bool {
  main = second.first() else return true
  first == second
    and second.all(thread => thread.status.has_ended)
    and main.status.thread_count <= second.size
}

fn status_in(folder: Path) -> Status? {
  unless_gone("{folder}/stat", path => parsed(path, text => procfs.parse_stat(text)))
}

// If a process or a thread goes between the open and the read, the reason isn't `missing`.
fn unless_gone<T: Owned>(path: Path, read: fn(Path) -> T fails io.Error) -> T? {
  read(path) catch e {
    if io.exists(path) { fail e } else { return none }
  }
}

fn parsed<T: Owned>(path: Path, parse: fn(Str) -> T?) -> T {
  parse(io.read(path).utf8_lossy()) else fail io.error(path, :invalid)
}

// The order matters while the converter runs on. With offsets read before sizes, and sizes before
// free space, whatever it writes meanwhile makes the forecast more cautious and not less.
fn snapshot_of(folder: Path, named: [Path] = []) -> Snapshot {
  var snapshot = measure_all(folder, handles_in(folder))
  snapshot.named = named.filter_map(path => file_at(path))
  snapshot
}

fn handles_in(folder: Path) -> List<Handle> {
  io.list_names("{folder}/fd")
    .filter_map(name => name.to_int())
    .sorted()
    .filter_map(number => unless_closed(() => handle_of(folder, number)))
}

fn measure_all(folder: Path, handles: [Handle]) -> Snapshot {
  mounts = parsed("{folder}/mountinfo", text => procfs.parse_mountinfo(text))
  files = handles.filter_map(handle => unless_closed(() => measure(folder, handle, mounts)))
  size_limit = parsed("{folder}/limits", text => procfs.parse_limits(text)).file_size
  Snapshot {
    files: files.map(file => OpenFile { ..file, size_limit }),
    memory: parsed("{folder}/status", text => procfs.parse_memory(text)),
  }
}

// Returns none if the path no longer leads to a file.
fn file_at(path: Path) -> NamedFile? {
  identify(path) catch io.Error { reason: :missing | :is_folder | :not_file, .. } { return none }
}

fn unless_closed<T: Owned>(examine: fn() -> T? fails io.Error) -> T? {
  examine() catch io.Error { reason: :missing, .. } { none }
}

// The kernel's link reaches the open file itself, even if that was deleted, or is in a container.
fn link_to(folder: Path, number: Int) -> Path {
  link: Path = "{folder}/fd/{number}"
  link.any_links()
}

data Handle { number: Int, id: FileId, descriptor: Descriptor }

fn id_of(metadata: Metadata) -> FileId { FileId { device: metadata.device, inode: metadata.inode } }

fn allocated_to(metadata: Metadata) -> Bytes? { Bytes.of(i128(metadata.blocks) * 512) }

// Returns none for anything but a regular file.
fn handle_of(folder: Path, number: Int) -> Handle? {
  metadata = try file_details.metadata(link_to(folder, number), follow: true)
  if metadata.kind is not :file { return none }
  descriptor = parsed("{folder}/fdinfo/{number}", text => procfs.parse_fdinfo(text))
  Handle { number, id: id_of(metadata), descriptor }
}

// Returns none if the descriptor now stands for another file, or for one that's only memory.
fn measure(folder: Path, handle: Handle, mounts: Map<Int, Mount>) -> OpenFile? {
  link = link_to(folder, handle.number)

  // This comes before the check below, so that it isn't the path of the descriptor's next file.
  path: Text? = if Disk.real_path(link) is :ok(found) { found } else { none }
  metadata = try file_details.metadata(link, follow: true)
  if id_of(metadata) != handle.id { return none }

  free = free_space(link)
  mount = mounts.get(handle.descriptor.mount)
  is_deleted = metadata.links == 0
  if is_deleted and mount is none and free is none { return none }  // made by memfd_create

  has_path = path is not none
  name =
    path else "{if is_deleted { "a deleted file" } else { "a file" }} on descriptor {handle.number}"

  (some(size), some(allocated), some(block_size)) = (
    Bytes.of(metadata.size),
    allocated_to(metadata),
    BlockSize.of(metadata.block_size),
  ) else fail io.error(link, :invalid)

  file_system = FileSystem {
    id: mount?.device else metadata.device,
    name: mount?.folder else name,
    block_size,
    free,
    file_limit: mount?.file_limit,
  }

  (number, descriptor, id) = (handle.number, handle.descriptor, handle.id)
  OpenFile { number, descriptor, id, name, has_path, size, allocated, is_deleted, file_system }
}

// This leaves out the blocks that are kept for root. It's none if the file system doesn't say.
fn free_space(file: Path) -> Bytes? {
  match FileInfo.disk_space(file) {
    :ok(space) => if space.total == 0 { none } else { Bytes.of(space.available) }
    :failed(:unsupported) => none
    :failed(reason) => fail io.error(file, reason)
  }
}
