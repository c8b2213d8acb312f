// Looks at another process through /proc. Its files are only ever examined, and never opened.
import file_details
import io
import unix { Metadata }
import ./fit { BlockSize, Bytes }
import ./procfs { Descriptor, Mount, Status }
import ./snapshot { FileId, FileSystem, NamedFile, OpenFile, Snapshot }

pub type Pid = Int where it >= 1, "has to be a process ID"

pub type Converter { pub readonly pid: Pid, pub readonly name: Text, start_time: Int }

// Returns none if no such process is running.
pub fn find(pid: Pid) -> Converter? {
  status = try status_of(pid)
  Converter { pid, name: status.name, start_time: status.start_time }
}

pub fn identify(path: Path) -> NamedFile {
  metadata = file_details.metadata(path, follow: true) else fail io.error(path, :missing)
  if metadata.kind is :folder { fail io.error(path, :is_folder) }
  if metadata.kind is not :file { fail io.error(path, :not_file) }
  size = Bytes.of(metadata.size) else fail io.error(path, :invalid)
  NamedFile { id: id_of(metadata), name: path.display(), size }
}

// Returns none once the process has ended.
pub fn Converter.look(self, named: [Path]) -> Snapshot? {
  // A process can end in the middle of a look, which then fails or sees only some of its files.
  seen = snapshot_of(@pid, named) catch e {
    if @is_running() { fail e } else { return none }
  }

  if @is_running() { seen } else { none }
}

fn Converter.is_running(self) -> Bool { status_of(@pid)?.start_time == @start_time }

fn status_of(pid: Pid) -> Status? {
  status = parsed("/proc/{pid}/stat", text => procfs.parse_stat(text)) catch e {
    // If the process is reaped between the open and the read, the reason isn't `missing`.
    if io.exists("/proc/{pid}/stat") { fail e } else { return none }
  }

  if status.has_ended { none } else { status }
}

fn parsed<T: Owned>(path: Path, parse: fn(Str) -> T?) -> T {
  parse(io.read(path).utf8_lossy()) else fail io.error(path, :invalid)
}

// The order matters while the converter runs on. With offsets read before sizes, and sizes before
// free space, whatever it writes meanwhile makes the forecast more cautious and not less.
fn snapshot_of(pid: Pid, named: [Path] = []) -> Snapshot {
  handles = io.list_names("/proc/{pid}/fd")
    .filter_map(name => name.to_int())
    .sorted()
    .filter_map(number => unless_closed(() => handle_of(pid, number)))
  mounts = parsed("/proc/{pid}/mountinfo", text => procfs.parse_mountinfo(text))
  Snapshot {
    files: handles.filter_map(handle => unless_closed(() => measure(pid, handle, mounts))),
    file_size_limit: parsed("/proc/{pid}/limits", text => procfs.parse_limits(text)).file_size,
    memory: parsed("/proc/{pid}/status", text => procfs.parse_memory(text)),
    named: named.filter_map(path => file_at(path)),
  }
}

// Returns none if the path no longer leads to a file.
fn file_at(path: Path) -> NamedFile? {
  identify(path) catch io.Error { reason: :missing | :is_folder | :not_file, .. } { return none }
}

fn unless_closed<T: Owned>(examine: fn() -> T? fails io.Error) -> T? {
  examine() catch io.Error { reason: :missing, .. } { none }
}

// The kernel's link reaches the open file itself, even if that was deleted, or is in a container.
fn link_to(pid: Pid, number: Int) -> Path {
  link: Path = "/proc/{pid}/fd/{number}"
  link.any_links()
}

data Handle { number: Int, id: FileId, descriptor: Descriptor }

fn id_of(metadata: Metadata) -> FileId { FileId { device: metadata.device, inode: metadata.inode } }

// Returns none for anything but a regular file.
fn handle_of(pid: Pid, number: Int) -> Handle? {
  metadata = try file_details.metadata(link_to(pid, number), follow: true)
  if metadata.kind is not :file { return none }
  descriptor = parsed("/proc/{pid}/fdinfo/{number}", text => procfs.parse_fdinfo(text))
  Handle { number, id: id_of(metadata), descriptor }
}

// Returns none if the descriptor now stands for another file, or for one that's only memory.
fn measure(pid: Pid, handle: Handle, mounts: Map<Int, Mount>) -> OpenFile? {
  link = link_to(pid, handle.number)

  // This comes before the check below, so that it isn't the path of the descriptor's next file.
  path: Text? = if Disk.real_path(link) is :ok(found) { found } else { none }
  metadata = try file_details.metadata(link, follow: true)
  if id_of(metadata) != handle.id { return none }

  free = free_space(link)
  mount = mounts.get(handle.descriptor.mount)
  is_deleted = metadata.links == 0
  if is_deleted and mount is none and free is none { return none }  // made by memfd_create

  has_path = path is not none
  name =
    path else "{if is_deleted { "a deleted file" } else { "a file" }} on descriptor {handle.number}"

  (some(size), some(allocated), some(block_size)) = (
    Bytes.of(metadata.size),
    Bytes.of(i128(metadata.blocks) * 512),
    BlockSize.of(metadata.block_size),
  ) else fail io.error(link, :invalid)

  file_system = FileSystem {
    id: mount?.device else metadata.device,
    name: mount?.folder else name,
    block_size,
    free,
    file_limit: mount?.file_limit,
  }

  (number, descriptor, id) = (handle.number, handle.descriptor, handle.id)
  OpenFile { number, descriptor, id, name, has_path, size, allocated, is_deleted, file_system }
}

// This leaves out the blocks that are kept for root. It's none if the file system doesn't say.
fn free_space(file: Path) -> Bytes? {
  match FileInfo.disk_space(file) {
    :ok(space) => if space.total == 0 { none } else { Bytes.of(space.available) }
    :failed(:unsupported) => none
    :failed(reason) => fail io.error(file, reason)
  }
}
