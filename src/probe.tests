// Process 42 is on a fake disk, where its descriptors are plain files and not links.
import system { FakeDisk }
import unix { DiskSpace, FileControl, FileInfo }

// The card is mounted twice.
const mounts = """
  1 0 8:1 / / rw - ext4 /dev/sda1 rw
  2 1 8:17 / /card rw - vfat /dev/sdb1 rw
  3 1 8:17 /takes /takes rw - vfat /dev/sdb1 rw
  """

// It has an output of 5000 bytes on each mount, and a folder open.
fn disk_with_process() -> FakeDisk {
  var disk = FakeDisk.new()
  disk.write_file("/proc/42/limits", "Max file size  7000  9000  bytes\n")
  disk.write_file("/proc/42/status", "VmRSS:\t2 kB\n")
  disk.write_file("/proc/42/mountinfo", mounts)
  disk.write_file("/proc/42/fd/9/take.wav", "")
  for mount in 1..=3 {
    disk.write_file("/proc/42/fd/{mount}", List.filled(5000, u8(1)))
    disk.write_file("/proc/42/fdinfo/{mount}", "pos:\t44\nflags:\t0100001\nmnt_id:\t{mount}\n")
  }

  disk
}

with Fs, Disk, FileInfo, FileControl = disk_with_process()

test "a snapshot has each regular file, with its size, its offset and the space that it holds" {
  snapshot = snapshot_of("/proc/42")
  expect snapshot.memory == 2048 and snapshot.files.all(file => file.size_limit == 7000)
  expect snapshot.files.map(file => file.number) == [1, 2, 3]
  for file in snapshot.files {
    // The fake disk gives out space in sectors.
    expect (file.size, file.descriptor.offset, file.allocated) == (5000, 44, 10 * 512)
    expect file.file_system.block_size == 4096 and not file.is_deleted
  }
}

test "two mounts of one drive are one file system, and have its format's limit" {
  [home, card, takes] =
    snapshot_of("/proc/42").files.map(file => file.file_system) else panic("one each")
  expect card.id == takes.id and card.id != home.id
  expect (home.name, home.file_limit) == ("/", none)
  expect (card.name, card.file_limit) == ("/card", some(4_294_967_295))
  expect takes.file_limit == card.file_limit
}

test "free space leaves out root's blocks, and is unknown if the drive doesn't say" {
  space = DiskSpace { total: 900, free: 500, available: 400, files: 0, files_free: 0 }
  FileInfo.disk_space.answer_next(:ok(space))
  FileInfo.disk_space.answer_next(:ok(DiskSpace { ..space, total: 0, free: 0, available: 0 }))
  FileInfo.disk_space.answer_next(:failed(:unsupported))
  expect snapshot_of("/proc/42").files.map(file => file.file_system.free) == [some(400), none, none]
}

test "an output that can't be examined is an error, and isn't left out" {
  match each(0..3) {
    0 => FileInfo.disk_space.answer_next(:failed(:denied))
    1 => FileInfo.stat.answer_next(:failed(:denied))
    else => Fs.read.answer_next(:failed(:denied))
  }

  expect snapshot_of("/proc/42") fails io.Error { reason: :denied, .. }
}

test "a snapshot has what each named path leads to, if that's still a file" {
  expect snapshot_of("/proc/42", ["gone.wav", "/proc/42/fd/9", "/proc/42/fd/1"]).named
    == [identify("/proc/42/fd/1")]
}

test "only a file can be named" {
  expect identify("/proc/42/fd/1").id == snapshot_of("/proc/42").files[0].id
  expect identify("/proc/42/fd/9") fails io.Error { reason: :is_folder, .. }
}

fn set_thread(folder: Str, state: Str, count: Int) {
  Fs.write_file(
    "{folder}/stat",
    "0 (sox) {state} 1 1 1 0 -1 0 0 0 0 0 0 0 0 0 20 0 {count} 0 7 0\n",
  )
}

// The main thread has ended, and thread 43 has no files open.
fn with_second_thread(state: Str) -> Converter {
  set_thread("/proc/42", "Z", 2)
  set_thread("/proc/42/task/43", state, 2)
  for name in ["limits", "mountinfo", "status"] {
    Fs.write_file("/proc/42/task/43/{name}", io.read("/proc/42/{name}"))
  }

  io.make_folders("/proc/42/task/43/fd")
  Converter { pid: 42, name: "sox", start_time: 7 }
}

test "a running thread isn't missed because listings leave it out" {
  converter = with_second_thread("R")
  for _ in 0..each(0..6) { Fs.list.answer_next(:ok(["42", "44"])) }
  expect converter.look([], Clock.monotonic())?.memory == 2048
}

test "a converter has ended once all its threads have, even if they're still listed" {
  converter = with_second_thread("Z")
  expect converter.look([], Clock.monotonic()) is none and find(42) is none
}

test "a look is thrown away if its thread has ended meanwhile" {
  converter = with_second_thread("R")
  thread = converter.threads()[1]
  expect converter.look_through(thread, []) is not none
  set_thread("/proc/42/task/43", "X", 2)
  if each(false, true) { io.remove("/proc/42/task/43/mountinfo") }
  expect converter.look_through(thread, []) is none
}

test "if no thread can be caught by the deadline, that's an error and not an ending" {
  converter = with_second_thread("Z")
  set_thread("/proc/42", "Z", 3)
  expect converter.look([], Clock.monotonic() + 1s) fails io.Error { reason: :busy, .. }
}

test "a thread's ID stands for its process" {
  set_thread("/proc/42", "R", 2)
  Fs.write_file("/proc/43/status", "Name:\tworker\nTgid:\t42\nPid:\t43\n")
  expect find(43)?.pid == 42
}
