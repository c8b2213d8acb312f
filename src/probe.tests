// Process 42 is on a fake disk, where its descriptors are plain files and not links.
import system { FakeDisk }
import unix { DiskSpace, FileControl, FileInfo }

// The card is mounted twice.
const mounts = """
  1 0 8:1 / / rw - ext4 /dev/sda1 rw
  2 1 8:17 / /card rw - vfat /dev/sdb1 rw
  3 1 8:17 /takes /takes rw - vfat /dev/sdb1 rw
  """

// It has an output of 5000 bytes on each mount, and a folder open.
fn disk_with_process() -> FakeDisk {
  var disk = FakeDisk.new()
  disk.write_file("/proc/42/limits", "Max file size  7000  9000  bytes\n")
  disk.write_file("/proc/42/status", "VmRSS:\t2 kB\n")
  disk.write_file("/proc/42/mountinfo", mounts)
  disk.write_file("/proc/42/fd/9/take.wav", "")
  for mount in 1..=3 {
    disk.write_file("/proc/42/fd/{mount}", List.filled(5000, u8(1)))
    disk.write_file("/proc/42/fdinfo/{mount}", "pos:\t44\nflags:\t0100001\nmnt_id:\t{mount}\n")
  }

  disk
}

with Fs, Disk, FileInfo, FileControl = disk_with_process()

test "a snapshot has each regular file, with its size, its offset and the space that it holds" {
  snapshot = snapshot_of("/proc/42")
  expect snapshot.memory == 2048 and snapshot.files.all(file => file.size_limit == 7000)
  expect snapshot.files.map(file => file.number) == [1, 2, 3]
  for file in snapshot.files {
    // The fake disk gives out space in sectors.
    expect (file.size, file.descriptor.offset, file.allocated) == (5000, 44, 10 * 512)
    expect file.file_system.block_size == 4096 and not file.is_deleted
  }
}

test "two mounts of one drive are one file system, and have its format's limit" {
  [home, card, takes] =
    snapshot_of("/proc/42").files.map(file => file.file_system) else panic("one each")
  expect card.id == takes.id and card.id != home.id
  expect (home.name, home.file_limit) == ("/", none)
  expect (card.name, card.file_limit) == ("/card", some(4_294_967_295))
  expect takes.file_limit == card.file_limit
}

test "free space leaves out root's blocks, and is unknown if the drive doesn't say" {
  space = DiskSpace { total: 900, free: 500, available: 400, files: 0, files_free: 0 }
  FileInfo.disk_space.answer_next(:ok(space))
  FileInfo.disk_space.answer_next(:ok(DiskSpace { ..space, total: 0, free: 0, available: 0 }))
  FileInfo.disk_space.answer_next(:failed(:unsupported))
  expect snapshot_of("/proc/42").files.map(file => file.file_system.free) == [some(400), none, none]
}

test "an output that can't be examined is an error, and isn't left out" {
  match each(0..3) {
    0 => FileInfo.disk_space.answer_next(:failed(:denied))
    1 => FileInfo.stat.answer_next(:failed(:denied))
    else => Fs.read.answer_next(:failed(:denied))
  }

  expect snapshot_of("/proc/42") fails io.Error { reason: :denied, .. }
}

test "a snapshot has what each named path leads to, if that's still a file" {
  expect snapshot_of("/proc/42", ["gone.wav", "/proc/42/fd/9", "/proc/42/fd/1"]).named
    == [identify("/proc/42/fd/1")]
}

test "a closed output is measured only if that very file can be found at its path" {
  id = identify("/proc/42/fd/1").id
  Fs.free_bytes = 4096
  expect find_closed(Map.of_pairs([(id, "/proc/42/fd/1")])).get(id)
    == ClosedFile { size: 5000, allocated: 10 * 512, free: 4096 }
  Fs.denied.push("/locked")
  name = each("/proc/42/fd/2", "/proc/42/fd/9", "/gone", "/locked/a", "a file on descriptor 1")
  expect find_closed(Map.of_pairs([(id, copy name)])).is_empty()
}

test "only a file can be named" {
  expect identify("/proc/42/fd/1").id == snapshot_of("/proc/42").files[0].id
  expect identify("/proc/42/fd/9") fails io.Error { reason: :is_folder, .. }
}

fn set_thread(folder: Str, state: Str, count: Int) {
  Fs.write_file(
    "{folder}/stat",
    "0 (sox) {state} 1 1 1 0 -1 0 0 0 0 0 0 0 0 0 20 0 {count} 0 7 0\n",
  )
}

// The main thread has ended, and thread 43 has no files open.
fn with_second_thread(state: Str) -> Converter {
  set_thread("/proc/42", "Z", 2)
  set_thread("/proc/42/task/43", state, 2)
  for name in ["limits", "mountinfo", "status"] {
    Fs.write_file("/proc/42/task/43/{name}", io.read("/proc/42/{name}"))
  }

  io.make_folders("/proc/42/task/43/fd")
  Converter { pid: 42, name: "sox", start_time: 7 }
}

test "a running thread isn't missed because listings leave it out" {
  converter = with_second_thread("R")
  for _ in 0..each(0..6) { Fs.list.answer_next(:ok(["42", "44"])) }
  expect converter.look([], Clock.monotonic())?.memory == 2048
}

test "a converter has ended once all its threads have, even if they're still listed" {
  converter = with_second_thread("Z")
  expect converter.look([], Clock.monotonic()) is none and find(42) is none
}

test "a look is thrown away if its thread has ended meanwhile" {
  converter = with_second_thread("R")
  thread = converter.threads()[1]
  expect converter.look_through(thread, []) is not none
  set_thread("/proc/42/task/43", "X", 2)
  if each(false, true) { io.remove("/proc/42/task/43/mountinfo") }
  expect converter.look_through(thread, []) is none
}

test "if no thread can be caught by the deadline, that's an error and not an ending" {
  converter = with_second_thread("Z")
  set_thread("/proc/42", "Z", 3)
  expect converter.look([], Clock.monotonic() + 1s) fails io.Error { reason: :busy, .. }
}

test "a thread's ID stands for its process" {
  set_thread("/proc/42", "R", 2)
  Fs.write_file("/proc/43/status", "Name:\tworker\nTgid:\t42\nPid:\t43\n")
  expect find(43)?.pid == 42
}

// A process with one empty output. The watcher is process 90.
fn set_process(pid: Int, parent: Int, state: Str = "R", start_time: Int = 7) {
  folder = "/proc/{pid}"
  Fs.write_file("/proc/self/status", "Tgid:\t90\n")
  Fs.write_file(
    "{folder}/stat",
    "0 (sh) {state} {parent} 1 1 0 -1 0 0 0 0 0 0 0 0 0 20 0 1 0 {start_time} 0\n",
  )
  if pid == 42 { return }
  Fs.write_file("{folder}/limits", "Max file size  {pid}  9000  bytes\n")
  Fs.write_file("{folder}/status", "VmRSS:\t1 kB\n")
  Fs.write_file("{folder}/mountinfo", mounts)
  Fs.write_file("{folder}/fd/4", "")
  Fs.write_file("{folder}/fdinfo/4", "pos:\t0\nflags:\t0100001\nmnt_id:\t1\n")
}

fn shell() -> Family {
  set_process(42, 1)
  Family.new(Converter { pid: 42, name: "sh", start_time: 7 })
}

fn Family.sample(edit self) -> Snapshot? { @look([], Clock.monotonic()) }

fn Family.descendants(edit self) -> List<Int>? {
  (try @sample()).files.filter_map(file => file.descendant).sorted()
}

test "a batch has every descendant but the watcher, each with its own limit" {
  var family = shell()
  for (pid, parent) in [(50, 42), (30, 50), (90, 42), (60, 1), (61, 60)] {
    set_process(pid, parent)
  }

  snapshot = family.sample() else panic("they're running")
  expect snapshot.files[2..].map(file => (file.descendant, file.size_limit))
    == [(none, some(7000)), (some(50), some(50)), (some(30), some(30))]
  expect snapshot.memory == 4096
}

test "a stranger that's given a member's ID isn't watched, and nor are its children" {
  var family = shell()
  set_process(50, 42)
  expect family.descendants() == [50]
  set_process(50, 1, start_time: 8)
  set_process(51, 50, start_time: 9)
  expect family.descendants() == []
}

test "a process that can't be read is named, and isn't taken to have ended" {
  var family = shell()
  set_process(50, 42)
  _ = family.sample()
  set_process(42, 1, "Z")
  Fs.denied.push(each("/proc/50/fd", "/proc/50/stat", "/proc/50/limits"))
  for _ in 0..2 { expect family.sample()?.unwatched == [50] }
  Fs.denied.clear()
  expect family.descendants() == [50]
}

test "a stranger that can't be read is no concern of the batch's" {
  var family = shell()
  set_process(60, 1)
  Fs.denied.push("/proc/60/stat")
  expect family.sample()?.unwatched == []
}

type Event = fork(u8) | end(u8) | sample
type Events = List<Event> where it.size <= 25

// As on Linux, the children of a process that ends are given to process 1.
test "a batch lasts exactly as long as a process that was seen in it" (events: Events) {
  var family = shell(), parents = Map.of_pairs([(42, 1)]), seen = Set.of([42])
  for at, event in events + [:sample] {
    running = parents.keys().sorted()
    if running.is_empty() { break }
    match event {
      :fork(which) => parents[100 + at] = running[Int(which) % running.size]
      :end(which) => {
        ended = running[Int(which) % running.size]
        _ = parents.swap_remove(ended)
        set_process(ended, 1, "Z")
        for _, edit parent in parents {
          if parent == ended { parent = 1 }
        }
      }
      :sample => {
        for pid in running {
          if seen.has(parents[pid]) { seen.add(pid) }
        }

        watched = running.filter(pid => seen.has(pid))
        expect family.descendants()
          == if watched.is_empty() { none } else { watched.filter(pid => pid != 42) }
      }
    }

    for pid, parent in parents { set_process(pid, parent) }
  }

  if parents.is_empty() { expect family.sample() is none }
}

test "a drive that was written to is read afresh with nothing open there, until it's unmounted" {
  var family = shell()
  card = family.sample()?.files[1].file_system.id else panic("it's running")
  for number in 1..=3 { io.remove("/proc/42/fd/{number}") }
  io.make_folders("/proc/42/root/takes")
  Fs.free_bytes = 4096
  expect family.sample()?.free.get(card) == 4096
  Fs.write_file("/proc/42/mountinfo", mounts.lines()[0])
  expect family.sample()?.free.get(card) is none
}
