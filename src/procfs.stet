// Parses the files in /proc/PID. Each parser returns none if the text isn't as proc(5) describes.
import ./fit { Bytes }

// Of one thread. A process's own `stat` is that of its main thread.
pub data Status {
  name: Text,
  parent: Int,
  start_time: Int,  // tells this process from a later one that's given the same ID
  has_ended: Bool,
  thread_count: Int,  // in the whole process, with any that have ended but are still listed
}

const exiting_flag = 0x4  // PF_EXITING, which is set before a process's files are closed

pub fn parse_stat(text: Str) -> Status? {
  // The name is in parentheses, and may have any characters, including those.
  (head, some(tail)) = text.cut_last(')') else return none
  (_, some(name)) = head.cut('(') else return none
  fields = tail.words().list()
  state = try fields.get(0)
  flags = try (try fields.get(6)).to_int()
  Status {
    name,
    parent: try (try fields.get(1)).to_int(),
    start_time: try (try fields.get(19)).to_int(),
    has_ended: state == "Z" or state == "X" or (flags & exiting_flag) != 0,
    thread_count: try (try fields.get(17)).to_int(),
  }
}

// The first word after a line's label.
fn value_of(text: Str, label: Str) -> Str? {
  for line in text.lines() {
    if line.strip_prefix(label) is some(rest) { return rest.words().first() }
  }

  none
}

// The process that a thread belongs to, from its `status`.
pub fn parse_process_id(text: Str) -> Int? { (try value_of(text, "Tgid:")).to_int() }

// The bytes that the process has in RAM and in swap, from its `status`. The lines are left out for
// a process that has no memory of its own.
pub fn parse_memory(text: Str) -> Bytes? {
  resident = try (value_of(text, "VmRSS:") else "0").to_int()
  swapped = try (value_of(text, "VmSwap:") else "0").to_int()
  Bytes.of(try (try resident.checked_add(swapped)).checked_mul(1024))
}

pub data Limits { file_size: Bytes? }

// Writes are held to the soft limit, which is the first column.
pub fn parse_limits(text: Str) -> Limits? {
  soft = try value_of(text, "Max file size")
  if soft == "unlimited" { return Limits { file_size: none } }

  // A limit that's too large for an Int is more than any file can reach.
  Limits { file_size: Bytes.of(try soft.to_u64()) }
}

pub type Access = reading | writing | both | neither

pub data Descriptor { offset: Bytes, access: Access, is_appending: Bool, mount: Int }

const append_flag = 0o2000    // O_APPEND
const path_flag = 0o10000000  // O_PATH

table access_of(mode: Int) -> Access {
  0    => :reading
  1    => :writing
  2    => :both
  else => :neither
}

pub fn parse_fdinfo(text: Str) -> Descriptor? {
  flags = try Int.of(try (try value_of(text, "flags:")).parse_digits(8))
  Descriptor {
    offset: try Bytes.of(try (try value_of(text, "pos:")).to_int()),
    access: if (flags & path_flag) != 0 { :neither } else { access_of(flags & 3) },
    is_appending: (flags & append_flag) != 0,
    mount: try (try value_of(text, "mnt_id:")).to_int(),
  }
}

pub data Mount {
  // The file system's own device number, in the form that `stat` uses. Unlike the one that `stat`
  // gives for a file, it's the same in every subvolume of a Btrfs drive.
  device: Int,
  folder: Text,
  file_limit: Bytes?,
}

// By mount ID.
pub fn parse_mountinfo(text: Str) -> Map<Int, Mount>? {
  var mounts = Map<Int, Mount>()
  for line in text.lines() {
    (head, some(tail)) = line.cut_text(" - ") else return none
    [id, _, numbers, _, folder, ..] = head.split(' ').list() else return none
    (major, some(minor)) = numbers.cut(':') else return none
    mounts[try id.to_int()] = Mount {
      device: device_number(try u16.of(try major.to_int()), try u32.of(try minor.to_int())),
      folder: folder.replace("\\040", " ").replace("\\134", "\\"),
      file_limit: largest_file(tail.cut(' ').0),
    }
  }

  mounts
}

// As makedev(3) packs them.
fn device_number(major: u16, minor: u32) -> Int {
  (high, low) = (Int(major), Int(minor))
  ((high >> 12) << 44) | ((low >> 8) << 20) | ((high & 0xfff) << 8) | (low & 0xff)
}

// FAT, as on most memory cards and recorders, is the one common format whose limit an export meets.
fn largest_file(format: Str) -> Bytes? {
  if format == "vfat" or format == "msdos" { (1 << 32) - 1 } else { none }
}
