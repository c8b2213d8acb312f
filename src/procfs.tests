fn stat_line(name: Str, state: Str, flags: Int) -> Text {
  "2237 ({name}) {state} 2229 2229 1421 0 -1 {flags} 146 0 0 0 0 0 0 0 20 0 1 0 15150 2990080 410\n"
}

test "a process may have any name" (name: Text) {
  for each in [name, "a) Z (b", "\n"] {
    expect parse_stat(stat_line(each, "S", 4194304))
      == Status { name: each, parent: 2229, start_time: 15150, has_ended: false, thread_count: 1 }
  }
}

test "a thread has ended once it begins to exit, but not when it's only stopped" {
  expect parse_stat(stat_line("sox", "Z", 4194304))?.has_ended == true
  expect parse_stat(stat_line("sox", "R", 4194308))?.has_ended == true
  expect parse_stat(stat_line("sox", "T", 4194304))?.has_ended == false
  expect parse_stat("2237 (sox) S 2229") is none
}

test "memory includes swap" {
  expect parse_memory("Name:\tsox\nVmRSS:\t    1640 kB\nVmSwap:\t  8 kB\n") == 1648 * 1024
  expect parse_memory("Name:\tkthreadd\n") == 0
  expect parse_memory("VmRSS:\tlots\n") is none
}

fn limits_with(soft: Str) -> Limits? {
  parse_limits("Max cpu time   9   9   seconds\nMax file size   {soft}   unlimited   bytes\n")
}

test "the file size limit is the soft one" {
  expect limits_with("1048576") == Limits { file_size: 1048576 }
  expect limits_with("0") == Limits { file_size: 0 }
  expect limits_with(each("unlimited", "18446744073709551614")) == Limits { file_size: none }
  expect limits_with("some") is none
}

fn opened_with(flags: Str) -> Descriptor? {
  parse_fdinfo("pos:\t8091\nflags:\t{flags}\nmnt_id:\t32\nino:\t9977959\n")
}

test "a descriptor's flags say how it's used" {
  expect opened_with("02100000")
    == Descriptor { offset: 8091, access: :reading, is_appending: false, mount: 32 }
  expect opened_with("0102001")
    == Descriptor { offset: 8091, access: :writing, is_appending: true, mount: 32 }
  expect opened_with("0100002")?.access == :both
  expect opened_with("012000000")?.access == :neither
  expect opened_with("9") is none
}

test "mounts give their file system, their folder and FAT's limit" {
  lines = [
    `32 1 254:0 / / rw,relatime shared:1 - ext4 /dev/vda rw`,
    `40 32 259:300 / /media/FIELD\040-\040KIT rw - vfat /dev/sdb1 rw`,
  ]
  expect parse_mountinfo(lines.join("\n")) == Map.of_pairs([
    (32, Mount { device: 65024, folder: "/", file_limit: none }),
    (40, Mount { device: 1114924, folder: "/media/FIELD - KIT", file_limit: 4_294_967_295 }),
  ])
  expect parse_mountinfo("32 1 254:0 / /") is none
}
