// These tests run the real main on a simulated machine, where a pretend converter keeps the files
// in /proc/42. Its descriptors are plain files there, and not links.
import server/scenarios {
  CommandResult, HostProcess, main_host, remove_file, run_command, start_command, write_file,
}

const kilobyte = 1000

fn set_process(state: Str, start_time: Int = 7) {
  write_file(
    "/proc/42/stat",
    "42 (sox) {state} 1 1 1 0 -1 0 0 0 0 0 0 0 0 0 20 0 1 0 {start_time} 0\n",
  )
}

fn set_limit(soft: Str) {
  write_file("/proc/42/limits", "Max file size  {soft}  unlimited  bytes\n")
}

fn set_offset(number: Int, flags: Str, offset: Int) {
  write_file("/proc/42/fdinfo/{number}", "pos:\t{offset}\nflags:\t{flags}\nmnt_id:\t1\n")
}

// The converter makes 50 kB of a 100 kB input.
fn convert_to(percent: Int) {
  set_offset(3, "0100000", percent * kilobyte)
  set_offset(4, "0100001", percent * kilobyte / 2)
  write_file("/proc/42/fd/4", List.filled(percent * kilobyte / 2, u8(1)))
}

fn with_converter(scene: fn()) {
  scenarios.run(main, autostart: false, () => {
    set_process("R")
    set_limit("unlimited")
    write_file("/proc/42/status", "VmRSS:\t1 kB\n")
    write_file("/proc/42/mountinfo", "1 0 8:1 / /media rw - ext4 /dev/sda1 rw\n")
    write_file("/proc/42/fd/3", List.filled(100 * kilobyte, u8(1)))
    convert_to(0)
    scene()
  })
}

// Starts the tool, and converts one percent between each two of its samples.
fn watch_to(percent: Int, options: Str = "") -> HostProcess {
  tool = start_command("42 {options}".trim())
  _ = tasks.sleep(500ms)
  for done in 1..=percent {
    convert_to(done)
    _ = tasks.sleep(1s)
  }

  tool
}

fn headings(tool: HostProcess) -> List<Text> {
  tool.stdout().lines().filter(line => not line.starts_with(" ")).map(line => copy line.cut(':').0)
}

test "it reports news until the converter ends, and exits by the last verdict" with scenarios {
  (limit, heading, code) = each(
    ("unlimited", "FITS", 0),
    ("30000", "WON'T FIT", 1),
    ("49900", "UNLIKELY TO FIT", 3),
    ("50100", "MAY NOT FIT", 3),
  )

  with_converter(() => {
    set_limit(limit)
    tool = watch_to(12)
    set_process("Z")
    expect tool.wait_for_exit(2s) == code
    expect headings(tool)
      == ["CAN'T TELL", heading, heading, "sox has ended. The last forecast was"]
    expect tool.stdout().ends_with("was: {heading}\n")
  })
}

test "a ceiling that comes down changes the verdict at the next sample" with scenarios {
  with_converter(() => {
    tool = watch_to(8)
    main_host().edit_disk(disk => { disk.free_bytes = 10 * kilobyte })
    _ = tasks.sleep(1s)
    expect headings(tool) == ["CAN'T TELL", "FITS", "WON'T FIT"]
    expect tool.stdout().contains("on reaching the free space on /media\n")
  })
}

test "a later process with the same ID isn't watched" with scenarios {
  with_converter(() => {
    tool = watch_to(2)
    set_process("R", start_time: 8)
    expect tool.wait_for_exit(2s) == 4
  })
}

test "closing its files on the way out doesn't undo a converter's forecast" with scenarios {
  with_converter(() => {
    tool = watch_to(8)
    remove_file("/proc/42/fd/3")
    _ = tasks.sleep(1s)
    set_process("Z")
    expect tool.wait_for_exit(2s) == 0
    expect tool.stdout().contains("no input file is open")
  })
}

test "what can't be watched exits with 2" with scenarios {
  with_converter(() => {
    expect run_command("43")
      == CommandResult { exit_code: 2, stderr: "willfit: no process 43 is running\n" }
    for wrong in ["", "0", "sox", "42 --interval 0s"] { expect run_command(wrong).exit_code == 2 }

    set_limit("?")
    expect run_command("42").stderr.starts_with("willfit: /proc/42/limits: ")

    main_host().edit_disk(disk => disk.denied.push("/proc/42/fd"))
    expect run_command("42")
      == CommandResult { exit_code: 2, stderr: "willfit: /proc/42/fd: access is denied\n" }
  })
}

test "--once stops at the first verdict" with scenarios {
  with_converter(() => {
    tool = watch_to(5, "--once")
    expect tool.exit_code() == 0
    expect headings(tool) == ["CAN'T TELL", "FITS"]
  })
}

test "--timeout stops on time with a last report, even if nothing has moved" with scenarios {
  with_converter(() => {
    tool = start_command("42 --once --interval 1m --timeout 90s")
    expect tool.wait_for_exit(89s) is none
    expect tool.wait_for_exit(2s) == 4
    expect headings(tool) == ["CAN'T TELL", "CAN'T TELL"]
  })
}

test "a stated limit is a ceiling" with scenarios {
  (option, ceiling) = each(
    ("--drive-limit 30kB", "the drive's file size limit for /proc/42/fd/4: 30.0 kB"),
    ("--quota 32KiB", "the quota on /media: 32.8 kB"),
  )

  with_converter(() => {
    tool = watch_to(5, "--once {option}")
    expect tool.exit_code() == 1 and tool.stdout().contains(ceiling)
    expect run_command("42 --quota lots").stderr.contains("has to be a size")
  })
}

test "files can be named as inputs, or left out" with scenarios {
  with_converter(() => {
    write_file("next.wav", List.filled(100 * kilobyte, u8(1)))
    write_file("/proc/42/fd/5", "a lock")
    set_offset(5, "0100002", 0)
    tool = watch_to(8, "--once --input /proc/42/fd/3 --input next.wav --ignore /proc/42/fd/5")
    expect tool.exit_code() == 0 and tool.stdout().contains("ending near 100.0 kB")
    expect run_command("42 --input gone.wav")
      == CommandResult { exit_code: 2, stderr: "willfit: gone.wav: no such file or folder\n" }
  })
}
