// These tests run the real main on a simulated machine, where a pretend converter keeps the files
// in /proc/42. Its descriptors are plain files there, and not links.
import file_details
import printf
import server/scenarios {
  CommandResult, HostProcess, main_host, remove_file, run_command, start_command, write_file,
}
import sim
import unix { FileControl, FileInfo }

const kilobyte = 1000

fn set_process(state: Str, start_time: Int = 7) {
  write_file(
    "/proc/42/stat",
    "42 (sox) {state} 1 1 1 0 -1 0 0 0 0 0 0 0 0 0 20 0 1 0 {start_time} 0\n",
  )
}

fn set_limit(soft: Str) {
  write_file("/proc/42/limits", "Max file size  {soft}  unlimited  bytes\n")
}

fn set_offset(number: Int, flags: Str, offset: Int) {
  write_file("/proc/42/fdinfo/{number}", "pos:\t{offset}\nflags:\t{flags}\nmnt_id:\t1\n")
}

fn read_to(offset: Int) { set_offset(3, "0100000", offset) }

fn write_to(size: Int) {
  set_offset(4, "0100001", size)
  write_file("/proc/42/fd/4", List.filled(size, u8(1)))
}

// The files themselves stay, so `read_to` and `write_to` open the same ones again.
fn close_input() { remove_file("/proc/42/fdinfo/3") }
fn close_output() { remove_file("/proc/42/fdinfo/4") }

// The converter makes 50 kB of a 100 kB input.
fn convert_to(percent: Int) {
  read_to(percent * kilobyte)
  write_to(percent * kilobyte / 2)
}

fn with_converter(scene: fn()) {
  scenarios.run(main, autostart: false, () => {
    set_process("R")
    set_limit("unlimited")
    write_file("/proc/self/status", "Tgid:\t90\n")
    write_file("/proc/42/status", "VmRSS:\t1 kB\n")
    write_file("/proc/42/mountinfo", "1 0 8:1 / /media rw - ext4 /dev/sda1 rw\n")
    write_file("/proc/42/fd/3", List.filled(100 * kilobyte, u8(1)))
    convert_to(0)
    scene()
  })
}

// Starts the tool, and converts one percent between each two of its samples.
fn watch_to(percent: Int, options: Str = "") -> HostProcess {
  tool = start_command("42 {options}".trim())
  _ = tasks.sleep(500ms)
  for done in 1..=percent {
    convert_to(done)
    _ = tasks.sleep(1s)
  }

  tool
}

fn headings(tool: HostProcess) -> List<Text> {
  tool.stdout().lines().filter(line => not line.starts_with(" ")).map(line => copy line.cut(':').0)
}

test "it reports news until the converter ends, and exits by the last verdict" with scenarios {
  (limit, heading, code) = each(
    ("unlimited", "FITS", 0),
    ("30000", "WON'T FIT", 1),
    ("49900", "UNLIKELY TO FIT", 3),
    ("50100", "MAY NOT FIT", 3),
  )

  with_converter(() => {
    set_limit(limit)
    tool = watch_to(12)
    set_process("Z")
    expect tool.wait_for_exit(2s) == code
    expect headings(tool)
      == ["CAN'T TELL", heading, heading, "sox has ended. The last forecast was"]
    expect tool.stdout().ends_with("was: {heading}\n")
  })
}

test "a ceiling that comes down changes the verdict at the next sample" with scenarios {
  with_converter(() => {
    tool = watch_to(8)
    main_host().edit_disk(disk => { disk.free_bytes = 10 * kilobyte })
    _ = tasks.sleep(1s)
    expect headings(tool) == ["CAN'T TELL", "FITS", "WON'T FIT"]
    expect tool.stdout().contains("on reaching the free space on /media\n")
  })
}

test "a later process with the same ID isn't watched" with scenarios {
  with_converter(() => {
    tool = watch_to(2)
    set_process("R", start_time: 8)
    expect tool.wait_for_exit(2s) == 4
  })
}

test "closing its files on the way out doesn't undo a converter's forecast" with scenarios {
  with_converter(() => {
    tool = watch_to(8)
    remove_file("/proc/42/fd/3")
    _ = tasks.sleep(1s)
    set_process("Z")
    expect tool.wait_for_exit(2s) == 0
    expect tool.stdout().contains("no input file is open")
  })
}

// Starts the tool on a 40 kB input. The caller is then halfway between two samples.
fn watch_short_input(options: Str) -> HostProcess {
  write_file("/proc/42/fd/3", List.filled(40 * kilobyte, u8(1)))
  watch_to(0, options)
}

// Takes one step between each two samples, with a count that goes from 1 to `steps`.
fn in_steps(steps: Int, step: fn(Int)) {
  for done in 1..=steps {
    step(done)
    _ = tasks.sleep(1s)
  }
}

// Ends the converter, and returns the closing line's verdict and the exit code.
fn closing(tool: HostProcess) -> (Text, Int?) {
  set_process("Z")
  code = tool.wait_for_exit(2s)
  (_, verdict) = tool.stdout().cut_text("sox has ended. The last forecast was: ")
  (copy (verdict else "").trim(), code)
}

test "what's written after the input is closed counts in the closing verdict" with scenarios {
  (limit, later, expected) =
    each(("10kB", "WON'T FIT", ("WON'T FIT", 1)), ("10MB", "CAN'T TELL", ("FITS", 0)))

  with_converter(() => {
    tool = watch_short_input("--drive-limit {limit}")
    in_steps(20, done => {
      read_to(done * 2000)
      write_to(done * 200)
    })

    expect headings(tool).last() == "FITS"
    close_input()
    in_steps(10, done => write_to(4000 + done * 2000))
    expect headings(tool).last() == later
    expect closing(tool) == (expected.0, some(expected.1))
  })
}

test "a limit that's passed after the input is closed is reported as past" with scenarios {
  with_converter(() => {
    tool = watch_short_input("--drive-limit 10kB")
    close_input()
    in_steps(10, done => write_to(done * 2000))
    (_, rest) = tool.stdout()
      .cut_text("WON'T FIT: already past the drive's file size limit for /proc/42/fd/4\n")
    expect rest is some(lines) and not lines.has('%')
  })
}

test "an output that's only opened after the input is closed gets a verdict" with scenarios {
  with_converter(() => {
    close_output()
    tool = watch_short_input("--drive-limit 10kB")
    in_steps(10, done => read_to(done * 4000))
    close_input()
    in_steps(10, done => write_to(done * 2000))
    expect closing(tool) == ("WON'T FIT", some(1))
  })
}

test "giving up on an input doesn't withdraw a warning" with scenarios {
  // In the second, no input is open at the end, though one that's named has yet to be.
  named = each("", " --input /proc/42/fd/3 --input next.wav")
  with_converter(() => {
    write_file("next.wav", "a short one")
    tool = watch_short_input("--drive-limit 10kB{named}")
    in_steps(8, done => convert_to(done))
    close_input()
    _ = tasks.sleep(5s)
    expect closing(tool) == ("WON'T FIT", some(1))
  })
}

fn print_to(size: Int) {
  set_offset(1, "0100001", size)
  write_file("/proc/42/fd/1", List.filled(size, u8('.')))
}

test "a log on standard output doesn't take over the verdict of a closed export" with scenarios {
  (limit, dots, expected) = each(("10kB", 1, ("WON'T FIT", 1)), ("10MB", 0, ("FITS", 0)))
  with_converter(() => {
    print_to(0)
    tool = watch_short_input("--drive-limit {limit}")
    in_steps(20, done => {
      convert_to(done)
      print_to(done * dots)
    })

    close_output()
    _ = tasks.sleep(2s)
    expect closing(tool) == (expected.0, some(expected.1))
  })
}

test "an export that's closed at its limit doesn't end with exit code 0" with scenarios {
  (limit, expected) = each(("10000", ("CAN'T TELL", 4)), ("100000", ("FITS", 0)))
  with_converter(() => {
    set_limit(limit)
    tool = watch_short_input("")
    in_steps(40, done => {
      read_to(done * kilobyte)
      if done <= 20 { write_to(done * kilobyte / 2) } else { close_output() }
      set_offset(5, "0100001", done)
      write_file("/proc/42/fd/5", List.filled(done, u8(1)))
    })

    expect closing(tool) == (expected.0, some(expected.1))
  })
}

test "a warning about output that may be held back stands at the end" with scenarios {
  with_converter(() => {
    write_file("/proc/42/status", "VmRSS:\t50 kB\n")
    tool = watch_short_input("--drive-limit 30kB")
    in_steps(20, done => convert_to(done * 2))
    close_input()
    in_steps(10, done => write_to(20_000 + done * 100))
    expect closing(tool) == ("MAY NOT FIT", some(3))
  })
}

test "what can't be watched exits with 2" with scenarios {
  with_converter(() => {
    expect run_command("43")
      == CommandResult { exit_code: 2, stderr: "willfit: no process 43 is running\n" }
    for wrong in ["", "0", "sox", "42 --interval 0s"] { expect run_command(wrong).exit_code == 2 }

    set_limit("?")
    expect run_command("42").stderr.starts_with("willfit: /proc/42/limits: ")

    main_host().edit_disk(disk => disk.denied.push("/proc/42/fd"))
    expect run_command("42")
      == CommandResult { exit_code: 2, stderr: "willfit: /proc/42/fd: access is denied\n" }
  })
}

test "--batch needs files, files need --batch, and neither goes with --input" with scenarios {
  with_converter(() => {
    write_file("a.wav", "")
    for (options, complaint) in [
      ("--batch", "--batch needs at least one file"),
      ("a.wav", "files can only be listed with --batch"),
      ("--batch a.wav --input a.wav", "--batch can't be used with --input"),
      ("--batch a.wav gone.wav", "gone.wav: no such file or folder"),
    ] {
      result = run_command("42 {options}")
      expect result.exit_code == 2 and result.stderr.contains(complaint)
    }
  })
}

test "two names for one file are refused in a batch, and are one input otherwise" with scenarios {
  with_converter(() => {
    write_file("b.wav", "")
    main_host().edit_disk(disk => {
      with Fs, Disk, FileInfo, FileControl = edit disk {
        file_details.make_symlink("/proc/42/fd/3", "/link.wav")
      }
    })

    other = each("/link.wav", "/proc/42/fd/3")
    expect run_command("42 --timeout 1s --batch /proc/42/fd/3 b.wav {other}") == CommandResult {
      exit_code: 2,
      stderr: "willfit: /proc/42/fd/3 and {other} are the same file\n",
    }

    expect run_command("42 --timeout 1s --input /proc/42/fd/3 --input {other}").stdout
      .contains(": read 0 B of 100.0 kB ")
  })
}

test "a descendant that can't be read rules out FITS, but only for a batch" with scenarios {
  (options, code) = each(("--batch /proc/42/fd/3", 4), ("", 0))
  with_converter(() => {
    write_file("/proc/50/stat", "50 (su) R 42 1 1 0 -1 0 0 0 0 0 0 0 0 0 20 0 1 0 9 0\n")
    main_host().edit_disk(disk => disk.denied.push("/proc/50/fd"))
    tool = watch_to(10, "--timeout 9s {options}")
    expect tool.exit_code() == code
    expect tool.stdout().starts_with("CAN'T TELL: process 50 can't be watched\n") == (code == 4)
  })
}

test "--once stops at the first verdict" with scenarios {
  with_converter(() => {
    tool = watch_to(5, "--once")
    expect tool.exit_code() == 0
    expect headings(tool) == ["CAN'T TELL", "FITS"]
  })
}

test "--timeout stops on time with a last report, even if nothing has moved" with scenarios {
  with_converter(() => {
    tool = start_command("42 --once --interval 1m --timeout 90s")
    expect tool.wait_for_exit(89s) is none
    expect tool.wait_for_exit(2s) == 4
    expect headings(tool) == ["CAN'T TELL", "CAN'T TELL"]
  })
}

test "a stated limit is a ceiling" with scenarios {
  (option, ceiling) = each(
    ("--drive-limit 30kB", "the drive's file size limit for /proc/42/fd/4: 30.0 kB"),
    ("--quota 32KiB", "the quota on /media: 32.8 kB"),
  )

  with_converter(() => {
    tool = watch_to(5, "--once {option}")
    expect tool.exit_code() == 1 and tool.stdout().contains(ceiling)
    expect run_command("42 --quota lots").stderr.contains("has to be a size")
  })
}

test "files can be named as inputs, or left out" with scenarios {
  with_converter(() => {
    write_file("next.wav", List.filled(100 * kilobyte, u8(1)))
    write_file("/proc/42/fd/5", "a lock")
    set_offset(5, "0100002", 0)
    tool = watch_to(8, "--once --input /proc/42/fd/3 --input next.wav --ignore /proc/42/fd/5")
    expect tool.exit_code() == 0 and tool.stdout().contains("ending near 100.0 kB")
    expect run_command("42 --input gone.wav")
      == CommandResult { exit_code: 2, stderr: "willfit: gone.wav: no such file or folder\n" }
  })
}

test "an ignored file is left out even if it has grown before it's opened" with scenarios {
  with_converter(() => {
    write_file("/proc/42/fd/5", "")
    tool = watch_to(0, "--once --ignore /proc/42/fd/5")
    write_file("/proc/42/fd/5", "a lock")
    set_offset(5, "0100002", 0)
    in_steps(8, done => convert_to(done))
    expect tool.exit_code() == 0
  })
}

test "a named input that grows before it's opened rules out FITS" with scenarios {
  with_converter(() => {
    write_file("next.wav", "the start of a recording")
    tool = watch_to(0, "--drive-limit 70kB --input /proc/42/fd/3 --input next.wav")
    write_file("next.wav", List.filled(100 * kilobyte, u8(1)))
    in_steps(8, done => convert_to(done))
    expect not headings(tool).has("FITS")
    expect tool.stdout().contains("the input next.wav has grown")
  })
}

type Grown = this_one | the_last
data Turn { grows: Grown?, opens_next: Bool }
type Turns = List<Turn> where it.size <= 5

// The first two inputs are on descriptors 3 and 5, and the last is never opened.
test "it's FITS until any named input that's unfinished grows, and never after" (
  turns: Turns,
  is_next_grown: Bool,
) with scenarios {
  with_converter(() => {
    var sizes = Map.of_pairs([(3, 100 * kilobyte), (5, 100 * kilobyte), (6, 1)])
    for number, size in sizes { write_file("/proc/42/fd/{number}", List.filled(size, u8(1))) }
    tool = watch_to(8, sizes.map((number, _) => "--input /proc/42/fd/{number}").join(" "))
    var current = 3, has_grown = false
    for step, turn in turns {
      var growing = turn.grows.map(grown => if grown is :this_one { current } else { 6 })
      if turn.opens_next and current == 3 {
        close_input()
        current = 5
        if is_next_grown { growing = 5 }
      }

      if growing is some(number) {
        sizes[number] += 1
        write_file("/proc/42/fd/{number}", List.filled(sizes[number], u8(1)))
        has_grown = true
      }

      set_offset(current, "0100000", (9 + step) * kilobyte)
      write_to((9 + step) * kilobyte / 2)
      _ = tasks.sleep(1s)
      expect headings(tool).last() == if has_grown { "CAN'T TELL" } else { "FITS" }
    }
  })
}

// What the converter can do between two samples. Each limit gives a verdict of its own, once
// there's an estimate.
type Step = convert | close_input | close_output | limit(Limit)
type Steps = List<Step> where it.size <= 10

table Limit  | soft: Str {
  lifted     | "unlimited"
  just_over  | "50100"
  just_under | "49900"
  ahead      | "30000"
  behind     | "1000"
}

fn Step.carry_out(self, edit percent: Int) {
  match self {
    :convert => {
      percent += 1
      convert_to(percent)
    }
    :close_input => close_input()
    :close_output => close_output()
    :limit(limit) => set_limit(limit.soft)
  }
}

const warnings: List<Text> = ["MAY NOT FIT", "UNLIKELY TO FIT", "WON'T FIT"]

test "the closing verdict is the last with both files open, or any graver warning since" (
  steps: Steps,
  is_learned: Bool,
  is_named: Bool,
) with scenarios {
  with_converter(() => {
    write_file("next.wav", "")
    var percent = if is_learned { 8 } else { 1 }
    tool = watch_to(percent, if is_named { "--input /proc/42/fd/3 --input next.wav" } else { "" })
    var has_both_open = true, since = headings(tool).last_items(1).map(heading => heading)
    for step in steps {
      step.carry_out(edit percent)
      if step is not :limit(_) { has_both_open = step is :convert }
      _ = tasks.sleep(1s)
      if has_both_open { since.clear() }
      since.extend(headings(tool).last_items(1))
    }

    reported = headings(tool)
    (verdict, code) = closing(tool)
    expect verdict == (warnings.last_where(warning => since.has(warning)) else since[0])
    expect code == match verdict {
      "FITS" => 0
      "WON'T FIT" => 1
      "CAN'T TELL" => 4
      else => 3
    }

    // Whatever the rule is, a script never gets a yes that the last definite report didn't give.
    if code == 0 {
      expect reported.last_where(heading => heading != "CAN'T TELL") == "FITS"
    }
  })
}

// Each report's first line, and the closing line.
fn headlines(tool: HostProcess) -> List<Text> {
  tool.stdout().lines().filter(line => not line.starts_with(" ")).map(line => copy line)
}

// Goes on with the 40 kB input, a kilobyte between each two samples.
fn convert_between(from: Int, to: Int) { in_steps(to - from, done => convert_to(from + done)) }

const drive_limit = "the drive's file size limit for /proc/42/fd/4"
const process_limit = "the process's file size limit for /proc/42/fd/4"
const ended_badly = "sox has ended. The last forecast was: WON'T FIT"

fn is_failure_at(point: Str, ceiling: Str, line: Str) -> Bool {
  line.starts_with("WON'T FIT: writing would fail at {point}, range ")
    and line.ends_with(", on reaching {ceiling}")
}

test "a quiet watch of a job that fits prints nothing" with scenarios {
  stop = each("", "--once", "--timeout 20s")
  with_converter(() => {
    tool = watch_short_input("--quiet --drive-limit 100kB {stop}")
    convert_between(0, 40)
    expect (tool.exit_code() is none) == stop.is_empty()
    expect closing(tool) == ("", some(0))
    expect tool.stdout() == "" and tool.stderr() == ""
  })
}

test "a quiet watch warns at once, and again when the ceiling is past" with scenarios {
  with_converter(() => {
    tool = watch_short_input("--quiet --drive-limit 10kB")
    convert_between(0, 5)
    expect tool.stdout().lines().map(line => copy line.trim().cut(' ').0)
      == ["WON'T", "input", "output", "ceiling", "ceiling"]

    convert_between(5, 40)
    expect closing(tool) == ("WON'T FIT", some(1))
    lines = headlines(tool)
    expect is_failure_at("50.0% of the input (20.0 kB)", drive_limit, lines[0])
    expect lines[1..] == ["WON'T FIT: already past {drive_limit}", ended_badly]
  })
}

test "a quiet watch with --once prints just its warning" with scenarios {
  with_converter(() => {
    tool = watch_short_input("--quiet --drive-limit 10kB --once")
    convert_between(0, 10)
    expect tool.exit_code() == 1 and headings(tool) == ["WON'T FIT"]
    expect is_failure_at("50.0% of the input (20.0 kB)", drive_limit, headlines(tool)[0])
  })
}

test "a quiet watch says nothing until a limit is lowered" with scenarios {
  with_converter(() => {
    tool = watch_short_input("--quiet")
    convert_between(0, 10)
    expect tool.stdout() == ""
    set_limit("10000")
    convert_between(10, 20)
    expect closing(tool) == ("WON'T FIT", some(1))
    lines = headlines(tool)
    expect is_failure_at("50.0% of the input (20.0 kB)", process_limit, lines[0])
    expect lines[1..] == [ended_badly]
  })
}

test "a quiet watch warns again when another ceiling comes first" with scenarios {
  with_converter(() => {
    tool = watch_short_input("--quiet --drive-limit 10kB")
    convert_between(0, 10)
    set_limit("8000")
    convert_between(10, 16)
    expect closing(tool) == ("WON'T FIT", some(1))
    lines = headlines(tool)
    expect is_failure_at("50.0% of the input (20.0 kB)", drive_limit, lines[0])
    expect is_failure_at("40.0% of the input (16.0 kB)", process_limit, lines[1])
    expect lines[2..] == [ended_badly]
  })
}

test "a quiet watch warns again when the verdict changes, for better or worse" with scenarios {
  with_converter(() => {
    tool = watch_to(8, "--quiet")
    for limit in [Limit.just_over, :ahead, :just_under] {
      set_limit(limit.soft)
      _ = tasks.sleep(2s)
    }

    expect headings(tool) == ["MAY NOT FIT", "WON'T FIT", "UNLIKELY TO FIT"]
  })
}

test "a quiet watch doesn't repeat a warning for an unknown, or for a limit that's no longer past"
    with scenarios {
  with_converter(() => {
    set_limit(Limit.behind.soft)
    tool = watch_to(8, "--quiet --batch /proc/42/fd/3")
    set_limit(Limit.ahead.soft)
    _ = tasks.sleep(2s)
    expect headlines(tool) == ["WON'T FIT: already past {process_limit}"]
    expect tool.stdout().contains("\n  unknown  ")
  })
}

test "a quiet watch that stops early repeats its warning" with scenarios {
  with_converter(() => {
    tool = watch_short_input("--quiet --drive-limit 10kB --timeout 15s")
    convert_between(0, 18)
    expect tool.exit_code() == 1 and headings(tool) == ["WON'T FIT", "WON'T FIT"]
  })
}

test "a quiet watch that can't tell says so only as it ends" with scenarios {
  (stop, line) = each(
    ("--timeout 1s", "CAN'T TELL: no input file is open\n"),
    ("", "sox has ended. The last forecast was: CAN'T TELL\n"),
  )

  with_converter(() => {
    close_input()
    close_output()
    tool = watch_to(0, "--quiet {stop}")
    _ = tasks.sleep(1500ms)
    expect closing(tool).1 == 4 and tool.stdout() == line
  })
}

test "a quiet watch that has warned says FITS before it exits with 0" with scenarios {
  (stop, read) = each(("", "read 20.0 kB"), ("--timeout 15s", "read 15.0 kB"))
  with_converter(() => {
    set_limit("10000")
    tool = watch_short_input("--quiet {stop}")
    convert_between(0, 10)
    set_limit("unlimited")
    convert_between(10, 14)
    expect headings(tool) == ["WON'T FIT"]

    convert_between(14, 20)
    close_input()
    _ = tasks.sleep(2s)
    expect closing(tool) == ("", some(0))
    expect headings(tool) == ["WON'T FIT", "FITS"] and tool.stdout().contains(read)
  })
}

test "a warning that's lifted and comes back isn't repeated" with scenarios {
  with_converter(() => {
    tool = watch_short_input("--quiet")
    for at, limit in ["15000", "unlimited", "15000"] {
      set_limit(limit)
      convert_between(at * 8, at * 8 + 8)
    }

    expect closing(tool) == ("WON'T FIT", some(1))
    expect headings(tool)[0] == "WON'T FIT" and headlines(tool)[1..] == [ended_badly]
  })
}

test "a quiet watch still reports an error" with scenarios {
  with_converter(() => {
    expect run_command("43 --quiet")
      == CommandResult { exit_code: 2, stderr: "willfit: no process 43 is running\n" }
  })
}

test "--help lists --quiet" with scenarios {
  with_converter(() => {
    expect run_command("--help").stdout.contains("\n  --quiet  ")
  })
}

// Each whole report, and the closing line.
fn reports(tool: HostProcess) -> List<Text> {
  var found = List<Text>()
  for line in tool.stdout().lines() {
    if not line.starts_with(" ") { found.push("") }
    found[found.size - 1].add("{line}\n")
  }

  found
}

data Warning { heading: Text, ceiling: Text, is_past: Bool }

fn warning_in(text: Str) -> Warning? {
  (heading, reason) = text.lines()[0].cut(':')
  if not warnings.has(heading) { return none }
  past = (try reason).strip_prefix(" already past ")
  rest = past else (try reason).cut_text(", on reaching ").1 else panic("it names a ceiling")
  Warning { heading, ceiling: rest.cut_text(", while converting ").0, is_past: past is not none }
}

// What --quiet keeps of all that a watch has printed so far, worked out from the words alone.
fn kept_when_quiet(all: [Text], has_stopped: Bool) -> List<Text> {
  var kept = List<Text>()
  for at, text in all {
    is_kept = if has_stopped and at == all.size - 1 {
      not text.starts_with("FITS") and not text.ends_with("was: FITS\n")
    } else if warning_in(text) is some(warning) {
      earlier = kept.last().map(last => warning_in(last) else panic("only warnings are kept"))
      earlier != warning and earlier != Warning { ..warning, is_past: true }
    } else {
      false
    }

    if is_kept { kept.push(text) }
  }

  kept
}

table Stop   | option: Str {
  at_the_end | ""
  once       | "--once"
  timeout    | "--timeout 9s"
}

table Stating | option: Str {
  nothing     | ""
  drive_limit | "--drive-limit 4kB"
  quota       | "--quota 40kB"
  batch       | "--batch /proc/42/fd/3"
}

test "a quiet watch prints only what's wrong, and ends when and as a plain one beside it does" (
  steps: Steps,
  is_learned: Bool,
  first: Limit,
  stop: Stop,
  stating: Stating,
) with scenarios {
  sim.set_max_delay(0ms)  // Otherwise the two might not take the same samples.
  with_converter(() => {
    set_limit(first.soft)
    options = "{stop.option} {stating.option}".trim()
    quiet = start_command("42 --quiet {options}".trim())
    var percent = if is_learned { 6 } else { 1 }
    plain = watch_to(percent, options)
    for step in steps {
      step.carry_out(edit percent)
      _ = tasks.sleep(1s)
      expect quiet.exit_code() == plain.exit_code()
      if plain.exit_code() is none {
        expect reports(quiet) == kept_when_quiet(reports(plain), has_stopped: false)
      }
    }

    (_, code) = closing(plain)
    expect code is not none and quiet.wait_for_exit(1ms) == code
    kept = kept_when_quiet(reports(plain), has_stopped: true)
    if code == 0 and not kept.is_empty() {
      expect reports(quiet)[..kept.size] == kept and headings(quiet)[kept.size..] == ["FITS"]
    } else if code == 4
        and headlines(plain).last_items(2) is [doubt, ending]
        and doubt.ends_with(", and may be incomplete")
        and ending.starts_with("sox has ended") {
      earlier = kept[..kept.size - 1]
      expect reports(quiet)[..earlier.size] == earlier
      expect headlines(quiet)[earlier.size..] == [doubt, ending]
    } else {
      expect reports(quiet) == kept
    }

    // Whatever the rules are, silence means a yes, and a yes never comes straight after a warning.
    expect (code == 0) == (headings(quiet).last() is none | some("FITS"))
  })
}

// What happens to one of three outputs between two samples. Whatever it is, the file at its path is
// first given a new size.
type Deed = keep_open | close | close_and_rename | close_and_replace | close_and_delete
type Take = Int where 5 <= it <= 7
type Sectors = Int where 0 <= it <= 20
data Change { number: Take, sectors: Sectors, deed: Deed }
type Changes = List<Change> where it.size <= 10

// Returns the file's inode, which may be one that a deleted file had.
fn Change.carry_out(self, step: Int) -> Int {
  path = "/media/{@number}.flac"
  write_file(path, List.filled(@sectors * 512, u8(1)))
  remove_file("/proc/42/fdinfo/{@number}")
  if @deed is :keep_open { set_offset(@number, "0100001", @sectors * 512) }
  inode = main_host().edit_disk(disk => {
    with Fs, Disk, FileInfo, FileControl = edit disk {
      file = system.any_path(path)
      link: Path = "/proc/42/fd/{@number}"
      if file_details.metadata(link, follow: false) is none {
        file_details.make_symlink(file, link)
      }

      metadata = file_details.metadata(file, follow: false) else panic("it was just written")
      if @deed is :close_and_rename | :close_and_replace {
        expect Fs.rename(:path(file), :path("/media/moved{step}")) is :done
      }

      metadata.inode
    }
  })

  if @deed is :close_and_replace { write_file(path, "another file") }
  if @deed is :close_and_delete { remove_file(path) }
  inode
}

test "the quota counts each output once, as it was left if it's still there, or else as last seen" (
  changes: Changes,
) with scenarios {
  sim.set_max_delay(0ms)
  with_converter(() => {
    write_to(512)
    tool = watch_to(0, "--quota 1 --timeout {changes.size + 1}s")

    var sectors_by_inode = Map<Int, Int>(), open = Set<Int>()
    for step, change in changes {
      inode = change.carry_out(step)
      if change.deed is :keep_open or (change.deed is :close and open.has(change.number)) {
        sectors_by_inode[inode] = change.sectors
      }

      if change.deed is :keep_open {
        open.add(change.number)
      } else {
        _ = open.swap_remove(change.number)
      }

      _ = tasks.sleep(1s)
    }

    expect tool.wait_for_exit(2s) == 1
    need = printf.format_size((1 + sectors_by_inode.values().sum()) * 512, :decimal)
    line =
      tool.stdout().lines().filter(each => each.contains("  ceiling  the quota")).last() else ""
    expect line.cut_text(" (").0 == "  ceiling  the quota on /media: 1 B, needs {need}"
  })
}

// How an export stands, against limits of 60 KiB. Each length takes whole blocks.
table Length | bytes: Int {
  begun      | 4096
  just_short | 61_439
  at_limit   | 61_440
  over_limit | 65_536
}

data Standing { length: Length, is_drive_full: Bool }

// It's made after the input is closed, so it's never forecast.
data LateExport {
  seen: Standing,
  left: Standing,
  is_moved: Bool,
  is_outlived: Bool,  // The converter goes on after closing it.
  is_log: Bool,
}

fn LateExport.number(self) -> Int {
  if @is_log { 2 } else { 5 }
}

fn Standing.bring_about(self) {
  main_host().edit_disk(disk => { disk.free_bytes = 1000 * kilobyte })
  write_file("/media/late.flac", List.filled(@length.bytes, u8(1)))
  if @is_drive_full {
    main_host().edit_disk(disk => { disk.free_bytes = 0 })
  }
}

fn LateExport.carry_out(self) {
  set_offset(@number(), "0100001", @seen.length.bytes)
  main_host().edit_disk(disk => {
    disk.write_file("/media/late.flac", "")
    with Fs, Disk, FileInfo, FileControl = edit disk {
      file_details.make_symlink("/media/late.flac", "/proc/42/fd/{@number()}")
    }
  })

  @seen.bring_about()
  _ = tasks.sleep(2s)
  @left.bring_about()
  main_host().edit_disk(disk => {
    with Fs, Disk, FileInfo, FileControl = edit disk {
      if @is_moved {
        expect Fs.rename(:path("/media/late.flac"), :path("/media/moved")) is :done
      }
    }

    disk.free_bytes = if @left.is_drive_full { 0 } else { 1000 * kilobyte }
  })

  if @is_outlived {
    remove_file("/proc/42/fdinfo/{@number()}")
    _ = tasks.sleep(2s)

    // It's only measured once.
    Standing { length: :begun, is_drive_full: false }.bring_about()
  }
}

table Limiter | soft: Str   | option: Str {
  nobody      | "unlimited" | ""
  process     | "61440"     | " --drive-limit 90kB"
  drive       | "90000"     | " --drive-limit 60KiB"
}

test "a watch exits with 0 just if its export had room left, and otherwise names it as it ends" (
  export: LateExport,
  limiter: Limiter,
  is_batch: Bool,
  is_quiet: Bool,
) with scenarios {
  sim.set_max_delay(0ms)
  with_converter(() => {
    set_limit(limiter.soft)
    batch = if is_batch { " --batch /proc/42/fd/3" } else { "" }
    tool = watch_short_input("{if is_quiet { "--quiet" } else { "" }}{limiter.option}{batch}")
    convert_between(0, 10)
    close_input()
    close_output()
    _ = tasks.sleep(2s)
    export.carry_out()
    (verdict, code) = closing(tool)

    is_limited = limiter is not :nobody
    if is_limited and export.seen.length is :over_limit {
      expect (verdict, code) == ("WON'T FIT", some(1)) and not tool.stdout().contains("no room")
      return
    }

    last = if export.is_moved { export.seen } else { export.left }
    if export.is_log or not (last.is_drive_full or (is_limited and last.length.bytes >= 61_440)) {
      expect code == 0 and not tool.stdout().contains("may be incomplete")
      if is_quiet { expect tool.stdout() == "" }
      return
    }

    ending: List<Text> = [
      "CAN'T TELL: /media/late.flac was left with no room to grow, and may be incomplete",
      "sox has ended. The last forecast was: CAN'T TELL",
    ]

    expect code == 4 and headlines(tool).last_items(2) == ending
    expect tool.stdout().count(" was left with no room ") == 1
    if is_quiet { expect headlines(tool) == ending }
  })
}

// Thread 42 is the main one, which stays listed after it ends.
type Thread = Int where 42 <= it <= 45
type Running = List<Thread> where 1 <= it.size <= 3
type Shifts = List<Running> where 1 <= it.size <= 8

fn stat_of(id: Int, state: Str, threads: Int) -> Text {
  "{id} (sox) {state} 1 1 1 0 -1 0 0 0 0 0 0 0 0 0 20 0 {threads} 0 {id - 35} 0\n"
}

// As on Linux, only a running thread's folder shows the converter's files, mounts and memory.
fn show_threads(running: [Thread], percent: Int) {
  count = 1 + [43, 44, 45].count(id => running.has(id))
  for id in 42..=45 {
    folder = if id == 42 { "/proc/42" } else { "/proc/42/task/{id}" }
    files: List<(Text, Text)> = [
      ("stat", stat_of(id, "R", count)),
      ("status", "VmRSS:\t1 kB\n"),
      ("limits", "Max file size  30000  unlimited  bytes\n"),
      ("mountinfo", "1 0 8:1 / /media rw - ext4 /dev/sda1 rw\n"),
      ("fdinfo/3", "pos:\t{percent * kilobyte}\nflags:\t0100000\nmnt_id:\t1\n"),
      ("fdinfo/4", "pos:\t{percent * kilobyte / 2}\nflags:\t0100001\nmnt_id:\t1\n"),
    ]

    for (name, text) in files {
      if running.has(id) {
        write_file("{folder}/{name}", text)
      } else {
        remove_file("{folder}/{name}")
      }
    }
  }

  for path in ["/proc/42/stat", "/proc/42/task/42/stat"] {
    write_file(path, stat_of(42, if running.has(42) { "R" } else { "Z" }, count))
  }
}

// What's printed about a converter whose threads take these shifts, and then all end. The main one
// starts alone, and comes back as it would if another thread called exec.
fn watch_threads(shifts: [Running]) -> Text {
  var percent = 0
  show_threads([42], percent)
  write_to(0)
  tool = watch_to(0)
  for running in shifts {
    in_steps(3, _ => {
      percent += 3
      write_to(percent * kilobyte / 2)
      show_threads(running, percent)
    })

    expect tool.exit_code() is none
  }

  show_threads([], percent)
  expect tool.wait_for_exit(2s) is not none
  tool.stdout()
}

test "until the last thread ends, it makes no difference which ones are running" (shifts: Shifts)
    with scenarios {
  // Otherwise each read takes time, and the two watches drift apart from the converter's steps.
  sim.set_max_delay(0ms)
  with_converter(() => {
    main_host().edit_disk(disk => {
      for id in 43..=45 { disk.write_file("/proc/42/task/{id}/fd/.keep", "") }
      with Fs, Disk, FileInfo, FileControl = edit disk {
        for id in 43..=45 {
          file_details.make_symlink("/proc/42/fd/3", "/proc/42/task/{id}/fd/3")
          file_details.make_symlink("/proc/42/fd/4", "/proc/42/task/{id}/fd/4")
        }
      }
    })

    expect watch_threads(shifts) == watch_threads(shifts.map(_ => [42]))
  })
}
