import ./samples { drive, limited, megabyte, reading, roomy, writing }
import ./snapshot { NamedFile, OpenFile, Snapshot }
import ./stated { Stated }
import ./watch { Watch }

// A 100 MB input that becomes 50 MB after a header, on a drive that began with `room` megabytes.
fn after(steps: Int, room: Int?, limit: Bytes? = none, name: Str = "out.flac") -> Forecast {
  var watch = Watch.new(), forecast: Forecast? = none
  for step in 0..=steps {
    written = 8000 + step * megabyte / 2
    files = [
      reading(3, "in.wav", 100 * megabyte, step * megabyte),
      writing(4, name, written, drive(1, room.map(all => all * megabyte - written))),
    ]

    forecast = watch.observe(Snapshot { files: limited(files, limit), memory: megabyte })
  }

  forecast else panic("there was a sample")
}

test "a job that fits" {
  expect report(after(20, 60)) == """
    FITS: the high end of the estimate clears every ceiling
      input    in.wav: read 20.0 MB of 100.0 MB (20.0%)
      output   out.flac: 10.0 MB now, ending near 50.0 MB (48.1 MB to 52.6 MB), ratio 0.500, overhead +8.0 kB
      ceiling  the free space on /drive1: 50.0 MB, needs 40.0 MB (38.1 MB to 42.6 MB), clear
    """
}

test "a job that passes two ceilings" {
  expect report(after(20, 40, 30 * megabyte)) == """
    WON'T FIT: writing would fail at 59.9% of the input (60.0 MB), range 57.5% to 62.0%, on reaching the process's file size limit for out.flac
      input    in.wav: read 20.0 MB of 100.0 MB (20.0%)
      output   out.flac: 10.0 MB now, ending near 50.0 MB (48.1 MB to 52.6 MB), ratio 0.500, overhead +8.0 kB
      ceiling  the free space on /drive1: 30.0 MB, needs 40.0 MB (38.1 MB to 42.6 MB), reached at 79.9%
      ceiling  the process's file size limit for out.flac: 30.0 MB, needs 50.0 MB (48.1 MB to 52.6 MB), reached at 59.9%
    """
}

test "a ceiling inside the range" {
  expect headline(after(20, 51))
    == "MAY NOT FIT: writing could fail as early as 97.0% of the input (97.0 MB), on reaching the free space on /drive1"
  expect headline(after(20, 49))
    == "UNLIKELY TO FIT: writing would fail at 97.9% of the input (98.0 MB), range 93.2% to never, on reaching the free space on /drive1"
}

test "before there's an estimate, no ceiling is called clear" {
  expect report(after(2, 60)) == """
    CAN'T TELL: out.flac hasn't yet been seen to grow with enough of the input
      input    in.wav: read 2.0 MB of 100.0 MB (2.0%)
      output   out.flac: 1.0 MB now
      ceiling  the free space on /drive1: 59.0 MB
    """
}

test "a drive that doesn't say what's free" {
  expect headline(after(20, none))
    == "CAN'T TELL: the drive at /drive1 doesn't say how much is free"
}

test "a file's name can't forge a line or drive the terminal" {
  text = report(after(20, 40, name: "a\nFITS: \u{1b}[2J\r"))
  expect text.lines().size == 4 and not text.has(0x1b) and not text.has('\r')
}

test "the gist changes with the verdict and each tenth of the input" {
  expect gist(after(20, 60)) == gist(after(29, 60))
  expect gist(after(29, 60)) != gist(after(30, 60))
  expect gist(after(20, 60)) != gist(after(20, 51))
}

test "another first ceiling is news, and so is another unknown" {
  expect gist(after(20, 40, 30 * megabyte)) != gist(after(20, 40, 45 * megabyte))
  expect gist(after(2, 60)) != gist(after(2, none))
}

// The report on a sample of these inputs and one output, on a drive with ample room.
fn Watch.report_on(edit self, inputs: List<OpenFile>, written: Bytes) -> Text {
  files = inputs + [writing(9, "out.flac", written, roomy)]
  report(@observe(Snapshot { files, memory: megabyte }))
}

// One of several inputs of 20 MB.
fn part(at: Int, offset: Bytes) -> OpenFile { reading(3 + at, "part{at}", 20 * megabyte, offset) }

fn watch_parts(count: Int, drive_limit: Bytes? = none) -> Watch {
  Watch.new(Stated { drive_limit, inputs: List.filled_by(count, at => samples.named(part(at, 0))) })
}

test "a failure point stays put as named inputs are finished" {
  var watch = watch_parts(4, 35 * megabyte)
  for done in 0..80 {
    text = watch.report_on([part(done / 20, done % 20 * megabyte)], done * megabyte / 2)
    expect text.contains("\n  input    part0, part1, part2, part3: read ")
    expect text.contains(" of 80.0 MB (")
    if done == 50 { expect text.contains("read 50.0 MB of 80.0 MB (62.5%)") }
    if 5 <= done <= 70 {
      expect text.starts_with("WON'T FIT: writing would fail at 87.5% of the input (70.0 MB)")
    }

    if done > 70 { expect text.starts_with("WON'T FIT: already past ") }
  }
}

test "a named input counts whole once it's closed, and from its offset if it's opened again" {
  var watch = watch_parts(2)
  _ = watch.report_on([part(0, 12 * megabyte)], 0)
  expect watch.report_on([part(1, megabyte)], 0).contains("read 21.0 MB of 40.0 MB (52.5%)")
  expect watch.report_on([part(0, 5 * megabyte)], 0).contains("read 25.0 MB of 40.0 MB (62.5%)")
}

test "with every named input closed, they're still listed, and the job isn't said to fit" {
  var watch = watch_parts(1)
  for done in 0..20 {
    _ = watch.report_on([part(0, done * megabyte)], done * megabyte / 2)
  }

  expect watch.report_on([], 10 * megabyte).lines()[..2]
    == ["CAN'T TELL: no input file is open", "  input    part0: read 20.0 MB of 20.0 MB (100.0%)"]
}

// Has watched `done` megabytes of a 40 MB input become half as much.
fn halved_to(done: Int, stated: Stated) -> Watch {
  var watch = Watch.new(stated)
  for step in 0..done { _ = watch.report_on(source_at(step), step * megabyte / 2) }
  watch
}

fn source_at(done: Int) -> List<OpenFile> { [reading(3, "in.wav", 40 * megabyte, done * megabyte)] }

test "a limit that's already past has no point, but one that's met exactly does" {
  (stated, name) = each(
    (Stated { drive_limit: 10 * megabyte }, "the drive's file size limit for out.flac"),
    (Stated { quota: 10 * megabyte }, "the quota on /drive1"),
  )

  var watch = halved_to(20, stated)
  expect watch.report_on(source_at(20), 10 * megabyte)
    .starts_with("WON'T FIT: writing would fail at 50.0% of the input")
  lines = watch.report_on(source_at(30), 15 * megabyte).lines().map(line => copy line)
  expect lines[0] == "WON'T FIT: already past {name}"
  expect lines[1].ends_with("(75.0%)") and lines[3].ends_with(", clear")
  expect lines[4].starts_with("  ceiling  {name}: 10.0 MB, needs 20.0 MB (")
  expect lines[4].ends_with("), already past")
}

test "the quota's line gives the stated quota, and counts the closed outputs as needed" {
  growth = fit.Growth { low: 4_900_000, likely: 5_000_000, high: 5_700_000 }
  half = 5 * megabyte
  job = fit.Job {
    outputs: [
      fit.Output { name: "3.flac", drive: 0, size: half, written: half, allocated: half, growth },
    ],
    drives: [
      fit.Drive {
        name: "/",
        block_size: 1000,
        free: none,
        quota: 15 * megabyte,
        finished: 30 * megabyte,
      },
    ],
  }

  expect ceiling_line(job.ceilings()[0], Forecast { ..after(20, 60), job })
    == "ceiling  the quota on /: 15.0 MB, needs 40.0 MB (39.9 MB to 40.7 MB), already past"
}

test "passing a limit is news, even within a tenth of the input" {
  expect gist(after(21, 60, 11 * megabyte)) != gist(after(22, 60, 11 * megabyte))
}

test "with no input, a limit that only the high end passes has no point" {
  var watch = halved_to(40, Stated { drive_limit: 21 * megabyte })
  _ = watch.report_on([], 20 * megabyte)
  expect watch.report_on([], 20 * megabyte + 100_000) == """
    MAY NOT FIT: writing could fail, on reaching the drive's file size limit for out.flac
      output   out.flac: 20.1 MB now, ending near 20.1 MB (20.1 MB to 21.1 MB), ratio 0.500, overhead +0 B
      ceiling  the free space on /drive1: 1.0 GB
      ceiling  the drive's file size limit for out.flac: 21.0 MB, needs 20.1 MB (20.1 MB to 21.1 MB), may be reached
      unknown  no input file is open
    """
}

test "with no input, nor has a limit that the converter has moved past without writing yet" {
  var watch = Watch.new(Stated { drive_limit: 1000 }), text = ""
  for offset in [0, 2000] {
    var file = writing(4, "out.flac", 0, drive(1, megabyte))
    file.descriptor.offset = offset
    text = report(watch.observe(Snapshot { files: [file], memory: 0 }))
  }

  expect text.lines()[0]
    == "WON'T FIT: writing would fail, on reaching the drive's file size limit for out.flac"
  expect text.lines()[3].ends_with("), would be reached")
}

test "any forecast is reported under its own verdict" (snapshots: List<Snapshot>) {
  var watch = Watch.new()
  for snapshot in snapshots {
    forecast = watch.observe(snapshot) catch inputs.TooLarge(_) { return }
    expect report(forecast).starts_with("FITS") == (forecast.job.verdict() is :fits)
  }
}

// Sizes are in whole blocks, and there are few, so that a file often meets a limit exactly.
type Blocks = Int where 0 <= it <= 12
data Look { read: Blocks?, left: Blocks, right: Blocks, free: Blocks }
data Limits { process: Blocks?, drive: Blocks?, quota: Blocks? }

fn in_bytes(blocks: Blocks?) -> Bytes? { blocks.map(count => count * 1000) }

// The names of the ceilings that the files are past.
fn passed(look: Look, limits: Limits) -> List<Text> {
  var names = List<Text>()
  if limits.quota is some(quota) and look.left + look.right > quota {
    names.push("the quota on /drive1")
  }

  for (file, blocks) in [("left", look.left), ("right", look.right)] {
    for (owner, limit) in [("process", limits.process), ("drive", limits.drive)] {
      if limit is some(most) and blocks > most {
        names.push("the {owner}'s file size limit for {file}")
      }
    }
  }

  names
}

test "no report gives a point for a limit that's past, or when there's no input" (
  looks: List<Look>,
  limits: Limits,
  is_named: Bool,
) {
  var watch = Watch.new(Stated {
    drive_limit: in_bytes(limits.drive),
    quota: in_bytes(limits.quota),
    inputs: if is_named { [samples.named(reading(3, "in", 12_000, 0))] } else { [] },
  })

  for look in looks {
    there = drive(1, look.free * 1000)
    var files: List<OpenFile> = [
      writing(4, "left", look.left * 1000, there),
      writing(5, "right", look.right * 1000, there),
    ]
    if look.read is some(blocks) { files.push(reading(3, "in", 12_000, blocks * 1000)) }
    snapshot = Snapshot { files: limited(files, in_bytes(limits.process)), memory: 3000 }
    text = report(watch.observe(snapshot))
    past = passed(look, limits)
    expect text.has('%') == (is_named or look.read is not none)
    expect past.any(name => text.lines()[0] == "WON'T FIT: already past {name}") == (past.size > 0)
    expect text.lines()[0].contains("already past") == (past.size > 0)
    for line in text.lines() {
      ceiling = line.strip_prefix("  ceiling  ") else continue
      is_past = past.has(ceiling.cut(':').0)
      expect line.ends_with("), already past") == is_past
      if is_past { expect not line.has('%') }
    }
  }
}

// Each output is written for ten samples, at its own pace, and the last is halfway through. They
// have one name, so that none is left in doubt.
test "every ceiling's line gives the size that was stated or read, and all that counts against it" (
  earlier: List<Blocks>,
  pace: Pace,
  room: Room,
) {
  limit = room * 1000
  var watch = Watch.new(Stated { drive_limit: limit, quota: limit }), lines = List<Text>()
  for at, gain in earlier.map(each => Int(each)) + [pace] {
    for step in 0..=10 {
      files: List<OpenFile> = [
        reading(3, "in", earlier.size * 10_000 + 20_000, at * 10_000 + step * 1000),
        writing(4 + at, "out", gain * step * 1000, drive(1, limit)),
      ]

      lines = watch.lines_on(files, limit)
    }
  }

  stated = ": {size(limit)}, needs"
  (final, closed) = (pace * 20_000, earlier.sum() * 10_000)
  expect lines[3..].map(line => line.cut_text(" (").0) == [
    "  ceiling  the free space on /drive1{stated} {size(final / 2)}",
    "  ceiling  the quota on /drive1{stated} {size(closed + final)}",
    "  ceiling  the process's file size limit for out{stated} {size(final)}",
    "  ceiling  the drive's file size limit for out{stated} {size(final)}",
  ]
}

// A steady job with two outputs, which each gain a few blocks for each 1000 bytes of input. No
// ceiling is low enough to be reached in the tenth that's watched.
type Pace = Int where 1 <= it <= 4
type Room = Int where 80 <= it <= 500

data Plan {
  left: Pace,
  right: Pace,
  first_drive: Room,
  second_drive: Room?,  // for the right output, unless both are on the first
  process: Room?,
  largest: Room?,
  quota: Room?,
}

fn Plan.snapshot(self, step: Int) -> Snapshot {
  (left, right) = (@left * step * 1000, @right * step * 1000)
  first = drive(1, @first_drive * 1000 - left - if @second_drive is none { right } else { 0 })
  second = if @second_drive is some(room) { drive(2, room * 1000 - right) } else { first }
  files: List<OpenFile> = [
    reading(3, "in", 100_000, step * 1000),
    writing(4, "left", left, first),
    writing(5, "right", right, second),
  ]

  Snapshot { files: limited(files, @process.map(blocks => blocks * 1000)), memory: 0 }
}

// The ceilings that the job is really over, once it has read this much.
fn Plan.over(self, read: Int) -> List<Text> {
  (left, right) = ((@left * read).ceil_div(1000), (@right * read).ceil_div(1000))
  drives: List<(Int, Int, Int)> = match @second_drive {
    some(room) => [(1, left, @first_drive), (2, right, room)]
    none => [(1, left + right, @first_drive)]
  }

  var names = List<Text>()
  for (id, used, room) in drives {
    if used > room { names.push("the free space on /drive{id}") }
    if @quota is some(most) and used > most { names.push("the quota on /drive{id}") }
  }

  for (file, blocks) in [("left", left), ("right", right)] {
    for (owner, limit) in [("process", @process), ("drive", @largest)] {
      if limit is some(most) and blocks > most {
        names.push("the {owner}'s file size limit for {file}")
      }
    }
  }

  names
}

test "the headline names the ceiling that a steady job really meets first, and where" (plan: Plan) {
  var watch = Watch.new(Stated {
    drive_limit: plan.largest.map(blocks => blocks * 1000),
    quota: plan.quota.map(blocks => blocks * 1000),
  })

  for step in 0..10 { _ = watch.observe(plan.snapshot(step)) }
  line = headline(watch.observe(plan.snapshot(10)))

  // In tenths of a percent, which are 100 bytes each.
  var tenths = 100
  while tenths < 1000 and plan.over(tenths * 100 + 99).is_empty() { tenths += 1 }
  if tenths == 1000 {
    expect line.starts_with("FITS: ") or line.starts_with("MAY NOT FIT: ")
    return
  }

  var read = tenths * 100
  while plan.over(read).is_empty() { read += 1 }
  expect line.contains(": writing would fail at {tenths / 10}.{tenths % 10}% of the input (")
  expect plan.over(read).any(name => line.ends_with(", on reaching {name}"))
}

fn export(number: Int, name: Str, size: Bytes) -> OpenFile { writing(number, name, size, roomy) }

fn Watch.lines_on(edit self, files: List<OpenFile>, limit: Bytes? = none) -> List<Text> {
  forecast = @observe(Snapshot { files: limited(files, limit), memory: 20 * megabyte })
  report(forecast).lines().map(line => copy line)
}

fn closed_early(name: Str) -> Text { "{name} was closed after a warning, and may be incomplete" }

test "a cue sheet that fits doesn't make up for an export that hit its limit" {
  var watch = Watch.new()
  for done in 0..40 {
    var files = source_at(done) + [export(5, "out.cue", done * 400)]
    if done <= 20 { files.push(export(4, "out.flac", done * megabyte / 2)) }
    line = watch.lines_on(files, 10 * megabyte)[0]
    if 5 <= done <= 20 { expect line.starts_with("WON'T FIT: ") }
    if done > 20 { expect line == "CAN'T TELL: {closed_early("out.flac")}" }
  }
}

// Has watched `done` megabytes of a 40 MB input go to 0.flac, under a limit of 15 MB.
fn warned_to(done: Int) -> Watch {
  var watch = Watch.new(Stated { drive_limit: 15 * megabyte })
  for step in 0..=done {
    _ = watch.lines_on(source_at(step) + [export(4, "0.flac", step * megabyte / 2)])
  }

  watch
}

test "nor does a smaller file, even if it gets the export's inode" {
  var watch = warned_to(each(30, 40))
  inode = each(4, 5)
  for step in 1..40 {
    at = step * megabyte / 4
    files: List<OpenFile> = [
      reading(6, "1.wav", 10 * megabyte, at),
      export(inode, "1.flac", at / 2),
    ]
    expect watch.lines_on(files)[0] == "CAN'T TELL: {closed_early("0.flac")}"
  }
}

test "an export that's given up stays in doubt, even if its input is closed first" {
  (source, next) = (source_at(0)[0], reading(6, "1.wav", 10 * megabyte, 0))
  inputs: List<NamedFile> = if each(false, true) {
    [samples.named(source), samples.named(next)]
  } else {
    []
  }

  var watch = Watch.new(Stated { drive_limit: 15 * megabyte, inputs })
  for step in 0..=20 {
    _ = watch.lines_on(source_at(step) + [export(4, "0.flac", step * megabyte / 2)])
  }

  for _ in 0..3 {
    expect not watch.lines_on([export(4, "0.flac", 10 * megabyte)])[0].starts_with("FITS")
  }

  for step in 0..40 {
    at = step * megabyte / 4
    lines = watch.lines_on([reading(6, "1.wav", 10 * megabyte, at), export(5, "1.flac", at / 2)])
    expect lines[0] == "CAN'T TELL: {closed_early("0.flac")}"
  }
}

test "nor is it said to fit while it's still open, and a short input is awaited" {
  inputs = (source_at(0) + [reading(6, "1.wav", 1000, 0)]).map(file => samples.named(file))
  var watch = Watch.new(Stated { drive_limit: 15 * megabyte, inputs })
  for done in 0..=20 { _ = watch.report_on(source_at(done), done * megabyte / 2) }
  _ = watch.report_on([], 10 * megabyte)
  expect watch.report_on([], 10 * megabyte).starts_with("CAN'T TELL: no input file is open\n")
}

test "a warning about an open output comes before a closed one" {
  var watch = warned_to(40)
  for step in 0..40 {
    at = step * megabyte
    lines = watch.lines_on([reading(6, "1.wav", 40 * megabyte, at), export(5, "1.flac", at / 2)])
    if step < 5 { continue }
    expect lines[0].starts_with("WON'T FIT: ") and lines[0].ends_with("size limit for 1.flac")
    expect lines.last() == "  unknown  {closed_early("0.flac")}"
  }
}

test "an export that's begun again at the same path can fit" {
  var watch = warned_to(20), line = ""
  expect watch.lines_on(source_at(20))[0] == "CAN'T TELL: {closed_early("0.flac")}"
  inode = each(4, 5)
  for step in 0..40 {
    line = watch.lines_on(source_at(step) + [export(inode, "0.flac", step * megabyte / 10)])[0]
    expect not line.contains("was closed")
  }

  expect line.starts_with("FITS: ")
}

test "a warning about a named input that's still to come leaves no doubt" {
  var watch = watch_parts(4, 15 * megabyte)
  for done in 0..80 {
    (at, offset) = (done / 20, done % 20 * megabyte)
    text = watch.lines_on([part(at, offset), export(10 + at, "{at}.flac", offset / 2)]).join("\n")
    expect not text.contains("was closed")
    if done % 20 == 19 {
      expect text.starts_with(if at < 3 { "WON'T FIT: " } else { "FITS: " })
    }
  }
}

test "a closed output is in doubt if its likely size passed a limit, but not just its high end" {
  (limit, before, later) = each(
    (20_100_000, "MAY NOT FIT: ", "FITS: "),
    (19_900_000, "UNLIKELY TO FIT: ", "CAN'T TELL: {closed_early("first")}"),
  )

  var watch = Watch.new(), line = ""
  for done in 0..=20 {
    outputs: List<OpenFile> = [
      export(4, "first", done * megabyte / 2),
      export(5, "second", done * 1000),
    ]
    line = watch.lines_on(source_at(done) + outputs, limit)[0]
  }

  expect line.starts_with(before)
  expect watch.lines_on(source_at(21) + [export(5, "second", 21_000)], limit)[0].starts_with(later)
}

test "outputs that are closed together are each named, before any other unknown" {
  var watch = Watch.new()
  _ = watch.lines_on([export(4, "/old/a", 11), export(5, "/a", 11), export(2, "log", 11)], 10)
  expect watch.lines_on([]) == [
    "CAN'T TELL: {closed_early("/old/a")}",
    "  unknown  {closed_early("/a")}",
    "  unknown  no input file is open",
  ]
}

type Name = a | b | c

// What a converter does with its outputs. `replace` deletes one, and gives its inode to a new one.
type Act = create(Name) | close(Name) | rename(Name, Name) | replace(Name, Name)

// In a single sample, a file would be empty, and its replacement would look just like a rename.
type Lasting = Int where 2 <= it <= 7
data Stint { act: Act, samples: Lasting }
type Stints = List<Stint> where it.size <= 10
type Ceil = Int where 1 <= it <= 100
data Rooms { process: Ceil?, largest: Ceil?, quota: Ceil?, first_drive: Ceil?, second_drive: Ceil? }

fn blocks(count: Int?) -> Bytes? { count.map(it => it * 1000) }

// The outputs that would be in doubt if they were closed now, by the rule in README.md.
fn threatened(job: fit.Job, left_of_open_input: Int) -> List<Text> {
  job.failures()
    .filter(failure => {
      failure.ceiling.is_already_past()
        or (failure.likely is some(ahead) and ahead <= left_of_open_input)
    })
    .flat_map(failure => failure.ceiling.outputs.map(output => output.name))
}

// Each sample reads a block of the input, which is in two parts, and adds one to each output. New
// outputs go to the two drives in turn, and there's a log on the first. Nothing is renamed just as
// the input changes, since that could as well be a new file.
test "just the outputs closed under a warning or at a limit are in doubt, and they rule out FITS" (
  stints: Stints,
  rooms: Rooms,
  is_named: Bool,
  log_closed_at: Ceil,
) {
  parts: List<OpenFile> = [reading(3, "first", 20_000, 0), reading(4, "second", 60_000, 0)]
  var watch = Watch.new(Stated {
    drive_limit: blocks(rooms.largest),
    quota: blocks(rooms.quota),
    inputs: if is_named { parts.map(part => samples.named(part)) } else { [] },
  })

  drives = [
    drive(1, blocks(rooms.first_drive) else megabyte),
    drive(2, blocks(rooms.second_drive) else megabyte),
  ]
  var open = Map<Name, OpenFile>(), in_doubt = List<(Name, Text)>(), read = 0
  var at_risk = List<Text>(), at_limit = Set<Name>()
  limits = [rooms.process, rooms.largest].filter_map(room => blocks(room))
  for number, stint in stints {
    var closed: Name? = none
    match stint.act {
      :create(name) => if not open.has(name) {
        open[name] = writing(10 + number, name.name, 0, drives[number % 2])
      }
      :close(name) => if open.swap_remove(name) is not none { closed = name }
      :rename(from, to) => if not open.has(to) and read != 20_000 {
        if open.swap_remove(from) is some(file) { open[to] = OpenFile { ..file, name: to.name } }
      }
      :replace(from, to) => if not open.has(to) and open.swap_remove(from) is some(file) {
        open[to] = writing(file.number, to.name, 0, file.file_system)
        closed = from
      }
    }

    if closed is some(name) and at_risk.has(name.name) {
      in_doubt.push((name, closed_early(name.name)))
    } else if closed is some(name) and at_limit.has(name) {
      in_doubt.push((name, "{name} was left with no room to grow, and may be incomplete"))
    }

    in_doubt.retain(((name, _)) => not open.has(name))
    for _ in 0..stint.samples {
      var input = parts[if read < 20_000 { 0 } else { 1 }]
      input.descriptor.offset = if read < 20_000 { read } else { read - 20_000 }
      var files: List<OpenFile> = [input] + open.values()
      if read < log_closed_at * 1000 { files.push(writing(2, "log", read, drives[0])) }
      forecast = watch.observe(Snapshot { files: limited(files, blocks(rooms.process)), memory: 0 })
      reasons = in_doubt.map(((_, reason)) => reason)
      expect unknowns(forecast).first_items(reasons.size) == reasons
      expect report(forecast).count(" may be incomplete") == reasons.size
      if reasons.size > 0 { expect not report(forecast).starts_with("FITS") }

      at_risk = threatened(forecast.job, input.size - input.descriptor.offset)
      at_limit = Set.of(open.keys().filter(name => limits.any(limit => open[name].size >= limit)))
      read += 1000
      for _, edit file in open {
        file = writing(file.number, file.name, file.size + 1000, file.file_system)
      }
    }
  }
}
