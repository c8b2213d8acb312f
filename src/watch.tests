import ./fit { Output, Verdict }
import ./procfs
import ./samples { closed_at, drive, held_by, limited, megabyte, named, reading, roomy, writing }
import ./snapshot { FileSystem }
import ./trend { Estimate }

// Watches the first half of a 100 MB input, given the other files that are open at each offset.
fn halfway(stated: Stated = Stated {}, others: fn(Int) -> List<OpenFile>) -> Forecast {
  var watch = Watch.new(stated), forecast: Forecast? = none
  for step in 0..=50 {
    at = step * megabyte
    files = [reading(3, "in", 100 * megabyte, at)] + others(at)
    on_disk = files.filter(file => stated.ignored.any(each => each.name == file.name))
    forecast =
      watch.observe(Snapshot { files, memory: megabyte, named: on_disk.map(file => named(file)) })
  }

  forecast else panic("there was a sample")
}

fn Forecast.likely_sizes(self) -> List<i128> {
  @job.outputs.map(output => output.final_size(:likely))
}

test "two outputs fit on two file systems, and not on one" {
  (second, expected) = each((2, Verdict.fits), (1, Verdict.will_not_fit))
  forecast = halfway(at => [
    writing(4, "a", at, drive(1, 70 * megabyte)),
    writing(5, "b", at, drive(second, 70 * megabyte)),
  ])

  expect forecast.likely_sizes() == [100 * megabyte, 100 * megabyte]
  expect forecast.job.verdict() == expected
}

test "a file that's open several times is one output, and no input" {
  forecast = halfway(at => {
    file = writing(4, "a", at, roomy)
    [reading(4, "a", at, 0), OpenFile { ..file, number: 5 }, file]
  })

  expect forecast.progress.names == ["in"]
  expect forecast.likely_sizes() == [100 * megabyte]
}

test "a file that several processes write is under the tightest of their limits" {
  forecast = halfway(at => {
    file = writing(4, "a", at, roomy)
    [file, writing(5, "b", at, roomy)]
      + limited([file], 90 * megabyte)
      + limited([file], 200 * megabyte)
      + limited([reading(4, "a", at, 0)], 1)
  })

  expect forecast.job.outputs.map(output => output.process_limit) == [some(90 * megabyte), none]
  expect forecast.job.verdict() == :will_not_fit
}

test "an output that was sized ahead is followed by its offset, and needs only what overruns" {
  (reserved, expected) = each((110, Verdict.fits), (80, Verdict.will_not_fit))
  forecast = halfway(at => [
    OpenFile {
      ..writing(4, "a", at, drive(1, 0)),
      size: reserved * megabyte,
      allocated: reserved * megabyte,
    },
  ])

  expect forecast.likely_sizes() == [max(reserved, 100) * megabyte]
  expect forecast.job.verdict() == expected
}

test "reserving space during the watch isn't taken for growth" {
  forecast = halfway(at => {
    size = if at < 20 * megabyte { at } else { 110 * megabyte }
    [OpenFile { ..writing(4, "a", at, drive(1, 0)), size, allocated: size }]
  })

  expect forecast.job.verdict() == :fits
}

test "space that's reserved partway isn't needed again, even in the sample that first sees it" {
  forecast = halfway(at => {
    size = if at < 50 * megabyte { at } else { 110 * megabyte }
    [OpenFile { ..writing(4, "a", at, drive(1, 10 * megabyte)), size, allocated: size }]
  })

  expect forecast.job.verdict() == :fits
}

type Step = Int where 0 <= it <= 40
type Buffering = Int where 1 <= it <= 4

// The converter writes its buffer out once in every few samples.
test "reserving space at any time changes no forecast, except that the file ends no smaller" (
  reserved_at: Step,
  megabytes: u8,
  buffering: Buffering,
) {
  var plain = Watch.new(), reserving = Watch.new()
  for step in 0..=50 {
    file = writing(4, "a", step / buffering * buffering * megabyte, roomy)
    size = max(file.size, if step < reserved_at { 0 } else { Int(megabytes) * megabyte })
    source = reading(3, "in", 100 * megabyte, step * megabyte)
    snapshot = Snapshot { files: [source, file], memory: megabyte }
    expected = plain.observe(snapshot).job.outputs[0]
    files: List<OpenFile> = [source, OpenFile { ..file, size, allocated: size }]
    found = reserving.observe(Snapshot { ..snapshot, files }).job.outputs[0]
    expect found == Output { ..expected, size, allocated: size }
  }
}

test "an output is followed by its size if its offset stays put or goes back to the header" {
  every_step = each(1, 10)
  forecast = halfway(at => {
    var file = writing(4, "a", 44 + at, roomy)
    if at / megabyte % every_step == 0 { file.descriptor.offset = 44 }
    [file]
  })

  expect forecast.likely_sizes() == [100 * megabyte + 44]
}

type Style = plain | appended | sized_ahead | header_mended
type Percent = Int where 1 <= it <= 200
type Start = Int where 0 <= it <= 40

test "a header is counted once, however the output is written and whenever the watch begins" (
  header: u32,
  percent: Percent,
  start: Start,
  style: Style,
) {
  var watch = Watch.new()
  for step in start..=start + 10 {
    var file = writing(4, "a", header + step * percent * 10_000, roomy)
    match style {
      :plain => {}
      :appended => file.descriptor.is_appending = true
      :sized_ahead => file.size = header + 55 * percent * 10_000
      :header_mended => if step % 3 == 0 { file.descriptor.offset = 0 }
    }

    files = [reading(3, "in", 100 * megabyte, step * megabyte), file]
    forecast = watch.observe(Snapshot { files, memory: megabyte })
    if step < start + 5 { continue }
    expect forecast.likely_sizes() == [header + percent * megabyte]
    expect forecast.projections[0].basis is :learned(estimate) and estimate.overhead == header
  }
}

test "an output that hasn't grown keeps the job from fitting, but not from failing" {
  (free, expected) = each((1000, Verdict.cannot_tell), (10, Verdict.will_not_fit))
  there = drive(1, free * megabyte)
  forecast = halfway(at => [writing(4, "a", at, there), writing(5, "b", 44, there)])
  expect forecast.job.unknowns == [:not_learned("b")]
  expect forecast.job.verdict() == expected
}

test "quiet logs don't hold up a verdict" {
  forecast = halfway(at => [
    writing(1, "out", 0, roomy),
    writing(2, "err", 9, roomy),
    writing(4, "a", at, roomy),
  ])
  expect forecast.job.verdict() == :fits
}

test "a log is no evidence that the export fits" {
  expect halfway(at => [writing(2, "err", at / 1000, roomy)]).job.unknowns == [:no_output]
}

test "standard output is the export when there's no other, or only a scratch file" {
  expect halfway(at => [writing(1, "out", at, roomy)]).job.verdict() == :fits
  forecast = halfway(at => [
    writing(1, "out", 0, roomy),
    OpenFile { ..writing(4, "scratch", at, roomy), is_deleted: true },
  ])

  expect forecast.job.unknowns == [:not_learned("out")]
}

test "standard output is the export once it has outgrown a file that was closed" {
  (last_open, expected) = each((20, Verdict.fits), (30, Verdict.cannot_tell))
  forecast = halfway(at => {
    printed = writing(1, "out", at, roomy)
    if at > last_open * megabyte { [printed] } else { [printed, writing(4, "cache", at, roomy)] }
  })

  expect forecast.job.verdict() == expected
}

test "beside a scratch file, standard output needs an estimate even if it was a log before" {
  forecast = halfway(at => [
    writing(1, "out", 0, roomy),
    if at < 10 * megabyte {
      writing(4, "cache", at, roomy)
    } else {
      OpenFile { ..writing(5, "scratch", at, roomy), is_deleted: true }
    },
  ])

  expect forecast.job.unknowns == [:not_learned("out")]
}

test "standard error doesn't turn standard output into a log" {
  forecast = halfway(at => [writing(1, "out", 0, roomy), writing(2, "err", at / 1000, roomy)])
  expect forecast.job.unknowns == [:not_learned("out")]
}

// The outputs that are taken for logs, in one sample of these files.
fn logs_in(files: List<OpenFile>) -> List<Text> {
  var watch = Watch.new()
  projections = watch.observe(Snapshot { files, memory: 0 }).projections
  projections.filter(each => each.basis is :pace_so_far).map(each => each.output.name)
}

test "a descendant's standard output is a log beside its own export, and PID's beside anyone's" {
  (shell, own, export) =
    (writing(1, "shell", 0, roomy), writing(8, "own", 0, roomy), writing(9, "export", 0, roomy))
  expect logs_in([held_by(50, 2, own)]) == ["own"]
  expect logs_in([held_by(50, 1, own), held_by(50, 4, export)]) == ["own"]
  expect logs_in([held_by(50, 1, own), held_by(51, 4, export)]) == []
  expect logs_in([shell, held_by(50, 1, shell)]) == []
  expect logs_in([shell, held_by(50, 2, own)]) == ["own"]
  expect logs_in([shell, held_by(50, 1, shell), held_by(51, 1, export)]) == ["shell"]
  expect logs_in([shell, held_by(50, 1, export), held_by(50, 10, shell)]) == ["shell"]
}

data Turn { has_input: Bool, has_export: Bool, printed: u8 }
type Turns = List<Turn> where it.size <= 20

// Both are open for the first ten samples. All that's printed comes to less than the export.
test "a small log changes no verdict, whichever files are closed" (
  turns: Turns,
  at_first: u8,
  is_standard_error: Bool,
  is_limited: Bool,
) {
  stated = Stated { drive_limit: if is_limited { 30 * megabyte } else { none } }
  var bare = Watch.new(stated), logged = Watch.new(stated), printed = 0
  start = List.filled(10, Turn { has_input: true, has_export: true, printed: at_first })
  for step, turn in start + turns {
    var files = List<OpenFile>()
    if turn.has_input {
      files.push(reading(3, "in", 100 * megabyte, step * megabyte))
    }

    if turn.has_export { files.push(writing(4, "a", step * megabyte / 2, roomy)) }
    printed += turn.printed
    log = writing(if is_standard_error { 2 } else { 1 }, "log", printed, roomy)
    snapshot = Snapshot { files, memory: 0 }
    expected = bare.observe(snapshot)
    found = logged.observe(Snapshot { ..snapshot, files: [log] + files })
    expect found.job.verdict() == expected.job.verdict()
    expect found.is_between_files() == expected.is_between_files()
  }
}

test "a descriptor that can neither read nor write is no input and no output" {
  var marker = reading(5, "marker", 900 * megabyte, 0)
  marker.descriptor.access = :neither
  forecast = halfway(at => [writing(4, "a", at, roomy), marker])
  expect forecast.progress.names == ["in"] and forecast.likely_sizes() == [100 * megabyte]
}

test "an output that's cut short and then sized ahead is followed from its new offset" {
  forecast = halfway(at => {
    if at < 40 * megabyte { return [writing(4, "a", at, roomy)] }
    [OpenFile { ..writing(4, "a", at - 40 * megabyte, roomy), size: 30 * megabyte }]
  })

  expect forecast.likely_sizes() == [60 * megabyte]
}

test "a descriptor that appends is at the file's end, whatever its offset says" {
  forecast = halfway(at => {
    var file = writing(4, "a", megabyte + at / 2, roomy)
    file.descriptor = procfs.Descriptor { ..file.descriptor, offset: at, is_appending: true }
    [OpenFile { ..file, size: megabyte + at / (2 * megabyte) * megabyte }]
  })

  expect forecast.likely_sizes() == [51 * megabyte]
}

test "an output that's opened later is learned from there, and a closed one is dropped" {
  forecast = halfway(at => [
    if at <= 20 * megabyte {
      writing(4, "a", at, roomy)
    } else {
      writing(5, "b", at - 20 * megabyte, roomy)
    },
  ])

  expect forecast.likely_sizes() == [80 * megabyte]
  expect forecast.projections[0].basis is :learned(Estimate { overhead: 0, .. })
}

test "an input that's closed and opened again for each piece isn't counted again" {
  var watch = Watch.new(Stated { drive_limit: 40 * megabyte })
  for step in 0..=50 {
    var files: List<OpenFile> = [writing(4, "a", step / 2 * megabyte, roomy)]
    if step % 2 == 0 {
      files.push(reading(3, "in", 100 * megabyte, step * megabyte))
    }

    forecast = watch.observe(Snapshot { files, memory: 0 })
    expect forecast.job.verdict() is not :fits
    if step == 50 { expect forecast.likely_sizes() == [50 * megabyte] }
  }
}

test "an input that's still being recorded, or none at all, is an unknown" {
  expect halfway(at => [writing(4, "a", at, roomy), reading(5, "live", at, at)]).job.unknowns
    == [:input_growing("live")]

  var watch = Watch.new()
  piped = Snapshot { files: [writing(4, "a", 0, roomy)], memory: 0 }
  expect watch.observe(piped).job.unknowns == [:no_input]
}

test "the tighter of the stated limit and the format's own applies" {
  (stated, format) = each((90, 200), (200, 90))
  card = FileSystem { ..roomy, file_limit: format * megabyte }
  forecast = halfway(Stated { drive_limit: stated * megabyte }, at => [writing(4, "a", at, card)])
  expect forecast.job.failures().map(failure => (failure.ceiling.kind, failure.likely))
    == [(:drive_limit, some(40 * megabyte + 1))]
}

test "a closed output stays in the quota, unless it was deleted or is on another drive" {
  (is_deleted, id, expected) =
    each((false, 1, Verdict.will_not_fit), (true, 1, Verdict.fits), (false, 2, Verdict.fits))
  forecast = halfway(Stated { quota: 90 * megabyte }, at => {
    // The first is heading for less than the quota, so it leaves no doubt.
    first = OpenFile { ..writing(4, "a", at * 4 / 5, drive(id, 1000 * megabyte)), is_deleted }
    [if at <= 20 * megabyte { first } else { writing(5, "b", at - 20 * megabyte, roomy) }]
  })

  expect forecast.job.verdict() == expected
}

type Take = one | two | three
data Held { which: Take, allocated: u8, is_deleted: Bool }

// The last take is on a drive of its own.
test "each drive's quota counts closed outputs that are gone by the space that they last held" (
  looks: List<List<Held>>,
) {
  var watch = Watch.new(), last_seen = Map<Take, Held>()
  for look in looks {
    open = Map.of(look, held => (held.which, held))
    files = open.map((which, held) => OpenFile {
      ..writing(4 + Int(which), which.name, 1000, drive(Int(which) / 2, 0)),
      allocated: held.allocated,
      is_deleted: held.is_deleted,
    })

    job = watch.observe(Snapshot { files, memory: 0 }).job
    for which, held in open { last_seen[which] = held }
    closed = last_seen.values().filter(held => not open.has(held.which) and not held.is_deleted)
    for each in job.drives {
      here = closed.filter(held => each.name == "/drive{Int(held.which) / 2}")
      expect each.finished == here.sum(held => Int(held.allocated))
    }
  }
}

test "an output that was seen deleted doesn't count, whatever is then found at its path" {
  var watch = Watch.new()
  file = writing(4, "a", 1000, roomy)
  for seen in [file, unlinked(1000)] { _ = watch.observe(Snapshot { files: [seen], memory: 0 }) }
  closed = Map.of_pairs([(file.id, closed_at(2000))])
  job = watch.observe(Snapshot { files: [writing(5, "b", 0, roomy)], memory: 0, closed }).job
  expect job.drives[0].finished == 0
}

test "an output is looked for once, even if it's then open for reading" {
  var watch = Watch.new()
  (a, b) = (writing(4, "a", 10, roomy), writing(5, "b", 10, roomy))
  _ = watch.observe(Snapshot { files: [a, b], memory: 0 })
  later = Snapshot { files: [reading(4, "a", 20, 0), b], memory: 0 }
  expect watch.newly_closed(later) == Map.of_pairs([(a.id, "a")])
  _ = watch.observe(later)
  expect watch.newly_closed(later).is_empty()
}

test "an ignored file is neither an input nor an output" {
  (presets, lock) = (reading(6, "presets", 900 * megabyte, 0), writing(7, "lock", 0, roomy))
  stated = Stated { ignored: [named(presets), named(lock)] }
  forecast = halfway(stated, at => [writing(4, "a", at, roomy), presets, lock])
  expect forecast.likely_sizes() == [100 * megabyte]
  expect forecast.job.verdict() == :fits
}

test "named inputs count, even if they're writable or not yet open, and others don't" {
  queued = reading(9, "queued", 30 * megabyte, 0)
  stated = Stated { inputs: [named(reading(6, "both", 200 * megabyte, 0)), named(queued)] }
  forecast = halfway(stated, at => {
    var both = reading(6, "both", 200 * megabyte, at)
    both.descriptor.access = :both
    [writing(4, "a", at, roomy), both]
  })

  expect forecast.progress.names == ["both", "queued"]
  expect forecast.likely_sizes() == [230 * megabyte]
}

test "an output that's given a deleted input's inode is still an output" {
  (first, second) = (reading(3, "a.raw", 100, 90), reading(5, "b.raw", 100, 10))
  var watch = Watch.new(Stated { inputs: [named(first), named(second)] })
  _ = watch.observe(Snapshot { files: [first], memory: 0 })
  files = [second, OpenFile { ..writing(4, "b.raw.gz", 5, roomy), id: first.id }]
  forecast = watch.observe(Snapshot { files, memory: 0 })
  expect forecast.job.outputs.map(output => output.name) == ["b.raw.gz"]
}

// The converter may write a file that it will read later. Or it may have deleted an input that was
// never seen open, whose inode then went to an output.
test "a named input that's open only for writing is an output too" {
  (source, later) = (reading(3, "in", 100 * megabyte, 0), reading(5, "later", 0, 0))
  stated = Stated { drive_limit: 80 * megabyte, inputs: [named(source), named(later)] }
  forecast = halfway(stated, at => [writing(4, "a", at / 2, roomy), writing(5, "later", at, roomy)])
  expect forecast.job.verdict() == :will_not_fit
  expect forecast.likely_sizes() == [50 * megabyte, 100 * megabyte]
}

test "a format's limit applies even if the drive's first output doesn't show it" {
  card = FileSystem { ..roomy, file_limit: 90 * megabyte }
  forecast = halfway(at => [writing(4, "a", at / 2, roomy), writing(5, "b", at, card)])
  expect forecast.job.verdict() == :will_not_fit
}

test "an output that's given an ignored file's inode is still an output" {
  lock = writing(7, "lock", 0, roomy)
  forecast = halfway(Stated { drive_limit: 80 * megabyte, ignored: [named(lock)] }, at => [
    writing(4, "a", at / 2, roomy),
    if at < 10 * megabyte { lock } else { writing(7, "b", at, roomy) },
  ])

  expect forecast.job.verdict() == :will_not_fit
}

test "so is one that's given the inode of an ignored file that was never seen open" {
  lock = writing(7, "lock", 0, roomy)
  stated = Stated { drive_limit: 80 * megabyte, ignored: [named(lock)] }
  forecast = halfway(stated, at => [writing(4, "a", at / 2, roomy), writing(7, "b", at, roomy)])
  expect forecast.job.verdict() == :will_not_fit
}

// The lock is open in some samples, if any, and is then deleted.
test "once it has a size of its own, no new file is left out for having an ignored one's inode" (
  lock_size: u8,
  is_open: List<Bool>,
  sizes: List<u8>,
) {
  lock = writing(7, "lock", lock_size, roomy)
  var watch = Watch.new(Stated { ignored: [named(lock)] })
  for is_seen in is_open {
    files: List<OpenFile> = if is_seen { [lock] } else { [] }
    snapshot = Snapshot { files, memory: 0, named: [named(lock)] }
    expect watch.observe(snapshot).job.outputs == []
  }

  for size in sizes {
    files: List<OpenFile> = [writing(7, "new", size, roomy)]
    job = watch.observe(Snapshot { files, memory: 0 }).job
    if size != lock_size { expect job.outputs.map(output => output.name) == ["new"] }
  }
}

test "an ignored file stays ignored after it's renamed, or after it grows" {
  lock = writing(7, "lock", 0, roomy)
  later = each(writing(7, "renamed", 0, roomy), writing(7, "lock", 9, roomy))
  forecast = halfway(Stated { ignored: [named(lock)] }, at => [
    writing(4, "a", at, roomy),
    if at < 10 * megabyte { lock } else { later },
  ])

  expect forecast.job.outputs.map(output => output.name) == ["a"]
}

// The names in doubt after these samples, where a file of over 100 bytes is past the limit.
fn doubted(samples: [List<OpenFile>]) -> List<Text> {
  var watch = Watch.new()
  for files in samples {
    _ = watch.observe(Snapshot { files: limited(files, 100), memory: 0 })
  }

  watch.closings.doubts.map(doubt => copy doubt.name)
}

fn unlinked(size: Bytes) -> OpenFile {
  OpenFile { ..writing(4, "a deleted file", size, roomy), has_path: false, is_deleted: true }
}

test "an output that's deleted before it's closed is in doubt under its path" {
  samples: List<List<OpenFile>> = [[writing(4, "a", 50, roomy)], [unlinked(60)], [unlinked(200)]]
  expect doubted(samples) == []
  expect doubted(samples + [[]]) == ["a"]
  expect doubted(samples + [[], [writing(5, "a", 0, roomy)]]) == []
}

test "a file with no path ends no doubt, even if it's described in the same words" {
  expect doubted([[unlinked(200)], [unlinked(0)]]) == ["a deleted file"]
}

test "reading an output back, or opening it under a new name, ends no doubt" {
  later = each(reading(4, "a", 200, 0), writing(4, "renamed", 200, roomy))
  expect doubted([[writing(4, "a", 200, roomy)], [], [later]]) == ["a"]
}

test "a new name is a rename only if the conversion has carried on" {
  (source, larger) = (reading(3, "in", 1000, 500), writing(4, "b", 300, roomy))
  before: List<OpenFile> = [source, writing(4, "a", 200, roomy)]
  expect doubted([before, [source, larger]]) == []
  expect doubted([before, [reading(5, "next", 1000, 500), larger]]) == ["a"]
  expect doubted([before, [source, OpenFile { ..writing(4, "b", 10, roomy), size: 300 }]]) == ["a"]
}

test "an output is cleared by a later sample, but only if that has an input open" {
  var watch = Watch.new()
  for at in 0..=10 {
    files = [reading(3, "in", 1000, at * 10), writing(4, "a", at * 10, roomy)]
    _ = watch.observe(Snapshot { files: limited(files, 500), memory: 0 })
  }

  is_input_open = each(false, true)
  for _ in 0..each(1, 3) {
    var files: List<OpenFile> = [writing(4, "a", 100, roomy)]
    if is_input_open { files.push(reading(3, "in", 1000, 100)) }
    _ = watch.observe(Snapshot { files, memory: 0 })
  }

  _ = watch.observe(Snapshot { files: [], memory: 0 })
  expect watch.closings.doubts.is_empty() == is_input_open
}

test "a ceiling counts up to the very end of the open input, and no further" {
  (limit, expected) = each((599, 1), (600, 0))
  parts: List<OpenFile> = [reading(3, "first", 600, 0), reading(5, "second", 600, 0)]
  var watch = Watch.new(Stated { inputs: parts.map(part => named(part)) })
  for at in 0..=10 {
    files = [reading(3, "first", 600, at * 10), writing(4, "a", at * 10, roomy)]
    _ = watch.observe(Snapshot { files: limited(files, limit), memory: 0 })
  }

  _ = watch.observe(Snapshot { files: [], memory: 0 })
  expect watch.closings.doubts.size == expected
}

test "a log is never in doubt, even if it has an estimate, but an export on standard output is" {
  (others, expected) = each((1, 0), (0, 1))
  forecast = halfway(Stated { drive_limit: 10 * megabyte }, at => {
    files = List.filled(others, writing(4, "a", at / 100, roomy))
    if at < 40 * megabyte { files + [writing(1, "out", at, roomy)] } else { files }
  })

  expect forecast.job.unknowns.count(unknown => unknown is :closed_after_warning(_)) == expected
}

test "any snapshots at all can be judged" (snapshots: List<Snapshot>) {
  var watch = Watch.new()
  for snapshot in snapshots {
    forecast = watch.observe(snapshot) catch inputs.TooLarge(_) { return }
    is_warned = forecast.job.verdict() is not :fits | :cannot_tell
    expect forecast.job.failures().is_empty() != is_warned
  }
}

type Length = Int where 1 <= it <= 30
type Lengths = List<Length> where it.size <= 5

// No sample sees an input at its very end.
test "however a programme is split into named inputs, it's forecast as one" (lengths: Lengths) {
  parts = List.filled_by(lengths.size, at => reading(10 + at, "part{at}", lengths[at] * 1000, 0))
  whole = lengths.sum() * 1000
  var watch = Watch.new(Stated { drive_limit: whole / 4, inputs: parts.map(part => named(part)) })
  var before = 0, count = 0
  for part in parts {
    for offset in 0..part.size by 1000 {
      files = [
        reading(part.number, part.name, part.size, offset),
        writing(4, "a", (before + offset) / 2, roomy),
      ]

      forecast = watch.observe(Snapshot { files, memory: 0 })
      count += 1
      if count <= 5 { continue }
      expect forecast.likely_sizes() == [whole / 2]
      if before + offset <= whole / 2 {
        point = forecast.job.failures()[0].likely.map(ahead => forecast.progress.position + ahead)
        expect point == whole / 2 + 2
      }
    }

    before += part.size
  }
}

data Newcomer { size: u8, access: procfs.Access }

// The first input, of 1000 bytes, is deleted, and other files then have its inode in turn.
test "a new file is treated the same, whether or not it has a finished input's inode" (
  newcomers: List<Newcomer>,
) {
  (first, second) = (reading(3, "first", 1000, 900), reading(5, "second", 1000, 0))
  var reused = Watch.new(Stated { inputs: [named(first), named(second)] })
  _ = reused.observe(Snapshot { files: [first], memory: 0 })
  var fresh = copy reused
  for newcomer in newcomers {
    var file = writing(4, "new", newcomer.size, roomy)
    file.descriptor.access = newcomer.access
    snapshot = Snapshot { files: [second, file], memory: 0 }
    found =
      reused.observe(Snapshot { ..snapshot, files: [second, OpenFile { ..file, id: first.id }] })
    expected = fresh.observe(snapshot)
    expect found.progress == expected.progress and found.job == expected.job
  }
}
