// Whole batches, from samples to reports. Unless a test says otherwise, the batch is a.wav to
// d.wav, of 20 MB each, and each is converted to a .flac of half its size.
import ./forecast { Forecast }
import ./report
import ./samples { closed_at, drive, held_by, limited, megabyte, named, reading, roomy, writing }
import ./snapshot { ClosedFile, Snapshot }
import ./stated { Stated }
import ./watch { Watch }

const letters = ["a", "b", "c", "d"]

// A watch on a batch, whose sizes are in megabytes.
type Loop {
  watch: Watch,
  sizes: List<Int>,
  free: Bytes? = 1000 * megabyte,
  closed: Map<FileId, ClosedFile> = Map(),  // the closed outputs that are still at their paths
}

fn Loop.new(stated: Stated = Stated {}, sizes: List<Int> = [20, 20, 20, 20]) -> Loop {
  inputs = List.filled_by(sizes.size, at => named(wav(at, sizes[at], 0)))
  Loop { watch: Watch.new(Stated { ..stated, inputs, is_batch: true }), sizes }
}

fn wav(at: Int, size: Int, read: Int) -> OpenFile {
  reading(10 + at, "{letters[at]}.wav", size * megabyte, read * megabyte)
}

fn flac(at: Int, size: Bytes) -> OpenFile { writing(20 + at, "{letters[at]}.flac", size, roomy) }

fn half(read: Int) -> Bytes { read * megabyte / 2 }

fn Loop.reel(self, at: Int, read: Int) -> OpenFile { wav(at, @sizes[at], read) }

fn Loop.forecast(edit self, files: List<OpenFile>) -> Forecast {
  free = Map.of_pairs([1, 2].filter_map(id => (id, try @free)))
  @watch.observe(Snapshot { files, memory: 20 * megabyte, free, closed: @closed })
}

fn Loop.look(edit self, files: List<OpenFile>) -> Text { report.report(@forecast(files)) }

// Samples a reel at each megabyte, given its outputs after each. Returns the reports.
fn Loop.convert_to(edit self, at: Int, outputs: fn(Int) -> List<OpenFile>) -> List<Text> {
  var reports = List<Text>()
  for read in 0..=@sizes[at] { reports.push(@look([@reel(at, read)] + outputs(read))) }
  reports
}

fn Loop.convert(edit self, at: Int) -> List<Text> {
  @convert_to(at, read => [flac(at, half(read))])
}

fn headline(text: Str) -> Str { text.cut('\n').0 }

test "an export is projected to the end of its own input, and a log to the end of the batch" {
  var run = Loop.new()
  for at in 0..4 {
    log = writing(2, "log", 0, roomy)
    reports = run.convert_to(at, read => {
      [flac(at, half(read)), writing(log.number, log.name, (at * 20 + read) * 1000, roomy)]
    })

    for text in reports[5..] {
      expect text.contains("MB now, ending near 10.0 MB (")
      expect text.contains("kB now, ending near 80.0 kB (")
    }
  }
}

test "a point comes with the input that holds it" {
  var run = Loop.new(Stated { drive_limit: 8 * megabyte })
  line = headline(run.convert(0)[10])
  expect line.starts_with("WON'T FIT: writing would fail at 20.0% of the input (16.0 MB), ")
  expect line.ends_with("the drive's file size limit for a.flac, while converting a.wav")
  expect headline(run.look([flac(0, half(20))]))
    == "WON'T FIT: already past the drive's file size limit for a.flac"
}

fn appended(size: Bytes) -> OpenFile {
  var file = writing(30, "all.flac", size, roomy)
  file.descriptor.is_appending = true
  file
}

test "an export that's open with two inputs in turn is projected over the rest of the batch" {
  var run = Loop.new(Stated { drive_limit: 35 * megabyte })
  is_closed_between = each(false, true)
  _ = run.convert_to(0, read => [appended(half(read))])
  for at in 1..3 {
    if is_closed_between { _ = run.look([]) }
    for text in run.convert_to(at, read => [appended(half(at * 20 + read))]) {
      expect text.starts_with("WON'T FIT: writing would fail at 87.5% of the input (70.0 MB), ")
      expect headline(text).ends_with("for all.flac, while converting d.wav")
      expect text.contains("ending near 40.0 MB") and not text.contains("to come")
    }
  }
}

test "a file that's emptied for each input isn't shared, and nor is one that gets an old inode" {
  var run = Loop.new(Stated { drive_limit: 15 * megabyte })
  (is_one_name, is_emptied_first) = (each(false, true), each(false, true))
  for at in 0..4 {
    name = if is_one_name { "new.flac" } else { "{at}.flac" }
    if is_emptied_first { _ = run.look([writing(30, name, 0, roomy)]) }
    reports = run.convert_to(at, read => [writing(30, name, half(read), roomy)])
    expect reports[5..].all(text => text.starts_with("FITS"))
  }
}

test "while several inputs are open, nothing is learned or projected" {
  var run = Loop.new(Stated { drive_limit: 15 * megabyte })
  for read in 0..6 { _ = run.look([run.reel(0, read), flac(0, half(read))]) }
  for read in 0..10 {
    text = run.look([run.reel(0, 6), flac(0, half(6)), run.reel(1, read), flac(1, read * megabyte)])
    expect headline(text) == "CAN'T TELL: several inputs are open at once"
    expect not text.contains("ending near") and not text.contains("to come")
  }

  // Neither b.wav's bytes nor its export's ratio count toward what's left.
  for read in 7..20 {
    text = run.look([run.reel(0, read), flac(0, half(read))])
    if read >= 12 {
      expect text.starts_with("FITS") and text.contains("near 10.0 MB (")
      expect text.contains("ratio 0.500, overhead +0 B")
    }
  }
}

test "neither a pause nor a second input clears an export that was heading for a limit" {
  var run = Loop.new(Stated { drive_limit: 15 * megabyte }, [40, 10])
  for read in 0..=20 { _ = run.look([run.reel(0, read), flac(0, half(read))]) }
  pause: List<OpenFile> = each([], [run.reel(0, 20), run.reel(1, 0)])
  for _ in 0..3 {
    expect not run.look(pause + [flac(0, half(20))]).starts_with("FITS")
  }

  expect run.convert(1).all(text => text.starts_with("CAN'T TELL: a.flac was closed after a"))
}

// A batch in which a.wav's export has died at its limit.
fn after_a_failure(export: fn(Bytes) -> OpenFile) -> Loop {
  var run = Loop.new()
  for read in 0..=10 {
    _ = run.look([run.reel(0, read)] + limited([export(half(read))], half(10)))
  }

  expect run.look([]).contains(" was closed after a warning")
  run
}

test "a shared export ends the doubt about an earlier reel's part of it" {
  var run = after_a_failure(size => appended(size))
  expect run
    .convert_to(1, read => [appended(half(10 + read))])
    .all(text => not text.contains(" may be incomplete"))
}

test "a path that's open with several reels, or with none, could be anyone's, and ends no doubt" {
  var run = after_a_failure(size => flac(0, size))
  reels: List<OpenFile> = each([], [run.reel(0, 1), run.reel(1, 1)])
  expect run.look(reels + [flac(0, half(1))]).contains("a.flac was closed after a warning")
  expect not run.look([run.reel(0, 2), flac(0, half(2))]).contains(" may be incomplete")
}

test "an export that stops at its writer's limit has no room, even if the shell still holds it" {
  var run = Loop.new()
  _ = run.look([flac(0, half(1))] + limited([held_by(50, 4, flac(0, half(1)))], half(10)))
  last = each(9, 10, 11)
  for _ in 0..2 { _ = run.look([flac(0, half(last))]) }
  expect run.look([]).contains("a.flac was left with no room") == (last == 10)
}

test "a path is named once, however many reels have failed there" {
  var run = after_a_failure(size => flac(0, size))
  _ = run.convert_to(1, read => limited([flac(0, half(min(read, 10)))], half(8)))
  expect run.look([]).count("a.flac was closed after a warning") == 1
}

test "a file that one process opens and overwrites for each reel isn't shared" {
  var run = Loop.new(Stated { drive_limit: 15 * megabyte })
  _ = run.convert(0) + run.pause()
  expect run
    .convert_to(1, read => [OpenFile { ..flac(0, half(read)), size: half(20) }])[5..]
    .all(text => text.starts_with("FITS") and to_come(text) == ["2 inputs: 20.0 MB"])
}

fn lines_of(label: Str, text: Str) -> List<Text> {
  text.lines().filter_map(line => copy (try line.strip_prefix("  {label}  ")))
}

// Each `to come` line, as far as its likely size.
fn to_come(text: Str) -> List<Text> {
  lines_of("to come", text).map(line => copy line.cut_text(" (").0)
}

test "a batch whose exports are each under a limit fits, during the first reel" {
  var run = Loop.new(Stated { drive_limit: 15 * megabyte })
  expect run.convert(0)[10] == """
    FITS: the high end of the estimate clears every ceiling
      input    a.wav, b.wav, c.wav, d.wav: read 10.0 MB of 80.0 MB (12.5%)
      output   a.flac: 5.0 MB now, ending near 10.0 MB (9.8 MB to 10.7 MB), ratio 0.500, overhead +0 B
      to come  3 inputs: 30.0 MB (28.1 MB to 32.0 MB) on /drive1
      ceiling  the free space on /drive1: 1.0 GB, needs 35.0 MB (33.0 MB to 37.6 MB), clear
      ceiling  the drive's file size limit for a.flac: 15.0 MB, needs 10.0 MB (9.8 MB to 10.7 MB), clear
    """
  expect run.convert(1).all(text => to_come(text) == ["2 inputs: 20.0 MB"])
  expect run.convert(2).all(text => to_come(text) == ["1 input: 10.0 MB"])
  expect run.convert(3).all(text => to_come(text) == [])
}

const halfway_through_c = "WON'T FIT: writing would fail at 62.5% of the input (50.0 MB), "

test "a quota is reached in a later reel, and the point stays there" {
  var run = Loop.new(Stated { quota: 25 * megabyte })
  reports = run.convert(0)[5..]
    + [run.look([flac(0, half(20))]), run.look([]), run.look([run.reel(1, 0)])]
    + run.convert(1)
  for text in reports {
    expect text.starts_with(halfway_through_c) and not text.contains("was closed")
    expect headline(text).ends_with(", on reaching the quota on /drive1, while converting c.wav")
    expect text.contains("the quota on /drive1: 25.0 MB, needs 40.0 MB (")
  }
}

test "so is the free space, which is read afresh while nothing is open" {
  var run = Loop.new()
  reports = run.convert_to(0, read => [
    OpenFile { ..flac(0, half(read)), file_system: drive(1, half(50 - read)) },
  ])
  expect reports[5..].all(text => text.starts_with(halfway_through_c))
  run.free = 15 * megabyte
  expect run.look([]).starts_with(halfway_through_c)
  run.free = 5 * megabyte
  expect headline(run.look([])).ends_with("the free space on /drive1, while converting b.wav")
  run.free = none
  expect run.look([]).ends_with("the drive at /drive1 doesn't say how much is free")
}

test "a file size limit is named for just the output to come that would pass it" {
  (owner, drive_limit, own_limit) =
    each(("drive", some(15 * megabyte), none), ("process", none, some(15 * megabyte)))
  var run = Loop.new(Stated { drive_limit }, [20, 20, 60, 20])
  reports = run.convert_to(0, read => limited([flac(0, half(read))], own_limit))
  for text in reports[5..] + [run.look([])] {
    expect text.starts_with("WON'T FIT: writing would fail at 58.3% of the input (70.0 MB), ")
    expect headline(text).ends_with(
      "on reaching the {owner}'s file size limit for the output of c.wav, while converting c.wav"
    )
    expect text.count("the output of ") == 2
  }
}

test "outputs to come are under the limit that was last seen for their kind" {
  var run = Loop.new()
  _ = run.convert_to(0, read => limited([flac(0, half(read))], 15 * megabyte))
  expect run.look([run.reel(1, 0)] + limited([flac(1, 0)], 8 * megabyte))
    .contains("the output of c.wav: 8.0 MB")
  expect not run.look([run.reel(1, 0), flac(1, 0)]).contains("the output of")
}

test "each drive has its own outputs to come" {
  var run = Loop.new(Stated { quota: 25 * megabyte })
  second = drive(2, 1000 * megabyte)
  text = run.convert_to(0, read => {
    [flac(0, half(read)), writing(30, "a.mp3", read * megabyte / 10, second)]
  })[10]

  expect to_come(text) == ["3 inputs: 30.0 MB", "3 inputs: 6.0 MB"]
  expect text.starts_with(halfway_through_c) and text.contains("reached at 62.5%")
  line = lines_of("ceiling", text)[3]
  expect line.starts_with("the quota on /drive2: 25.0 MB, needs 8.0 MB (")
    and line.ends_with("clear")
}

test "the range of what's to come covers the leanest reel and the fattest" {
  var run = Loop.new(Stated { quota: 32 * megabyte }, [20, 20, 20])
  reports = run.convert_to(0, read => [flac(0, read * 800_000)])
    + run.convert_to(1, read => [flac(1, read * 200_000)])
  expect reports.all(text => not text.starts_with("FITS"))
  expect lines_of("to come", reports[41]) == ["1 input: 10.0 MB (3.9 MB to 16.4 MB) on /drive1"]
}

test "each output to come gets its kind's header, as its input begins" {
  var run = Loop.new(Stated { drive_limit: 15 * megabyte }, [20, 80])
  text = run.convert_to(0, read => [flac(0, 3 * megabyte + half(read))])[20]
  expect to_come(text) == ["1 input: 43.0 MB"] and text.contains("would fail at 44.0% ")
}

test "an input to come gets as many of each kind as any one input had" {
  var run = Loop.new()
  _ = run.convert_to(0, read => [
    flac(0, half(read)),
    writing(30, "/a.b/left.flac", half(read), roomy),
  ])
  text = run.convert_to(1, read => [
    flac(1, half(read)),
    writing(31, "/a.flac/mp3", read * 100_000, roomy),
  ])[20]
  expect to_come(text) == ["2 inputs: 44.0 MB"]
}

test "an export that's renamed, cut short or opened early is still one output of one kind" {
  var run = Loop.new()
  _ = run.look([writing(20, "a.part", 0, roomy)])
  _ = run.convert_to(0, read => [
    writing(20, if read < 20 { "a.part" } else { "a.flac" }, half(read), roomy),
  ])
  _ = run.look([])
  expect to_come(run.look([writing(21, "b.part", 0, roomy)])) == ["3 inputs: 30.0 MB"]
  _ = run.convert_to(1, read => [
    OpenFile { ..writing(21, "b.part", half(read), roomy), size: 12 * megabyte },
  ])
  _ = run.look([writing(21, "b.part", half(20), roomy)])
  expect to_come(run.look([])) == ["2 inputs: 20.0 MB"]
}

test "a kind with no estimate counts at its largest size seen" {
  var run = Loop.new()
  text = run.convert_to(0, read => {
    cue: List<OpenFile> = if read == 3 { [writing(30, "a.cue", megabyte, roomy)] } else { [] }
    [flac(0, half(read))] + cue
  })[10]

  expect text.starts_with("FITS") and to_come(text) == ["3 inputs: 33.0 MB"]
}

test "a short first reel isn't enough to say that a long batch fits" {
  var run = Loop.new(Stated { quota: 500 * megabyte }, [20, 2000])
  for text in run.convert(0) {
    expect headline(text)
      == "CAN'T TELL: a.flac hasn't yet been seen to grow with enough of the input"
  }

  expect run.convert(1)[5].starts_with("WON'T FIT")
}

test "a file that turns out to be a log is no kind" {
  var run = Loop.new()
  shell = writing(1, "shell.out", megabyte, roomy)
  _ = run.look([run.reel(0, 0), shell])
  expect to_come(run.convert_to(0, read => [shell, flac(0, half(read))])[10])
    == ["3 inputs: 30.0 MB"]
}

test "a new export borrows its kind's estimate, so the verdict stays from reel to reel" {
  var run = Loop.new(Stated { drive_limit: 15 * megabyte })
  _ = run.convert(0)
  for at in 1..4 {
    expect run.convert(at).all(text => text.starts_with("FITS") and text.contains("near 10.0 MB"))
  }
}

test "it goes by its own estimate once it has one, and another kind's is no help" {
  var run = Loop.new()
  _ = run.convert(0)
  reports = run.convert_to(1, read => [flac(1, read * megabyte)])

  // By then, the kind has been seen to make 12.5 MB of 22 MB.
  expect reports[4].contains("ratio 0.568") and reports[5].contains("ratio 1.000")
  expect run.look([run.reel(2, 0), writing(30, "c.mp3", 0, roomy)])
    .starts_with("CAN'T TELL: c.mp3 ")
}

test "an export that has written nothing is still expected to get its header and all it's owed" {
  var run = Loop.new()
  _ = run.convert_to(0, read => [flac(0, 3 * megabyte + half(read))])
  reports = run.convert_to(1, _ => [flac(1, 0)])
  expect reports[0].contains("near 13.0 MB")
  forecast = run.forecast([run.reel(1, 20), flac(1, 0)])
  expect forecast.job.outputs[0].growth.high >= 13 * megabyte
}

test "an export that's opened before its input doesn't count its header twice" {
  var run = Loop.new(Stated { quota: 99 * megabyte })
  _ = run.convert_to(0, read => [flac(0, 3 * megabyte + half(read))])
  expect run.look([flac(1, 0)]).contains("99.0 MB, needs 52.0 MB")
}

test "nor is what it has written or reserved by then needed again, though its reel is a guess" {
  var run = Loop.new(Stated { quota: 99 * megabyte })
  _ = run.convert_to(0, read => [flac(0, 3 * megabyte + half(read))])
  forecast = run.forecast([OpenFile { ..flac(1, 3 * megabyte), allocated: each(3, 13) * megabyte }])
  expect forecast.job.ceilings()[1].demand(:likely) == 52 * megabyte
  expect headline(report.report(forecast)) == "CAN'T TELL: no input file is open"
}

test "a stray is taken for the next reel's even if an empty one comes first" {
  var run = Loop.new(Stated { quota: 99 * megabyte }, [20, 0, 20, 20])
  _ = run.convert(0)
  job = run.forecast([OpenFile { ..flac(2, 0), allocated: half(20) }]).job
  expect job.ceilings()[1].demand(:likely) == 30 * megabyte and job.unknowns == [:stray_export]
}

test "reels that are too brief for an estimate each add up to one" {
  var run = Loop.new(Stated {}, [3, 3, 3])
  expect run.convert(0).all(text => text.starts_with("CAN'T TELL"))
  expect run.convert(1)[2].starts_with("FITS")
}

test "a shared export that's appended to still counts while it's closed, until its last input" {
  var run = Loop.new(Stated { quota: 45 * megabyte }, [20, 20, 20])
  for at in 0..2 {
    _ = run.convert_to(at, read => [flac(at, half(read)), appended(half(at * 20 + read))])
  }

  for text in [run.look([]), run.look([run.reel(2, 0), flac(2, 0)])] {
    expect text.starts_with("WON'T FIT: writing would fail at 75.0% ")
    expect text.contains("all.flac: 20.0 MB now, ending near 30.0 MB")
    expect text.contains("45.0 MB, needs 60.0 MB")
  }

  _ = run.look([run.reel(2, 1), flac(2, half(1)), appended(half(41))])
  expect not run.look([run.reel(2, 2), flac(2, half(2))]).contains("output   all.flac")
}

test "with no estimate by then, it goes by its pace so far, and is worded as a log is" {
  var run = Loop.new(Stated {}, [2, 2, 2])
  for at in 0..2 {
    _ = run.convert_to(at, read => [appended(half(at * 2 + read))])
  }

  expect run.look([])
    .contains("all.flac: 2.0 MB now, ending near 3.0 MB (2.0 MB to 4.0 MB), taken for a log\n")
}

test "one that was held open is finished once it's closed" {
  var run = Loop.new()
  for at in 0..2 {
    _ = run.convert_to(at, read => [flac(0, half(at * 20 + read))])
  }

  expect not run.look([]).contains("a.flac")
}

test "an export may go on growing by what a pipe holds, before all of memory is allowed for" {
  var run = Loop.new(Stated { drive_limit: 15 * megabyte })
  _ = run.convert(0)
  for (more, verdict) in [(100_000, "FITS"), (500_000, "FITS"), (600_000, "MAY NOT FIT")] {
    expect run.look([run.reel(0, 20), flac(0, half(20) + more)]).starts_with(verdict)
  }
}

fn needs(megabytes: Int, text: Str) -> Bool {
  lines_of("ceiling", text).any(line => {
    line.starts_with("the quota on /drive1") and line.contains(", needs {megabytes}.0 MB (")
  })
}

// The last 6 MB of each reel aren't seen. Returns the reports from the first estimate on.
fn Loop.end_unseen(edit self, export: fn(Int, Bytes) -> OpenFile, is_moved: Bool) -> List<Text> {
  var reports = List<Text>()
  for at in 0..4 {
    for read in 0..=14 {
      text = @look([@reel(at, read), export(at, half(read))])
      if read >= 5 or (at > 0 and not is_moved) { reports.push(text) }
    }

    if not is_moved { @closed[export(at, 0).id] = closed_at(half(20)) }
  }

  reports
}

fn check_past_36_in_d(reports: [Text]) {
  for text in reports {
    expect needs(40, text) and not text.starts_with("FITS")
    if text.contains("already past") { continue }
    expect text.starts_with("WON'T FIT: writing would fail at 90.0% of the input (72.0 MB), ")
    expect headline(text).ends_with(", while converting d.wav")
  }
}

test "a reel that ends between two samples counts at the space that it was left with" {
  var over = Loop.new(Stated { quota: 36 * megabyte })
  check_past_36_in_d(over.end_unseen((at, size) => flac(at, size), is_moved: false))
  var under = Loop.new(Stated { quota: 45 * megabyte })
  for text in under.end_unseen((at, size) => flac(at, size), is_moved: false) {
    expect needs(40, text) and text.starts_with("FITS")
  }
}

test "so does one of a list of named inputs" {
  inputs = List.filled_by(4, at => named(wav(at, 20, 0)))
  var run = Loop {
    watch: Watch.new(Stated { quota: 36 * megabyte, inputs }),
    sizes: [20, 20, 20, 20],
  }

  reports = run.end_unseen((at, size) => flac(at, size), is_moved: false)
  expect reports.all(text => not text.starts_with("FITS"))
  expect reports.last_items(10).all(text => needs(40, text))
}

test "one that's renamed as it ends counts at the size that it was heading for" {
  var run = Loop.new(Stated { quota: 36 * megabyte })
  check_past_36_in_d(
    run.end_unseen((at, size) => writing(20 + at, "part.tmp", size, roomy), is_moved: true)
  )
}

// What the closed outputs come to, in a sample that has just a log open.
fn Loop.finished(edit self) -> Bytes {
  @forecast([writing(2, "log", 0, roomy)]).job.drives[0].finished
}

test "that takes an estimate, its own or borrowed, and a file that wasn't seen deleted" {
  (file, expected) = each(
    (flac(1, half(2)), 20),
    (writing(30, "b.mp3", half(2), roomy), 11),
    (OpenFile { ..flac(1, half(2)), is_deleted: true }, 10),
  )

  var run = Loop.new()
  _ = run.convert(0)
  _ = run.look([run.reel(1, 2), file])
  expect run.finished() == expected * megabyte
}

test "a log or a shared export that can't be found counts as it was last seen" {
  var run = Loop.new()
  number = each(1, 2, 30)
  for done in 0..=30 {
    _ = run.look([run.reel(done / 20, done % 20), writing(number, "all", half(done), roomy)])
  }

  expect run.forecast([flac(1, 0)]).job.drives[0].finished == half(30)
}

test "an export whose inode goes to another output isn't guessed at" {
  var run = Loop.new()
  for read in 0..=14 { _ = run.look([run.reel(0, read), flac(0, half(read))]) }
  pause: List<OpenFile> = each([], [run.reel(1, 0), run.reel(2, 0)])
  _ = run.look(pause + [writing(20, "b.cue", 1000, roomy)])
  expect run.finished() == 1000
}

test "an export keeps the size that it was heading for while several inputs are open" {
  var run = Loop.new()
  for read in 0..=14 { _ = run.look([run.reel(0, read), flac(0, half(read))]) }
  (last_seen, expected) = each((8, 10), (12, 12))
  _ = run.look([run.reel(0, 16), run.reel(1, 0), flac(0, last_seen * megabyte)])
  expect run.finished() == expected * megabyte
}

test "space that's reserved and then given back doesn't stay in the quota" {
  var run = Loop.new(Stated { quota: 52 * megabyte })
  for at in 0..4 {
    reports =
      run.convert_to(at, read => [OpenFile { ..flac(at, half(read)), allocated: 15 * megabyte }])
    expect reports.all(text => text.starts_with("FITS") or text.starts_with("CAN'T TELL"))
    expect reports[5..].all(text => text.starts_with("FITS") and needs(45, text))
    run.closed[flac(at, 0).id] = closed_at(half(20))
  }
}

test "a shared export that's closed for now has the space that it was left with" {
  var run = Loop.new(Stated { quota: 35 * megabyte }, [20, 20, 20])
  (reserved, kept, quota, free) = each((40, 20, 30, 10), (0, 33, 33, 0))
  for at in 0..2 {
    _ = run.convert_to(at, read => {
      file = appended(half(at * 20 + read))
      [OpenFile { ..file, allocated: max(file.size, reserved * megabyte) }]
    })
  }

  run.closed[appended(0).id] = closed_at(kept * megabyte)
  expect run.forecast([]).job.ceilings().map(ceiling => ceiling.demand(:likely))
    == [free * megabyte, quota * megabyte]
}

fn mp3(at: Int, read: Int) -> OpenFile {
  writing(30 + at, "{letters[at]}.mp3", read * megabyte / 5, roomy)
}

fn Loop.convert_to_mp3(edit self, at: Int) -> List<Text> {
  @convert_to(at, read => [mp3(at, read)])
}

fn Loop.pause(edit self) -> List<Text> { [@look([]), @look([]), @look([])] }

// Three reels, of which the first has been read twice, for a .flac and then an .mp3.
fn after_both_formats(quota: Int) -> Loop {
  var run = Loop.new(Stated { quota: quota * megabyte }, [20, 20, 20])
  _ = run.convert(0) + run.pause() + run.convert_to_mp3(0) + run.pause()
  run
}

test "a reel's second format is expected during its first, and in the pause between them" {
  var run = after_both_formats(quota: 40)
  for text in run.convert(1) + run.pause() + run.convert_to_mp3(1) + run.pause() {
    expect text.starts_with("WON'T FIT: ") and needs(42, text)
    expect headline(text).ends_with(", while converting c.wav")
    expect to_come(text) == ["1 input: 14.0 MB"]
  }

  for text in run.convert(2) + run.pause() + run.convert_to_mp3(2) {
    expect text.starts_with("WON'T FIT: ") and needs(42, text) and to_come(text) == []
  }
}

test "a format that a reel has had isn't expected again" {
  var run = after_both_formats(quota: 48)
  for at in 1..3 {
    for text in run.convert(at) { expect text.starts_with("FITS") and needs(42, text) }
    expect run.pause().all(text => text.starts_with("CAN'T TELL: no "))
    for text in run.convert_to_mp3(at) { expect text.starts_with("FITS") and needs(42, text) }
  }

  expect run.forecast([]).job.drives.is_empty()
}

test "the format that's still to be made is held against a file size limit, for the whole reel" {
  var run = Loop.new(Stated { drive_limit: 15 * megabyte }, [20, 20, 60])
  for at in 0..2 {
    _ = run.convert_to_mp3(at) + run.pause() + run.convert(at) + run.pause()
  }

  limit = "the drive's file size limit for"
  reports = run.convert_to_mp3(2)
  for text in reports + run.pause() {
    expect text.starts_with("WON'T FIT: ")
    expect headline(text).contains(", on reaching {limit} the output of c.wav")
    expect text.contains("{limit} the output of c.wav: 15.0 MB, needs 30.0 MB (")
  }

  for text in reports {
    line = lines_of("ceiling", text)[1]
    expect line.starts_with("{limit} c.mp3: 15.0 MB, needs 12.0 MB (") and line.ends_with("clear")
  }

  // It's spread over the 40 MB that are left, and half of it fits.
  expect reports[20].contains("would fail at 80.0% of the input (80.0 MB)")
}

test "nothing more is expected of a reel once another is opened, alone or not" {
  var run = after_both_formats(quota: 48)
  _ = run.convert(1)
  expect needs(38, run.look([run.reel(2, 0), flac(2, 0)]))

  var crowded = Loop.new()
  _ = crowded.convert(0) + crowded.convert_to_mp3(0) + crowded.convert(1)
  _ = crowded.look([crowded.reel(2, 0), crowded.reel(3, 0)])
  expect crowded.forecast([]).job.outputs.is_empty()
}

test "a second format that's opened before its input is still expected, until it's written to" {
  var run = after_both_formats(quota: 48)
  _ = run.convert(1)
  text = run.look([mp3(1, 0)])
  expect text.starts_with("FITS") and needs(42, text)

  // It's then the reel's own, so it isn't counted twice, but its end isn't known.
  for read in 1..=20 {
    forecast = run.forecast([mp3(1, read)])
    expect headline(report.report(forecast)) == "CAN'T TELL: no input file is open"
    expect forecast.job.ceilings()[1].demand(:likely) == 38 * megabyte + mp3(1, read).size
  }

  expect run.forecast([]).job.ceilings()[1].demand(:likely) == 42 * megabyte
}

test "an export that's opened before a second pass counts from the start of that pass" {
  var run = Loop.new()
  _ = run.convert(0) + [run.look([mp3(0, 0)])]
  expect run.convert_to_mp3(0)[20].contains("ratio 0.200, overhead +0 B")
}

test "a format that's due draws on its own drive, with nothing open there" {
  var run = Loop.new(Stated {}, [20, 20])
  _ = run.convert(0)
    + run.convert_to(0, read => [OpenFile { ..mp3(0, read), file_system: drive(2, 0) }])
  run.free = 3 * megabyte
  expect headline(run.convert(1)[0])
    .ends_with("on reaching the free space on /drive2, while converting b.wav")
}

// What's seen open between two conversions, which depends on who opens and closes the files.
type Gap = none_seen | nothing_open | input_first | export_first | export_last

// Takes a reel and its export as they're opened, and returns the samples before the conversion.
fn Gap.before(self, reel: OpenFile, export: OpenFile) -> List<List<OpenFile>> {
  match self {
    :nothing_open => [[]]
    :input_first => [[reel]]
    :export_first => [[export]]
    :none_seen | :export_last => []
  }
}

// Takes the export as it ends, and returns the samples after the conversion.
fn Gap.after(self, export: OpenFile) -> List<List<OpenFile>> {
  if self is :export_last { [[export]] } else { [] }
}

type Length = Int where 8 <= it <= 30
type Lengths = List<Length> where 1 <= it.size <= 4
type Tenths = Int where 1 <= it <= 10
type Room = Int where 1 <= it <= 120

// A steady batch, in megabytes.
data Steady {
  lengths: Lengths,
  ratio: Tenths,
  header: Bool,
  quota: Room?,
  limit: Room?,
  gaps: [Gap; 4],
}

fn Steady.size_after(self, read: Bytes) -> Bytes {
  read * @ratio / 10 + if @header and read > 0 { megabyte } else { 0 }
}

// Plays the batch out, and returns the first tenth of a megabyte at which it's over a ceiling, with
// the reel that it's in.
fn Steady.failure(self) -> (Int, Int)? {
  var stored = 0, before = 0
  for at, length in @lengths {
    for read in 100_000..=length * megabyte by 100_000 {
      size = @size_after(read)
      if (@limit is some(most) and size > most * megabyte)
          or (@quota is some(most) and stored + size > most * megabyte) {
        return (before + read, at)
      }
    }

    stored += @size_after(length * megabyte)
    before += length * megabyte
  }

  none
}

test "from the first reel on, a steady batch's warning names the point and the reel where it fails" (
  job: Steady,
) {
  (drive_limit, quota) = (job.limit.map(it => it * megabyte), job.quota.map(it => it * megabyte))
  var run = Loop.new(Stated { drive_limit, quota }, job.lengths.map(length => Int(length)))
  failure = job.failure()
  for at, length in job.lengths {
    var samples = job.gaps[at].before(run.reel(at, 0), flac(at, 0))
    for read in 0..=length {
      samples.push([run.reel(at, read), flac(at, job.size_after(read * megabyte))])
    }

    samples.append(job.gaps[at].after(flac(at, job.size_after(length * megabyte))))
    for count, files in samples {
      forecast = run.forecast(files)
      if failure is not none { expect forecast.job.verdict() is not :fits }
      if at == 0 and count < 7 { continue }
      point =
        forecast.job.failures().first()?.likely.map(ahead => forecast.progress.position + ahead)
      some((real, reel)) = failure else {
        expect point is none
        continue
      }

      if forecast.progress.position >= real - 100_000 { continue }
      expect point is some(found) and real - 100_000 < found <= real
      expect headline(report.report(forecast)).ends_with(", while converting {letters[reel]}.wav")
    }
  }
}

table Format | tenths: Int {
  flac       | 5
  mp3        | 2
  ogg        | 1
}

// A pass over a reel, which makes one output, and may open a second partway. The first may have a
// name that every such pass uses, and be moved at the end. It may be written twice over, too.
data Pass { first: Format, partway: Format?, gap: Gap, is_moved: Bool, is_redone: Bool }
type Passes = List<Pass> where 1 <= it.size <= 3

fn Format.export(self, at: Int, count: Int, megabytes_read: Int) -> OpenFile {
  size = megabytes_read * megabyte * @tenths / 10
  writing(100 + 10 * at + count, "{letters[at]}{count}.{@name}", size, roomy)
}

fn Pass.export(self, at: Int, count: Int, megabytes_read: Int) -> OpenFile {
  file = @first.export(at, 2 * count, megabytes_read)
  if @is_moved { OpenFile { ..file, name: "part.{@first.name}" } } else { file }
}

fn Pass.samples(self, at: Int, length: Int, count: Int) -> List<List<OpenFile>> {
  var samples = @gap.before(wav(at, length, 0), @export(at, count, 0))
  if @is_redone {
    for read in 0..=length {
      samples.push([wav(at, length, read), @export(at, count, read)])
    }
  }

  for read in 0..=length {
    var files: List<OpenFile> = [wav(at, length, read), @export(at, count, read)]
    if read >= 2 and @partway is some(second) {
      files.push(second.export(at, 2 * count + 1, read - 2))
    }

    samples.push(files)
  }

  samples + @gap.after(@export(at, count, length))
}

test "after the first reel, no output of any reel is left out of the need, or is in it twice" (
  lengths: Lengths,
  passes: Passes,
) {
  total = passes.sum(pass => {
    lengths.sum(length => length * pass.first.tenths + (length - 2) * (pass.partway?.tenths else 0))
  }) * (megabyte / 10)

  // One that's opened partway is expected to be as large as if it had been there from the start.
  slack = passes.sum(pass => pass.partway?.tenths else 0) * lengths.size * 200_000
  var run = Loop.new(Stated { quota: total - 1 }, lengths.map(length => Int(length)))
  for at, length in lengths {
    for count, pass in passes {
      for files in pass.samples(at, length, count) {
        job = run.forecast(files).job
        if at == 0 { continue }
        expect job.verdict() is not :fits
        need = job.ceilings().first_where(ceiling => ceiling.kind is :quota)?.demand(:likely)
        expect need is some(bytes) and total <= bytes <= total + slack
      }
    }
  }
}

type Slot = Int where 0 <= it <= 3

// What an export has before it's written. An old one that's overwritten has both.
type Ahead = length | space | both

// The conversion of a reel of 8 MB to 4 MB. The export may be seen before its input is open, or
// halfway through being reserved, and a second try may overwrite it.
data Reserving {
  ahead: Ahead,
  gap: Gap,
  is_seen_reserving: Bool,
  first_seen: Slot,
  is_redone: Bool,
}

fn Reserving.export(self, at: Int, read: Int, reserved: Bytes = half(8)) -> OpenFile {
  var file = flac(at, half(read))
  if @ahead is :length | :both { file.size = reserved }
  if @ahead is :space | :both { file.allocated = reserved }
  file
}

fn Reserving.samples(self, at: Int) -> List<List<OpenFile>> {
  var samples = @gap.before(wav(at, 8, 0), @export(at, 0))
  if @gap is :export_first {
    samples.push([@export(at, 0)])  // It's seen twice before its input is.
  } else if @is_seen_reserving {
    for part in [2, 5, 8] { samples.push([wav(at, 8, 0), @export(at, 0, half(part))]) }
  }

  for read in @first_seen..=8 { samples.push([wav(at, 8, read), @export(at, read)]) }
  if @is_redone {
    for read in @first_seen..=8 {
      samples.push([
        wav(at, 8, read),
        OpenFile { ..flac(at, half(read)), size: half(8), allocated: half(8) },
      ])
    }
  }

  samples + @gap.after(@export(at, 8))
}

test "however and whenever exports get their space, a batch never needs more than it will write" (
  reels: [Reserving; 4],
) {
  // The high end allows that all that's written before an export is seen may be a header. These
  // limits leave room for that, but not for counting an export twice.
  var run = Loop.new(Stated { quota: 19_900_000, drive_limit: 7 * megabyte }, [8, 8, 8, 8])
  for at, reel in reels {
    for files in reel.samples(at) {
      job = run.forecast(files).job
      expect job.verdict() is :fits | :cannot_tell
      expect job.outputs.all(output => output.final_size(:likely) <= half(8))
      [free, quota, ..] = job.ceilings().map(ceiling => ceiling.demand(:likely)) else continue
      stored = at * half(8) + files.filter(file => file.is_writable()).sum(file => file.allocated)
      expect quota <= 16 * megabyte and stored + free <= 16 * megabyte
      if job.verdict() is :fits { expect quota == 16 * megabyte }
    }
  }
}

// What becomes of the file that's at a path, when a conversion begins there.
type Reuse = moved | emptied | overwritten

// One process's try at a reel of 8 MB. One that's cut short dies halfway, at its limit.
data Attempt { reel: Slot, is_spare_path: Bool, reuse: Reuse, gap: Gap, is_cut_short: Bool }
type Attempts = List<Attempt> where it.size <= 8

fn Attempt.path(self) -> Str {
  if @is_spare_path { "spare.tmp" } else { "out.tmp" }
}

// Takes the file that's at its path, and returns each of its exports in turn.
fn Attempt.exports(self, process: Int, there: OpenFile?) -> List<OpenFile> {
  inode = (if @reuse is :moved { none } else { there?.id.inode }) else (100 + process)
  kept = (if @reuse is :overwritten { there?.size } else { none }) else 0
  size_limit: Bytes? = if @is_cut_short { 2 * megabyte } else { none }
  List.filled_by(if @is_cut_short { 5 } else { 9 }, read => {
    size = max(half(read), kept)
    file = held_by(process, 4, writing(inode, @path(), half(read), roomy))
    OpenFile { ..file, size, allocated: size, size_limit }
  })
}

fn is_doubted(path: Str, text: Str) -> Bool {
  text.lines().any(line => line.contains(" {path} was ") and line.ends_with(" may be incomplete"))
}

test "an export that's cut short stays in doubt until its own reel is converted to its path again" (
  attempts: Attempts,
) {
  var run = Loop.new(Stated {}, [8, 8, 8, 8])
  var files = Map<Text, OpenFile>(), failed = Set<(Text, Int)>()
  for process, attempt in attempts {
    exports = attempt.exports(process, files.get(attempt.path()))
    var samples = attempt.gap.before(run.reel(attempt.reel, 0), exports[0])
    for read, export in exports { samples.push([run.reel(attempt.reel, read), export]) }
    files[attempt.path()] = exports[exports.size - 1]
    samples.append(attempt.gap.after(exports[exports.size - 1]))
    this: (Text, Int) = (attempt.path(), attempt.reel)
    for open in samples {
      if open.size == 2 { _ = failed.swap_remove(this) }
      text = run.look(open)
      for path in ["out.tmp", "spare.tmp"] {
        expect is_doubted(path, text) == failed.any(each => each.0 == path)
      }

      if failed.size > 0 { expect not text.starts_with("FITS") }
    }

    if attempt.is_cut_short { failed.add(this) }
  }

  expect (run.watch.finish(Map()) is none) == failed.is_empty()
}

data Held { number: Slot, inode: Slot, name: Slot, size: u8, process: Slot?, is_appending: Bool }
data Chaos { inputs: List<(Slot, u8)>, outputs: List<Held>, repeats: Slot }

test "whatever a batch's processes have open, it's reported under its own verdict" (
  samples: List<Chaos>,
  quota: u16?,
) {
  var run = Loop.new(Stated { quota: quota.map(it => Int(it) * 10_000) })
  for sample in samples {
    for step in 0..=sample.repeats * 3 {
      inputs = sample.inputs.first_items(2).map(((at, read)) => run.reel(at, read / 20 + step))
      outputs = sample.outputs.map(held => {
        name = ["a.flac", "b.flac", "c.mp3", "d"][held.name]
        size = (held.size + step) * 10_000
        var file = writing(20 + held.inode, name, size, drive(1 + held.inode % 2, 9 * megabyte))
        file.descriptor.is_appending = held.is_appending
        OpenFile { ..file, number: 1 + held.number, descendant: held.process }
      })

      forecast = run.forecast(inputs + outputs)
      line = copy headline(report.report(forecast))
      expect line.starts_with("FITS") == (forecast.job.verdict() is :fits)
      if line.has('%') { expect line.contains(", while converting ") }
    }
  }
}
