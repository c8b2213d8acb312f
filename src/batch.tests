// The ticket's cases, from samples to reports. Unless a test says otherwise, the batch is a.wav to
// d.wav, of 20 MB each, and each is converted to a .flac of half its size.
import ./report
import ./samples { drive, megabyte, named, reading, writing }
import ./snapshot { Snapshot }
import ./watch { Forecast, Stated, Watch }

const letters = ["a", "b", "c", "d"]
const roomy = drive(1, 1000 * megabyte)

// A watch on a batch, whose sizes are in megabytes.
type Loop { watch: Watch, sizes: List<Int> }

fn Loop.new(stated: Stated = Stated {}, sizes: List<Int> = [20, 20, 20, 20]) -> Loop {
  inputs = List.filled_by(sizes.size, at => named(wav(at, sizes[at], 0)))
  Loop { watch: Watch.new(Stated { ..stated, inputs, is_batch: true }), sizes }
}

fn wav(at: Int, size: Int, read: Int) -> OpenFile {
  reading(10 + at, "{letters[at]}.wav", size * megabyte, read * megabyte)
}

fn flac(at: Int, size: Bytes) -> OpenFile { writing(20 + at, "{letters[at]}.flac", size, roomy) }

fn half(read: Int) -> Bytes { read * megabyte / 2 }

fn Loop.reel(self, at: Int, read: Int) -> OpenFile { wav(at, @sizes[at], read) }

fn Loop.forecast(edit self, files: List<OpenFile>) -> Forecast {
  @watch.observe(Snapshot { files, memory: 20 * megabyte })
}

fn Loop.look(edit self, files: List<OpenFile>) -> Text { report.report(@forecast(files)) }

// Samples a reel at each megabyte, given its outputs after each. Returns the reports.
fn Loop.convert_to(edit self, at: Int, outputs: fn(Int) -> List<OpenFile>) -> List<Text> {
  var reports = List<Text>()
  for read in 0..=@sizes[at] { reports.push(@look([@reel(at, read)] + outputs(read))) }
  reports
}

fn Loop.convert(edit self, at: Int) -> List<Text> {
  @convert_to(at, read => [flac(at, half(read))])
}

fn headline(text: Str) -> Str { text.cut('\n').0 }

test "an export is projected to the end of its own input, and a log to the end of the batch" {
  var run = Loop.new()
  for at in 0..4 {
    log = writing(2, "log", 0, roomy)
    reports = run.convert_to(at, read => {
      [flac(at, half(read)), writing(log.number, log.name, (at * 20 + read) * 1000, roomy)]
    })

    for text in reports[5..] {
      expect text.contains("MB now, ending near 10.0 MB (")
      expect text.contains("kB now, ending near 80.0 kB (")
    }
  }
}

test "a point comes with the input that holds it" {
  var run = Loop.new(Stated { drive_limit: 8 * megabyte })
  line = headline(run.convert(0)[10])
  expect line.starts_with("WON'T FIT: writing would fail at 20.0% of the input (16.0 MB), ")
  expect line.ends_with("the drive's file size limit for a.flac, while converting a.wav")
  expect headline(run.look([flac(0, half(20))]))
    == "WON'T FIT: already past the drive's file size limit for a.flac"
}

fn appended(size: Bytes) -> OpenFile {
  var file = writing(30, "all.flac", size, roomy)
  file.descriptor.is_appending = true
  file
}

test "an export that's open with two inputs in turn is projected over the rest of the batch" {
  var run = Loop.new(Stated { drive_limit: 35 * megabyte })
  is_closed_between = each(false, true)
  _ = run.convert_to(0, read => [appended(half(read))])
  for at in 1..3 {
    if is_closed_between { _ = run.look([]) }
    for text in run.convert_to(at, read => [appended(half(at * 20 + read))]) {
      expect text.starts_with("WON'T FIT: writing would fail at 87.5% of the input (70.0 MB), ")
      expect headline(text).ends_with("for all.flac, while converting d.wav")
      expect text.contains("ending near 40.0 MB") and not text.contains("to come")
    }
  }
}

test "a file that's emptied for each input isn't shared, and nor is one that gets an old inode" {
  var run = Loop.new(Stated { drive_limit: 15 * megabyte })
  (is_one_name, is_emptied_first) = (each(false, true), each(false, true))
  for at in 0..4 {
    name = if is_one_name { "new.flac" } else { "{at}.flac" }
    if is_emptied_first { _ = run.look([writing(30, name, 0, roomy)]) }
    reports = run.convert_to(at, read => [writing(30, name, half(read), roomy)])
    expect reports[5..].all(text => text.starts_with("FITS"))
  }
}

test "while several inputs are open, nothing is learned or projected" {
  var run = Loop.new(Stated { drive_limit: 15 * megabyte })
  for read in 0..6 { _ = run.look([run.reel(0, read), flac(0, half(read))]) }
  for read in 0..10 {
    text = run.look([run.reel(0, 6), flac(0, half(6)), run.reel(1, read), flac(1, read * megabyte)])
    expect headline(text) == "CAN'T TELL: several inputs are open at once"
    expect not text.contains("ending near") and not text.contains("to come")
  }

  // Neither b.wav's bytes nor its export's ratio count toward what's left.
  for read in 7..20 {
    text = run.look([run.reel(0, read), flac(0, half(read))])
    if read >= 12 {
      expect text.starts_with("FITS") and text.contains("near 10.0 MB (")
      expect text.contains("ratio 0.500, overhead +0 B")
    }
  }
}

test "neither a pause nor a second input clears an export that was heading for a limit" {
  var run = Loop.new(Stated { drive_limit: 15 * megabyte }, [40, 10])
  for read in 0..=20 { _ = run.look([run.reel(0, read), flac(0, half(read))]) }
  pause: List<OpenFile> = each([], [run.reel(0, 20), run.reel(1, 0)])
  for _ in 0..3 {
    expect not run.look(pause + [flac(0, half(20))]).starts_with("FITS")
  }

  expect run.convert(1).all(text => text.starts_with("CAN'T TELL: a.flac was closed after a"))
}
