// willfit PID [--batch FILE...]
//
// Samples a converter until it ends, and prints a forecast whenever there's news.
import cli
import io
import settings
import system
import tasks
import ./fit { Bytes, Verdict }
import ./forecast { Forecast }
import ./inputs
import ./probe { Converter, Family }
import ./report { Gist }
import ./snapshot { FileId, NamedFile, Snapshot }
import ./stated { Stated }
import ./watch { Watch }

claim never uses files except [files.read]
claim never uses programs  // That covers sending a signal, as well as starting a program.
claim never uses report.report except [announce]

type Interval = Duration where it > 0s, "has to be longer than 0s"

data Amount { bytes: Bytes }

Amount is Shown {
  fn text(self) -> Text { "{@bytes}" }
}

Amount is FromText {
  misfit = "has to be a size, such as 700MB or 4GiB"

  fn read(text: Str) -> Amount? {
    Amount { bytes: try settings.SizeBase.decimal.parse_size(text) }
  }
}

// Watches a running converter, and says whether the files that it's writing will fit.
// Exits with 0 if they fit, 1 if they won't, 3 if they may not, and 4 if it can't tell.
data Options {
  pid: probe.Pid,           // the converter's process ID
  files: List<cli.File>,    // the inputs of a batch, in the order that they're converted
  batch: Bool,              // watch its descendants too, and forecast each FILE's outputs
  drive_limit: Amount?,     // the largest file that the drive accepts
  quota: Amount?,           // the most that the job may store on one drive
  input: List<cli.File>,    // count this file as an input, and no unnamed one
  ignore: List<cli.File>,   // leave this file out
  interval: Interval = 1s,  // the time between samples
  once: Bool,               // stop at the first verdict
  timeout: Interval?,       // stop after this long
  quiet: Bool,              // print only new warnings, and an ending other than FITS
}
  where batch or files.is_empty(), "files can only be listed with --batch",
    not batch or files.size > 0, "--batch needs at least one file",
    not batch or input.is_empty(), "--batch can't be used with --input"

Options is cli.Cli {
  pid as "PID", files as "FILE", drive_limit as "--drive-limit SIZE", quota as "--quota SIZE"
}

table exit_code(verdict: Verdict) -> u8 {
  :fits                            => 0
  :will_not_fit                    => 1
  :may_not_fit or :unlikely_to_fit => 3
  :cannot_tell                     => 4
}

// Scripts rely on these, and README.md lists them.
claim every verdict: Verdict {
  (exit_code(verdict) == 0) == (verdict is :fits)
    and (exit_code(verdict) == 1) == (verdict is :will_not_fit)
    and (exit_code(verdict) == 3) == (verdict is :may_not_fit | :unlikely_to_fit)
    and (exit_code(verdict) == 4) == (verdict is :cannot_tell)
}

data SameFile { first: Text, second: Text }

fn check_distinct(files: [NamedFile]) {
  claim succeeds == files.all_distinct(file => file.id)

  var names = Map<FileId, Text>()
  for at, file in files {
    invariant every id, _ in names {
      any done in 0..at { files[done].id == id }
    }

    invariant every done in 0..at { names.has(files[done].id) }

    if names.get(file.id) is some(first) { fail SameFile { first, second: file.name } }
    names[file.id] = file.name
  }
}

fn stated_by(options: Options) -> Stated {
  named = (options.input + options.files).map(file => probe.identify(file.path()))
  if options.batch { check_distinct(named) }
  Stated {
    drive_limit: options.drive_limit?.bytes,
    quota: options.quota?.bytes,
    inputs: named,
    ignored: options.ignore.map(file => probe.identify(file.path())),
    is_batch: options.batch,
  }
}

// The verdict to end with, given the one that stood before the latest sample. A converter closes
// its files as it finishes, which doesn't undo the forecast for them, but it may go on writing.
fn closing_verdict(standing: Verdict, latest: Verdict, is_between_files: Bool) -> Verdict {
  claim if not is_between_files { result == latest }
  claim if is_between_files {
    result == if gravity(latest) > gravity(standing) { latest } else { standing }
  }

  // After a warning, only a sample that says FITS can lead to exit code 0.
  claim if exit_code(result) == 0 {
    latest is :fits or (standing is :fits and latest is :cannot_tell)
  }

  if is_between_files and gravity(latest) <= gravity(standing) { standing } else { latest }
}

table gravity(verdict: Verdict) -> Int {
  :fits or :cannot_tell => 0
  :may_not_fit          => 1
  :unlikely_to_fit      => 2
  :will_not_fit         => 3
}

claim gravity(:fits)
  == gravity(:cannot_tell)
  < gravity(:may_not_fit)
  < gravity(:unlikely_to_fit)
  < gravity(:will_not_fit)

// The verdict is passed for the claims below, which go by what was announced.
fn announce(forecast: Forecast, verdict: Verdict) {
  proved require verdict == forecast.job.verdict()

  Console.print(report.report(forecast))
}

// Exit code 0 mustn't follow a warning unless a later report said FITS, even in a quiet watch.
fn lift_warning(all_clear: Forecast?, verdict: Verdict) {
  proved require if all_clear is some(forecast) { forecast.job.verdict() is :fits }

  if verdict is :fits and all_clear is some(forecast) { announce(forecast, :fits) }
}

// Each warning that was printed has been followed by a report that said FITS.
spec fn is_every_warning_lifted() -> Bool {
  after announce(_, said) returned _ {
    said is :fits | :cannot_tell or announce(verdict: :fits) returned _
  }
}

// A sample said FITS, whether or not its report was printed.
spec fn has_found_a_fit() -> Bool {
  any report.gist returned gist { gist.verdict is :fits }
}

// One did so after each warning too, since a report that's printed late could be an old one.
spec fn is_fit_up_to_date() -> Bool {
  has_found_a_fit()
    and after announce(_, said) returned _ { said is :fits | :cannot_tell or has_found_a_fit() }
}

// Whether this is the closing verdict as the samples so far have left it.
spec fn is_standing(verdict: Verdict) -> Bool {
  last closing_verdict returned latest and latest == verdict
    or (closing_verdict never called and verdict is :cannot_tell)
}

// Whether this is the verdict to close with, once the converter's last outputs have been examined.
spec fn is_closing(verdict: Verdict) -> Bool {
  last Watch.finish returned in_doubt
    and if in_doubt is not none and verdict is :fits | :cannot_tell {
      verdict is :cannot_tell and (is_standing(:fits) or is_standing(:cannot_tell))
    } else {
      is_standing(verdict)
    }
}

// Returns false if it's interrupted. A claim can't ask about tasks.sleep itself.
fn pause(length: Duration) -> Bool { tasks.sleep(length) is :woke }

fn look(
  converter: Converter,
  edit batch: Family?,
  watch: Watch,
  named: [Path],
  deadline: MonotonicTime,
) -> Snapshot? {
  seen = if edit batch is some(family) {
    family.look(named, deadline)
  } else {
    converter.look(named, deadline)
  }

  var snapshot = try seen
  snapshot.closed = probe.find_closed(watch.newly_closed(snapshot))
  snapshot
}

fn watch_to_end(converter: Converter, options: Options) -> Verdict {
  claim if succeeds and result is :fits {
    is_fit_up_to_date()
      and is_every_warning_lifted()
      and (options.quiet or announce(verdict: :fits) returned _)
  }

  // A watch that stops early goes by its last report, which only a quiet FITS leaves unprinted.
  claim if succeeds {
    (is_standing(result) and Watch.finish never called)
      or is_closing(result)
      or (last announce(_, said) returned _ and said == result)
      or (options.quiet
        and result is :fits
        and last report.gist returned gist
        and gist.verdict is :fits)
  }

  claim if succeeds and result is not :fits { Console.print called or pause returned false }

  // Each sample is carried into the closing verdict, which is both printed and returned.
  claim before closing_verdict(standing, latest, is_between_files) {
    is_standing(standing)
      and last Watch.observe returned forecast
      and latest == forecast.job.verdict()
      and is_between_files == forecast.is_between_files()
  }

  claim before report.ending(_, verdict) {
    is_closing(verdict) and closing_verdict.calls.size == Watch.observe.calls.size
  }

  // A conversion that has finished never gets FITS while an output is in doubt.
  claim if succeeds and result is :fits {
    after look returned none { Watch.finish returned none }
  }

  claim if succeeds {
    every report.ending(_, verdict) returned _ { verdict == result }
  }

  deadline = Clock.monotonic() + (options.timeout else forever)
  named = (options.input + options.files + options.ignore).map(file => file.path())
  var watch = Watch.new(stated_by(options)), printed: Gist? = none, verdict = Verdict.cannot_tell
  var family: Family? = if options.batch { Family.new(converter) } else { none }
  var all_clear: Forecast? = none  // the latest FITS that was left out after a warning
  while look(converter, edit family, watch, named, deadline) is some(snapshot) {
    invariant is_standing(verdict) and closing_verdict.calls.size == Watch.observe.calls.size
    invariant if verdict is :fits { is_fit_up_to_date() }
    invariant if not options.quiet and (verdict is :fits or printed?.verdict == Verdict.fits) {
      announce(verdict: :fits) returned _ and is_every_warning_lifted()
    }

    invariant if printed is none { announce never called }
    invariant if options.quiet and verdict is :fits and printed is not none {
      all_clear is not none
    }

    invariant if all_clear is some(forecast) { forecast.job.verdict() is :fits }

    forecast = watch.observe(snapshot)
    gist = report.gist(forecast)
    time_left = deadline - Clock.monotonic()
    is_last = time_left <= 0s or (options.once and gist.verdict is not :cannot_tell)
    is_news = if options.quiet {
      gist.breaks_silence(printed, is_last)
    } else {
      is_last or printed != gist
    }

    if is_news {
      announce(forecast, gist.verdict)
      printed = gist
    }

    verdict = if is_last {
      gist.verdict
    } else {
      closing_verdict(verdict, gist.verdict, forecast.is_between_files())
    }

    if options.quiet and printed is not none and gist.verdict is :fits { all_clear = forecast }
    if is_last or not pause(min(options.interval, time_left)) {
      lift_warning(all_clear, verdict)
      return verdict
    }
  }

  // A warning stands, but an output that's in doubt takes the place of any other verdict.
  in_doubt = watch.finish(probe.find_closed(watch.open_outputs()))
  if verdict is :fits | :cannot_tell and in_doubt is some(doubts) {
    if not (printed is some(last) and last.has_told(doubts)) {
      Console.print(report.on_doubts(doubts))
    }

    verdict = :cannot_tell
  }

  lift_warning(all_clear, verdict)
  if not options.quiet or verdict is not :fits {
    Console.print(report.ending(converter.name, verdict))
  }

  verdict
}

fn complain(message: Str) -> u8 { io.report(2, "willfit: {system.unquoted_line(message)}") }

// This list is all that the program can do. Nothing on it writes, locks or holds a file, or sends a
// signal.
fn main() -> u8
    uses Clock, Console, Log, Exit.quit, settings, tasks, Path.any_links, Fs.list, Fs.read,
      Fs.stat_path, FileInfo.stat, FileInfo.disk_space, Disk.real_path {
  // After a warning, the exit code is 0 only if a later report said FITS.
  claim if result == 0 { is_every_warning_lifted() }

  // Apart from --help, it always takes a sample that said FITS, and without --quiet its report.
  claim if result == 0 { is_fit_up_to_date() or cli.report called }
  claim if result == 0 {
    announce(verdict: :fits) returned _
      or cli.report called
      or any cli.read<Options> returned options { options.quiet }
  }

  // Unless it's interrupted, a watch that prints nothing exits with 0.
  claim result == 0
    or Console.print called
    or io.report called
    or cli.report called
    or pause returned false
  claim every watch_to_end returned verdict { result == exit_code(verdict) }

  options = cli.read<Options>("willfit") catch e { return cli.report(e) }
  {
    converter = probe.find(options.pid) else return complain("no process {options.pid} is running")
    exit_code(watch_to_end(converter, options))
  } catch e {
    match e {
      io.Error(cause) => complain("{cause.unquoted()}")
      SameFile(names) => complain("{names.first} and {names.second} are the same file")
      inputs.TooLarge(_) => complain("the files are too large to add up")
    }
  }
}
