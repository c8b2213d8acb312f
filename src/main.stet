// willfit PID [--batch FILE...]
//
// Samples a converter until it ends, and prints a forecast whenever there's news.
part main_rules

import cli
import io
import settings
import system
import tasks
import ./ending { closing_verdict, exit_code }
import ./fit { Bytes, Verdict }
import ./inputs
import ./probe { Converter }
import ./report
import ./reporter { Reporter, announce }
import ./sampler { Sampler }
import ./snapshot { FileId, NamedFile }
import ./stated { Stated }
import ./watch { Watch }

claim never uses files except [files.read]
claim never uses programs  // That covers sending a signal, as well as starting a program.
claim never uses report.report except [announce]

type Interval = Duration where it > 0s, "has to be longer than 0s"

data Amount { bytes: Bytes }

Amount is Shown {
  fn text(self) -> Text { "{@bytes}" }
}

Amount is FromText {
  misfit = "has to be a size, such as 700MB or 4GiB"

  fn read(text: Str) -> Amount? {
    Amount { bytes: try settings.SizeBase.decimal.parse_size(text) }
  }
}

// Watches a running converter, and says whether the files that it's writing will fit.
// Exits with 0 if they fit, 1 if they won't, 3 if they may not, and 4 if it can't tell.
data Options {
  pid: probe.Pid,           // the converter's process ID
  files: List<cli.File>,    // the inputs of a batch, in the order that they're converted
  batch: Bool,              // watch its descendants too, and forecast each FILE's outputs
  drive_limit: Amount?,     // the largest file that the drive accepts
  quota: Amount?,           // the most that the job may store on one drive
  input: List<cli.File>,    // count this file as an input, and no unnamed one
  ignore: List<cli.File>,   // leave this file out
  interval: Interval = 1s,  // the time between samples
  once: Bool,               // stop at the first verdict
  timeout: Interval?,       // stop after this long
  quiet: Bool,              // print only new warnings, and an ending other than FITS
}
  where batch or files.is_empty(), "files can only be listed with --batch",
    not batch or files.size > 0, "--batch needs at least one file",
    not batch or input.is_empty(), "--batch can't be used with --input"

Options is cli.Cli {
  pid as "PID", files as "FILE", drive_limit as "--drive-limit SIZE", quota as "--quota SIZE"
}

data SameFile { first: Text, second: Text }

fn check_distinct(files: [NamedFile]) {
  claim succeeds == files.all_distinct(file => file.id)

  var names = Map<FileId, Text>()
  for at, file in files {
    invariant every id, _ in names {
      any done in 0..at { files[done].id == id }
    }

    invariant every done in 0..at { names.has(files[done].id) }

    if names.get(file.id) is some(first) { fail SameFile { first, second: file.name } }
    names[file.id] = file.name
  }
}

fn stated_by(options: Options) -> Stated {
  named = (options.input + options.files).map(file => probe.identify(file.path()))
  if options.batch { check_distinct(named) }
  Stated {
    drive_limit: options.drive_limit?.bytes,
    quota: options.quota?.bytes,
    inputs: named,
    ignored: options.ignore.map(file => probe.identify(file.path())),
    is_batch: options.batch,
  }
}

// Returns false if it's interrupted. A claim can't ask about tasks.sleep itself.
fn pause(length: Duration) -> Bool { tasks.sleep(length) is :woke }

// Each rule is spelled out in main_rules.stet.
fn watch_to_end(converter: Converter, options: Options) -> Verdict {
  claim if succeeds { is_final(result, options.quiet) }
  claim if succeeds and result is :fits { has_earned_fits(options.quiet) }
  claim if succeeds and result is not :fits { Console.print called or pause returned false }

  // Each sample is carried into the closing verdict, which is both printed and returned.
  claim before closing_verdict(standing, latest, is_between_files) {
    is_standing(standing)
      and last Watch.observe returned forecast
      and latest == forecast.job.verdict()
      and is_between_files == forecast.is_between_files()
  }

  claim before report.ending(_, verdict) {
    is_closing(verdict) and closing_verdict.calls.size == Watch.observe.calls.size
  }

  claim if succeeds {
    every report.ending(_, verdict) returned _ { verdict == result }
  }

  named = (options.input + options.files + options.ignore).map(file => file.path())
  var sampler = Sampler.new(converter, options.batch, named, options.timeout else forever)
  var watch = Watch.new(stated_by(options)), reporter = Reporter.new(options.quiet)
  while sampler.look(watch) is some(snapshot) {
    invariant reporter.is_quiet == options.quiet and is_in_step(reporter)

    forecast = watch.observe(snapshot)
    gist = report.gist(forecast)
    time_left = sampler.time_left()
    is_last = time_left <= 0s or (options.once and gist.verdict is not :cannot_tell)
    reporter.tell(forecast, gist, is_last)
    if is_last or not pause(min(options.interval, time_left)) { return reporter.stop_early() }
  }

  in_doubt = watch.finish(probe.find_closed(watch.open_outputs()))
  reporter.close(converter.name, in_doubt)
}

fn complain(message: Str) -> u8 { io.report(2, "willfit: {system.unquoted_line(message)}") }

// This list is all that the program can do. Nothing on it writes, locks or holds a file, or sends a
// signal.
fn main() -> u8
    uses Clock, Console, Log, Exit.quit, settings, tasks, Path.any_links, Fs.list, Fs.read,
      Fs.stat_path, FileInfo.stat, FileInfo.disk_space, Disk.real_path {
  // After a warning, the exit code is 0 only if a later report said FITS.
  claim if result == 0 { is_every_warning_lifted() }

  // Apart from --help, it always takes a sample that said FITS, and without --quiet its report.
  claim if result == 0 { is_fit_up_to_date() or cli.report called }
  claim if result == 0 {
    announce(verdict: :fits) returned _
      or cli.report called
      or any cli.read<Options> returned options { options.quiet }
  }

  // Unless it's interrupted, a watch that prints nothing exits with 0.
  claim result == 0
    or Console.print called
    or io.report called
    or cli.report called
    or pause returned false
  claim every watch_to_end returned verdict { result == exit_code(verdict) }

  options = cli.read<Options>("willfit") catch e { return cli.report(e) }
  {
    converter = probe.find(options.pid) else return complain("no process {options.pid} is running")
    exit_code(watch_to_end(converter, options))
  } catch e {
    match e {
      io.Error(cause) => complain("{cause.unquoted()}")
      SameFile(names) => complain("{names.first} and {names.second} are the same file")
      inputs.TooLarge(_) => complain("the files are too large to add up")
    }
  }
}
