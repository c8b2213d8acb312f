// willfit PID
//
// Samples a converter until it ends, and prints a forecast whenever there's news.
import cli
import io
import settings
import system
import tasks
import ./fit { Bytes, Verdict }
import ./inputs
import ./probe { Converter }
import ./report { Gist }
import ./watch { Stated, Watch }

claim never uses files except [files.read]
claim never uses programs

type Interval = Duration where it > 0s, "has to be longer than 0s"

data Amount { bytes: Bytes }

Amount is Shown {
  fn text(self) -> Text { "{@bytes}" }
}

Amount is FromText {
  misfit = "has to be a size, such as 700MB or 4GiB"

  fn read(text: Str) -> Amount? {
    Amount { bytes: try settings.SizeBase.decimal.parse_size(text) }
  }
}

// Watches a running converter, and says whether the files that it's writing will fit.
// Exits with 0 if they fit, 1 if they won't, 3 if they may not, and 4 if it can't tell.
data Options {
  pid: probe.Pid,           // the converter's process ID
  drive_limit: Amount?,     // the largest file that the drive accepts
  quota: Amount?,           // the most that the job may store on one drive
  input: List<cli.File>,    // count this file as an input, and no unnamed one
  ignore: List<cli.File>,   // leave this file out
  interval: Interval = 1s,  // the time between samples
  once: Bool,               // stop at the first verdict
  timeout: Interval?,       // stop after this long
}

Options is cli.Cli {
  pid as "PID", drive_limit as "--drive-limit SIZE", quota as "--quota SIZE"
}

table exit_code(verdict: Verdict) -> u8 {
  :fits                            => 0
  :will_not_fit                    => 1
  :may_not_fit or :unlikely_to_fit => 3
  :cannot_tell                     => 4
}

fn stated_by(options: Options) -> Stated {
  Stated {
    drive_limit: options.drive_limit?.bytes,
    quota: options.quota?.bytes,
    inputs: options.input.map(file => probe.identify(file.path())),
    ignored: options.ignore.map(file => probe.identify(file.path())),
  }
}

// The verdict to end with, given the one that stood before the latest sample. A converter closes
// its files as it finishes, which doesn't undo the forecast for them, but it may go on writing.
fn closing_verdict(standing: Verdict, latest: Verdict, is_between_files: Bool) -> Verdict {
  claim if not is_between_files { result == latest }
  claim if is_between_files {
    result == if gravity(latest) > gravity(standing) { latest } else { standing }
  }

  // After a warning, only a sample that says FITS can lead to exit code 0.
  claim if exit_code(result) == 0 {
    latest is :fits or (standing is :fits and latest is :cannot_tell)
  }

  if is_between_files and gravity(latest) <= gravity(standing) { standing } else { latest }
}

table gravity(verdict: Verdict) -> Int {
  :fits or :cannot_tell => 0
  :may_not_fit          => 1
  :unlikely_to_fit      => 2
  :will_not_fit         => 3
}

fn follow(converter: Converter, options: Options) -> Verdict {
  deadline = Clock.monotonic() + (options.timeout else forever)
  var watch = Watch.new(stated_by(options)), printed: Gist? = none, verdict = Verdict.cannot_tell
  while converter.look() is some(snapshot) {
    forecast = watch.observe(snapshot)
    gist = report.gist(forecast)
    time_left = deadline - Clock.monotonic()
    is_last = time_left <= 0s or (options.once and gist.verdict is not :cannot_tell)
    if is_last or printed != gist { Console.print(report.report(forecast)) }
    if is_last { return gist.verdict }
    printed = gist
    verdict = closing_verdict(verdict, gist.verdict, forecast.is_between_files())
    if tasks.sleep(min(options.interval, time_left)) is not :woke { return verdict }
  }

  Console.print(report.ending(converter.name, verdict))
  verdict
}

fn complain(message: Str) -> u8 { io.report(2, "willfit: {system.unquoted_line(message)}") }

fn main() -> u8 {
  options = cli.read<Options>("willfit") catch e { return cli.report(e) }
  {
    converter = probe.find(options.pid) else return complain("no process {options.pid} is running")
    exit_code(follow(converter, options))
  } catch e {
    match e {
      io.Error(cause) => complain("{cause.unquoted()}")
      inputs.TooLarge(_) => complain("the files are too large to add up")
    }
  }
}
