// Chooses which reports to print, and prints the end of a watch.
import ./ending { closing_verdict, final_verdict }
import ./fit { Verdict }
import ./forecast { Forecast }
import ./report { Gist }
import ./watch { LastDoubts }

pub type Reporter {
  pub readonly is_quiet: Bool,
  pub readonly standing: Verdict = :cannot_tell,  // to end with, if no more samples come
  pub readonly printed: Gist? = none,  // the last report
  all_clear: Forecast? = none,  // the latest FITS that was left out after a warning
}
  // A quiet watch that has warned, and could now exit with 0, has a FITS to print first.
  claim if @is_quiet and @standing is :fits and @printed is not none { @all_clear is not none }
  claim if @all_clear is some(forecast) { forecast.job.verdict() is :fits }

pub fn Reporter.new(is_quiet: Bool) -> Reporter { Reporter { is_quiet } }

// Takes each sample's forecast, and prints it if it's news.
pub fn Reporter.tell(edit self, take forecast: Forecast, take gist: Gist, is_last: Bool) {
  proved require gist.verdict == forecast.job.verdict()

  verdict = gist.verdict
  if @is_news(gist, is_last) {
    announce(forecast, verdict)
    @printed = gist
  }

  @standing = if is_last {
    verdict
  } else {
    closing_verdict(@standing, verdict, forecast.is_between_files())
  }

  if @is_quiet and @printed is not none and verdict is :fits { @all_clear = forecast }
}

fn Reporter.is_news(self, gist: Gist, is_last: Bool) -> Bool {
  if @is_quiet { gist.breaks_silence(@printed, is_last) } else { is_last or @printed != gist }
}

// Ends a watch while its converter is still running.
pub fn Reporter.stop_early(self) -> Verdict {
  if @standing is :fits { @lift_warning() }
  @standing
}

// Ends a watch whose converter has ended.
pub fn Reporter.close(self, converter: Str, in_doubt: LastDoubts?) -> Verdict {
  verdict = final_verdict(@standing, has_doubts: in_doubt is not none)
  if verdict is :cannot_tell and in_doubt is some(doubts) { @name_doubts(doubts) }
  if verdict is :fits { @lift_warning() }
  if not @is_quiet or verdict is not :fits { Console.print(report.ending(converter, verdict)) }
  verdict
}

fn Reporter.name_doubts(self, doubts: LastDoubts) {
  if @printed is some(last) and last.has_told(doubts) { return }
  Console.print(report.on_doubts(doubts))
}

// Exit code 0 mustn't follow a warning unless a later report said FITS, even in a quiet watch.
fn Reporter.lift_warning(self) {
  if @all_clear is some(forecast) { announce(forecast, :fits) }
}

// The verdict is passed for the claims in main.stet, which go by what was announced.
pub fn announce(forecast: Forecast, verdict: Verdict) {
  proved require verdict == forecast.job.verdict()

  Console.print(report.report(forecast))
}
