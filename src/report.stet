// Words a forecast for the person who is waiting on it.
import printf
import ./fit { Bytes, Ceiling, CeilingKind, Failure, Unknown, Verdict }
import ./forecast { Forecast }
import ./inputs { Progress }
import ./projection { Projection }
import ./watch { LastDoubts }

table heading(verdict: Verdict) -> Str {
  :fits            => "FITS"
  :may_not_fit     => "MAY NOT FIT"
  :unlikely_to_fit => "UNLIKELY TO FIT"
  :will_not_fit    => "WON'T FIT"
  :cannot_tell     => "CAN'T TELL"
}

table title(kind: CeilingKind) -> Str {
  :free_space    => "the free space on"
  :quota         => "the quota on"
  :process_limit => "the process's file size limit for"
  :drive_limit   => "the drive's file size limit for"
}

// The verdict on the first line, and what it rests on below.
pub fn report(forecast: Forecast) -> Text {
  var lines: List<Text> = [headline(forecast)]
  if forecast.progress.has_input() { lines.push(input_line(forecast.progress)) }
  for projection in forecast.projections + forecast.resting { lines.push(output_line(projection)) }
  lines.append(to_come_lines(forecast))
  for ceiling in forecast.job.ceilings() {
    if deserves_line(ceiling) { lines.push(ceiling_line(ceiling, forecast)) }
  }

  for at, unknown in unknowns(forecast) {
    is_headline = at == 0 and forecast.job.verdict() is :cannot_tell
    if not is_headline { lines.push(unknown_line(unknown)) }
  }

  joined(lines)
}

// The report that names the outputs in doubt, before the closing line.
pub fn on_doubts(doubts: LastDoubts) -> Text {
  var lines: List<Text> = ["{heading(:cannot_tell)}: {explained(doubts.unknowns[0])}"]
  if doubts.progress.has_input() { lines.push(input_line(doubts.progress)) }
  for unknown in doubts.unknowns[1..] { lines.push(unknown_line(explained(unknown))) }
  joined(lines)
}

fn joined(lines: [Text]) -> Text { lines.map(line => one_line(line)).join("\n  ") }

// Nothing shows whether the converter succeeded, so this only repeats the forecast.
pub fn ending(converter: Str, last: Verdict) -> Text {
  "{one_line(converter)} has ended. The last forecast was: {heading(last)}"
}

// The names of files and processes are other people's text.
fn one_line(text: Str) -> Text { printf.replace_control_chars(text.replace("\n", " ")) }

// Two forecasts with the same gist don't both need printing.
pub data Gist {
  verdict: Verdict,
  first_ceiling: Text?,
  is_already_past: Bool,
  unknowns: List<Text>,
  tenths_read: Int,
}

pub fn gist(forecast: Forecast) -> Gist {
  claim result.verdict == forecast.job.verdict()

  first = forecast.job.failures().first().map(failure => failure.ceiling)
  Gist {
    verdict: forecast.job.verdict(),
    first_ceiling: first.map(ceiling => named(ceiling)),
    is_already_past: first is some(ceiling) and ceiling.is_already_past(),
    unknowns: unknowns(forecast),
    tenths_read: thousandths(forecast.progress, 0) / 100,
  }
}

// Whether a quiet watch prints this report, given the last that it printed.
pub fn Gist.breaks_silence(self, printed: Gist?, is_last: Bool) -> Bool {
  claim if @verdict is :fits { not result }
  claim if @verdict is :cannot_tell { result == is_last }

  // A warning is only left out if the last report has said it already, and more are to come.
  claim if @verdict is :may_not_fit | :unlikely_to_fit | :will_not_fit {
    result == (is_last or not (printed is some(earlier) and earlier.covers(self)))
  }

  if @verdict is :fits { return false }
  if is_last { return true }
  if @verdict is :cannot_tell { return false }
  earlier = printed else return true
  @verdict != earlier.verdict
    or @first_ceiling != earlier.first_ceiling
    or (@is_already_past and not earlier.is_already_past)
}

// Whether this report has already said all that one on these doubts would.
pub fn Gist.has_told(self, doubts: LastDoubts) -> Bool {
  told = Set.of(@unknowns)
  @verdict is :cannot_tell and doubts.unknowns.all(unknown => told.has(explained(unknown)))
}

spec fn Gist.covers(self, later: Gist) -> Bool {
  (@verdict, @first_ceiling) == (later.verdict, later.first_ceiling)
    and if later.is_already_past { @is_already_past }
}

fn headline(forecast: Forecast) -> Text {
  verdict = forecast.job.verdict()
  reason = if forecast.job.failures().first() is some(failure) {
    warning(failure, forecast)
  } else {
    unknowns(forecast).first() else "the high end of the estimate clears every ceiling"
  }

  "{heading(verdict)}: {reason}"
}

fn warning(failure: Failure, forecast: Forecast) -> Text {
  if failure.ceiling.is_already_past() { return "already past {named(failure.ceiling)}" }
  line = "writing {when(failure, forecast.progress)}, on reaching {named(failure.ceiling)}"
  point = failure.likely else failure.earliest
  reel = forecast.plan.reels.first_where(reel => point <= reel.end) else return line
  "{line}, while converting {reel.name}"
}

fn when(failure: Failure, progress: Progress) -> Text {
  if not progress.has_input() {
    return if failure.likely is none { "could fail" } else { "would fail" }
  }

  earliest = percent(progress, failure.earliest)
  ahead = failure.likely else return "could fail as early as {place(progress, failure.earliest)}"
  latest = if failure.latest is some(last) { percent(progress, last) } else { "never" }
  "would fail at {place(progress, ahead)}, range {earliest} to {latest}"
}

fn input_line(progress: Progress) -> Text {
  whole = size(progress.position + progress.remaining)
  "input    {progress.names.join(", ")}: read {size(progress.position)} of {whole} ({percent(progress, 0)})"
}

fn output_line(projection: Projection) -> Text {
  output = projection.output
  now = "output   {output.name}: {size(output.size)} now"
  ending = range(case => output.final_size(case))
  match projection.basis {
    :nothing_yet => now

    // A shared export that's closed for now, and has no estimate, gets these words too.
    :pace_so_far => "{now}, ending near {ending}, taken for a log"
    :learned(estimate) | :borrowed(estimate) => {
      sign = if estimate.overhead < 0 { "-" } else { "+" }
      overhead = size(i128(estimate.overhead).abs())
      "{now}, ending near {ending}, ratio {estimate.ratio.to_fixed(3)}, overhead {sign}{overhead}"
    }
  }
}

fn to_come_lines(forecast: Forecast) -> List<Text> {
  count = forecast.plan.awaited.count(input => input.opening is :to_come)
  noun = if count == 1 { "input" } else { "inputs" }
  to_come = forecast.job.outputs.filter(output => output.opening is :to_come)
  to_come.group_by(output => output.drive).map((at, outputs) => {
    sizes = range(case => outputs.sum(output => output.final_size(case)))
    "to come  {count} {noun}: {sizes} on {forecast.job.drives[at].name}"
  })
}

// A long batch would have a line for each output to come.
fn deserves_line(ceiling: Ceiling) -> Bool {
  ceiling.kind is :free_space | :quota
    or ceiling.outputs.any(output => output.opening is :done)
    or ceiling.is_passed(:high)
}

fn ceiling_line(ceiling: Ceiling, forecast: Forecast) -> Text {
  line = "ceiling  {named(ceiling)}: {size(ceiling.room)}"
  if not forecast.job.unknowns.is_empty() and not ceiling.is_passed(:high) { return line }
  "{line}, needs {range(case => ceiling.demand(case))}, {standing(ceiling, forecast.progress)}"
}

fn standing(ceiling: Ceiling, progress: Progress) -> Text {
  if ceiling.is_already_past() {
    "already past"
  } else if ceiling.failure_point(:likely, progress.remaining) is some(ahead) {
    if progress.has_input() { "reached at {percent(progress, ahead)}" } else { "would be reached" }
  } else if ceiling.failure_point(:high, progress.remaining) is some(ahead) {
    if progress.has_input() {
      "may be reached from {percent(progress, ahead)}"
    } else {
      "may be reached"
    }
  } else {
    "clear"
  }
}

fn unknown_line(unknown: Str) -> Text { "unknown  {unknown}" }

fn unknowns(forecast: Forecast) -> List<Text> {
  silent = forecast.job.drives.filter(drive => drive.free is none)
  forecast.job.unknowns.map(unknown => explained(unknown))
    + silent.map(drive => "the drive at {drive.name} doesn't say how much is free")
}

fn explained(unknown: Unknown) -> Text {
  match unknown {
    :closed_after_warning(name) => "{name} was closed after a warning, and may be incomplete"
    :left_without_room(name) => "{name} was left with no room to grow, and may be incomplete"
    :unwatched(process) => "process {process} can't be watched"
    :several_inputs => "several inputs are open at once"
    :no_input | :stray_export | :still_at_risk => "no input file is open"
    :no_output => "no output file is open"
    :input_growing(name) => "the input {name} has grown, so its end isn't known"
    :not_learned(name) => "{name} hasn't yet been seen to grow with enough of the input"
  }
}

fn named(ceiling: Ceiling) -> Text { "{title(ceiling.kind)} {ceiling.name}" }

fn range(amount: fn(fit.Case) -> i128) -> Text {
  "{size(amount(:likely))} ({size(amount(:low))} to {size(amount(:high))})"
}

fn size(bytes: i128) -> Text {
  if Int.of(bytes) is some(exact) { return printf.format_size(exact, :decimal) }
  "over {printf.format_size(Int.max_value(), :decimal)}"
}

fn place(progress: Progress, ahead: Bytes) -> Text {
  "{percent(progress, ahead)} of the input ({size(i128(progress.position) + ahead)})"
}

// Rounded down, so that a failure is never shown as later than it is.
fn thousandths(progress: Progress, ahead: Bytes) -> Int {
  whole = i128(progress.position) + progress.remaining
  if whole == 0 { 0 } else { Int((i128(progress.position) + ahead) * 1000 / whole) }
}

fn percent(progress: Progress, ahead: Bytes) -> Text {
  share = thousandths(progress, ahead)
  "{share / 10}.{share % 10}%"
}
