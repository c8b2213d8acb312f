// Sets a job's projected outputs against its ceilings. It's all exact arithmetic on plain values,
// in i128s wherever sizes are added up, since a sparse file's size can fill an Int by itself.

pub type Bytes = Int where it >= 0
pub type BlockSize = Int where it >= 1

pub fn tighter(first: Bytes?, second: Bytes?) -> Bytes? {
  if first is some(a) and second is some(b) { min(a, b) } else { first else second }
}

pub spec fn is_held_to(applied: Bytes?, limit: Bytes?) -> Bool {
  if limit is some(most) { applied is some(bytes) and bytes <= most }
}

// Which part of an estimate to go by.
pub type Case = low | likely | high

// How many more bytes an output will be given by the end of the input.
pub data Growth { low: Bytes, likely: Bytes, high: Bytes } where low <= likely <= high

// The part of the input over which an output grows, in bytes from where reading has got to.
pub data Span {
  from: Bytes = 0,
  to: Bytes = Int.max_value(),  // or the end of the input, if that's sooner
  header: Bytes = 0,            // the part of the growth that comes all at once, as it begins
}

pub type Opening =
  | done
  | due      // Its input is open, but it isn't yet.
  | to_come  // Neither is.

pub data Output {
  name: Text,
  drive: Size,  // a position in the job's drives
  size: Bytes,
  written: Bytes,    // how far writing has got, which is short of `size` if that was set ahead
  allocated: Bytes,  // the space that the file system has given it
  growth: Growth,
  process_limit: Bytes? = none,  // the largest that its writers may make it
  span: Span = Span {},
  opening: Opening = :done,
}

// One file system.
pub data Drive {
  name: Text,
  block_size: BlockSize,
  free: Bytes?,               // none if the file system doesn't say
  file_limit: Bytes? = none,  // the largest file that it accepts
  quota: Bytes? = none,       // the most that the job may store on it
  finished: Bytes = 0,        // the space of outputs that have been closed, for the quota
}

pub table Growth.in_case(self, case: Case) -> Bytes {
  _ | :low    => @low
  _ | :likely => @likely
  _ | :high   => @high
}

pub fn Growth.less(self, bytes: Bytes) -> Growth {
  Growth { low: max(@low - bytes, 0), likely: max(@likely - bytes, 0), high: max(@high - bytes, 0) }
}

// Where writing will have got to at the end of the input. In the high case, a file whose size was
// set ahead is filled to that size.
fn Output.final_reach(self, case: Case) -> i128 {
  reach = i128(@written) + @growth.in_case(case)
  if case is :high { max(reach, @size) } else { reach }
}

// A point in the input: `ahead` bytes into the `remaining` that have yet to be read.
data Point { ahead: Bytes, remaining: Bytes } where ahead <= remaining

const the_end = Point { ahead: 0, remaining: 0 }

// After any header, an output's growth is spread evenly over its span.
fn Output.reach(self, case: Case, point: Point) -> i128 {
  claim @written <= result <= @final_reach(case)
  claim result == offset_at(self, case, point.ahead, point.remaining)

  end = min(@span.to, point.remaining)
  if point.ahead >= end { return @final_reach(case) }
  if point.ahead <= @span.from { return @written }
  start = min(i128(@written) + @span.header, @final_reach(case))
  start + (@final_reach(case) - start) * (point.ahead - @span.from) / (end - @span.from)
}

pub fn Output.final_size(self, case: Case) -> i128 { max(@final_reach(case), @size) }

// The space that an output has yet to be given, for writing to get as far as `reach`. Holes that
// writing has passed seldom get filled, so only the high case pays for those.
fn Output.space_to_reach(self, reach: i128, case: Case, block_size: BlockSize) -> i128 {
  require 0 <= reach <= 1 << 64

  // Space that's already allocated is never needed again.
  claim result >= 0
  claim result == 0 or @allocated + result < reach + block_size

  // In the high case, nothing is left out either.
  claim if case is :high { @allocated + result >= reach }

  held = if case is :high {
    i128(@allocated)
  } else {
    max(whole_blocks(@written, block_size), @allocated)
  }

  max(whole_blocks(reach, block_size) - held, 0)
}

fn whole_blocks(bytes: i128, block_size: BlockSize) -> i128 {
  require 0 <= bytes <= 1 << 64
  claim bytes <= result < bytes + block_size

  (bytes + block_size - 1) / block_size * block_size
}

// A reason that the estimate may leave something out.
pub type Unknown =
  | closed_after_warning(Text)  // an output that's in doubt
  | left_without_room(Text)     // another
  | unwatched(Int)              // a process
  | several_inputs
  | no_input       // None is open, or still to come.
  | stray_export   // None is open, so nothing shows which reel an export is for.
  | still_at_risk  // None is open, so nothing can clear an output that was heading for a ceiling.
  | no_output
  | input_growing(Text)
  | not_learned(Text)  // an output that hasn't been seen to grow enough

pub data Job {
  remaining: Bytes = 0,  // of the input
  outputs: List<Output>,
  drives: List<Drive>,
  unknowns: List<Unknown> = [],
} where every output in outputs { output.drive < drives.size }

pub type CeilingKind = free_space | quota | process_limit | drive_limit

// Something that a group of outputs has to stay under together.
pub data Ceiling {
  kind: CeilingKind,
  name: Text,   // of the drive, or of the one output for a limit on a file's size
  room: Bytes,  // as it was read or stated
  block_size: BlockSize,
  outputs: List<Output>,
  finished: Bytes = 0,  // what closed outputs have taken of a quota
}

// How much of the ceiling's room one output takes.
fn Ceiling.share(self, output: Output, case: Case, point: Point) -> i128 {
  claim result == share_at(self, output, case, point.ahead, point.remaining)

  reach = output.reach(case, point)
  match @kind {
    :free_space => output.space_to_reach(reach, case, @block_size)
    :quota => output.space_to_reach(reach, case, @block_size) + output.allocated
    :process_limit | :drive_limit => max(reach, output.size)
  }
}

fn Ceiling.demand_at(self, case: Case, point: Point) -> i128 {
  claim result == demand_of(self, case, point.ahead, point.remaining)

  @finished + @outputs.sum(output => @share(output, case, point))
}

pub fn Ceiling.demand(self, case: Case) -> i128 { @demand_at(case, the_end) }

pub fn Ceiling.is_passed(self, case: Case) -> Bool {
  claim result == is_overrun(self, case)
  claim if case is :high { result == not is_cleared(self) }

  @demand(case) > @room
}

// Whether the outputs are over a limit as they stand, whatever is still to be written.
pub fn Ceiling.is_already_past(self) -> Bool {
  claim result == is_exceeded(self)
  claim if result { @is_passed(:low) }

  held = @outputs.sum(output => i128(if @kind is :quota { output.allocated } else { output.size }))
  @kind is not :free_space and @finished + held > @room
}

fn Ceiling.is_passed_at(self, case: Case, ahead: Bytes, remaining: Bytes) -> Bool {
  require ahead <= remaining
  claim result == is_overrun_at(self, case, ahead, remaining)

  @demand_at(case, Point { ahead, remaining }) > @room
}

// How many more bytes of input will have been read when a write first runs into this ceiling.
pub fn Ceiling.failure_point(self, case: Case, remaining: Bytes) -> Bytes? {
  claim (result is not none) == @is_passed(case)
  claim if result is some(ahead) {
    ahead <= remaining
      and @is_passed_at(case, ahead, remaining)
      and (ahead == 0 or not @is_passed_at(case, ahead - 1, remaining))
  }

  claim is_first_overrun(result, self, case, remaining)

  if not @is_passed_at(case, remaining, remaining) { return none }
  var first = 0, last = remaining
  while first < last {
    // The ceiling is passed at `last`, and isn't yet just before `first`.
    invariant 0 <= first <= last <= remaining and @is_passed_at(case, last, remaining)
    invariant first == 0 or not @is_passed_at(case, first - 1, remaining)

    middle = first + (last - first) / 2
    if @is_passed_at(case, middle, remaining) { last = middle } else { first = middle + 1 }
  }

  prove every earlier in 0..last { not is_overrun_at(self, case, earlier, remaining) } by {
    an_overrun_lasts(self, case, earlier, last - 1, remaining)
  }

  last
}

// Demand never falls as the input is read, so no write fails before `failure_point`.
pub proof fn demand_only_rises(ceiling: Ceiling, case: Case, earlier: Point, later: Point) {
  require earlier.remaining == later.remaining, earlier.ahead <= later.ahead
  claim ceiling.demand_at(case, earlier) <= ceiling.demand_at(case, later)
}

fn Job.drive_ceilings(self, at: Size) -> List<Ceiling> {
  require at < @drives.size
  claim result.all(ceiling => is_cleared(ceiling)) == has_room(self, at, @drives[at])
  claim every ceiling: Ceiling {
    result.has(ceiling) == is_ceiling_on_drive(ceiling, self, at)
  }

  drive = @drives[at]
  (name, block_size, finished) = (drive.name, drive.block_size, drive.finished)
  outputs = @outputs.filter(output => output.drive == at)
  var ceilings = List<Ceiling>()
  if drive.free is some(room) {
    ceilings.push(Ceiling { kind: :free_space, name, room, block_size, outputs })
  }

  if drive.quota is some(room) {
    ceilings.push(Ceiling { kind: :quota, name, room, block_size, outputs, finished })
  }

  ceilings
}

fn Job.file_ceilings(self, output: Output) -> List<Ceiling> {
  require output.drive < @drives.size
  claim result.all(ceiling => is_cleared(ceiling)) == is_small_enough(self, output)
  claim every ceiling: Ceiling {
    result.has(ceiling) == is_ceiling_on_file(ceiling, self, output)
  }

  drive = @drives[output.drive]
  (name, block_size) = (output.name, drive.block_size)
  var ceilings = List<Ceiling>()
  if output.process_limit is some(room) {
    ceilings.push(Ceiling { kind: :process_limit, name, room, block_size, outputs: [output] })
  }

  if drive.file_limit is some(room) {
    ceilings.push(Ceiling { kind: :drive_limit, name, room, block_size, outputs: [output] })
  }

  ceilings
}

pub fn Job.ceilings(self) -> List<Ceiling> {
  claim result.all(ceiling => is_cleared(ceiling)) == clears_every_ceiling(self)
  claim every ceiling: Ceiling { result.has(ceiling) == is_ceiling_of(ceiling, self) }

  var ceilings = List<Ceiling>()
  for at in 0..@drives.size {
    invariant ceilings.all(ceiling => is_cleared(ceiling))
      == every done in 0..at { has_room(self, done, @drives[done]) }
    invariant every ceiling: Ceiling {
      ceilings.has(ceiling) == any done in 0..at { is_ceiling_on_drive(ceiling, self, done) }
    }

    ceilings.append(@drive_ceilings(at))
  }

  spec on_drives = ceilings
  spec drives_have_room = ceilings.all(ceiling => is_cleared(ceiling))
  for at, output in @outputs {
    invariant ceilings.all(ceiling => is_cleared(ceiling))
      == (drives_have_room and every done in 0..at { is_small_enough(self, @outputs[done]) })
    invariant every ceiling: Ceiling {
      ceilings.has(ceiling)
        == (on_drives.has(ceiling)
          or any done in 0..at { is_ceiling_on_file(ceiling, self, @outputs[done]) })
    }

    ceilings.append(@file_ceilings(output))
  }

  ceilings
}

pub type Verdict = fits | may_not_fit | unlikely_to_fit | will_not_fit | cannot_tell

// An unknown can only hide more output or another ceiling, so it doesn't hold back a warning.
pub fn Job.verdict(self) -> Verdict {
  claim (result is :fits) == (is_all_known(self) and clears_every_ceiling(self))
  claim if @ceilings().any(ceiling => is_exceeded(ceiling)) { result is :will_not_fit }

  // The warning goes by the lowest part of the estimate that passes a ceiling.
  claim (result is :will_not_fit) == overruns(self, :low)
  claim (result is :unlikely_to_fit) == (overruns(self, :likely) and not overruns(self, :low))
  claim (result is :may_not_fit) == (overruns(self, :high) and not overruns(self, :likely))

  ceilings = @ceilings()

  // The search for a proof is slow without this.
  prove every ceiling in ceilings {
    (if is_overrun(ceiling, :low) { is_overrun(ceiling, :likely) })
      and (if is_overrun(ceiling, :likely) { is_overrun(ceiling, :high) })
  } by {
    higher_overruns_sooner(ceiling, 0, 0)
  }

  prove every ceiling in ceilings {
    if is_exceeded(ceiling) { is_overrun(ceiling, :low) }
  }

  if ceilings.any(ceiling => ceiling.is_passed(:high)) {
    if ceilings.any(ceiling => ceiling.is_passed(:low)) { return :will_not_fit }
    if ceilings.any(ceiling => ceiling.is_passed(:likely)) { return :unlikely_to_fit }
    return :may_not_fit
  }

  if @unknowns.is_empty() and @drives.all(drive => drive.free is not none) {
    :fits
  } else {
    :cannot_tell
  }
}

// A ceiling that the high end passes, and how far ahead in the input it's reached in each case.
pub data Failure { ceiling: Ceiling, earliest: Bytes, likely: Bytes?, latest: Bytes? }

fn Ceiling.failure(self, remaining: Bytes) -> Failure? {
  claim (result is none) == is_cleared(self)
  claim (result is not none) == is_overrun(self, :high)
  claim if result is some(failure) { has_its_points(failure, remaining) }

  // These two let `failures` put a ceiling that's past first, and still begin with the earliest.
  claim if result is some(failure) { failure.ceiling == self }
  claim if is_exceeded(self) { result is some(failure) and failure.likely == some(0) }

  // The search for a proof is slow without this.
  prove if is_exceeded(self) { is_overrun_at(self, :likely, 0, remaining) }

  Failure {
    ceiling: self,
    earliest: try @failure_point(:high, remaining),
    likely: @failure_point(:likely, remaining),
    latest: @failure_point(:low, remaining),
  }
}

// What's already past comes first, then the likely failures in the order that they'd be met, and
// then the possible ones.
fn Failure.rank(self) -> i128 {
  if @ceiling.is_already_past() { return -1 }
  if @likely is some(ahead) { ahead } else { i128(Int.max_value()) + 1 + @earliest }
}

// Every ceiling that the high end passes, beginning with the one that comes first.
pub fn Job.failures(self) -> List<Failure> {
  claim result.is_empty() == clears_every_ceiling(self)
  claim every failure in result {
    if failure.likely is some(ahead) { result[0].likely is some(first) and first <= ahead }
  }

  claim every ceiling in @ceilings() {
    if is_exceeded(ceiling) { result.size > 0 and is_exceeded(result[0].ceiling) }
  }

  // Each ceiling that's passed is listed once, and nothing else is.
  claim every ceiling in @ceilings() {
    if is_overrun(ceiling, :high) {
      any failure in result { failure.ceiling == ceiling }
    }
  }

  claim is_permutation(
    result.map(failure => failure.ceiling),
    @ceilings().filter(ceiling => is_overrun(ceiling, :high)),
  )

  claim every failure in result { has_its_points(failure, @remaining) }
  claim every failure in result {
    if is_exceeded(failure.ceiling) { failure.likely == some(0) }
  }

  claim every later in 0..result.size {
    every earlier in 0..later { may_come_before(result[earlier], result[later]) }
  }

  ceilings = @ceilings()
  found = ceilings.filter_map(ceiling => ceiling.failure(@remaining))
  prove identical(
    found.map(failure => failure.ceiling),
    ceilings.filter(ceiling => is_overrun(ceiling, :high)),
  )
  spec unranked = found
  ranked = found.sorted_by(failure => failure.rank())
  proof permutation_map(ranked, unranked, failure => failure.ceiling)
  ranked
}

// For each output, whether the likely sizes pass one of its ceilings by the time that `ahead` more
// bytes have been read. They pass one that's already past at once.
pub fn Job.stopped_within(self, ahead: Bytes) -> List<Bool> {
  require ahead <= @remaining
  claim result.size == @outputs.size
  claim every at, output in @outputs { result[at] == is_stopped_within(self, output, ahead) }

  is_full = List.filled_by(@drives.size, at => @passes_any(@drive_ceilings(at), ahead))
  @outputs.map(output => is_full[output.drive] or @passes_any(@file_ceilings(output), ahead))
}

fn Job.passes_any(self, ceilings: [Ceiling], ahead: Bytes) -> Bool {
  require ahead <= @remaining

  ceilings.any(ceiling => ceiling.is_passed_at(:likely, ahead, @remaining))
}

// What "fits" means, written apart from the code above.

spec fn is_all_known(job: Job) -> Bool {
  job.unknowns.size == 0 and every drive in job.drives { drive.free is not none }
}

spec fn highest_size(output: Output) -> Int {
  max(output.size, output.written + output.growth.high)
}

spec fn space_for(output: Output, size: Int, block_size: BlockSize) -> Int {
  max((size + block_size - 1) / block_size * block_size - output.allocated, 0)
}

spec fn has_room(job: Job, at: Int, drive: Drive) -> Bool {
  here = job.outputs.filter(output => output.drive == at)
  needed = here.sum(output => space_for(output, highest_size(output), drive.block_size))
  stored =
    here.sum(output => space_for(output, highest_size(output), drive.block_size) + output.allocated)
  (if drive.free is some(free) { needed <= free })
    and (if drive.quota is some(quota) { drive.finished + stored <= quota })
}

spec fn is_small_enough(job: Job, output: Output) -> Bool {
  (if output.process_limit is some(limit) { highest_size(output) <= limit })
    and (if job.drives.get(output.drive)?.file_limit is some(limit) {
      highest_size(output) <= limit
    })
}

spec fn clears_every_ceiling(job: Job) -> Bool {
  (every at, drive in job.drives { has_room(job, at, drive) })
    and (every output in job.outputs { is_small_enough(job, output) })
}

spec fn highest_share(ceiling: Ceiling, output: Output) -> Int {
  match ceiling.kind {
    :free_space => space_for(output, highest_size(output), ceiling.block_size)
    :quota => space_for(output, highest_size(output), ceiling.block_size) + output.allocated
    :process_limit | :drive_limit => highest_size(output)
  }
}

spec fn is_cleared(ceiling: Ceiling) -> Bool {
  ceiling.finished + ceiling.outputs.sum(output => highest_share(ceiling, output)) <= ceiling.room
}

// Which ceilings a job has, and whose name, room and outputs each one carries.

spec fn is_ceiling_on_drive(ceiling: Ceiling, job: Job, at: Int) -> Bool {
  drive = job.drives.get(at) else return false
  has_its_room = match ceiling.kind {
    :free_space => drive.free == ceiling.room and ceiling.finished == 0
    :quota => drive.quota == ceiling.room and ceiling.finished == drive.finished
    :process_limit | :drive_limit => false
  }

  has_its_room
    and ceiling.name == drive.name
    and ceiling.block_size == drive.block_size
    and ceiling.outputs == job.outputs.filter(output => output.drive == at)
}

spec fn is_ceiling_on_file(ceiling: Ceiling, job: Job, output: Output) -> Bool {
  drive = job.drives.get(output.drive) else return false
  has_its_room = match ceiling.kind {
    :process_limit => output.process_limit is some(limit) and ceiling.room == limit
    :drive_limit => drive.file_limit is some(limit) and ceiling.room == limit
    :free_space | :quota => false
  }

  has_its_room
    and ceiling.name == output.name
    and ceiling.block_size == drive.block_size
    and ceiling.outputs == [output]
    and ceiling.finished == 0
}

spec fn is_ceiling_of(ceiling: Ceiling, job: Job) -> Bool {
  (any at in 0..job.drives.size { is_ceiling_on_drive(ceiling, job, at) })
    or (any output in job.outputs { is_ceiling_on_file(ceiling, job, output) })
}

// What "already past" means. Free space is what's left, so nothing is ever past that.
spec fn is_exceeded(ceiling: Ceiling) -> Bool {
  left = ceiling.room - ceiling.finished
  match ceiling.kind {
    :free_space => false
    :quota => ceiling.outputs.sum(output => output.allocated) > left
    :process_limit | :drive_limit => ceiling.outputs.sum(output => output.size) > left
  }
}

// What it means to pass a ceiling, in any part of the estimate and at any point in the input.

spec fn final_offset(output: Output, case: Case) -> Int {
  match case {
    :low => output.written + output.growth.low
    :likely => output.written + output.growth.likely
    :high => highest_size(output)
  }
}

spec fn offset_at(output: Output, case: Case, ahead: Int, remaining: Int) -> Int {
  (from, to) = (output.span.from, min(output.span.to, remaining))
  if ahead >= to { return final_offset(output, case) }
  if ahead <= from { return output.written }
  start = min(output.written + output.span.header, final_offset(output, case))
  start + (final_offset(output, case) - start) * (ahead - from) / (to - from)
}

spec fn share_at(ceiling: Ceiling, output: Output, case: Case, ahead: Int, remaining: Int) -> Int {
  offset = offset_at(output, case, ahead, remaining)
  holes_passed = if case is :high {
    0
  } else {
    space_for(output, output.written, ceiling.block_size)
  }

  needed = max(space_for(output, offset, ceiling.block_size) - holes_passed, 0)
  match ceiling.kind {
    :free_space => needed
    :quota => needed + output.allocated
    :process_limit | :drive_limit => max(offset, output.size)
  }
}

spec fn demand_of(ceiling: Ceiling, case: Case, ahead: Int, remaining: Int) -> Int {
  ceiling.finished
    + ceiling.outputs.sum(output => share_at(ceiling, output, case, ahead, remaining))
}

spec fn is_overrun_at(ceiling: Ceiling, case: Case, ahead: Int, remaining: Int) -> Bool {
  demand_of(ceiling, case, ahead, remaining) > ceiling.room
}

spec fn is_overrun(ceiling: Ceiling, case: Case) -> Bool { is_overrun_at(ceiling, case, 0, 0) }

spec fn overruns(job: Job, case: Case) -> Bool {
  job.ceilings().any(ceiling => is_overrun(ceiling, case))
}

// A higher part of the estimate passes a ceiling no later than a lower one does.
pub proof fn higher_overruns_sooner(ceiling: Ceiling, ahead: Bytes, remaining: Bytes) {
  claim if is_overrun_at(ceiling, :low, ahead, remaining) {
    is_overrun_at(ceiling, :likely, ahead, remaining)
  }

  claim if is_overrun_at(ceiling, :likely, ahead, remaining) {
    is_overrun_at(ceiling, :high, ahead, remaining)
  }
}

proof fn an_overrun_lasts(ceiling: Ceiling, case: Case, from: Bytes, to: Bytes, remaining: Bytes) {
  require from <= to <= remaining
  claim if is_overrun_at(ceiling, case, from, remaining) {
    is_overrun_at(ceiling, case, to, remaining) and is_overrun(ceiling, case)
  }
}

pub spec fn is_stopped_within(job: Job, output: Output, ahead: Int) -> Bool {
  any ceiling: Ceiling {
    (is_ceiling_on_drive(ceiling, job, output.drive) or is_ceiling_on_file(ceiling, job, output))
      and is_overrun_at(ceiling, :likely, ahead, job.remaining)
  }
}

// That's the same as a report calling the ceiling already past, or giving a likely point that's no
// further ahead.
pub proof fn stopping_goes_by_the_likely_point(failure: Failure, ahead: Bytes, remaining: Bytes) {
  require has_its_points(failure, remaining), ahead <= remaining
  claim is_overrun_at(failure.ceiling, :likely, ahead, remaining)
    == (is_exceeded(failure.ceiling) or (failure.likely is some(point) and point <= ahead))

  an_overrun_lasts(failure.ceiling, :likely, ahead, remaining, remaining)
}

// What a failure's points are, and which failure comes first.

spec fn is_first_overrun(point: Bytes?, ceiling: Ceiling, case: Case, remaining: Int) -> Bool {
  ahead = point else return not is_overrun(ceiling, case)
  ahead <= remaining
    and is_overrun_at(ceiling, case, ahead, remaining)
    and every earlier in 0..ahead { not is_overrun_at(ceiling, case, earlier, remaining) }
}

spec fn has_its_points(failure: Failure, remaining: Int) -> Bool {
  is_first_overrun(failure.earliest, failure.ceiling, :high, remaining)
    and is_first_overrun(failure.likely, failure.ceiling, :likely, remaining)
    and is_first_overrun(failure.latest, failure.ceiling, :low, remaining)
}

spec fn may_come_before(first: Failure, second: Failure) -> Bool {
  if is_exceeded(first.ceiling) { return true }
  if is_exceeded(second.ceiling) { return false }
  if second.likely is some(later) { return first.likely is some(sooner) and sooner <= later }
  first.likely is not none or first.earliest <= second.earliest
}

// The harm that a wrong warning would do: that there seems to be more time than there is. No
// ceiling at all is passed before the point that comes first. That's by the likely sizes, or by the
// high end if those pass none.
pub proof fn nothing_fails_before_the_first_point(job: Job, ceiling: Ceiling, ahead: Bytes) {
  require job.ceilings().has(ceiling)
  claim if job.failures().first() is some(first) and ahead < (first.likely else first.earliest) {
    not is_overrun_at(
      ceiling,
      if first.likely is none { :high } else { :likely },
      ahead,
      job.remaining,
    )
  }

  failures = job.failures()
  first = failures.first() else return
  if ahead >= (first.likely else first.earliest) { return }
  case: Case = if first.likely is none { :high } else { :likely }
  an_overrun_lasts(ceiling, case, ahead, job.remaining, job.remaining)
  higher_overruns_sooner(ceiling, 0, 0)
}

// A range never runs backward, and only its later end can be "never".
pub proof fn a_range_is_in_order(failure: Failure, remaining: Bytes) {
  require has_its_points(failure, remaining)
  claim if failure.likely is some(likely) { failure.earliest <= likely }
  claim if failure.latest is some(latest) { failure.likely is some(likely) and likely <= latest }

  higher_overruns_sooner(failure.ceiling, 0, 0)
  if failure.likely is some(likely) { higher_overruns_sooner(failure.ceiling, likely, remaining) }
  if failure.latest is some(latest) {
    higher_overruns_sooner(failure.ceiling, latest, remaining)
    an_overrun_lasts(failure.ceiling, :low, latest, remaining, remaining)
  }
}

// The harm that a wrong "fits" would do: whatever sizes the outputs really end at, so long as none
// is past its high end, the drive doesn't run out.
pub proof fn a_job_that_fits_never_runs_out(job: Job, at: Size, real_size: fn(Output) -> Int) {
  require at < job.drives.size, job.verdict() is :fits
  require every output in job.outputs { 0 <= real_size(output) <= highest_size(output) }
  claim job.drives[at].free is some(free)
    and job.outputs
        .filter(output => output.drive == at)
        .sum(output => max(real_size(output) - output.allocated, 0))
      <= free
}
