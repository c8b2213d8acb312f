// Learns how one output grows as the input is read: a fixed overhead, and a ratio that may change.
//
// The part of the input that was watched is cut into stretches, each with a ratio of its own. The
// rest is expected to go like the recent ones, and at the extremes like the leanest or the fattest.
import ./fit { Bytes, Growth }

const points_to_learn = 5
const points_to_keep = 256
const stretch_count = 16

// A stretch counts for this much of the one after it, toward the likely ratio.
const fading = 0.7

// Nothing is projected further than this many times the input that was watched.
const furthest_reach = 100

pub data Sample { consumed: Bytes, written: Bytes }

pub type Trend {
  origin: Bytes,  // the input that was consumed before this output existed
  first: Sample,
  previous: Sample,
  pub readonly latest: Sample,

  // Samples from just after the output grew, in the order of the input. Comparing only those keeps
  // a converter's buffering out of the ratio, and its header too, which is there by the first.
  points: List<Sample> = [],
  pub readonly times_grown: Int = 0,
}

pub fn Trend.new(first: Sample, origin: Bytes = 0) -> Trend {
  Trend { origin, first, previous: first, latest: first }
}

pub fn Trend.add(edit self, sample: Sample) {
  // The output was cut short, so the converter has begun again.
  if sample.written < @latest.written {
    self = Trend.new(sample)
    return
  }

  // After a seek back, what was seen further on no longer describes the way here.
  @points.retain(point => point.consumed <= sample.consumed)
  if sample.consumed < @first.consumed { @first = sample }

  if sample.written > @latest.written {
    @times_grown += 1
    if @points.last()?.consumed != sample.consumed { @points.push(sample) }
    if @points.size > points_to_keep { thin(edit @points) }
  }

  @previous = @latest
  @latest = sample
}

// Removes the point that leaves the smallest gap, so that hours of samples stay evenly spread.
fn thin(edit points: List<Sample>) {
  gaps = List.filled_by(points.size - 2, at => points[at + 2].consumed - points[at].consumed)
  if gaps.find_min_by(gap => gap) is some(at) { _ = points.remove(at + 1) }
}

data Stretch { length: F64, ratio: F64 }

fn stretch(from: Sample, to: Sample) -> Stretch {
  require from.consumed < to.consumed

  length = F64(to.consumed - from.consumed)
  Stretch { length, ratio: F64(to.written - from.written) / length }
}

// Newest first. Each is at least `length` long, and the oldest takes what's left over.
fn stretches(points: [Sample], length: Bytes) -> List<Stretch> {
  var found = List<Stretch>(), end = points[points.size - 1]
  for point in reverse points[1..] {
    if end.consumed - point.consumed >= length and point.consumed - points[0].consumed >= length {
      found.push(stretch(point, end))
      end = point
    }
  }

  found.push(stretch(points[0], end))
  found
}

// The points, and the latest sample too if the output has been still for longer than its buffering
// explains.
fn Trend.points_to_now(self, length: Bytes) -> List<Sample> {
  [.., before, last] = @points else return @points
  pause = @latest.consumed - last.consumed
  is_still = pause >= length and pause / 2 > last.consumed - before.consumed
  if is_still { @points + [@latest] } else { @points }
}

fn recent_ratio(newest_first: [Stretch]) -> F64 {
  var written = 0.0, consumed = 0.0, weight = 1.0
  for each in newest_first {
    written += weight * each.length * each.ratio
    consumed += weight * each.length
    weight *= fading
  }

  written / consumed
}

// What's known about the rest of the job, apart from the trend.
pub data Outlook {
  remaining: Bytes,  // of the input
  memory: Bytes,     // the converter's, which limits how much it can be holding back

  // The output may have begun with another job's bytes, which say nothing about this input.
  is_appended: Bool = false,

  // The input that may have been read, and still be on its way to the process that writes.
  in_transit: Bytes = 0,
}

pub data Estimate {
  overhead: Int,  // negative if the output lags behind the input by more than its header
  ratio: F64,
  header: Bytes = 0,  // the part of the growth that's a header, which has yet to be written
  growth: Growth,
}

// What a trend has shown so far.
pub data Lesson {
  points: Int,
  watched: Bytes,  // of the input
  mean: F64,       // the ratio over all of that
  recent: F64,
  leanest: F64,
  fattest: F64,
  fattest_possible: F64,  // counting the part that was missed
  overhead: F64,
  trailer: Bytes,  // what has been written since the input last moved on
}

// Returns none until there's a stretch to go by.
pub fn Trend.lesson(self, is_appended: Bool) -> Lesson? {
  [start, .., end] = @points else return none
  watched = @latest.consumed - start.consumed
  length = watched.ceil_div(stretch_count)
  seen = stretches(@points_to_now(length), length)
  recent = recent_ratio(seen)
  var leanest = recent, fattest = recent
  for each in seen {
    leanest = min(leanest, each.ratio)
    fattest = max(fattest, each.ratio)
  }

  // After a late start, a large overhead can't be told from a fatter ratio in the part that was
  // missed, so the high end allows for that.
  missed = max(start.consumed - @origin, 0)
  is_late = missed >= length and not is_appended
  Lesson {
    points: @points.size,
    watched,
    mean: seen.sum(each => each.length * each.ratio) / seen.sum(each => each.length),
    recent,
    leanest,
    fattest,
    fattest_possible: if is_late {
      max(fattest, F64(start.written) / F64(missed))
    } else {
      fattest
    },
    overhead: F64(start.written) - seen[seen.size - 1].ratio * F64(missed),
    trailer: @latest.written - end.written,
  }
}

fn is_enough(points: Int, watched: i128, remaining: Bytes) -> Bool {
  points >= points_to_learn and watched >= remaining / furthest_reach
}

// Returns none until enough has been seen.
pub fn Trend.estimate(self, outlook: Outlook) -> Estimate? {
  lesson = try @lesson(outlook.is_appended)
  if not is_enough(lesson.points, lesson.watched, outlook.remaining) { return none }
  (overhead, fattest, end) = (lesson.overhead, lesson.fattest_possible, @points[@points.size - 1])

  // Output that's owed for input which has been read already. What the file held when it was first
  // seen pays off none of that if it may all be another job's, or all header, as it may while
  // memory could hold everything that had been read.
  may_be_unrelated = outlook.is_appended or @first.consumed - @origin <= outlook.memory
  earlier = if may_be_unrelated { F64(@first.written) } else { 0.0 }
  lag = max(earlier - overhead, 0.0) + fattest * F64(@latest.consumed - end.consumed)
  most_held = F64(outlook.memory) * max(fattest, 1.0)
  piped = fattest * F64(outlook.in_transit)
  held_back = if not @is_draining(outlook.remaining) {
    min(lag, most_held)
  } else if F64(lesson.trailer) < piped {
    min(max(lag, piped), most_held)
  } else {
    most_held
  }

  // The latest advance may turn out to be a glance at the input's end, as for its tags.
  unconfirmed = F64(max(@latest.consumed - @previous.consumed, 0))

  remaining = F64(outlook.remaining)
  widening = widening_for(remaining / F64(lesson.watched))
  Estimate {
    overhead: overhead.round().to_int_clamped(),
    ratio: lesson.recent,
    growth: growth(
      low: lesson.leanest * remaining / widening,
      likely: lesson.recent * remaining,
      high: fattest * (remaining + unconfirmed) * widening + held_back,
    ),
  }
}

// The output goes on growing after the input's end, where the ratio says nothing more about it.
fn Trend.is_draining(self, remaining: Bytes) -> Bool {
  remaining == 0 and @latest.consumed == @previous.consumed and @latest.written > @previous.written
}

// The less that was watched, the more likely it is that the rest is unlike any of it. This gives 3%
// at halfway, and 21% at the furthest reach.
fn widening_for(reach: F64) -> F64 { 1.01 + 0.02 * reach.sqrt() }

// For a log, which may be written too seldom to learn from: anywhere up to twice its pace so far.
pub fn Trend.rough_growth(self, remaining: Bytes) -> Growth {
  watched = @latest.consumed - @first.consumed
  if watched <= 0 { return Growth { low: 0, likely: 0, high: 0 } }
  likely = stretch(@first, @latest).ratio * F64(remaining)
  growth(low: 0.0, likely, high: 2.0 * likely)
}

// One amount in each part of an estimate.
pub data Spread { low: F64, likely: F64, high: F64 }

// The likely amount is the mean over all that was watched.
fn spread(lessons: [Lesson], amount: fn(Lesson) -> Spread) -> Spread {
  watched = lessons.sum(lesson => F64(lesson.watched))
  likely = lessons.sum(lesson => F64(lesson.watched) * amount(lesson).likely) / watched
  var all = Spread { low: likely, likely, high: likely }
  for lesson in lessons {
    all.low = min(all.low, amount(lesson).low)
    all.high = max(all.high, amount(lesson).high)
  }

  all
}

// What's expected of a kind of output, from the lessons of all that were watched.
pub data Pattern { overhead: Spread, ratio: Spread }

// Takes the lessons of each input. Returns none until enough has been seen.
pub fn Pattern.of(by_input: [List<Lesson>], remaining: Bytes) -> Pattern? {
  // Outputs that were written side by side show no more of the input than one does.
  points = by_input.sum(lessons => lessons.map(lesson => lesson.points).max() else 0)
  watched = by_input.sum(lessons => i128(lessons.map(lesson => lesson.watched).max() else 0))
  if not is_enough(points, watched, remaining) { return none }

  lessons = by_input.flat_map(each => each)
  var ratio =
    spread(lessons, each => Spread { low: each.leanest, likely: each.mean, high: each.fattest })

  // One output that was watched from its start is enough to tell the overhead from the ratio.
  fattest_possible = lessons.min_by(lesson => lesson.fattest_possible) else return none
  widening = widening_for(F64(remaining) / F64(watched))
  ratio.low /= widening
  ratio.high = max(ratio.high, fattest_possible.fattest_possible) * widening

  // An output that lags has caught up by the time that it's finished.
  overhead = spread(lessons, lesson => {
    fixed = max(lesson.overhead + F64(lesson.trailer), 0.0)
    Spread { low: fixed, likely: fixed, high: fixed }
  })

  Pattern { overhead, ratio }
}

// The size of a whole output, for an input of this size.
pub fn Pattern.whole(self, input: Bytes) -> Growth {
  growth(
    low: @overhead.low + @ratio.low * F64(input),
    likely: @overhead.likely + @ratio.likely * F64(input),
    high: @overhead.high + @ratio.high * F64(input),
  )
}

// For an output that has no estimate of its own yet. The high end allows that it's holding back all
// that it falls short of the pattern by.
pub fn Trend.borrow(self, pattern: Pattern, remaining: Bytes) -> Estimate {
  (ratio, overhead) = (pattern.ratio, pattern.overhead)
  read = F64(max(@latest.consumed - @origin, 0))
  owed = max(overhead.high + ratio.high * read - F64(@latest.written), 0.0)

  // One that's opened before its input has its header among the outputs to come.
  header = if @latest.written == 0 and remaining > 0 { overhead.likely } else { 0.0 }
  Estimate {
    overhead: overhead.likely.round().to_int_clamped(),
    ratio: ratio.likely,
    header: header.round().to_int_clamped(0),
    growth: growth(
      low: ratio.low * F64(remaining),
      likely: ratio.likely * F64(remaining) + header,
      high: ratio.high * F64(remaining) + owed,
    ),
  }
}

// No file can outgrow an Int, so that's where a larger projection stops.
fn growth(low: F64, likely: F64, high: F64) -> Growth {
  Growth {
    low: low.floor().to_int_clamped(0),
    likely: likely.round().to_int_clamped(0),
    high: high.ceil().to_int_clamped(0),
  }
}
