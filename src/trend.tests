import random
import ./samples { megabyte }

const input_size = 1000 * megabyte

// Samples a conversion at each megabyte of input, given the output's size at any offset.
fn watched(from: Int, to: Int, written: fn(Int) -> Int) -> Trend {
  var trend = Trend.new(Sample { consumed: from * megabyte, written: written(from * megabyte) })
  for at in from + 1..=to {
    trend.add(Sample { consumed: at * megabyte, written: written(at * megabyte) })
  }

  trend
}

fn Trend.outlook(self) -> Outlook {
  Outlook { remaining: input_size - @latest.consumed, memory: 50 * megabyte }
}

fn Trend.learned(self) -> Estimate { @estimate(@outlook()) else panic("nothing was learned") }

// The low, likely and high final sizes, in megabytes.
fn Trend.final_sizes(self) -> (Int, Int, Int) {
  growth = @learned().growth
  (
    (@latest.written + growth.low) / megabyte,
    (@latest.written + growth.likely) / megabyte,
    (@latest.written + growth.high) / megabyte,
  )
}

fn Trend.covers(self, final_size: Int) -> Bool {
  growth = @learned().growth
  growth.low <= final_size - @latest.written <= growth.high
}

test "a steady ratio gives a range that narrows as more is watched" {
  expect watched(0, 20, at => at / 2).final_sizes() == (434, 500, 575)
  expect watched(0, 500, at => at / 2).final_sizes() == (492, 500, 508)
}

test "a header is learned as overhead, and isn't multiplied" {
  // It's written either before the watching begins, or just after.
  is_late = each(false, true)
  trend = watched(0, 100, at => if at == 0 and is_late { 0 } else { 30 * megabyte + at / 2 })
  expect (trend.learned().overhead, trend.learned().ratio) == (30 * megabyte, 0.5)
  expect trend.learned().growth == watched(0, 100, at => at / 2).learned().growth
}

// Makes up a conversion from any starting point, with stalls, pauses and seeks back. It begins at
// its header, or just before that's written.
fn wandering(seed: Int, header: Bytes, is_header_seen: Bool) -> List<Sample> {
  var rng = random.new(seed)
  var at = Sample { consumed: rng.below(3) * rng.below(1_000_000), written: header + 1 }
  var samples: List<Sample> = [if is_header_seen { at } else { Sample { ..at, written: 0 } }]
  for _ in 0..[20, 400][rng.below(2)] {
    at.consumed = match rng.below(100) {
      0 => max(at.consumed - rng.below(50_000), 0)
      1..=19 => at.consumed
      else => at.consumed + rng.below(10_000)
    }

    if rng.below(5) > 0 { at.written += rng.below(10_000) }
    samples.push(at)
  }

  samples
}

test "a header of any size adds to the overhead, and leaves the ratio alone" (
  seed: Int,
  header: u32,
  is_header_seen: Bool,
  is_appended: Bool,
) {
  (without, samples) = (wandering(seed, 0, is_header_seen), wandering(seed, header, is_header_seen))
  var bare = Trend.new(without[0]), headed = Trend.new(samples[0])
  outlook = Outlook { remaining: 500_000, memory: 0, is_appended }
  for at in 1..samples.size {
    bare.add(without[at])
    headed.add(samples[at])
    found = headed.estimate(outlook)
    expect (found is none) == (bare.estimate(outlook) is none)
    (some(with_header), some(plain)) = (found, bare.estimate(outlook)) else continue
    expect with_header.ratio == plain.ratio
    expect (with_header.overhead - plain.overhead - header).abs() <= 1  // Each is rounded.
    expect with_header.growth.low == plain.growth.low
    expect with_header.growth.likely == plain.growth.likely

    // Only the high end allows that it may have come from the input before the first point.
    start = headed.points[0].consumed
    if is_appended or start * 16 < samples[at].consumed - start {
      expect with_header.growth.high == plain.growth.high
    } else {
      expect with_header.growth.high >= plain.growth.high
    }
  }
}

type Position = Int where 1 <= it <= 200

// It can't be told from a fat stretch. NOTES.md has a question about that.
test "what's written once, but partway through, only errs toward a warning" (
  extra: u32,
  place: Position,
  since: Position,
) {
  now = place + 10 + since
  plain = watched(0, now, at => at / 2).learned().growth
  trend = watched(0, now, at => at / 2 + if at >= place * megabyte { Int(extra) } else { 0 })
  growth = trend.learned().growth
  expect growth.low == plain.low and growth.likely >= plain.likely and growth.high >= plain.high
  expect trend.covers(500 * megabyte + extra)
}

// That question covers this too.
test "a header that's written across two samples only errs toward a warning" {
  var trend = Trend.new(Sample { consumed: 0, written: 0 })
  trend.add(Sample { consumed: 0, written: 44 })
  for at in 0..=50 {
    trend.add(Sample { consumed: at * megabyte, written: 2 * megabyte + at * megabyte / 2 })
  }

  expect trend.final_sizes() == (459, 504, 896)
  expect watched(0, 50, at => 2 * megabyte + at / 2).final_sizes() == (459, 502, 549)
}

test "a change of ratio is followed, and leaves the overhead alone" {
  trend = watched(0, 600, at => 44 + at / 4 + max(at - 200 * megabyte, 0) / 2)
  expect trend.learned().overhead == 44
  expect 0.73 < trend.learned().ratio < 0.75
  expect trend.covers(650 * megabyte + 44)
}

test "the high end remembers a fat stretch, even one from before the watching began" {
  trend = watched(each(0, 300), 400, at => min(at, 200 * megabyte) + at / 100)
  expect trend.learned().ratio < 0.1
  expect trend.learned().growth.high > 400 * megabyte
}

test "what an appended file held before is overhead, and may hide as much lag as memory holds" {
  (memory, high) = each((0, 318), (50, 368))
  trend = watched(300, 400, at => 900 * megabyte + at / 2)
  estimate =
    trend.estimate(Outlook { ..trend.outlook(), memory: memory * megabyte, is_appended: true })
  expect estimate?.overhead == 900 * megabyte
  expect (estimate?.growth.high else 0) / megabyte == high
}

test "nothing is projected from too few samples, or too little of the input" {
  outlook = Outlook { remaining: 900 * megabyte, memory: 0 }
  expect watched(0, 4, at => at).estimate(Outlook { ..outlook, remaining: 1 }) is none
  expect watched(0, 9, at => at).estimate(outlook) is none
  expect watched(0, 10, at => at).estimate(outlook) is not none
  expect watched(0, 900, _ => 44).estimate(outlook) is none
}

test "nothing is projected for a converter that reads everything before it writes" {
  var trend = watched(0, 1000, _ => 0)
  for written in 1..100 { trend.add(Sample { consumed: input_size, written }) }
  expect trend.estimate(trend.outlook()) is none
}

test "output that's flushed in large pieces is covered wherever it's sampled" {
  piece = 8 * megabyte
  expect watched(0, each(100, 980) + each(0..=20), at => at / 2 / piece * piece)
    .covers(500 * megabyte)
}

test "output that lags behind the input is covered, as far as memory could hold it" {
  trend = watched(0, 1000, at => max(at - 40 * megabyte, 0) / 2)
  expect trend.learned().overhead == -20 * megabyte
  expect trend.covers(500 * megabyte)

  // This one skipped the first half of its input, which is far more than it could be holding.
  expect watched(500, 1000, at => (at - 500 * megabyte) / 2).final_sizes() == (250, 250, 300)
}

test "output that lags is covered when it's appended to a file, too" {
  trend = watched(0, 950, at => 100 * megabyte + max(at - 40 * megabyte, 0) / 2)
  estimate = trend.estimate(Outlook { ..trend.outlook(), is_appended: true })
  expect trend.latest.written + (estimate?.growth.high else 0) >= 600 * megabyte
}

type Lag = Int where 0 <= it <= 50  // in megabytes, which its memory can hold
type Percent = Int where 1 <= it <= 200
type Offset = Int where 0 <= it <= 900

test "a steady job's real end is covered, whatever it lags by and whatever it's appended to" (
  lag: Lag,
  percent: Percent,
  earlier: u32?,
  from: Offset,
  length: Offset,
) {
  made = (earlier else 0) + percent * input_size / 100
  trend = watched(from, min(from + 70 + length, 1000), at => {
    (earlier else 0) + percent * max(at - lag * megabyte, 0) / 100
  })

  estimate = trend.estimate(Outlook { ..trend.outlook(), is_appended: earlier is not none })
  growth = estimate?.growth else panic("enough was watched")
  expect growth.low <= made - trend.latest.written <= growth.high
}

test "a header hides no lag from a watch that begins early" (
  lag: Lag,
  percent: Percent,
  header: u32,
  from: Lag,
  length: Offset,
) {
  trend = watched(from, min(from + 70 + length, 1000), at => {
    header + percent * max(at - lag * megabyte, 0) / 100
  })

  expect trend.covers(header + percent * input_size / 100)
}

test "an output that grows after the input's end may be given all that's in memory" {
  var trend = watched(0, 1000, at => at / 2)
  trend.add(Sample { consumed: input_size, written: 501 * megabyte })
  expect trend.final_sizes() == (501, 501, 551)
}

test "an output that stops growing brings the low end down to its size" {
  expect watched(0, 400, at => min(at, 100 * megabyte)).learned().growth.low == 0
}

test "a glance at the end of the input isn't taken for the end of the job" {
  var trend = watched(0, 100, at => at / 2)
  trend.add(Sample { consumed: input_size, written: 50 * megabyte + 1 })
  expect trend.covers(500 * megabyte)
  trend.add(Sample { consumed: 101 * megabyte, written: 101 * megabyte / 2 })
  expect trend.points == watched(0, 101, at => at / 2).points
  expect trend.final_sizes() == (470, 500, 531)
}

test "a second pass, or an output that's cut short, is learned afresh" {
  var trend = watched(0, 100, at => at / 2)
  trend.add(
    each(
      Sample { consumed: 0, written: 50 * megabyte },
      Sample { consumed: 101 * megabyte, written: 0 },
    )
  )
  expect trend.estimate(trend.outlook()) is none
}

test "a long watch keeps few points, spread over all of it" {
  trend = watched(0, 1000, at => at)
  expect trend.points.size == points_to_keep
  expect every at in 1..points_to_keep {
    trend.points[at].consumed - trend.points[at - 1].consumed <= 8 * megabyte
  }
}

test "a log is allowed twice its pace so far" {
  trend = watched(0, 100, at => if at < 50 * megabyte { 7 } else { 107 })
  expect trend.rough_growth(900 * megabyte) == Growth { low: 0, likely: 900, high: 1800 }
}

// The output's size at each megabyte of input, and what was learned from its first 250 to 500.
data Programme { sizes: List<Int>, trend: Trend }

// Speech, music and pauses take turns, for up to 8 MB each.
fn programme(seed: Int) -> Programme {
  var rng = random.new(seed), sizes: List<Int> = [8000]
  while sizes.size <= 1000 {
    per_megabyte = [100_000, 400_000, 450_000, 700_000][rng.below(4)]
    for _ in 0..1 + rng.below(8) { sizes.push(sizes[sizes.size - 1] + per_megabyte) }
  }

  trend = watched(0, 250 + rng.below(250), at => sizes[at / megabyte])
  Programme { sizes, trend }
}

// The ratio in each sixteenth of what was watched, counted back from the latest sample. Each ends
// at a sample that was kept, and the oldest takes what's left over.
fn Programme.watched_ratios(self) -> List<F64> {
  kept = @trend.points.map(point => point.consumed / megabyte)
  var ratios = List<F64>(), end = kept[kept.size - 1]
  sixteenth = (end - 1).ceil_div(16)
  while end > 1 {
    start = kept.last_where(at => 1 + sixteenth <= at <= end - sixteenth) else 1
    ratios.push(F64(@sizes[end] - @sizes[start]) / F64((end - start) * megabyte))
    end = start
  }

  ratios
}

// The rest of a programme may be unlike all that was watched, so its real end isn't always covered.
test "the range covers a programme that goes on like its leanest or its fattest part" (seed: Int) {
  show = programme(seed)
  (seen, left) = (show.trend.latest, show.trend.outlook().remaining)
  margin = 1.01 + 0.02 * (F64(left) / F64(seen.consumed - megabyte)).sqrt()
  for ratio in show.watched_ratios() {
    for growth in [ratio * F64(left) / margin + 1.0, ratio * F64(left) * margin - 1.0] {
      expect show.trend.covers(seen.written + growth.round().to_int_clamped())
    }
  }
}

test "the range covers the real end of all but 3 of 4000 programmes, and misses those narrowly" {
  set_time_limit(120s)
  var misses = List<(Int, Text)>()
  for seed in 0..4000 {
    show = programme(seed)
    (real, written, growth) =
      (show.sizes[1000], show.trend.latest.written, show.trend.learned().growth)
    miss = max(written + growth.low - real, real - written - growth.high)
    if miss > 0 {
      misses.push((seed, "{(100.0 * F64(miss) / F64(real)).to_fixed(1)}%"))
    }
  }

  expect misses == [(1281, "2.0%"), (2378, "1.4%"), (3525, "1.3%")]
}

test "any samples at all give an estimate in order, or none" (
  first: Sample,
  later: List<Sample>,
  outlook: Outlook,
  is_sorted: Bool,
) {
  var trend = Trend.new(first)
  written = later.map(sample => sample.written).sorted()
  for at, sample in if is_sorted { later.sorted_by(sample => sample.consumed) } else { later } {
    trend.add(if is_sorted { Sample { ..sample, written: written[at] } } else { sample })

    // A Growth checks its own order as it's built.
    _ = trend.estimate(outlook)
    _ = trend.rough_growth(outlook.remaining)
    if trend.lesson(outlook.is_appended) is some(lesson) {
      pattern = Pattern.of([[lesson], [lesson]], outlook.remaining) else continue
      _ = pattern.whole(outlook.memory)
      _ = trend.borrow(pattern, outlook.remaining)
    }
  }
}

// The lesson of an output that was watched over these megabytes of its input.
fn lesson_of(from: Int, to: Int, written: fn(Int) -> Int) -> Lesson {
  watched(from, to, written).lesson(false) else panic("it was seen to grow twice")
}

// In megabytes, for an input of 100 MB that's all that's left.
fn expected_of(by_input: List<List<Lesson>>) -> (Int, Int, Int)? {
  whole = (try Pattern.of(by_input, 100 * megabyte)).whole(100 * megabyte)
  (whole.low / megabyte, whole.likely / megabyte, whole.high / megabyte)
}

test "a pattern's likely ratio is that of all that was watched, and its range covers each part" {
  (fat, lean) = (lesson_of(0, 76, at => at * 4 / 5), lesson_of(0, 26, at => at / 5))
  expect expected_of([[fat], [lean]]) == (19, 65, 82)
  expect expected_of([[lesson_of(0, 101, at => min(at, 51 * megabyte) + at / 10)]]) == (9, 60, 113)
}

test "a pattern has a header or a trailer once, and a lag not at all" {
  expect expected_of([[lesson_of(0, 101, at => 30 * megabyte + at / 2)]])?.1 == 80
  expect expected_of([[lesson_of(0, 101, at => max(at - 4 * megabyte, 0) / 2)]])?.1 == 50

  var trend = watched(0, 101, at => at / 2)
  trend.add(Sample { ..trend.latest, written: trend.latest.written + 7 * megabyte })
  expect expected_of([[trend.lesson(false) else panic("it grew")]])?.1 == 57
}

test "a late start widens a pattern until another output has been watched from its start" {
  (late, early) =
    (lesson_of(9, 60, at => 5 * megabyte + at / 2), lesson_of(0, 51, at => 5 * megabyte + at / 2))
  expect expected_of([[late]]) == (53, 55, 108)
  expect expected_of([[late], [early]]) == (53, 55, 56)
}

test "a pattern needs five points and a hundredth of what's left, over all of its inputs" {
  brief = lesson_of(0, 3, at => at / 2)
  expect Pattern.of([[brief, brief]], 0) is none
  expect Pattern.of([[brief], [brief]], 400 * megabyte) is not none
  expect Pattern.of([[brief, brief], [brief]], 401 * megabyte) is none
}
