const block = 4096

// An ordinary file, which has been written to its end and has just the blocks for that.
fn output(name: Str, size: Bytes, growth: Growth, drive: Size = 0) -> Output {
  Output { name, drive, size, written: size, allocated: size.round_up(block), growth }
}

fn exactly(bytes: Bytes) -> Growth { Growth { low: bytes, likely: bytes, high: bytes } }

fn drive(free: Bytes?) -> Drive { Drive { name: "drive", block_size: block, free } }

fn verdict_on(drive: Drive, outputs: List<Output>) -> Verdict {
  Job { outputs, drives: [drive] }.verdict()
}

fn Job.limited_to(self, process_limit: Bytes) -> Job {
  Job { ..self, outputs: @outputs.map(output => Output { ..output, process_limit }) }
}

test "a job fits only when the high end clears the free space" {
  outputs = [output("a", block, Growth { low: block, likely: 2 * block, high: 3 * block })]
  expect verdict_on(drive(3 * block), outputs) == :fits
  expect verdict_on(drive(3 * block - 1), outputs) == :may_not_fit
  expect verdict_on(drive(2 * block - 1), outputs) == :unlikely_to_fit
  expect verdict_on(drive(block - 1), outputs) == :will_not_fit
}

test "space is given out in whole blocks" {
  expect verdict_on(drive(0), [output("a", 1, exactly(block - 1))]) == :fits
  expect verdict_on(drive(block - 1), [output("a", 1, exactly(block))]) == :will_not_fit
}

test "space that was reserved ahead isn't needed again, whether or not the size shows it" {
  reserved = Output {
    ..output("a", 0, exactly(10 * block)),
    size: each(0, 10 * block),
    allocated: 10 * block,
  }

  expect verdict_on(drive(0), [reserved]) == :fits
}

test "one output's spare reservation doesn't help another" {
  reserved = Output { ..output("a", 0, exactly(block)), allocated: 10 * block }
  expect verdict_on(drive(0), [reserved, output("b", 0, exactly(block))]) == :will_not_fit
}

test "a size that was set without space behind it still has to be paid for" {
  sparse = Output { ..output("a", 0, exactly(5 * block)), size: 10 * block }
  expect verdict_on(drive(10 * block), [sparse]) == :fits
  expect verdict_on(drive(9 * block), [sparse]) == :may_not_fit
  expect verdict_on(drive(4 * block), [sparse]) == :will_not_fit
}

test "holes that writing has passed count only at the high end" {
  holed = Output { ..output("a", 10 * block, exactly(block)), allocated: 0 }
  expect verdict_on(drive(block), [holed]) == :may_not_fit
}

test "outputs share the free space of their own file system" {
  (first, second) = (output("a", 0, exactly(2 * block)), output("b", 0, exactly(2 * block)))
  small = drive(3 * block)
  expect verdict_on(small, [first, second]) == :will_not_fit
  expect Job { outputs: [first, Output { ..second, drive: 1 }], drives: [small, small] }.verdict()
    == :fits
}

test "a limit on a file's size is for each output, and may be met exactly" {
  outputs = [output("a", 10, exactly(90)), output("b", 10, exactly(90))]
  (limit, expected) = each((100, Verdict.fits), (99, Verdict.will_not_fit))
  expect Job { outputs, drives: [drive(0)] }.limited_to(limit).verdict() == expected
  expect verdict_on(Drive { ..drive(0), file_limit: limit }, outputs) == expected
}

test "a quota covers what's stored already, including finished outputs" {
  outputs = [output("a", block, exactly(block))]
  limited = Drive { ..drive(100 * block), quota: 3 * block, finished: block }
  expect verdict_on(limited, outputs) == :fits
  expect verdict_on(Drive { ..limited, finished: 2 * block }, outputs) == :will_not_fit
}

test "an unknown withholds a yes, but not a warning" {
  job = Job {
    outputs: [output("a", 0, exactly(block))],
    drives: [drive(block)],
    unknowns: [:not_learned("b")],
  }

  expect job.verdict() == :cannot_tell
  expect Job { ..job, drives: [drive(0)] }.verdict() == :will_not_fit
  expect verdict_on(drive(none), job.outputs) == :cannot_tell
}

test "the largest sizes don't overflow" {
  most = Int.max_value()
  huge = Output {
    name: "a",
    drive: 0,
    size: most,
    written: most,
    allocated: 0,
    growth: exactly(most),
  }

  expect verdict_on(drive(most), [huge, huge, huge]) == :will_not_fit
}

test "writing fails at the first byte of input that needs a block too many" {
  growth = Growth { low: 5 * block, likely: 20 * block, high: 40 * block }
  job = Job {
    remaining: 40 * block,
    outputs: [output("a", 0, growth)],
    drives: [drive(10 * block)],
  }

  [failure] = job.failures() else panic("there is one ceiling")
  expect (failure.earliest, failure.likely, failure.latest)
    == (10 * block + 1, some(20 * block + 2), none)
}

test "the ceiling that comes first is named first" {
  roomy = Drive { ..drive(8 * block), file_limit: 6 * block }
  job = Job { remaining: 1000, outputs: [output("a", 0, exactly(10 * block))], drives: [roomy] }
  kinds = job.limited_to(7 * block).failures().map(failure => failure.ceiling.kind)
  expect kinds == [:drive_limit, :process_limit, :free_space]
}

test "a likely failure comes before one that's only possible" {
  unsure = output("unsure", 0, Growth { low: 0, likely: 10, high: 10_000 })
  job = Job {
    remaining: 1000,
    outputs: [unsure, output("sure", 0, exactly(200))],
    drives: [drive(none)],
  }.limited_to(100)

  expect job.failures().map(failure => failure.ceiling.name) == ["sure", "unsure"]
}

test "a ceiling that's already past comes before one that's reached at once" {
  job = Job { outputs: [output("a", block, exactly(1))], drives: [drive(0)] }.limited_to(1)
  expect job.failures().map(failure => failure.ceiling.kind) == [:process_limit, :free_space]
}

test "with no input left, what's still to be written fails at once" {
  job = Job { remaining: 0, outputs: [output("a", 0, exactly(1))], drives: [drive(0)] }
  expect job.failures().map(failure => failure.likely) == [some(0)]
}

type Small = Int where 0 <= it <= 40
data Planned { size: Small, reserved: Small, per_step: Small }

// Plays the conversion out, handing out blocks of 8 bytes one at a time until there are none.
fn first_failing_step(planned: [Planned], steps: Int, free_blocks: Int) -> Int? {
  var spare = free_blocks, held = planned.map(file => file.size.ceil_div(8) + file.reserved)
  for step in 0..=steps {
    for at, file in planned {
      while held[at] * 8 < file.size + step * file.per_step {
        if spare == 0 { return step }
        spare -= 1
        held[at] += 1
      }
    }
  }

  none
}

test "the failure point matches a drive that's really filled" (
  planned: List<Planned>,
  steps: Small,
  free_blocks: u8,
) {
  outputs = planned.map(file => Output {
    ..output("a", file.size, exactly(steps * file.per_step)),
    allocated: (file.size.ceil_div(8) + file.reserved) * 8,
  })

  job = Job {
    remaining: steps,
    outputs,
    drives: [Drive { ..drive(Int(free_blocks) * 8), block_size: 8 }],
  }

  expected = first_failing_step(planned, steps, free_blocks)
  expect job.failures().first()?.likely == expected
  expect job.verdict() == if expected is none { :fits } else { :will_not_fit }
}

data Reel { length: Small, header: Small, per_step: Small }

// Each reel gets a file of its own, whose header is written with its first step.
test "with a span for each output, the failure point matches reels that are converted in turn" (
  reels: List<Reel>,
  free: u16,
) {
  var outputs = List<Output>(), read = 0, used = 0, expected: Int? = none
  for reel in reels {
    span = Span { from: read, to: read + reel.length + 1, header: reel.header }
    growth = exactly(reel.header + (reel.length + 1) * reel.per_step)
    outputs.push(Output { ..output("a", 0, growth), span })
    used += reel.header
    for _ in 0..=reel.length {
      read += 1
      used += reel.per_step
      if used > free and expected is none { expected = read }
    }
  }

  job = Job { remaining: read, outputs, drives: [Drive { ..drive(Int(free)), block_size: 1 }] }
  expect job.failures().first()?.likely == expected
}
