// Sorts a batch's exports into kinds, and works out the outputs that its other inputs will get.
import ./fit { Bytes, Growth, Opening, Output, Span, tighter }
import ./snapshot { FileId, FileSystem, OpenFile }
import ./trend { Lesson, Pattern }

pub data KindId { file_system: Int, extension: Text }

pub fn kind_of(file: OpenFile) -> KindId {
  (folder, leaf) = file.name.cut_last('/')
  (stem, extension) = (leaf else folder).cut_last('.')
  KindId {
    file_system: file.file_system.id,
    extension: if stem == "" { "" } else { extension else "" },
  }
}

// What has been seen of one unshared export.
pub data Example {
  kind: KindId,
  name: Text,      // the first that it was seen with
  input: FileId?,  // the one that it counts toward
  largest: Bytes,
  lesson: Lesson?,
  is_gone: Bool = false,   // It was seen deleted, or its inode has gone to another file.
  stray_space: Bytes = 0,  // its length or space, if it's a stray

  // As the last sample that saw it found them.
  sample: Int,
  file_system: FileSystem,
  size_limit: Bytes?,
}

pub type Count = Size where it >= 1

// A *stray* is an export that's open, and has something in it or reserved, but hasn't been seen
// with an input. Nothing shows whose it is. But it's in the job already, so it has to be taken off
// what's expected, or its space would be needed twice. That's a guess, which rules out FITS.
pub data Strays {
  for_current: Size,  // how many are taken for outputs that the current input lacks
  head_start: Bytes,  // what the rest have of each of the next input's outputs
}

// The current input has the first claim on them. The others were opened early for the next, which
// gets only `count` outputs in all.
fn Strays.among(examples: [Example], lacking: Size, count: Count) -> Strays? {
  spaces = examples.map(example => example.stray_space).filter(space => space > 0)
  if spaces.is_empty() { return none }
  for_current = min(spaces.size, lacking)
  for_next = spaces[for_current..].first_items(count)
  Strays { for_current, head_start: Int(for_next.sum(space => i128(space)) / count) }
}

pub data Kind {
  file_system: FileSystem,
  size_limit: Bytes?,
  count: Count,  // for each input
  due: Size,     // how many of those the current input has yet to get
  strays: Strays?,
  largest: Bytes,
  pattern: Pattern?,
}

// `remaining` is what's left of the batch.
pub fn kinds_of(examples: [Example], current: FileId?, remaining: Bytes) -> Map<KindId, Kind> {
  claim every example in examples { result.has(example.kind) }
  claim if current is some(input) {
    every id, kind in result {
      kind.leaves_none_out(examples.count(example => example.kind == id and example.input == input))
    }
  }

  var kinds = Map<KindId, Kind>()
  for id, alike in examples.group_by(example => example.kind) {
    kinds[id] = Kind.of(alike, current, remaining)
  }

  kinds
}

fn Kind.of(examples: [Example], current: FileId?, remaining: Bytes) -> Kind {
  claim if current is some(input) {
    result.leaves_none_out(examples.count(example => example.input == input))
  }

  latest = examples.max_by(example => example.sample) else panic("a kind has an example")
  var size_limit = latest.size_limit, largest: Bytes = 0
  for example in examples {
    if example.sample == latest.sample { size_limit = tighter(size_limit, example.size_limit) }
    largest = max(largest, example.largest)
  }

  var count: Count = 1, lessons = List<List<Lesson>>()
  for input, own in examples.group_by(example => example.input) {
    if input is not none { count = max(count, count_outputs(own)) }
    lessons.push(own.filter_map(example => example.lesson))
  }

  had = examples.filter(example => example.input == current)
  lacking: Size = if current is none { 0 } else { count - count_outputs(had) }
  strays = Strays.among(examples, lacking, count)
  Kind {
    file_system: latest.file_system,
    size_limit,
    count,
    due: lacking - (strays?.for_current else 0),
    strays,
    largest,
    pattern: Pattern.of(lessons, remaining),
  }
}

// Each export that still takes space is an output. One that's gone is too, unless it was made again
// at the same path.
fn count_outputs(examples: [Example]) -> Size {
  claim examples.count(example => not example.is_gone) <= result <= examples.size

  kept = examples.filter(example => not example.is_gone)
  paths = Set.of(kept.map(example => example.name))
  gone = examples.filter(example => example.is_gone)
  lost = gone.filter(example => not paths.has(example.name))
  prove kept.size + gone.size == examples.size
  kept.size + Set.of(lost.map(example => example.name)).size
}

// An input that may have outputs yet to be opened. It's read between these two points ahead.
pub data Awaited {
  name: Text,
  size: Bytes,
  from: Bytes,
  to: Bytes,
  opening: Opening,
  is_next: Bool = false,  // It's about to be opened, so a stray may be its export.
}

pub fn Kind.count_for(self, input: Awaited) -> Size {
  if input.opening is :due { @due } else { @count }
}

// Takes the ID of each of the job's drives.
pub fn Kind.outputs_for(self, inputs: [Awaited], file_systems: [Int]) -> List<Output> {
  claim result.size == inputs.sum(input => @count_for(input))
  claim every input in inputs { @is_provided(result, input, file_systems) }

  var outputs = List<Output>()
  for at, input in inputs {
    invariant every done in inputs[..at] { @is_provided(outputs, done, file_systems) }

    if @count_for(input) == 0 { continue }
    drive = file_systems.find(@file_system.id) else panic("every kind has a drive")
    outputs.append(List.filled(@count_for(input), @output_for(input, drive)))
  }

  outputs
}

fn Kind.output_for(self, input: Awaited, drive: Size) -> Output {
  (growth, header) = match @pattern {
    some(pattern) => (pattern.whole(input.size), pattern.whole(0).likely)
    none => (Growth { low: @largest, likely: @largest, high: @largest }, 0)
  }

  Output {
    name: "the output of {input.name}",
    drive,
    size: 0,
    written: 0,
    allocated: 0,
    growth: if input.is_next and @strays is some(strays) {
      growth.less(strays.head_start)
    } else {
      growth
    },
    process_limit: @size_limit,
    span: Span { from: input.from, to: input.to, header },
    opening: input.opening,
  }
}

// Whether the current input will have as many as any other, given how many it has been seen with.
pub spec fn Kind.leaves_none_out(self, had: Int) -> Bool {
  @strays is not none or had + @due >= @count
}

// Whether that input has all its outputs of this kind among these.
pub spec fn Kind.is_provided(self, outputs: [Output], input: Awaited, file_systems: [Int]) -> Bool {
  wanted = if input.opening is :due { @due } else { @count }
  wanted == 0 or any one in outputs {
    @expects(one, input, file_systems) and outputs.count(output => output == one) >= wanted
  }
}

// Whether this is a whole output of the kind for that input, on its drive and under its limit.
// It may be smaller while a stray stands in for part of it.
spec fn Kind.expects(self, output: Output, input: Awaited, file_systems: [Int]) -> Bool {
  has_its_growth = match @pattern {
    some(pattern) => output.growth == pattern.whole(input.size)
    none => output.growth.low == @largest and output.growth.high == @largest
  }

  (has_its_growth or @strays is not none)
    and (output.size, output.written, output.allocated) == (0, 0, 0)
    and (output.span.from, output.span.to) == (input.from, input.to)
    and file_systems.get(output.drive) == @file_system.id
    and output.process_limit == @size_limit
}
