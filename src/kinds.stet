// Sorts a batch's exports into kinds, and works out the outputs that its other inputs will get.
import ./fit { Bytes, Growth, Opening, Output, Span, tighter }
import ./snapshot { FileId, FileSystem, OpenFile }
import ./trend { Lesson, Pattern }

pub data KindId { file_system: Int, extension: Text }

pub fn kind_of(file: OpenFile) -> KindId {
  (folder, leaf) = file.name.cut_last('/')
  (stem, extension) = (leaf else folder).cut_last('.')
  KindId {
    file_system: file.file_system.id,
    extension: if stem == "" { "" } else { extension else "" },
  }
}

// What has been seen of one unshared export.
pub data Example {
  kind: KindId,
  name: Text,      // the first that it was seen with
  input: FileId?,  // the one that it counts toward
  largest: Bytes,
  lesson: Lesson?,

  // As the last sample that saw it found them.
  sample: Int,
  file_system: FileSystem,
  size_limit: Bytes?,
}

pub data Kind {
  file_system: FileSystem,
  size_limit: Bytes?,
  count: Size,  // for each input
  largest: Bytes,
  pattern: Pattern?,
}

// `remaining` is what's left of the batch.
pub fn kinds_of(examples: [Example], remaining: Bytes) -> Map<KindId, Kind> {
  var kinds = Map<KindId, Kind>()
  for id, alike in examples.group_by(example => example.kind) {
    kinds[id] = Kind.of(alike, remaining)
  }

  kinds
}

fn Kind.of(examples: [Example], remaining: Bytes) -> Kind {
  latest = examples.max_by(example => example.sample) else panic("a kind has an example")
  var size_limit = latest.size_limit, largest: Bytes = 0
  for example in examples {
    if example.sample == latest.sample { size_limit = tighter(size_limit, example.size_limit) }
    largest = max(largest, example.largest)
  }

  var count: Size = 1, lessons = List<List<Lesson>>()
  for input, own in examples.group_by(example => example.input) {
    // An export that was made again at the same path is still one output.
    if input is not none {
      count = max(count, Set.of(own.map(example => example.name)).size)
    }

    lessons.push(own.filter_map(example => example.lesson))
  }

  Kind {
    file_system: latest.file_system,
    size_limit,
    count,
    largest,
    pattern: Pattern.of(lessons, remaining),
  }
}

// An input whose outputs have yet to be opened. It's read between these two points ahead.
pub data Awaited { name: Text, size: Bytes, from: Bytes, to: Bytes, opening: Opening }

pub fn Kind.outputs_for(self, inputs: [Awaited], drive: Size) -> List<Output> {
  inputs.flat_map(input => List.filled(@count, @output_for(input, drive)))
}

fn Kind.output_for(self, input: Awaited, drive: Size) -> Output {
  (growth, header) = match @pattern {
    some(pattern) => (pattern.whole(input.size), pattern.whole(0).likely)
    none => (Growth { low: @largest, likely: @largest, high: @largest }, 0)
  }

  Output {
    name: "the output of {input.name}",
    drive,
    size: 0,
    written: 0,
    allocated: 0,
    growth,
    process_limit: @size_limit,
    span: Span { from: input.from, to: input.to, header },
    opening: input.opening,
  }
}
