// Follows the exports of a batch from one input to the next.
import ./closings
import ./fit { Bytes, Output }
import ./inputs { Inputs, Progress }
import ./kinds { Awaited, Example, Kind, KindId }
import ./snapshot { FileId, FileSystem, OpenFile }
import ./trend { Lesson, Pattern }

// The input that's open, or else the one that was open last, and where it begins in the total.
data Place { input: FileId? = none, start: Bytes = 0 }

data Export {
  file: OpenFile,       // as it was last seen
  place: Place,         // at that time
  position: Bytes = 0,  // in the total, at that time
  input: FileId?,       // the first that it was seen open with
  is_shared: Bool = false,
  example: Example,
}

fn Export.new(file: OpenFile, place: Place) -> Export {
  example = Example {
    kind: kinds.kind_of(file),
    name: file.name,
    input: none,
    largest: file.size,
    lesson: none,
    sample: 0,
    file_system: file.file_system,
    size_limit: none,
  }

  Export { file, place, input: none, example }
}

fn Export.update(edit self, file: OpenFile, place: Place, open: FileId?) {
  if open is not none and (@input else open) != open { @is_shared = true }
  @file = file
  @place = place
  @input = @input else open
  @example.largest = max(@example.largest, file.size)
  @example.file_system = file.file_system
}

// One that's open with no input may yet turn out to be the next input's.
fn Export.as_example(self, is_open: Bool) -> Example? {
  if @is_shared { return none }
  Example {
    ..@example,
    input: if is_open { @input } else { @input else @place.input },
    is_gone: @file.is_deleted,
    stray_space: if is_open and @input is none { max(@file.size, @file.allocated) } else { 0 },
  }
}

// A file that's emptied or overwritten for each input is a new export each time. One that's begun
// again for the same input isn't.
fn Export.is_still(self, file: OpenFile, place: Place, open: FileId?, sample: Int) -> Bool {
  if file.name == @file.name {
    if @is_shared { return file.size >= @file.size }
    if @input is none or @input == open { return true }
  }

  was_closed = @example.sample < sample - 1
  if was_closed and file.write_offset() < @file.write_offset() { return false }
  closings.is_same(@file, file, has_new_input: place.input != @place.input)
}

pub type Batch {
  exports: Map<FileId, Export> = Map(),  // open or closed
  replaced: List<Example> = [],          // those whose inodes have gone to other files
  pub readonly current: FileId? = none,  // the place's input, unless others have been open since
  samples: Int = 0,
  place: Place = Place {},
  position: Bytes = 0,
}

pub fn Batch.new() -> Batch { Batch {} }

pub fn Batch.has(self, id: FileId) -> Bool { @exports.has(id) }

pub spec fn Batch.is_shared(self, id: FileId) -> Bool { @exports.get(id)?.is_shared == true }

spec fn Batch.may_be_shared(self, id: FileId, sources: Inputs) -> Bool {
  export = @exports.get(id) else return false
  export.is_shared
    or (export.input is some(first) and any other, _ in sources.open { other != first })
}

// Takes a sample that has at most one input open. Returns the exports whose trends have to begin
// afresh, each with the point in the total that it counts from.
pub fn Batch.observe(
  edit self,
  outputs: Map<FileId, OpenFile>,
  logs: Set<FileId>,
  limits: Map<FileId, Bytes>,
  sources: Inputs,
  position: Bytes,
) -> Map<FileId, Bytes> {
  claim every id, _ in outputs { @has(id) != logs.has(id) }

  // An export only becomes shared when it's open with another input than its first.
  claim every id, export in @exports {
    if export.is_shared and not (old self).is_shared(id) {
      outputs.has(id) and (old self).may_be_shared(id, sources)
    }
  }

  // The current input is the one that's open, or else the one that was.
  claim if sources.open.size == 1 { @current is some(id) and sources.open.has(id) }
  claim if sources.open.is_empty() { @current == old @current }

  open = sources.open.keys().first()
  latest = open else @place.input
  read = if latest is some(id) and sources.last_seen(id) is some(input) { input.offset } else { 0 }
  place = Place { input: latest, start: position - read }
  origin = if place == @place and @position <= position { @position } else { place.start }

  @samples += 1
  var origins = Map<FileId, Bytes>()
  for id, file in outputs {
    invariant every seen, export in @exports {
      (old @exports).get(seen) is some(before) and identical(export, before)
        or (outputs.has(seen)
          and not _rest.has(seen)
          and (not export.is_shared or (old self).may_be_shared(seen, sources)))
    }

    if @exports.get(id) is some(known) and not known.is_still(file, place, open, @samples) {
      if known.as_example(is_open: false) is some(example) {
        @replaced.push(Example { ..example, is_gone: true })
      }

      _ = @exports.swap_remove(id)
    }

    if logs.has(id) {
      _ = @exports.swap_remove(id)
      continue
    }

    is_new = not @exports.has(id)
    edit export = @exports.get_or_insert_by(id, () => Export.new(file, place))

    // If the place has moved, other inputs' bytes would be taken for this one's. And one that was
    // opened before a second pass would count from the end of the first. A second pass may also
    // overwrite the first's output, without emptying it.
    has_broken_off = place != export.place
      or file.size < export.file.size
      or (export.input is none and open is not none)
      or (position < export.position and file.write_offset() < file.size)
    export.update(file, place, open)
    export.position = position
    export.example.sample = @samples
    export.example.size_limit = limits.get(id)
    if is_new or (has_broken_off and not export.is_shared) { origins[id] = origin }
  }

  @current = open else @current
  @place = place
  @position = position
  origins
}

// Takes a sample that has several inputs open.
pub fn Batch.observe_parallel(edit self, sources: Inputs) {
  if @current is some(id) and not sources.is_open(id) { @current = none }
}

pub fn Batch.learn(edit self, id: FileId, lesson: Lesson) {
  claim every other: FileId { @has(other) == (old self).has(other) }
  claim @current == old @current

  if edit @exports.get(id) is some(export) { export.example.lesson = lesson }
}

// An input, and how far ahead it ends.
pub data Reel { name: Text, end: Bytes }

// What a batch changes about a forecast. The defaults are for a job that isn't one.
pub data Plan {
  is_parallel: Bool = false,              // Several inputs are open.
  unshared: Map<FileId, KindId> = Map(),  // the open exports that end with the open input
  kinds: Map<KindId, Kind> = Map(),
  awaited: List<Awaited> = [],
  resting: List<OpenFile> = [],  // shared exports that are closed for now, as they were last seen
  reels: List<Reel> = [],        // the open or latest input, and then those to come
}

// That of an unshared export's kind.
pub fn Plan.pattern_for(self, id: FileId) -> Pattern? { @kinds.get(try @unshared.get(id))?.pattern }

pub fn Plan.lacks_pattern(self, id: FileId) -> Bool {
  @unshared.has(id) and @pattern_for(id) is none
}

// Those that it has more to write to, though nothing may be open there.
pub fn Plan.file_systems(self) -> List<FileSystem> {
  expected = @kinds.values().filter(kind => @awaited.any(input => kind.count_for(input) > 0))
  @resting.map(file => file.file_system) + expected.map(kind => kind.file_system)
}

// An export that's open with no input is taken for one that the current input was due, or else for
// the next input's. Nothing shows whose it is, or how large it will be.
pub fn Plan.has_stand_in(self) -> Bool { @kinds.any((_, kind) => kind.has_stand_in) }

// Takes the ID of each of the job's drives.
pub fn Plan.outputs_to_come(self, file_systems: [Int]) -> List<Output> {
  claim result.size == @kinds.values().sum(kind => @awaited.sum(input => kind.count_for(input)))
  claim every kind in @kinds.values() {
    every input in @awaited { kind.is_provided(result, input, file_systems) }
  }

  var outputs = List<Output>()
  all = @kinds.values()
  for at, kind in all {
    invariant every done in all[..at] {
      every input in @awaited { done.is_provided(outputs, input, file_systems) }
    }

    outputs.append(kind.outputs_for(@awaited, file_systems))
  }

  outputs
}

pub spec fn Plan.awaits_all(self, sources: Inputs) -> Bool {
  every _, input in sources.waiting {
    any each in @awaited { each.name == input.name and each.size == input.size }
  }
}

// Whether the current input is awaited too, at its whole size and over what's left of it.
pub spec fn Batch.is_current_awaited(
  self,
  awaited: [Awaited],
  sources: Inputs,
  remaining_in_open: Bytes,
) -> Bool {
  if @current is some(id) and sources.last_seen(id) is some(input) {
    awaited.has(Awaited {
      name: input.name,
      size: input.size,
      from: 0,
      to: remaining_in_open,
      opening: :due,
    })
  }
}

fn Batch.examples(self, outputs: Map<FileId, OpenFile>) -> List<Example> {
  @replaced + @exports.filter_map((id, export) => export.as_example(outputs.has(id)))
}

pub fn Batch.plan(
  self,
  outputs: Map<FileId, OpenFile>,
  sources: Inputs,
  progress: Progress,
) -> Plan {
  claim result.is_parallel == (sources.open.size > 1)
  claim if not result.is_parallel {
    result.awaits_all(sources)
      and every id, _ in outputs { result.unshared.has(id) == (@has(id) and not @is_shared(id)) }
  }

  // No kind is forgotten, whether its exports are open, closed or gone.
  claim if not result.is_parallel {
    (every _, export in @exports { export.is_shared or result.kinds.has(export.example.kind) })
      and every example in @replaced { result.kinds.has(example.kind) }
  }

  // The current input is let off no more of a kind than it has on record.
  claim if not result.is_parallel and @current is some(input) {
    @is_current_awaited(result.awaited, sources, progress.remaining_in_open)
      and every id, kind in result.kinds {
        kind.leaves_none_out(
          @examples(outputs).count(example => example.kind == id and example.input == input)
        )
      }
  }

  reels = @reels(sources)
  if sources.open.size > 1 { return Plan { is_parallel: true, reels } }
  unshared = @exports.filter_map((id, export) => {
    if outputs.has(id) and not export.is_shared { (id, export.example.kind) } else { none }
  })

  Plan {
    unshared: Map.of_pairs(unshared),
    kinds: kinds.kinds_of(@examples(outputs), @current, progress.remaining),
    awaited: @awaited(sources, progress.remaining_in_open),
    resting: @resting(outputs, sources),
    reels,
  }
}

// A shared export that's appended to is closed after each input, and opened again for the next.
fn Batch.resting(self, outputs: Map<FileId, OpenFile>, sources: Inputs) -> List<OpenFile> {
  @exports.filter_map((id, export) => {
    is_needed =
      sources.waiting.size > 0 or sources.open.any((input, _) => export.place.input != input)
    can_resume = export.is_shared and export.file.descriptor.is_appending and not outputs.has(id)
    if is_needed and can_resume {
      OpenFile { ..export.file, size_limit: export.example.size_limit }
    } else {
      none
    }
  })
}

// The current input, and then those to come.
fn Batch.awaited(self, sources: Inputs, remaining_in_open: Bytes) -> List<Awaited> {
  claim every _, input in sources.waiting {
    any each in result { each.name == input.name and each.size == input.size }
  }

  claim @is_current_awaited(result, sources, remaining_in_open)

  var awaited = List<Awaited>(), from = remaining_in_open
  if @current is some(id) and sources.last_seen(id) is some(input) {
    awaited.push(Awaited { name: input.name, size: input.size, from: 0, to: from, opening: :due })
  }

  for _, input in sources.waiting {
    to = from + input.size
    awaited.push(Awaited { name: input.name, size: input.size, from, to, opening: :to_come })
    from = to
  }

  awaited
}

fn Batch.reels(self, sources: Inputs) -> List<Reel> {
  var reels = List<Reel>(), end: Bytes = 0
  if sources.open.is_empty() and @place.input is some(id) and sources.last_seen(id) is some(last) {
    reels.push(Reel { name: last.name, end })
  }

  for input in sources.open.values() + sources.waiting.values() {
    end += input.size - input.offset
    reels.push(Reel { name: input.name, end })
  }

  reels
}
