// Follows the exports of a batch from one input to the next.
import ./exports { Export, Place, Reached }
import ./fit { Bytes, Output }
import ./inputs { Inputs, Progress }
import ./kinds { Awaited, Example, Kind, KindId }
import ./roles { Role }
import ./snapshot { FileId, FileSystem, OpenFile }
import ./trend { Lesson, Pattern }

pub type Batch {
  exports: Map<FileId, Export> = Map(),  // open or closed
  replaced: List<Example> = [],          // those whose inodes have gone to other files
  pub readonly current: FileId? = none,  // the place's input, unless others have been open since
  reached: Reached = Reached {},
}

pub fn Batch.new() -> Batch { Batch {} }

pub fn Batch.has(self, id: FileId) -> Bool { @exports.has(id) }

// Returns none for a log, and for an export that has only been seen while several inputs were open.
pub fn Batch.role_of(self, id: FileId) -> Role? {
  claim (result is not none) == @has(id)
  claim if result is some(role) {
    if @is_shared(id) { role is :shared } else { role is :own(_) }
  }

  @exports.get(id)?.role
}

pub spec fn Batch.is_shared(self, id: FileId) -> Bool {
  @exports.get(id) is some(export) and export.role is :shared
}

spec fn Batch.may_be_shared(self, id: FileId, sources: Inputs) -> Bool {
  export = @exports.get(id) else return false
  export.role is :shared
    or (export.input is some(first) and any other, _ in sources.open { other != first })
}

// Takes a sample that has at most one input open. Returns the exports whose trends have to begin
// afresh, each with the point in the total that it counts from.
pub fn Batch.observe(
  edit self,
  outputs: Map<FileId, OpenFile>,
  logs: Set<FileId>,
  limits: Map<FileId, Bytes>,
  sources: Inputs,
  position: Bytes,
) -> Map<FileId, Bytes> {
  claim every id, _ in outputs { @has(id) != logs.has(id) }

  // An export only becomes shared when it's open with another input than its first.
  claim every id, export in @exports {
    if export.role is :shared and not (old self).is_shared(id) {
      outputs.has(id) and (old self).may_be_shared(id, sources)
    }
  }

  // The current input is the one that's open, or else the one that was.
  claim if sources.open.size == 1 { @current is some(id) and sources.open.has(id) }
  claim if sources.open.is_empty() { @current == old @current }

  now = @reached_at(sources, position)
  has_read_on = now.place == @reached.place and @reached.position <= position
  origin = if has_read_on { @reached.position } else { now.place.start }
  var origins = Map<FileId, Bytes>()
  for id, file in outputs {
    invariant every seen, export in @exports {
      (old @exports).get(seen) is some(before) and identical(export, before)
        or (outputs.has(seen)
          and not _rest.has(seen)
          and (export.role is not :shared or (old self).may_be_shared(seen, sources)))
    }

    sequel = @exports.get(id)?.compare(file, now)
    if sequel is some(:replaced) and @exports.swap_remove(id) is some(known) {
      if known.as_example(is_open: false) is some(example) {
        @replaced.push(Example { ..example, is_gone: true })
      }
    }

    if logs.has(id) {
      _ = @exports.swap_remove(id)
      continue
    }

    edit export = @exports.get_or_insert_by(id, () => Export.new(file, now))
    export.update(file, limits.get(id), now)

    // A shared export's trend runs on from one input to the next.
    if sequel is not some(:continued) and export.role is not :shared { origins[id] = origin }
  }

  @current = now.open else @current
  @reached = now
  origins
}

fn Batch.reached_at(self, sources: Inputs, position: Bytes) -> Reached {
  open = sources.open.keys().first()
  latest = open else @reached.place.input
  read = if latest is some(id) and sources.last_seen(id) is some(input) { input.offset } else { 0 }
  place = Place { input: latest, start: position - read }
  Reached { sample: @reached.sample + 1, open, place, position }
}

// Takes a sample that has several inputs open.
pub fn Batch.observe_parallel(edit self, sources: Inputs) {
  if @current is some(id) and not sources.is_open(id) { @current = none }
}

pub fn Batch.learn(edit self, id: FileId, lesson: Lesson) {
  claim every other: FileId { @has(other) == (old self).has(other) }
  claim @current == old @current

  if edit @exports.get(id) is some(export) { export.lesson = lesson }
}

// An input, and how far ahead it ends.
pub data Reel { name: Text, end: Bytes }

// What a batch changes about a forecast. The defaults are for a job that isn't one.
pub data Plan {
  is_parallel: Bool = false,  // Several inputs are open.
  current: FileId? = none,    // the input that's open, or with none open the one that was
  kinds: Map<KindId, Kind> = Map(),
  awaited: List<Awaited> = [],
  resting: List<OpenFile> = [],  // shared exports that are closed for now, as they were last seen
  reels: List<Reel> = [],        // the open or latest input, and then those to come
}

// That of an unshared export's kind.
pub fn Plan.pattern_for(self, role: Role) -> Pattern? {
  if role is :own(kind) { @kinds.get(kind)?.pattern } else { none }
}

pub fn Plan.lacks_pattern(self, role: Role) -> Bool {
  role is :own(_) and @pattern_for(role) is none
}

// Those that it has more to write to, though nothing may be open there.
pub fn Plan.file_systems(self) -> List<FileSystem> {
  expected = @kinds.values().filter(kind => @awaited.any(input => kind.count_for(input) > 0))
  @resting.map(file => file.file_system) + expected.map(kind => kind.file_system)
}

pub fn Plan.has_strays(self) -> Bool { @kinds.any((_, kind) => kind.strays is not none) }

// Takes the ID of each of the job's drives.
pub fn Plan.outputs_to_come(self, file_systems: [Int]) -> List<Output> {
  claim result.size == @kinds.values().sum(kind => @awaited.sum(input => kind.count_for(input)))
  claim every kind in @kinds.values() {
    every input in @awaited { kind.is_provided(result, input, file_systems) }
  }

  var outputs = List<Output>()
  all = @kinds.values()
  for at, kind in all {
    invariant every done in all[..at] {
      every input in @awaited { done.is_provided(outputs, input, file_systems) }
    }

    outputs.append(kind.outputs_for(@awaited, file_systems))
  }

  outputs
}

pub spec fn Plan.awaits_all(self, sources: Inputs) -> Bool {
  every _, input in sources.waiting {
    any each in @awaited { each.name == input.name and each.size == input.size }
  }
}

// Whether the current input is awaited too, at its whole size and over what's left of it.
pub spec fn Batch.is_current_awaited(
  self,
  awaited: [Awaited],
  sources: Inputs,
  remaining_in_open: Bytes,
) -> Bool {
  if @current is some(id) and sources.last_seen(id) is some(input) {
    awaited.has(Awaited {
      name: input.name,
      size: input.size,
      from: 0,
      to: remaining_in_open,
      opening: :due,
    })
  }
}

fn Batch.examples(self, outputs: Map<FileId, OpenFile>) -> List<Example> {
  @replaced + @exports.filter_map((id, export) => export.as_example(outputs.has(id)))
}

pub fn Batch.plan(
  self,
  outputs: Map<FileId, OpenFile>,
  sources: Inputs,
  progress: Progress,
) -> Plan {
  claim result.is_parallel == (sources.open.size > 1)
  claim if not result.is_parallel { result.awaits_all(sources) and result.current == @current }

  // No kind is forgotten, whether its exports are open, closed or gone.
  claim if not result.is_parallel {
    (every _, export in @exports {
      if export.role is :own(kind) { result.kinds.has(kind) }
    }) and every example in @replaced { result.kinds.has(example.kind) }
  }

  // The current input is let off no more of a kind than it has on record.
  claim if not result.is_parallel and @current is some(input) {
    @is_current_awaited(result.awaited, sources, progress.remaining_in_open)
      and every id, kind in result.kinds {
        kind.leaves_none_out(
          @examples(outputs).count(example => example.kind == id and example.input == input)
        )
      }
  }

  reels = @reels(sources)
  if sources.open.size > 1 { return Plan { is_parallel: true, reels } }
  Plan {
    current: @current,
    kinds: kinds.kinds_of(@examples(outputs), @current, progress.remaining),
    awaited: @awaited(sources, progress.remaining_in_open),
    resting: @resting(outputs, sources),
    reels,
  }
}

// A shared export that's appended to is closed after each input, and opened again for the next.
fn Batch.resting(self, outputs: Map<FileId, OpenFile>, sources: Inputs) -> List<OpenFile> {
  @exports.filter_map((id, export) => {
    is_needed =
      sources.waiting.size > 0 or sources.open.any((input, _) => export.last.place.input != input)
    can_resume =
      export.role is :shared and export.file.descriptor.is_appending and not outputs.has(id)
    if is_needed and can_resume {
      OpenFile { ..export.file, size_limit: export.size_limit }
    } else {
      none
    }
  })
}

// The current input, and then those to come.
fn Batch.awaited(self, sources: Inputs, remaining_in_open: Bytes) -> List<Awaited> {
  claim every _, input in sources.waiting {
    any each in result { each.name == input.name and each.size == input.size }
  }

  claim @is_current_awaited(result, sources, remaining_in_open)

  var awaited = List<Awaited>(), from = remaining_in_open
  if @current is some(id) and sources.last_seen(id) is some(input) {
    awaited.push(Awaited { name: input.name, size: input.size, from: 0, to: from, opening: :due })
  }

  var is_next = sources.open.is_empty()
  for _, input in sources.waiting {
    (name, size, to) = (input.name, input.size, from + input.size)
    awaited.push(Awaited { name, size, from, to, opening: :to_come, is_next })
    from = to

    // An empty input takes no time, so the one after it is next too.
    is_next = is_next and size == 0
  }

  awaited
}

fn Batch.reels(self, sources: Inputs) -> List<Reel> {
  var reels = List<Reel>(), end: Bytes = 0
  if sources.open.is_empty()
      and @reached.place.input is some(id)
      and sources.last_seen(id) is some(last) {
    reels.push(Reel { name: last.name, end })
  }

  for input in sources.open.values() + sources.waiting.values() {
    end += input.size - input.offset
    reels.push(Reel { name: input.name, end })
  }

  reels
}
