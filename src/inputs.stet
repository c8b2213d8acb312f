// Follows how far the converter has read, taking all of its inputs together.
import ./fit { Bytes }
import ./snapshot { FileId, NamedFile, OpenFile }

pub data Input { name: Text, size: Bytes, offset: Bytes, has_grown: Bool = false }

// The files add up to more than an Int, as only sparse files can.
pub data TooLarge {}

pub type Stage =
  | reading  // an input is open
  | waiting  // none is, but a named one is still to come
  | idle

pub data Progress {
  names: List<Text>,
  growing: List<Text>,  // those that have grown while they were watched
  position: Bytes,      // how much of them has been read
  remaining: Bytes,
  consumed: Bytes,  // the same as `position`, with the unnamed inputs that have been closed
  stage: Stage,
}

// With no input open or named, there's nothing for a point in the input to refer to.
pub fn Progress.has_input(self) -> Bool { not @names.is_empty() }

pub type Inputs {
  named: Set<FileId>,           // by the user
  waiting: Map<FileId, Input>,  // named, and not yet seen open
  open: Map<FileId, Input> = Map(),
  finished: Map<FileId, Input> = Map(),  // named, and closed after being seen open
  closed_bytes: Bytes = 0,               // what was read of the unnamed ones
}

pub fn Inputs.new(named: [NamedFile] = []) -> Inputs {
  Inputs {
    named: Set.of(named.map(file => file.id)),
    waiting: Map.of(
      named,
      file => (file.id, Input { name: file.name, size: file.size, offset: 0 }),
    ),
  }
}

fn Inputs.last_seen(self, id: FileId) -> read Input? { @open.get(id) else @finished.get(id) }

// A converter may delete an input that it has finished, and a new file may then get the same inode.
// Renaming an input or adding to it changes only one of its name and its size.
pub fn Inputs.is_named(self, file: OpenFile) -> Bool {
  is_new =
    @last_seen(file.id) is some(before) and file.name != before.name and file.size != before.size
  @named.has(file.id) and not is_new
}

pub fn Inputs.observe(edit self, files: [OpenFile]) -> Progress {
  var now = Map<FileId, Input>()
  for file in files {
    has_grown =
      @last_seen(file.id) is some(before) and (before.has_grown or file.size > before.size)
    offset = min(file.descriptor.offset, file.size)
    edit input =
      now.get_or_insert(file.id, Input { name: file.name, size: file.size, offset, has_grown })

    // A file that's open twice isn't finished until the slower reader is.
    input.offset = min(input.offset, offset)
  }

  for id, input in @open {
    if now.has(id) { continue }
    if @named.has(id) {
      @finished[id] = Input { ..input, offset: input.size }
    } else {
      @closed_bytes = total([@closed_bytes, input.offset])
    }
  }

  @waiting.retain((id, _) => not now.has(id))
  @finished.retain((id, _) => not now.has(id))
  @open = now
  inputs = @finished.values() + @open.values() + @waiting.values()
  position = total(inputs.map(input => input.offset))
  Progress {
    names: inputs.map(input => input.name),
    growing: inputs.filter(input => input.has_grown).map(input => input.name),
    position,
    remaining: total(inputs.map(input => input.size)) - position,
    consumed: total([@closed_bytes, position]),
    stage: if @open.size > 0 { :reading } else if @waiting.size > 0 { :waiting } else { :idle },
  }
}

pub fn total(sizes: [Bytes]) -> Bytes {
  Bytes.of(sizes.sum(size => i128(size))) else fail TooLarge {}
}
