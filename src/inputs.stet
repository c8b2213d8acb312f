// Follows how far the converter has read, taking all of its inputs together.
import ./fit { Bytes }
import ./snapshot { FileId, NamedFile, OpenFile }

pub data Input { name: Text, size: Bytes, offset: Bytes, has_grown: Bool = false }

// The files add up to more than an Int, as only sparse files can.
pub data TooLarge {}

pub data Progress {
  names: List<Text>,
  growing: List<Text>,  // those that have grown while they were watched
  position: Bytes,      // how much of them has been read
  remaining: Bytes,
  consumed: Bytes,  // the same as `position`, with the inputs that have been closed
  is_any_open: Bool,
}

pub type Inputs {
  waiting: Map<FileId, Input>,  // named by the user, and not yet seen open
  open: Map<FileId, Input> = Map(),
  closed_bytes: Bytes = 0,
}

pub fn Inputs.new(named: [NamedFile] = []) -> Inputs {
  Inputs {
    waiting: Map.of(
      named,
      file => (file.id, Input { name: file.name, size: file.size, offset: 0 }),
    ),
  }
}

pub fn Inputs.observe(edit self, files: [OpenFile]) -> Progress {
  var now = Map<FileId, Input>()
  for file in files {
    has_grown = @open.get(file.id) is some(before) and (before.has_grown or file.size > before.size)
    offset = min(file.descriptor.offset, file.size)
    edit input =
      now.get_or_insert(file.id, Input { name: file.name, size: file.size, offset, has_grown })

    // A file that's open twice isn't finished until the slower reader is.
    input.offset = min(input.offset, offset)
  }

  for id, input in @open {
    if not now.has(id) { @closed_bytes = total([@closed_bytes, input.offset]) }
  }

  @waiting.retain((id, _) => not now.has(id))
  @open = now
  inputs = @open.values() + @waiting.values()
  position = total(inputs.map(input => input.offset))
  Progress {
    names: inputs.map(input => input.name),
    growing: inputs.filter(input => input.has_grown).map(input => input.name),
    position,
    remaining: total(inputs.map(input => input.size)) - position,
    consumed: total([@closed_bytes, position]),
    is_any_open: not @open.is_empty(),
  }
}

pub fn total(sizes: [Bytes]) -> Bytes {
  Bytes.of(sizes.sum(size => i128(size))) else fail TooLarge {}
}
