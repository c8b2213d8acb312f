// Follows the exports of a batch from one input to the next.
import ./closings
import ./fit { Bytes }
import ./inputs { Inputs, Progress }
import ./snapshot { FileId, OpenFile }

// The input that's open, or else the one that was open last, and where it begins in the total.
data Place { input: FileId? = none, start: Bytes = 0 }

data Export {
  file: OpenFile,  // as it was last seen
  place: Place,    // at that time
  input: FileId?,  // the first that it was seen open with
  is_shared: Bool = false,
}

// A file that's emptied for each input is a new export each time. One that's begun again for the
// same input isn't.
fn Export.is_still(self, file: OpenFile, place: Place, open: FileId?) -> Bool {
  is_begun_again = file.name == @file.name and not @is_shared and (@input is none or @input == open)
  is_begun_again or closings.is_same(@file, file, has_new_input: place.input != @place.input)
}

pub type Batch {
  exports: Map<FileId, Export> = Map(),  // open or closed
  place: Place = Place {},
  position: Bytes = 0,
}

pub fn Batch.new() -> Batch { Batch {} }

pub fn Batch.has(self, id: FileId) -> Bool { @exports.has(id) }

// Takes a sample that has at most one input open. Returns the exports whose trends have to begin
// afresh, each with the point in the total that it counts from.
pub fn Batch.observe(
  edit self,
  outputs: Map<FileId, OpenFile>,
  logs: Set<FileId>,
  sources: Inputs,
  position: Bytes,
) -> Map<FileId, Bytes> {
  open = sources.open.keys().first()
  latest = open else @place.input
  read = if latest is some(id) and sources.last_seen(id) is some(input) { input.offset } else { 0 }
  place = Place { input: latest, start: position - read }
  origin = if place == @place and @position <= position { @position } else { place.start }

  var origins = Map<FileId, Bytes>()
  for id, file in outputs {
    if logs.has(id) or (@exports.get(id) is some(known) and not known.is_still(file, place, open)) {
      _ = @exports.swap_remove(id)
    }

    if logs.has(id) { continue }
    if not @exports.has(id) {
      @exports[id] = Export { file, place, input: open }
      origins[id] = origin
    }

    edit export = @exports[id]
    if open is not none and (export.input else open) != open { export.is_shared = true }

    // If the place has moved, other inputs' bytes would be taken for this one's.
    if not export.is_shared and (place != export.place or file.size < export.file.size) {
      origins[id] = origin
    }

    export.file = file
    export.place = place
    export.input = export.input else open
  }

  @place = place
  @position = position
  origins
}

// An input, and how far ahead it ends.
pub data Reel { name: Text, end: Bytes }

// What a batch changes about a forecast. The defaults are for a job that isn't one.
pub data Plan {
  is_parallel: Bool = false,      // Several inputs are open.
  unshared: Set<FileId> = Set(),  // the open exports that end with the open input
  reels: List<Reel> = [],         // the open or latest input, and then those to come
}

pub fn Batch.plan(self, outputs: [OpenFile], sources: Inputs) -> Plan {
  unshared = outputs.filter(file => @exports.get(file.id)?.is_shared == false)
  Plan {
    is_parallel: sources.open.size > 1,
    unshared: Set.of(unshared.map(file => file.id)),
    reels: @reels(sources),
  }
}

fn Batch.reels(self, sources: Inputs) -> List<Reel> {
  var reels = List<Reel>(), end: Bytes = 0
  if sources.open.is_empty() and @place.input is some(id) and sources.last_seen(id) is some(last) {
    reels.push(Reel { name: last.name, end })
  }

  for input in sources.open.values() + sources.waiting.values() {
    end += input.size - input.offset
    reels.push(Reel { name: input.name, end })
  }

  reels
}
