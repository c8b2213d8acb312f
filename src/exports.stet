// What a batch has on record of one export, and whether an open file is still that export.
import ./fit { Bytes }
import ./identity { has_carried_on }
import ./kinds { Example }
import ./roles { Role }
import ./snapshot { FileId, OpenFile }
import ./trend { Lesson }

// The input that's open, or else the one that was open last, and where it begins in the total.
pub data Place { input: FileId? = none, start: Bytes = 0 }

// How far a batch had got at one of its samples.
pub data Reached {
  sample: Int = 0,
  open: FileId? = none,  // the input that's open
  place: Place = Place {},
  position: Bytes = 0,  // in the total
}

pub type ExportRole = Role where it is :own(_) | :shared

pub data Export {
  role: ExportRole,
  first_name: Text,
  input: FileId? = none,  // the first that it was seen open with
  largest: Bytes,
  lesson: Lesson? = none,

  // As the last sample that saw it found them.
  last: Reached,
  file: OpenFile,
  size_limit: Bytes? = none,
}

pub fn Export.new(file: OpenFile, now: Reached) -> Export {
  role: ExportRole = :own(kinds.kind_of(file))
  Export { role, first_name: file.name, largest: file.size, last: now, file }
}

pub fn Export.update(edit self, file: OpenFile, size_limit: Bytes?, now: Reached) {
  if now.open is not none and (@input else now.open) != now.open { @role = :shared }
  @input = @input else now.open
  @largest = max(@largest, file.size)
  @last = now
  @file = file
  @size_limit = size_limit
}

// One that's open with no input may yet turn out to be the next input's.
pub fn Export.as_example(self, is_open: Bool) -> Example? {
  :own(kind) = @role else return none
  Example {
    kind,
    name: @first_name,
    input: if is_open { @input } else { @input else @last.place.input },
    largest: @largest,
    lesson: @lesson,
    is_gone: @file.is_deleted,
    stray_space: if is_open and @input is none { max(@file.size, @file.allocated) } else { 0 },
    sample: @last.sample,
    file_system: @file.file_system,
    size_limit: @size_limit,
  }
}

// What an open file is to the export that's on record for its inode.
pub type Sequel =
  | continued
  | begun_again  // It's still one output, but its trend so far says nothing about the rest.
  | replaced     // It's another output.

pub fn Export.compare(self, file: OpenFile, now: Reached) -> Sequel {
  if @is_replaced_by(file, now) {
    :replaced
  } else if @has_begun_again(file, now) {
    :begun_again
  } else {
    :continued
  }
}

// A file that's emptied or overwritten for each input is a new export each time. One that's begun
// again for the same input isn't.
fn Export.is_replaced_by(self, file: OpenFile, now: Reached) -> Bool {
  if file.name == @file.name {
    if @role is :shared { return file.size < @file.size }
    if @input is none or @input == now.open { return false }
  }

  // Going back in a file can't be to mend its header if it was closed in between.
  was_closed = @last.sample < now.sample - 1
  if was_closed and file.write_offset() < @file.write_offset() { return true }
  not has_carried_on(@file, file, has_new_input: now.place.input != @last.place.input)
}

// If the place has moved, other inputs' bytes would be taken for this one's. And one that was
// opened before a second pass would count from the end of the first. A second pass may also
// overwrite the first's output, without emptying it.
fn Export.has_begun_again(self, file: OpenFile, now: Reached) -> Bool {
  now.place != @last.place
    or file.size < @file.size
    or (@input is none and now.open is not none)
    or (now.position < @last.position and file.write_offset() < file.size)
}
