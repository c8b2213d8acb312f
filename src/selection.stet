// Chooses which of a sample's files are inputs, which are outputs, and which outputs are logs.
import ./identity { looks_the_same }
import ./inputs { Inputs }
import ./snapshot { FileId, OpenFile, Snapshot }
import ./stated { Stated }

const standard_output = 1
const standard_error = 2

pub data Selection {
  sources: List<OpenFile>,  // each descriptor that's reading an input
  outputs: Map<FileId, OpenFile>,
  logs: Set<FileId>,  // among the outputs
}

pub type Selector {
  ignored: Map<FileId, OpenFile> = Map(),  // as each was first seen
  log_until: Map<FileId, i128> = Map(),    // the size that standard output has to pass to be no log
}

pub fn Selector.new() -> Selector { Selector {} }

// Takes the inputs as they were before this sample.
pub fn Selector.select(edit self, snapshot: Snapshot, stated: Stated, inputs: Inputs) -> Selection {
  claim every file in snapshot.files {
    if (old self).is_open_output(file, snapshot, stated, inputs) { result.outputs.has(file.id) }
  }

  claim every id, file in result.outputs {
    file.id == id
      and snapshot.files.has(file)
      and (old self).is_open_output(file, snapshot, stated, inputs)
  }

  claim every id in result.logs { is_standard_stream(id, snapshot.files) }
  claim every file in result.sources {
    snapshot.files.has(file) and (stated.inputs.is_empty() or inputs.has_named(file.id))
  }

  files = snapshot.files.filter(file => not @is_ignored(file, snapshot, stated))
  @remember_ignored(snapshot, stated)
  outputs = furthest_writers(files.filter(file => is_output(file, inputs)))
  sources = files.filter(file => is_input(file, outputs, stated, inputs))
  logs = @logs_among(files.filter(file => outputs.has(file.id)))
  Selection { sources, outputs, logs }
}

// The outputs that `select` will find in this sample.
pub fn Selector.output_ids(
  self,
  snapshot: Snapshot,
  stated: Stated,
  inputs: Inputs,
) -> Set<FileId> {
  Set.of(snapshot.files.filter_map(file => {
    if is_output(file, inputs) and not @is_ignored(file, snapshot, stated) { file.id } else { none }
  }))
}

// Once an ignored file is deleted, an output may be given its inode. So unless the user's path
// still leads to a file, it has to look like the one that was named.
fn Selector.is_ignored(self, file: OpenFile, snapshot: Snapshot, stated: Stated) -> Bool {
  claim if result {
    any each in stated.ignored { each.id == file.id }
  }

  named = stated.ignored.first_where(each => each.id == file.id) else return false
  match @ignored.get(file.id) {
    some(first) => looks_the_same(first.name, first.size, file.name, file.size)
    none => snapshot.has_path_to(file) or file.size == named.size
  }
}

fn Selector.remember_ignored(edit self, snapshot: Snapshot, stated: Stated) {
  for file in snapshot.files {
    if @is_ignored(file, snapshot, stated)
        and snapshot.has_path_to(file)
        and not @ignored.has(file.id) {
      @ignored[file.id] = file
    }
  }
}

fn is_input(
  file: OpenFile,
  outputs: Map<FileId, OpenFile>,
  stated: Stated,
  inputs: Inputs,
) -> Bool {
  if stated.inputs.is_empty() {
    file.descriptor.access is :reading and not outputs.has(file.id)
  } else {
    file.descriptor.access is :reading | :both and inputs.is_named(file)
  }
}

// A named input may be open for writing as well. But one that's only being written takes space like
// any other output.
fn is_output(file: OpenFile, inputs: Inputs) -> Bool {
  file.descriptor.access is :writing or (file.is_writable() and not inputs.is_named(file))
}

// Each file once, by the descriptor that has written furthest.
fn furthest_writers(files: [OpenFile]) -> Map<FileId, OpenFile> {
  claim every file in files {
    result.get(file.id) is some(chosen) and chosen.write_offset() >= file.write_offset()
  }

  claim every id, file in result { file.id == id and files.has(file) }

  var outputs = Map<FileId, OpenFile>()
  for file in files {
    if outputs.get(file.id) is some(other) and other.write_offset() >= file.write_offset() {
      continue
    }

    outputs[file.id] = file
  }

  outputs
}

// Standard error is a log. So is a descendant's standard output beside an export of its own, and
// the named process's beside anyone's.
fn Selector.logs_among(edit self, outputs: [OpenFile]) -> Set<FileId> {
  claim every id in result { is_standard_stream(id, outputs) }

  var logs = Set.of(outputs.filter(file => file.number == standard_error).map(file => file.id))
  printed = outputs.filter(file => file.number == standard_output)
  first = printed.first_where(file => file.descendant is none)
  for file in printed {
    if file.descendant is none { continue }
    own = outputs.filter(other => other.descendant == file.descendant and other.id != first?.id)
    if @is_log_beside(file, own, logs) { logs.add(file.id) }
  }

  if first is some(file) and @is_log_beside(file, outputs, logs) { logs.add(file.id) }
  logs
}

// Standard output is a log if the export is going to some other file that has a name, and isn't
// just scratch space. If it's then left alone, it's still a log until it has gained more than that
// file held, which shows that the file was only a step on the way.
fn Selector.is_log_beside(
  edit self,
  printed: OpenFile,
  outputs: [OpenFile],
  logs: Set<FileId>,
) -> Bool {
  others = outputs.filter(file => file.id != printed.id and not logs.has(file.id))
  if others.filter(file => not file.is_deleted).map(file => file.size).max() is some(largest) {
    edit until = @log_until.get_or_insert(printed.id, 0)
    until = max(until, i128(printed.size) + largest)
    return true
  }

  others.is_empty() and @log_until.get(printed.id) is some(until) and printed.size <= until
}

// What an output is, and what may be a log, written apart from the code above.

pub spec fn Selector.is_open_output(
  self,
  file: OpenFile,
  snapshot: Snapshot,
  stated: Stated,
  inputs: Inputs,
) -> Bool {
  not @is_ignored(file, snapshot, stated) and match file.descriptor.access {
    :writing => true
    :both => not inputs.is_named(file)
    :reading | :neither => false
  }
}

pub spec fn is_standard_stream(id: FileId, files: [OpenFile]) -> Bool {
  any file in files { file.id == id and file.number is 1 | 2 }
}
