// Keeps the space that each output counts at toward the quota, once it's closed.
import ./closings { Seen }
import ./fit { Bytes }
import ./identity { has_carried_on }
import ./projection { Projection }
import ./snapshot { ClosedFile, FileId, OpenFile }

pub data Entry {
  file_system: Int,
  allocated: Bytes,
  heading_for: i128? = none,  // a likely final size, which counts instead unless the file is found
}

pub type Ledger { pub readonly entries: Map<FileId, Entry> = Map() }

pub fn Ledger.new() -> Ledger { Ledger {} }

// Keeps what each open output would count at, if it were closed and couldn't be found. Takes the
// outputs of the sample before, too.
pub fn Ledger.record_open(
  edit self,
  projections: [Projection],
  is_parallel: Bool,
  were_open: Map<FileId, Seen>,
  has_new_input: Bool,
) {
  claim every id: FileId {
    if every each in projections { each.file.id != id } {
      @entries.get(id) == (old @entries).get(id)
    }
  }

  for projection in projections {
    has_estimate = projection.basis is :learned(_) | :borrowed(_)
    heading_for: i128? = if is_parallel {
      @last_heading(projection.file, were_open, has_new_input)
    } else if has_estimate and projection.role is :own(_) {
      projection.output.final_size(:likely)
    } else {
      none
    }

    @record(projection.file, heading_for)
  }
}

// For a sample in which nothing is projected.
fn Ledger.last_heading(
  self,
  file: OpenFile,
  were_open: Map<FileId, Seen>,
  has_new_input: Bool,
) -> i128? {
  before = try were_open.get(file.id)
  if not has_carried_on(before.file, file, has_new_input) { return none }
  max(try @entries[file.id].heading_for, file.size)
}

// It takes the place of any other output that had its inode.
fn Ledger.record(edit self, file: OpenFile, heading_for: i128?) {
  claim every other: FileId {
    if other != file.id { @entries.get(other) == (old @entries).get(other) }
  }

  file_system = file.file_system.id

  // A deleted file gives its space back when it's closed.
  @entries[file.id] = if file.is_deleted {
    Entry { file_system, allocated: 0 }
  } else {
    Entry { file_system, allocated: file.allocated, heading_for }
  }
}

// Takes the outputs of the sample before, and what was found of those now closed.
pub fn Ledger.settle(edit self, were_open: Map<FileId, Seen>, closed: Map<FileId, ClosedFile>) {
  claim every id, seen in were_open {
    if not seen.file.is_deleted and closed.get(id) is some(found) {
      @counts(id, seen.file.file_system.id, found.allocated)
    }
  }

  claim every id: FileId {
    if not were_open.has(id) { @entries.get(id) == (old @entries).get(id) }
  }

  for id, seen in were_open {
    if not seen.file.is_deleted and closed.get(id) is some(ClosedFile { allocated, .. }) {
      @entries[id] = Entry { file_system: seen.file.file_system.id, allocated }
    }
  }
}

// The space of the outputs there that aren't in the job.
pub fn Ledger.total_on(self, file_system: Int, in_job: Set<FileId>) -> i128 {
  finished = @entries.filter_map((id, entry) => {
    if entry.file_system == file_system and not in_job.has(id) { entry } else { none }
  })

  finished.sum(entry => entry.heading_for else i128(entry.allocated))
}

pub spec fn Ledger.counts(self, id: FileId, file_system: Int, space: Bytes) -> Bool {
  @entries.get(id) == Entry { file_system, allocated: space, heading_for: none }
}
