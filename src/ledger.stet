// Keeps the space that each output counts at toward the quota, once it's closed.
import ./closings { Seen }
import ./fit { Bytes }
import ./snapshot { ClosedFile, FileId, OpenFile }

pub data Entry {
  file_system: Int,
  allocated: Bytes,
  heading_for: i128? = none,  // a likely final size, which counts instead unless the file is found
}

pub type Ledger { pub readonly entries: Map<FileId, Entry> = Map() }

pub fn Ledger.new() -> Ledger { Ledger {} }

// For an output that's open. It takes the place of any other that had its inode.
pub fn Ledger.record(edit self, file: OpenFile, heading_for: i128?) {
  claim every other: FileId {
    if other != file.id { @entries.get(other) == (old @entries).get(other) }
  }

  file_system = file.file_system.id

  // A deleted file gives its space back when it's closed.
  @entries[file.id] = if file.is_deleted {
    Entry { file_system, allocated: 0 }
  } else {
    Entry { file_system, allocated: file.allocated, heading_for }
  }
}

// Takes the outputs of the sample before, and what was found of those now closed.
pub fn Ledger.settle(edit self, were_open: Map<FileId, Seen>, closed: Map<FileId, ClosedFile>) {
  claim every id, seen in were_open {
    if not seen.file.is_deleted and closed.get(id) is some(found) {
      @counts(id, seen.file.file_system.id, found.allocated)
    }
  }

  claim every id: FileId {
    if not were_open.has(id) { @entries.get(id) == (old @entries).get(id) }
  }

  for id, seen in were_open {
    if not seen.file.is_deleted and closed.get(id) is some(ClosedFile { allocated, .. }) {
      @entries[id] = Entry { file_system: seen.file.file_system.id, allocated }
    }
  }
}

// The space of the outputs there that aren't in the job.
pub fn Ledger.total_on(self, file_system: Int, in_job: Set<FileId>) -> i128 {
  finished = @entries.filter_map((id, entry) => {
    if entry.file_system == file_system and not in_job.has(id) { entry } else { none }
  })

  finished.sum(entry => entry.heading_for else i128(entry.allocated))
}

pub spec fn Ledger.counts(self, id: FileId, file_system: Int, space: Bytes) -> Bool {
  @entries.get(id) == Entry { file_system, allocated: space, heading_for: none }
}
