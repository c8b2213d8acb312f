// Gathers the drives that a job writes to, each with its free space and its limits.
import ./fit { Bytes, Drive, is_held_to, tighter }
import ./inputs
import ./ledger { Ledger }
import ./snapshot { FileId, FileSystem, OpenFile, Snapshot }
import ./stated { Stated }

// By the file system's ID: those of the open outputs, and then the rest of `expected`. The quota
// counts what the ledger has of each, apart from the outputs that are in the job.
pub fn gather(
  outputs: [OpenFile],
  expected: [FileSystem],
  snapshot: Snapshot,
  stated: Stated,
  ledger: Ledger,
  in_job: Set<FileId>,
) -> Map<Int, Drive> {
  proved require every file in outputs { snapshot.files.has(file) }
  claim if succeeds {
    every file in outputs {
      result.get(file.file_system.id) is some(drive)
        and is_within(drive, file.file_system, stated)
        and is_as_read(drive, file.file_system.id, snapshot.files, stated)
    }
  }

  claim if succeeds {
    every id, drive in result {
      is_drive_of(drive, id, snapshot, stated) and drive.finished == ledger.total_on(id, in_job)
    }
  }

  var drives = drives_under(outputs, stated, ledger, in_job)
  add_idle(edit drives, expected, snapshot, stated, ledger, in_job)
  drives
}

// Where two readings of one file system differ, it keeps the tighter.
fn drives_under(
  outputs: [OpenFile],
  stated: Stated,
  ledger: Ledger,
  in_job: Set<FileId>,
) -> Map<Int, Drive> {
  claim if succeeds {
    every file in outputs {
      result.get(file.file_system.id) is some(drive) and is_within(drive, file.file_system, stated)
    }
  }

  claim if succeeds {
    every id, drive in result {
      is_as_read(drive, id, outputs, stated)
        and drive.quota == stated.quota
        and drive.finished == ledger.total_on(id, in_job)
        and is_held_to(drive.file_limit, stated.drive_limit)
    }
  }

  var drives = Map<Int, Drive>()
  for at, file in outputs {
    invariant every done in outputs[..at] {
      drives.get(done.file_system.id) is some(drive) and is_within(drive, done.file_system, stated)
    }

    invariant every _, drive in drives {
      drive.quota == stated.quota and is_held_to(drive.file_limit, stated.drive_limit)
    }

    seen = file.file_system
    if edit drives.get(seen.id) is some(drive) {
      drive.free = tighter(drive.free, seen.free)
      drive.file_limit = tighter(drive.file_limit, seen.file_limit)
      drive.block_size = max(drive.block_size, seen.block_size)
    } else {
      drives[seen.id] = drive_for(seen, stated, ledger, in_job)
    }
  }

  drives
}

fn drive_for(seen: FileSystem, stated: Stated, ledger: Ledger, in_job: Set<FileId>) -> Drive {
  Drive {
    name: seen.name,
    block_size: seen.block_size,
    free: seen.free,
    file_limit: tighter(seen.file_limit, stated.drive_limit),
    quota: stated.quota,
    finished: Bytes.of(ledger.total_on(seen.id, in_job)) else fail inputs.TooLarge {},
  }
}

// Adds those of these file systems that have no open output, with their free space as it is now.
fn add_idle(
  edit drives: Map<Int, Drive>,
  needed: [FileSystem],
  snapshot: Snapshot,
  stated: Stated,
  ledger: Ledger,
  in_job: Set<FileId>,
) {
  claim every id, drive in old drives { drives.get(id) == drive }
  claim every id, drive in drives {
    (old drives).get(id) == drive
      or (is_idle_as_read(drive, id, snapshot, stated)
        and drive.finished == ledger.total_on(id, in_job))
  }

  claim if needed.is_empty() { identical(drives, old drives) }

  for seen in needed {
    if drives.has(seen.id) { continue }
    drives[seen.id] =
      drive_for(FileSystem { ..seen, free: snapshot.free.get(seen.id) }, stated, ledger, in_job)
  }
}

// What it means for a drive to stand for a file system, written apart from the code above.

// The drive is no roomier than it was seen or stated to be.
pub spec fn is_within(drive: Drive, seen: FileSystem, stated: Stated) -> Bool {
  is_held_to(drive.free, seen.free)
    and is_held_to(drive.file_limit, seen.file_limit)
    and is_held_to(drive.file_limit, stated.drive_limit)
    and drive.quota == stated.quota
    and drive.block_size >= seen.block_size
}

// No ceiling is made up, or taken from another file system.
pub spec fn is_as_read(drive: Drive, id: Int, files: [OpenFile], stated: Stated) -> Bool {
  (any file in files {
    file.file_system.id == id and file.file_system.free == drive.free
  })
    and (drive.file_limit == stated.drive_limit or any file in files {
      file.file_system.id == id and file.file_system.file_limit == drive.file_limit
    })
}

spec fn is_idle_as_read(drive: Drive, id: Int, snapshot: Snapshot, stated: Stated) -> Bool {
  drive.free == snapshot.free.get(id)
    and drive.quota == stated.quota
    and is_held_to(drive.file_limit, stated.drive_limit)
}

// Whether or not anything is open there, it has the stated limits and this sample's free space.
pub spec fn is_drive_of(drive: Drive, id: Int, snapshot: Snapshot, stated: Stated) -> Bool {
  drive.quota == stated.quota
    and is_held_to(drive.file_limit, stated.drive_limit)
    and (drive.free == snapshot.free.get(id) or is_as_read(drive, id, snapshot.files, stated))
}
