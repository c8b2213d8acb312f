// What one look at a process shows, or at all the processes of a batch.
import ./fit { BlockSize, Bytes }
import ./procfs { Descriptor }

pub data FileId { device: Int, inode: Int }

// A file that the user named, which the process may or may not have open.
pub data NamedFile { id: FileId, name: Text, size: Bytes }

pub data FileSystem {
  id: Int,
  name: Text,
  block_size: BlockSize,
  free: Bytes?,
  file_limit: Bytes? = none,
}

// A regular file, as seen through one descriptor.
pub data OpenFile {
  number: Int,
  descriptor: Descriptor,
  id: FileId,
  name: Text,
  has_path: Bool = true,  // If not, its name only describes it.
  size: Bytes,
  allocated: Bytes,
  is_deleted: Bool = false,
  file_system: FileSystem,
  size_limit: Bytes? = none,  // the largest file that the descriptor's process may write
  descendant: Int? = none,    // that process's ID, unless it's the one that the user named
}

// A closed output, as it was found at its path.
pub data ClosedFile { size: Bytes, allocated: Bytes, free: Bytes? = none }

pub data Snapshot {
  files: List<OpenFile>,
  memory: Bytes,
  named: List<NamedFile> = [],    // the files that the user's paths lead to now
  unwatched: List<Int> = [],      // the processes of a batch that couldn't be read
  free: Map<Int, Bytes> = Map(),  // by ID, on each file system that a batch has written to

  // Each output that has just been closed, if it's still where it was last seen.
  closed: Map<FileId, ClosedFile> = Map(),
}

pub fn OpenFile.is_writable(self) -> Bool { @descriptor.access is :writing | :both }

// A descriptor that appends has no offset worth the name until its first write.
pub fn OpenFile.write_offset(self) -> Bytes {
  if @descriptor.is_appending { @size } else { @descriptor.offset }
}

pub fn Snapshot.has_path_to(self, file: OpenFile) -> Bool { @named.any(each => each.id == file.id) }

// For each file that has one, the tightest limit among its writers.
pub fn Snapshot.size_limits(self) -> Map<FileId, Bytes> {
  claim every id: FileId { @is_tightest_limit(id, result.get(id)) }

  var limits = Map<FileId, Bytes>()
  for file in @files {
    if file.is_writable() and file.size_limit is some(limit) {
      limits[file.id] = min(limit, limits.get(file.id) else limit)
    }
  }

  limits
}

pub spec fn Snapshot.is_tightest_limit(self, id: FileId, applied: Bytes?) -> Bool {
  (every file in @files {
    if file.id == id and file.is_writable() and file.size_limit is some(limit) {
      applied is some(bytes) and bytes <= limit
    }
  })
    and (applied is none or any file in @files {
      file.id == id and file.is_writable() and file.size_limit == applied
    })
}
