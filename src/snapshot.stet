// What one look at a process shows.
import ./fit { BlockSize, Bytes }
import ./procfs { Descriptor }

pub data FileId { device: Int, inode: Int }

// A file that the user named, which the process may or may not have open.
pub data NamedFile { id: FileId, name: Text, size: Bytes }

pub data FileSystem {
  id: Int,
  name: Text,
  block_size: BlockSize,
  free: Bytes?,
  file_limit: Bytes? = none,
}

// A regular file, as seen through one descriptor.
pub data OpenFile {
  number: Int,
  descriptor: Descriptor,
  id: FileId,
  name: Text,
  has_path: Bool = true,  // If not, its name only describes it.
  size: Bytes,
  allocated: Bytes,
  is_deleted: Bool = false,
  file_system: FileSystem,
}

pub data Snapshot {
  files: List<OpenFile>,
  file_size_limit: Bytes?,
  memory: Bytes,
  named: List<NamedFile> = [],  // the files that the user's paths lead to now
}

pub fn OpenFile.is_writable(self) -> Bool { @descriptor.access is :writing | :both }

// A descriptor that appends has no offset worth the name until its first write.
pub fn OpenFile.write_offset(self) -> Bytes {
  if @descriptor.is_appending { @size } else { @descriptor.offset }
}

pub fn Snapshot.has_path_to(self, file: OpenFile) -> Bool { @named.any(each => each.id == file.id) }
