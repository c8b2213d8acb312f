// Open files for tests. Each has its descriptor's number as its inode.
import ./fit { Bytes }
import ./procfs { Descriptor }
import ./snapshot { ClosedFile, FileId, FileSystem, NamedFile, OpenFile }

pub const megabyte = 1_000_000

pub fn drive(id: Int, free: Bytes?) -> FileSystem {
  FileSystem { id, name: "/drive{id}", block_size: 1000, free }
}

pub const roomy = drive(1, 1000 * megabyte)

pub fn reading(number: Int, name: Str, size: Bytes, offset: Bytes) -> OpenFile {
  OpenFile {
    number,
    descriptor: Descriptor { offset, access: :reading, is_appending: false, mount: 1 },
    id: FileId { device: 1, inode: number },
    name,
    size,
    allocated: size,
    file_system: drive(1, 0),
  }
}

// An ordinary output, which is being written at its end.
pub fn writing(number: Int, name: Str, size: Bytes, file_system: FileSystem) -> OpenFile {
  var file = OpenFile { ..reading(number, name, size, size), file_system }
  file.descriptor.access = :writing
  file
}

pub fn closed_at(size: Bytes) -> ClosedFile { ClosedFile { size, allocated: size } }

pub fn named(file: OpenFile) -> NamedFile {
  NamedFile { id: file.id, name: file.name, size: file.size }
}

// The files of a process that has this limit on a file's size.
pub fn limited(files: [OpenFile], size_limit: Bytes?) -> List<OpenFile> {
  files.map(file => OpenFile { ..file, size_limit })
}

// The same file, on one of a descendant's descriptors.
pub fn held_by(descendant: Int, number: Int, file: OpenFile) -> OpenFile {
  OpenFile { ..file, descendant, number }
}
