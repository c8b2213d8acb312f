// Turns a series of snapshots into forecasts: tells inputs from outputs, keeps a trend for each
// output, and puts the outputs on their file systems.
import ./fit { Bytes, Doubt, Drive, Growth, Job, Output }
import ./inputs { Inputs, Progress }
import ./snapshot { FileId, FileSystem, NamedFile, OpenFile, Snapshot }
import ./trend { Estimate, Outlook, Sample, Trend }

const standard_output = 1
const standard_error = 2

// What an output's projection rests on.
pub type Basis = learned(Estimate) | log | nothing_yet

pub data Projection { output: Output, basis: Basis }

pub data Forecast { progress: Progress, projections: List<Projection>, job: Job }

// No input is open, or no output is.
pub fn Forecast.is_between_files(self) -> Bool {
  @progress.stage is not :reading or @job.doubts.has(:no_output)
}

// A file's size shows how much has been written, unless it was set ahead, and then the converter's
// offset does. Both are followed, since it takes a few samples to tell which.
type Track { by_size: Trend, by_offset: Trend }

// A descriptor that appends has no offset worth the name until its first write.
fn write_offset(file: OpenFile) -> Bytes {
  if file.descriptor.is_appending { file.size } else { file.descriptor.offset }
}

fn Track.new(file: OpenFile, consumed: Bytes, origin: Bytes) -> Track {
  Track {
    by_size: Trend.new(Sample { consumed, written: file.size }, origin),
    by_offset: Trend.new(Sample { consumed, written: write_offset(file) }, origin),
  }
}

fn Track.add(edit self, file: OpenFile, consumed: Bytes) {
  // Going back to mend a header loses nothing, but cutting the file short does.
  was_cut = file.size < @by_size.latest.written
  furthest = if was_cut {
    write_offset(file)
  } else {
    max(write_offset(file), @by_offset.latest.written)
  }

  @by_offset.add(Sample { consumed, written: furthest })
  @by_size.add(Sample { consumed, written: file.size })
}

fn Track.trend(self) -> read Trend {
  if @by_offset.times_grown > @by_size.times_grown { @by_offset } else { @by_size }
}

// What the user has said about the job.
pub data Stated {
  drive_limit: Bytes? = none,
  quota: Bytes? = none,
  inputs: List<NamedFile> = [],  // if there are any, no other file is an input
  ignored: List<NamedFile> = [],
}

data Stored { file_system: Int, allocated: Bytes }

pub type Watch {
  stated: Stated,
  inputs: Inputs,
  tracks: Map<FileId, Track> = Map(),      // of the outputs that are open
  stored: Map<FileId, Stored> = Map(),     // of those that have been closed too
  ignored: Map<FileId, OpenFile> = Map(),  // as each was first seen
  consumed: Bytes = 0,
}

pub fn Watch.new(stated: Stated = Stated {}) -> Watch {
  Watch { stated, inputs: Inputs.new(stated.inputs) }
}

pub fn Watch.observe(edit self, snapshot: Snapshot) -> Forecast {
  files = snapshot.files.filter(file => not @is_ignored(file))
  @remember_ignored(snapshot.files)
  outputs = outputs_among(files.filter(file => @is_output(file)))
  progress = @inputs.observe(files.filter(file => @is_input(file, outputs)))
  @follow(outputs, progress.consumed)
  logs = logs_among(files.filter(file => outputs.has(file.id)))
  var drives = Map<Int, Drive>(), projections = List<Projection>()
  for id, file in outputs {
    outlook = Outlook {
      remaining: progress.remaining,
      memory: snapshot.memory,
      is_appended: file.descriptor.is_appending,
    }

    drive = add_drive(edit drives, file.file_system)
    projections.push(project(file, drive, @tracks[id].trend(), outlook, logs.has(id)))
  }

  for id, edit drive in drives {
    drive.file_limit = tighter(drive.file_limit, @stated.drive_limit)
    drive.quota = @stated.quota
    drive.finished = @finished_on(id)
  }

  job = Job {
    remaining: progress.remaining,
    outputs: projections.map(projection => projection.output),
    drives: drives.values(),
    process_limit: snapshot.file_size_limit,
    doubts: doubts(progress, projections, has_only_logs: outputs.size == logs.size),
  }

  Forecast { progress, projections, job }
}

// Once an ignored file is deleted, an output may be given its inode.
fn Watch.is_ignored(self, file: OpenFile) -> Bool {
  is_new =
    @ignored.get(file.id) is some(first) and file.name != first.name and file.size != first.size
  @stated.ignored.any(each => each.id == file.id) and not is_new
}

fn Watch.remember_ignored(edit self, files: [OpenFile]) {
  for file in files {
    if @is_ignored(file) and not @ignored.has(file.id) { @ignored[file.id] = file }
  }
}

fn Watch.is_input(self, file: OpenFile, outputs: Map<FileId, OpenFile>) -> Bool {
  if @stated.inputs.is_empty() {
    file.descriptor.access is :reading and not outputs.has(file.id)
  } else {
    file.descriptor.access is :reading | :both and @inputs.is_named(file)
  }
}

// A named input may be open for writing as well. But one that's only being written takes space like
// any other output.
fn Watch.is_output(self, file: OpenFile) -> Bool {
  file.descriptor.access is :writing or (file.is_writable() and not @inputs.is_named(file))
}

// Each file once, by the descriptor that has written furthest.
fn outputs_among(files: [OpenFile]) -> Map<FileId, OpenFile> {
  var outputs = Map<FileId, OpenFile>()
  for file in files {
    if outputs.get(file.id) is some(other) and write_offset(other) >= write_offset(file) {
      continue
    }

    outputs[file.id] = file
  }

  outputs
}

// Standard error is a log. So is standard output, if the export is going to some other file that
// has a name, and isn't just scratch space.
fn logs_among(outputs: [OpenFile]) -> Set<FileId> {
  var logs = Set.of(outputs.filter(file => file.number == standard_error).map(file => file.id))
  if outputs.first_where(file => file.number == standard_output) is some(printed)
      and outputs.any(
        file => file.id != printed.id and not logs.has(file.id) and not file.is_deleted
      ) {
    logs.add(printed.id)
  }

  logs
}

fn Watch.follow(edit self, outputs: Map<FileId, OpenFile>, consumed: Bytes) {
  @tracks.retain((id, _) => outputs.has(id))
  for id, file in outputs {
    if edit @tracks.get(id) is some(track) {
      track.add(file, consumed)
    } else {
      @tracks[id] = Track.new(file, consumed, origin: @consumed)
    }

    // A deleted file gives its space back when it's closed.
    allocated = if file.is_deleted { 0 } else { file.allocated }
    @stored[id] = Stored { file_system: file.file_system.id, allocated }
  }

  @consumed = consumed
}

fn Watch.finished_on(self, file_system: Int) -> Bytes {
  inputs.total(@stored.filter_map((id, stored) => {
    if stored.file_system == file_system and not @tracks.has(id) { stored.allocated } else { none }
  }))
}

// Returns the drive's position. Where two readings of one file system differ, it keeps the tighter.
fn add_drive(edit drives: Map<Int, Drive>, seen: FileSystem) -> Size {
  edit drive = drives.get_or_insert(seen.id, Drive {
    name: seen.name,
    block_size: seen.block_size,
    free: seen.free,
    file_limit: seen.file_limit,
  })

  drive.free = tighter(drive.free, seen.free)
  drive.file_limit = tighter(drive.file_limit, seen.file_limit)
  drive.block_size = max(drive.block_size, seen.block_size)
  drives.keys().find(seen.id) else panic("the drive was just added")
}

fn tighter(first: Bytes?, second: Bytes?) -> Bytes? {
  if first is some(a) and second is some(b) { min(a, b) } else { first else second }
}

fn project(
  file: OpenFile,
  drive: Size,
  trend: Trend,
  outlook: Outlook,
  is_log: Bool,
) -> Projection {
  basis: Basis = match trend.estimate(outlook) {
    some(estimate) => :learned(estimate)
    none => if is_log { :log } else { :nothing_yet }
  }

  growth = match basis {
    :learned(estimate) => estimate.growth
    :log => trend.rough_growth(outlook.remaining)
    :nothing_yet => Growth { low: 0, likely: 0, high: 0 }
  }

  (name, size, allocated) = (file.name, file.size, file.allocated)
  Projection {
    output: Output { name, drive, size, written: trend.latest.written, allocated, growth },
    basis,
  }
}

fn doubts(progress: Progress, projections: [Projection], has_only_logs: Bool) -> List<Doubt> {
  claim result.is_empty()
    == (progress.stage is not :idle
      and progress.growing.size == 0
      and not has_only_logs
      and every projection in projections { projection.basis is not :nothing_yet })

  if progress.stage is :idle { return [:no_input] }
  if has_only_logs { return [:no_output] }
  unlearned = projections.filter(projection => projection.basis is :nothing_yet)
  progress.growing.map(name => Doubt.input_growing(name))
    + unlearned.map(projection => Doubt.not_learned(projection.output.name))
}
