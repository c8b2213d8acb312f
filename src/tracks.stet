// Follows the growth of each output from sample to sample.
import ./fit { Bytes }
import ./identity { may_be_same_output }
import ./snapshot { FileId, OpenFile }
import ./trend { Sample, Trend }

// A file's size shows how much has been written, unless it was set ahead, and then the converter's
// offset does. Both are followed, since it takes a few samples to tell which.
pub type Track {
  name: Text,
  by_size: Trend,
  by_offset: Trend,
  began_ahead: Bool,         // When it was first seen, writing had yet to fill it.
  times_set_ahead: Int = 0,  // The size grew, and writing had yet to fill what was added.
}

fn Track.new(file: OpenFile, consumed: Bytes, origin: Bytes) -> Track {
  Track {
    name: file.name,
    by_size: Trend.new(Sample { consumed, written: file.size }, origin),
    by_offset: Trend.new(Sample { consumed, written: file.write_offset() }, origin),
    began_ahead: file.write_offset() < file.size,
  }
}

fn Track.add(edit self, file: OpenFile, consumed: Bytes) {
  // Going back to mend a header loses nothing, but cutting the file short does.
  was_cut = file.size < @by_size.latest.written
  furthest = if was_cut {
    file.write_offset()
  } else {
    max(file.write_offset(), @by_offset.latest.written)
  }

  // Reserving space may take several samples, before any reading or writing.
  before = @by_size.latest
  is_waiting = @by_offset.times_grown == 0 and consumed == before.consumed
  was_set_ahead = file.size > max(before.written, file.write_offset())
    and (before.written <= file.write_offset() or is_waiting)
  if was_set_ahead { @times_set_ahead += 1 }
  if was_cut { @times_set_ahead = 0 }
  @name = file.name
  @by_offset.add(Sample { consumed, written: furthest })
  @by_size.add(Sample { consumed, written: file.size })
}

// Whichever has grown more often. Setting the size ahead doesn't count, and settles a tie.
pub fn Track.trend(self) -> read Trend {
  lead = @by_offset.times_grown - (@by_size.times_grown - @times_set_ahead)
  is_ahead = @began_ahead or @times_set_ahead > 0
  if lead > 0 or (lead == 0 and is_ahead) { @by_offset } else { @by_size }
}

pub type Tracks {
  pub readonly by_file: Map<FileId, Track> = Map(),
  consumed: Bytes = 0,  // of the input, at the last sample
}

pub fn Tracks.new() -> Tracks { Tracks {} }

// Adds a sample of the open outputs. Those in `origins` begin afresh from there. A closed one's
// track is dropped, unless `may_reopen` is true of it.
pub fn Tracks.observe(
  edit self,
  outputs: Map<FileId, OpenFile>,
  consumed: Bytes,
  origins: Map<FileId, Bytes>,
  may_reopen: fn(FileId) -> Bool,
) {
  claim every id, file in outputs {
    if file.id == id { @is_up_to_date(file, consumed) }
  }

  @by_file.retain((id, track) => match outputs.get(id) {
    some(file) =>
      may_be_same_output(track.name, track.by_size.latest.written, file) and not origins.has(id)
    none => may_reopen(id)
  })

  for id, file in outputs {
    invariant every done, seen in outputs {
      if seen.id == done and not _rest.has(done) { @is_up_to_date(seen, consumed) }
    }

    if edit @by_file.get(id) is some(track) {
      track.add(file, consumed)
    } else {
      @by_file[id] = Track.new(file, consumed, origin: origins.get(id) else @consumed)
    }
  }

  @consumed = consumed
}

// The file has a track of its own, with this sample in it.
pub spec fn Tracks.is_up_to_date(self, file: OpenFile, consumed: Bytes) -> Bool {
  @by_file.get(file.id) is some(track)
    and track.by_size.latest == Sample { consumed, written: file.size }
    and track.by_offset.latest.consumed == consumed
    and track.by_offset.latest.written >= file.write_offset()
}
