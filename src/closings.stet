// Notices when outputs are closed, and remembers those that may be incomplete.
import ./fit { Bytes, Doubt, Job, tighter }
import ./snapshot { FileId, Left, OpenFile }

// An output, as a sample saw it.
pub data Seen {
  file: OpenFile,
  name: Text,  // its latest path, which it keeps if it's deleted while it's open
  is_log: Bool,
  is_at_risk: Bool,    // It would be in doubt if it were closed now, however it was left.
  size_limit: Bytes?,  // the tighter of its writers' and its drive's
  reel: FileId?,       // in a batch, the input that it counts toward, if that's known
  is_shared: Bool,     // by all the inputs, as every output is outside a batch
}

// What's found at the path of a file that was seen deleted is another file.
fn Seen.is_out_of_room(self, found: Left?) -> Bool {
  claim result == had_no_room(self, found)

  left = if @file.is_deleted { none } else { found }
  (size, free) = (left?.size else @file.size, left?.free else @file.file_system.free)
  not @is_log and (free == 0 or (@size_limit is some(limit) and size >= limit))
}

// Adds what the sample before knew of the same output.
fn Seen.following(self, before: Seen, can_clear: Bool) -> Seen {
  var seen = copy self
  if not @file.has_path { seen.name = before.name }
  if not can_clear {
    seen.is_at_risk = @is_at_risk or before.is_at_risk
    seen.reel = before.reel
  }

  // A writer that dies at its limit may leave the file open in a process that has none.
  if before.size_limit == @file.size { seen.size_limit = tighter(@size_limit, before.size_limit) }
  seen
}

// An output that's in doubt.
pub data Suspect { name: Text, reel: FileId?, was_warned_of: Bool }

pub fn Seen.suspect(self) -> Suspect {
  Suspect { name: @name, reel: @reel, was_warned_of: @is_at_risk }
}

fn Suspect.doubt(self) -> Doubt {
  if @was_warned_of { :closed_after_warning(@name) } else { :left_without_room(@name) }
}

pub type Closings {
  pub readonly open: Map<FileId, Seen> = Map(),
  pub readonly in_doubt: Set<Suspect> = Set(),  // in order of closing
}

pub fn Closings.new() -> Closings { Closings {} }

// Takes the open outputs as this sample alone shows them, and what was found of those just closed.
// With no input open, or several in a batch, a sample shows nothing of where an output was heading,
// or whose it is. So it can put one at risk, but `can_clear` is false.
pub fn Closings.observe(
  edit self,
  outputs: Map<FileId, Seen>,
  left: Map<FileId, Left>,
  has_new_input: Bool,
  can_clear: Bool,
) {
  claim every suspect: Suspect {
    @in_doubt.has(suspect)
      == (not is_tried_again(suspect, outputs, can_clear)
        and ((old @in_doubt).has(suspect) or any id, before in old @open {
          before.suspect() == suspect
            and (before.is_at_risk or had_no_room(before, left.get(id)))
            and not (outputs.get(id) is some(now) and is_same(before.file, now.file, has_new_input))
        }))
  }

  // No output that may be incomplete is forgotten.
  claim every id, before in old @open {
    if before.is_at_risk or had_no_room(before, left.get(id)) {
      (outputs.get(id) is some(now) and is_same(before.file, now.file, has_new_input))
        or @in_doubt.has(before.suspect())
        or is_tried_again(before.suspect(), outputs, can_clear)
    }
  }

  claim every id, now in outputs {
    @open.get(id) is some(seen)
      and (seen.file, seen.is_log) == (now.file, now.is_log)
      and (seen.size_limit == now.size_limit
        or (seen.size_limit == tighter(now.size_limit, now.file.size)
          and (old @open).get(id)?.size_limit == now.file.size))
      and seen.is_at_risk
        == (now.is_at_risk
          or (not can_clear
            and (old @open).get(id) is some(before)
            and before.is_at_risk
            and is_same(before.file, now.file, has_new_input)))
      and (if can_clear { seen.reel == now.reel })
      and if now.file.has_path { seen.name == now.name }
  }

  closed = @open.filter((id, before) => {
    not (outputs.get(id) is some(now) and is_same(before.file, now.file, has_new_input))
  })

  for id, before in closed {
    invariant every suspect: Suspect {
      @in_doubt.has(suspect)
        == ((old @in_doubt).has(suspect) or any other, done in closed {
          done.suspect() == suspect
            and (done.is_at_risk or had_no_room(done, left.get(other)))
            and not _rest.has(other)
        })
    }

    if before.is_at_risk or before.is_out_of_room(left.get(id)) { @in_doubt.add(before.suspect()) }
  }

  end_doubts(edit @in_doubt, outputs, can_clear)

  var open = Map<FileId, Seen>()
  for id, now in outputs {
    open[id] = if not closed.has(id) and @open.get(id) is some(before) {
      now.following(before, can_clear)
    } else {
      now
    }
  }

  @open = open
}

fn end_doubts(edit in_doubt: Set<Suspect>, outputs: Map<FileId, Seen>, can_clear: Bool) {
  claim every suspect: Suspect {
    in_doubt.has(suspect)
      == ((old in_doubt).has(suspect) and not is_tried_again(suspect, outputs, can_clear))
  }

  shared = Set.of(outputs.filter_map((_, seen) => {
    if seen.file.has_path and seen.is_shared { seen.name } else { none }
  }))

  with_reels = Set.of(outputs.filter_map((_, seen) => {
    if seen.file.has_path { (seen.name, seen.reel) } else { none }
  }))

  in_doubt.retain(suspect => {
    not (shared.has(suspect.name) or (can_clear and with_reels.has((suspect.name, suspect.reel))))
  })
}

// Several reels' exports may be in doubt under one path.
pub fn Closings.doubts(self) -> List<Doubt> {
  claim result.is_empty() == @in_doubt.is_empty()

  Set.of(@in_doubt.map(suspect => suspect.doubt())).into_list()
}

// Puts the outputs that are in doubt before the job's other doubts. One that's still at risk rules
// out FITS too, in a sample that can't clear it.
pub fn Closings.add_doubts(self, edit job: Job, can_clear: Bool) {
  claim identical(job, Job { ..old job, doubts: job.doubts })
  claim if job.doubts.is_empty() { (old job).doubts.is_empty() and @in_doubt.is_empty() }
  claim if not can_clear and any _, seen in @open { seen.is_at_risk } {
    not job.doubts.is_empty() or job.verdict() is not :fits
  }

  job.doubts = @doubts() + job.doubts
  if not can_clear and @open.any((_, seen) => seen.is_at_risk) and job.verdict() is :fits {
    job.doubts.push(:no_input)
  }
}

// Between two samples, an output may be closed and deleted, and its inode given to a new one. So a
// new name is only taken for a rename if the conversion has simply carried on. And if another
// process has gone back in the file, it's being overwritten.
pub fn is_same(before: OpenFile, file: OpenFile, has_new_input: Bool) -> Bool {
  if file.size < before.size { return false }
  if file.write_offset() >= before.write_offset() {
    file.name == before.name or not has_new_input
  } else {
    file.name == before.name and file.descendant == before.descendant
  }
}

pub spec fn is_tried_again(suspect: Suspect, outputs: Map<FileId, Seen>, can_clear: Bool) -> Bool {
  any _, seen in outputs {
    seen.file.has_path
      and seen.name == suspect.name
      and (seen.is_shared or (can_clear and seen.reel == suspect.reel))
  }
}

// An export is at or past its limit, or its drive is full: as it was found, or else as last seen.
pub spec fn had_no_room(seen: Seen, found: Left?) -> Bool {
  if seen.is_log { return false }
  was_full = seen.file.file_system.free == 0
  if not seen.file.is_deleted and found is some(left) {
    return (seen.size_limit is some(limit) and left.size >= limit)
      or left.free == 0
      or (left.free is none and was_full)
  }

  (seen.size_limit is some(limit) and seen.file.size >= limit) or was_full
}
