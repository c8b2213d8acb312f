// Notices when outputs are closed, and remembers those that may be incomplete.
import ./fit { Bytes, Job, Output, Unknown, is_held_to, tighter }
import ./identity { has_carried_on }
import ./projection { Projection }
import ./roles { Role }
import ./snapshot { ClosedFile, FileId, OpenFile }

// An output, as a sample saw it.
pub data Seen {
  file: OpenFile,
  name: Text,  // its latest path, which it keeps if it's deleted while it's open
  role: Role,
  is_at_risk: Bool,    // It would be in doubt if it were closed now, however it was left.
  size_limit: Bytes?,  // the tighter of its writers' and its drive's
  reel: FileId?,       // in a batch, the input that it counts toward, if that's known
}

// What one sample shows of the open outputs, which come first in its job. `ahead` is what's left of
// the open inputs.
pub fn seen_in(
  job: Job,
  projections: [Projection],
  ahead: Bytes,
  reel: FileId?,
) -> Map<FileId, Seen> {
  require projections.size <= job.outputs.size
  proved require projections.all_distinct(each => each.file.id)
  claim every id, _ in result {
    any each in projections { each.file.id == id }
  }

  claim every at, each in projections {
    result.get(each.file.id) is some(seen)
      and is_as_seen(seen, each, job.outputs[at], job, ahead)
      and seen.reel == reel
  }

  is_stopped = job.stopped_within(ahead)
  var seen = Map<FileId, Seen>()
  for at, projection in projections {
    (file, role, output) = (projection.file, projection.role, job.outputs[at])
    seen[file.id] = Seen {
      file,
      name: file.name,
      role,
      is_at_risk: is_stopped[at] and role is not :log,
      size_limit: tighter(output.process_limit, job.drives[output.drive].file_limit),
      reel,
    }
  }

  seen
}

// What's found at the path of a file that was seen deleted is another file.
fn Seen.is_out_of_room(self, found: ClosedFile?) -> Bool {
  claim result == had_no_room(self, found)

  closed = if @file.is_deleted { none } else { found }
  (size, free) = (closed?.size else @file.size, closed?.free else @file.file_system.free)
  @role is not :log and (free == 0 or (@size_limit is some(limit) and size >= limit))
}

// Adds what the sample before knew of the same output.
fn Seen.following(self, before: Seen, can_clear: Bool) -> Seen {
  var seen = copy self
  if not @file.has_path { seen.name = before.name }
  if not can_clear {
    seen.is_at_risk = @is_at_risk or before.is_at_risk
    seen.reel = before.reel
  }

  // A writer that dies at its limit may leave the file open in a process that has none.
  if before.size_limit == @file.size { seen.size_limit = tighter(@size_limit, before.size_limit) }
  seen
}

// An output that's in doubt.
pub data Doubt { name: Text, reel: FileId?, was_warned_of: Bool }

pub fn Seen.doubt(self) -> Doubt {
  Doubt { name: @name, reel: @reel, was_warned_of: @is_at_risk }
}

fn Doubt.unknown(self) -> Unknown {
  if @was_warned_of { :closed_after_warning(@name) } else { :left_without_room(@name) }
}

pub type Closings {
  pub readonly is_batch: Bool,
  pub readonly open: Map<FileId, Seen> = Map(),
  pub readonly doubts: Set<Doubt> = Set(),  // in order of closing
}

pub fn Closings.new(is_batch: Bool) -> Closings { Closings { is_batch } }

// Takes the open outputs as this sample alone shows them, and what was found of those just closed.
// With no input open, or several in a batch, a sample shows nothing of where an output was heading,
// or whose it is. So it can put one at risk, but `can_clear` is false.
pub fn Closings.observe(
  edit self,
  outputs: Map<FileId, Seen>,
  found: Map<FileId, ClosedFile>,
  has_new_input: Bool,
  can_clear: Bool,
) {
  claim every doubt: Doubt {
    @doubts.has(doubt)
      == (not is_tried_again(doubt, outputs, @is_batch, can_clear)
        and ((old @doubts).has(doubt) or any id, before in old @open {
          before.doubt() == doubt
            and (before.is_at_risk or had_no_room(before, found.get(id)))
            and not (outputs.get(id) is some(now)
              and has_carried_on(before.file, now.file, has_new_input))
        }))
  }

  // No output that may be incomplete is forgotten.
  claim every id, before in old @open {
    if before.is_at_risk or had_no_room(before, found.get(id)) {
      (outputs.get(id) is some(now) and has_carried_on(before.file, now.file, has_new_input))
        or @doubts.has(before.doubt())
        or is_tried_again(before.doubt(), outputs, @is_batch, can_clear)
    }
  }

  claim every id, now in outputs {
    @open.get(id) is some(seen)
      and (seen.file, seen.role) == (now.file, now.role)
      and (seen.size_limit == now.size_limit
        or (seen.size_limit == tighter(now.size_limit, now.file.size)
          and (old @open).get(id)?.size_limit == now.file.size))
      and seen.is_at_risk
        == (now.is_at_risk
          or (not can_clear
            and (old @open).get(id) is some(before)
            and before.is_at_risk
            and has_carried_on(before.file, now.file, has_new_input)))
      and (if can_clear { seen.reel == now.reel })
      and if now.file.has_path { seen.name == now.name }
  }

  closed = @open.filter((id, before) => {
    not (outputs.get(id) is some(now) and has_carried_on(before.file, now.file, has_new_input))
  })

  for id, before in closed {
    invariant every doubt: Doubt {
      @doubts.has(doubt)
        == ((old @doubts).has(doubt) or any other, done in closed {
          done.doubt() == doubt
            and (done.is_at_risk or had_no_room(done, found.get(other)))
            and not _rest.has(other)
        })
    }

    if before.is_at_risk or before.is_out_of_room(found.get(id)) { @doubts.add(before.doubt()) }
  }

  end_doubts(edit @doubts, outputs, @is_batch, can_clear)

  var open = Map<FileId, Seen>()
  for id, now in outputs {
    open[id] = if not closed.has(id) and @open.get(id) is some(before) {
      now.following(before, can_clear)
    } else {
      now
    }
  }

  @open = open
}

// A doubt ends when its path is written again. In a batch, another reel's export may have that
// path, so it takes the same reel's, or one that they share.
fn end_doubts(
  edit doubts: Set<Doubt>,
  outputs: Map<FileId, Seen>,
  is_batch: Bool,
  can_clear: Bool,
) {
  claim every doubt: Doubt {
    doubts.has(doubt)
      == ((old doubts).has(doubt) and not is_tried_again(doubt, outputs, is_batch, can_clear))
  }

  for_any_reel = Set.of(outputs.filter_map((_, seen) => {
    if seen.file.has_path and (not is_batch or seen.role is :shared) { seen.name } else { none }
  }))

  with_reels = Set.of(outputs.filter_map((_, seen) => {
    if seen.file.has_path { (seen.name, seen.reel) } else { none }
  }))

  // The search for a proof is slow without these.
  prove every doubt: Doubt {
    for_any_reel.has(doubt.name) == any _, seen in outputs {
      seen.file.has_path and seen.name == doubt.name and (not is_batch or seen.role is :shared)
    }
  }

  prove every doubt: Doubt {
    with_reels.has((doubt.name, doubt.reel)) == any _, seen in outputs {
      seen.file.has_path and seen.name == doubt.name and seen.reel == doubt.reel
    }
  }

  doubts.retain(doubt => {
    not (for_any_reel.has(doubt.name) or (can_clear and with_reels.has((doubt.name, doubt.reel))))
  })
}

// Several reels' exports may be in doubt under one path.
pub fn Closings.unknowns(self) -> List<Unknown> {
  claim result.is_empty() == @doubts.is_empty()

  Set.of(@doubts.map(doubt => doubt.unknown())).into_list()
}

// Puts the outputs that are in doubt before the job's other unknowns. One that's still at risk
// rules out FITS too, in a sample that can't clear it.
pub fn Closings.add_unknowns(self, edit job: Job, can_clear: Bool) {
  claim identical(job, Job { ..old job, unknowns: job.unknowns })
  claim if job.unknowns.is_empty() { (old job).unknowns.is_empty() and @doubts.is_empty() }
  claim if not can_clear and any _, seen in @open { seen.is_at_risk } {
    not job.unknowns.is_empty() or job.verdict() is not :fits
  }

  job.unknowns = @unknowns() + job.unknowns
  if not can_clear and @open.any((_, seen) => seen.is_at_risk) and job.verdict() is :fits {
    job.unknowns.push(:still_at_risk)
  }
}

// The rules on doubts, written apart from the code above.

pub spec fn is_as_seen(
  seen: Seen,
  projection: Projection,
  output: Output,
  job: Job,
  ahead: Int,
) -> Bool {
  (seen.file, seen.role) == (projection.file, projection.role)
    and seen.name == seen.file.name
    and seen.is_at_risk == (seen.role is not :log and fit.is_stopped_within(job, output, ahead))
    and is_held_to(seen.size_limit, output.process_limit)
    and is_held_to(seen.size_limit, job.drives.get(output.drive)?.file_limit)
}

pub spec fn is_tried_again(
  doubt: Doubt,
  outputs: Map<FileId, Seen>,
  is_batch: Bool,
  can_clear: Bool,
) -> Bool {
  any _, seen in outputs {
    seen.file.has_path
      and seen.name == doubt.name
      and (not is_batch or seen.role is :shared or (can_clear and seen.reel == doubt.reel))
  }
}

// An export is at or past its limit, or its drive is full: as it was found, or else as last seen.
pub spec fn had_no_room(seen: Seen, found: ClosedFile?) -> Bool {
  if seen.role is :log { return false }
  was_full = seen.file.file_system.free == 0
  if not seen.file.is_deleted and found is some(closed) {
    return (seen.size_limit is some(limit) and closed.size >= limit)
      or closed.free == 0
      or (closed.free is none and was_full)
  }

  (seen.size_limit is some(limit) and seen.file.size >= limit) or was_full
}
