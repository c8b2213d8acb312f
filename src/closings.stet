// Notices when outputs are closed, and remembers those that may be incomplete.
import ./fit { Doubt, Job }
import ./snapshot { FileId, OpenFile }

// An output, as the last sample saw it.
pub data Seen {
  file: OpenFile,
  name: Text,        // its latest path, which it keeps if it's deleted while it's open
  is_at_risk: Bool,  // It would be in doubt if it were closed now.
}

pub type Closings {
  pub readonly open: Map<FileId, Seen> = Map(),
  pub readonly in_doubt: Set<Text> = Set(),  // by name, in order of closing
}

pub fn Closings.new() -> Closings { Closings {} }

// With no input open, a sample shows nothing of where an output was heading. So it can put one at
// risk, but `can_clear` is false.
pub fn Closings.observe(
  edit self,
  outputs: Map<FileId, OpenFile>,
  at_risk: Set<FileId>,
  has_new_input: Bool,
  can_clear: Bool,
) {
  claim every name: Text {
    @in_doubt.has(name)
      == (not is_open_at(name, outputs)
        and ((old @in_doubt).has(name) or any id, before in old @open {
          before.name == name
            and before.is_at_risk
            and not (outputs.get(id) is some(file) and is_same(before.file, file, has_new_input))
        }))
  }

  claim every id, file in outputs {
    @open.get(id) is some(seen)
      and seen.file == file
      and seen.is_at_risk
        == (at_risk.has(id)
          or (not can_clear
            and (old @open).get(id) is some(before)
            and before.is_at_risk
            and is_same(before.file, file, has_new_input)))
      and if file.has_path { seen.name == file.name }
  }

  closed = @open.filter((id, before) => {
    not (outputs.get(id) is some(file) and is_same(before.file, file, has_new_input))
  })

  for _, before in closed {
    invariant every name: Text {
      @in_doubt.has(name)
        == ((old @in_doubt).has(name)
          or any id, done in closed { done.name == name and done.is_at_risk and not _rest.has(id) })
    }

    if before.is_at_risk { @in_doubt.add(before.name) }
  }

  paths = Set.of(outputs.filter_map((_, file) => if file.has_path { file.name } else { none }))
  @in_doubt.retain(name => not paths.has(name))

  var now = Map<FileId, Seen>()
  for id, file in outputs {
    var seen = Seen { file, name: file.name, is_at_risk: at_risk.has(id) }
    if not closed.has(id) and @open.get(id) is some(before) {
      if not file.has_path { seen.name = before.name }
      if not can_clear and before.is_at_risk { seen.is_at_risk = true }
    }

    now[id] = seen
  }

  @open = now
}

// Puts the outputs that are in doubt before the job's other doubts. One that's still at risk rules
// out FITS too, in a sample that can't clear it.
pub fn Closings.add_doubts(self, edit job: Job, can_clear: Bool) {
  claim identical(job, Job { ..old job, doubts: job.doubts })
  claim job.doubts.size >= (old job).doubts.size + @in_doubt.size
  claim if not can_clear and any _, seen in @open { seen.is_at_risk } {
    not job.doubts.is_empty() or job.verdict() is not :fits
  }

  job.doubts = @in_doubt.map(name => Doubt.closed_after_warning(name)) + job.doubts
  if not can_clear and @open.any((_, seen) => seen.is_at_risk) and job.verdict() is :fits {
    job.doubts.push(:no_input)
  }
}

// Between two samples, an output may be closed and deleted, and its inode given to a new one. So a
// new name is only taken for a rename if the conversion has simply carried on.
pub fn is_same(before: OpenFile, file: OpenFile, has_new_input: Bool) -> Bool {
  has_carried_on = file.write_offset() >= before.write_offset() and not has_new_input
  file.size >= before.size and (file.name == before.name or has_carried_on)
}

spec fn is_open_at(path: Text, outputs: Map<FileId, OpenFile>) -> Bool {
  any _, file in outputs { file.has_path and file.name == path }
}
