// Turns a series of snapshots into forecasts: tells inputs from outputs, keeps a trend for each
// output, and puts the outputs on their file systems.
import ./batch { Batch, Plan }
import ./closings { Closings, Doubt, Seen }
import ./fit { Bytes, Job, is_held_to }
import ./forecast { Forecast, is_sound }
import ./inputs { Inputs, Progress }
import ./ledger { Ledger }
import ./projection { Projection, has_its_estimate }
import ./roles { Role }
import ./selection { Selection, Selector, is_standard_stream }
import ./snapshot { ClosedFile, FileId, OpenFile, Snapshot }
import ./stated { Stated }
import ./tracks { Tracks }

pub type Watch {
  stated: Stated,
  selector: Selector = Selector.new(),
  inputs: Inputs,
  closings: Closings,
  ledger: Ledger = Ledger.new(),
  batch: Batch?,
  tracks: Tracks = Tracks.new(),  // of the outputs that are open, and a batch's exports
}
  claim @stated.inputs.is_empty() or @inputs.are_all_named()
  claim @stated.is_batch == (@batch is not none) and @stated.is_batch == @closings.is_batch

pub fn Watch.new(stated: Stated = Stated {}) -> Watch {
  // Each name in a batch gets its own outputs, so none may be left out of the total.
  proved require not stated.is_batch or stated.inputs.all_distinct(file => file.id)
  claim result.stated == stated
  claim if stated.is_batch or stated.inputs.all_distinct(file => file.id) {
    result.inputs.total_size() == stated.inputs.sum(file => file.size)
  }

  batch: Batch? = if stated.is_batch { Batch.new() } else { none }
  Watch {
    stated,
    inputs: Inputs.new(stated.inputs),
    closings: Closings.new(stated.is_batch),
    batch,
  }
}

// The outputs that this sample is the first to find closed, each with its last path.
pub fn Watch.newly_closed(self, snapshot: Snapshot) -> Map<FileId, Text> {
  open = @selector.output_ids(snapshot, @stated, @inputs)
  closed = @closings.open.filter((id, _) => not open.has(id))
  Map.of_pairs(closed.map((id, seen) => (id, seen.name)))
}

pub fn Watch.observe(edit self, snapshot: Snapshot) -> Forecast {
  claim @stated == old @stated
  claim if succeeds { is_sound(result, @stated, snapshot) }

  // The forecast has each open output once, and nothing else.
  claim if succeeds {
    every file in snapshot.files {
      if is_open_output(old self, file, snapshot) {
        any each in result.projections { each.file.id == file.id }
      }
    }
  }

  claim if succeeds {
    every each in result.projections {
      snapshot.files.has(each.file) and is_open_output(old self, each.file, snapshot)
    }
  }

  claim if succeeds { result.projections.all_distinct(each => each.file.id) }

  claim if succeeds { is_planned(result.plan, self) }
  claim if succeeds { awaits_current(result.plan, self, result.progress) }

  // Each is projected from a trend of its own, which has this sample in it.
  claim if succeeds and not result.plan.is_parallel {
    every each in result.projections {
      @tracks.is_up_to_date(each.file, result.progress.consumed)
        and has_its_estimate(each, @tracks, result.progress, snapshot, @stated, result.plan)
    }
  }

  // In a batch, only a log or a shared export is projected beyond the open input.
  claim if succeeds {
    every each in result.projections {
      may_have_role(each.file.id, each.role, self, result.plan, snapshot)
    }
  }

  // Only standard output and standard error may be let off having an estimate.
  claim if succeeds and result.job.unknowns.is_empty() {
    every each in result.projections {
      each.basis is :learned(_) | :borrowed(_) or is_standard_stream(each.file.id, snapshot.files)
    }
  }

  // An output that's heading for a ceiling is marked, unless it may be a log.
  claim if succeeds {
    every each in result.projections {
      if fit.is_stopped_within(result.job, each.output, result.progress.remaining_in_open)
          and not is_standard_stream(each.file.id, snapshot.files) {
        @closings.open.get(each.file.id) is some(seen)
          and seen.is_at_risk
          and seen.file == each.file
      }
    }
  }

  // Each is remembered with its limits, and in a batch with the reel that it's open with.
  claim if succeeds {
    every each in result.projections {
      @closings.open.get(each.file.id) is some(seen)
        and is_remembered(seen, each, result.job, snapshot)
        and if @batch is not none and @inputs.open.size == 1 { is_only_reel(seen.reel, self) }
    }
  }

  // If it's then gone or smaller, it's in doubt until it's tried again. So is an export that was
  // left with no room.
  claim if succeeds {
    every id, seen in (old @closings).open {
      if leaves_doubt(seen, snapshot.closed.get(id)) and is_gone(id, seen.file.size, snapshot) {
        @closings.doubts.has(seen.doubt()) or is_retried(seen.doubt(), self, snapshot)
      }
    }
  }

  claim if succeeds {
    every doubt in (old @closings).doubts {
      @closings.doubts.has(doubt) or is_retried(doubt, self, snapshot)
    }
  }

  claim if succeeds {
    if Job.verdict(result.job) returns verdict {
      verdict is not :fits or @closings.doubts.is_empty()
    }
  }

  // A sample with no input open clears no output: it stays marked, or it's closed and in doubt.
  claim if succeeds and result.progress.stage is not :reading {
    every id, before in (old @closings).open {
      if before.is_at_risk {
        (@closings.open.get(id) is some(seen) and seen.is_at_risk)
          or @closings.doubts.has(before.doubt())
          or is_retried(before.doubt(), self, snapshot)
      }
    }
  }

  claim if succeeds and result.progress.stage is not :reading {
    if Job.verdict(result.job) returns verdict {
      verdict is not :fits or every _, seen in @closings.open { not seen.is_at_risk }
    }
  }

  // An output that has just been closed counts at the space that it was found with.
  claim if succeeds {
    every id, seen in (old @closings).open {
      if is_closed(id, snapshot)
          and not seen.file.is_deleted
          and snapshot.closed.get(id) is some(found) {
        @ledger.counts(id, seen.file.file_system.id, found.allocated)
      }
    }
  }

  // That then stays as it is, until its inode is open for writing again.
  claim if succeeds {
    every id, entry in (old @ledger).entries {
      if is_closed(id, snapshot) and not (old @closings).open.has(id) {
        @ledger.entries.get(id) == entry
      }
    }
  }

  // With named inputs that keep their sizes, the total never changes, and nothing that was read is
  // taken back unless a reader goes back.
  spec named = snapshot.files.filter(file => (old @inputs).has_named(file.id))
  spec keep_sizes = (old @stated).inputs.size > 0
    and every file in named { (old @inputs).keeps_size(file) }
  claim if succeeds {
    result.progress.position == @inputs.total_read()
      and result.progress.position + result.progress.remaining == @inputs.total_size()
  }

  claim if keep_sizes { @inputs.total_size() == (old @inputs).total_size() }
  claim if keep_sizes and every file in named { not (old @inputs).has_gone_back(file) } {
    @inputs.total_read() >= (old @inputs).total_read()
  }

  Selection { sources, outputs, logs } = @selector.select(snapshot, @stated, @inputs)
  prove if keep_sizes {
    every file in sources { named.has(file) }
  }

  has_new_input = sources.any(file => not @inputs.is_open(file.id))
  progress = @inputs.observe(sources, snapshot.named)
  @ledger.settle(@closings.open, snapshot.closed)
  plan = @learn(outputs, logs, progress, snapshot)
  roles = @roles_of(outputs, logs, plan)
  var forecast =
    Forecast.of(outputs.values(), roles, snapshot, progress, plan, @stated, @tracks, @ledger)
  @ledger.record_open(
    forecast.projections, forecast.plan.is_parallel, @closings.open, has_new_input,
  )
  can_clear = forecast.progress.stage is :reading and not forecast.plan.is_parallel
  now = closings.seen_in(
    forecast.job, forecast.projections, forecast.progress.remaining_in_open, forecast.plan.current,
  )
  prove every doubt: Doubt {
    if closings.is_tried_again(doubt, now, @stated.is_batch, can_clear) {
      is_retried(doubt, self, snapshot)
    }
  }

  prove every id, before in @closings.open {
    if is_gone(id, before.file.size, snapshot) and now.get(id) is some(seen) {
      seen.file.size < before.file.size
    }
  }

  @closings.observe(now, snapshot.closed, has_new_input, can_clear)
  @closings.add_unknowns(edit forecast.job, can_clear)

  prove every file in snapshot.files {
    if outputs.position(file.id) is some(at) { forecast.projections[at].file.id == file.id }
  }

  forecast
}

// The converter has ended, which closes all of its outputs. Takes what was found of them, and
// returns a last forecast, of nothing but the outputs in doubt, if there are any.
pub fn Watch.finish(edit self, closed: Map<FileId, ClosedFile>) -> Forecast? {
  claim if succeeds {
    (result is none)
      == ((old @closings).doubts.is_empty()
        and every id, seen in (old @closings).open { not leaves_doubt(seen, closed.get(id)) })
  }

  claim if succeeds and result is some(forecast) { not forecast.job.unknowns.is_empty() }

  @closings.observe(Map(), closed, has_new_input: false, can_clear: false)
  prove every id, seen in (old @closings).open {
    if leaves_doubt(seen, closed.get(id)) { @closings.doubts.has(seen.doubt()) }
  }

  if @closings.doubts.is_empty() { return none }
  Forecast {
    progress: @inputs.progress(),
    projections: [],
    job: Job { outputs: [], drives: [], unknowns: @closings.unknowns() },
    plan: Plan {},
    file_systems: proof_only(List<Int>()),
  }
}

// Adds the sample to each output's trend, unless a batch has several inputs open.
fn Watch.learn(
  edit self,
  outputs: Map<FileId, OpenFile>,
  logs: Set<FileId>,
  progress: Progress,
  snapshot: Snapshot,
) -> Plan {
  claim @stated == old @stated and identical(@inputs, old @inputs)
  claim identical(@closings, old @closings) and identical(@ledger, old @ledger)
  claim is_planned(result, self) and awaits_current(result, self, progress)
  claim if not result.is_parallel {
    every id, file in outputs {
      if file.id == id { @tracks.is_up_to_date(file, progress.consumed) }
    }
  }

  claim if not result.is_parallel and @batch is some(batch) {
    every id, _ in outputs { batch.has(id) or logs.has(id) }
  }

  var origins = Map<FileId, Bytes>()
  if edit @batch is some(batch) {
    if @inputs.open.size > 1 {
      batch.observe_parallel(@inputs)
      return batch.plan(outputs, @inputs, progress)
    }

    origins = batch.observe(outputs, logs, snapshot.size_limits(), @inputs, progress.position)
  }

  // A batch's export may be opened again, for its next input.
  @tracks.observe(outputs, progress.consumed, origins, id => @batch?.has(id) == true)
  edit batch = @batch else return Plan {}
  for id, file in outputs {
    invariant every each, _ in outputs { batch.has(each) or logs.has(each) }

    lesson = @tracks.by_file[id].trend().lesson(file.descriptor.is_appending) else continue
    batch.learn(id, lesson)
  }

  batch.plan(outputs, @inputs, progress)
}

// While several reels are open, nothing shows whose an export is.
fn Watch.roles_of(
  self,
  outputs: Map<FileId, OpenFile>,
  logs: Set<FileId>,
  plan: Plan,
) -> Map<FileId, Role> {
  Map.of(outputs.keys(), id => (id, @role_of(id, logs, plan)))
}

fn Watch.role_of(self, id: FileId, logs: Set<FileId>, plan: Plan) -> Role {
  if logs.has(id) { return :log }
  if plan.is_parallel { return :export }
  @batch?.role_of(id) else :export
}

// What it means for a job to stand for a snapshot, written apart from the code above.

spec fn is_open_output(watch: Watch, file: OpenFile, snapshot: Snapshot) -> Bool {
  watch.selector.is_open_output(file, snapshot, watch.stated, watch.inputs)
}

// Without a batch, the plan adds nothing. With one, it awaits each input that has yet to be opened.
spec fn is_planned(plan: Plan, watch: Watch) -> Bool {
  if not watch.stated.is_batch {
    return not plan.is_parallel and plan.kinds.is_empty() and plan.resting.is_empty()
  }

  plan.is_parallel == (watch.inputs.open.size > 1)
    and (plan.is_parallel or plan.awaits_all(watch.inputs))
}

// In a batch, only a log or a shared export is anything but the open reel's own.
spec fn may_have_role(
  id: FileId,
  role: Role,
  watch: Watch,
  plan: Plan,
  snapshot: Snapshot,
) -> Bool {
  match role {
    :log => is_standard_stream(id, snapshot.files)
    :export => watch.batch is none or plan.is_parallel
    :own(_) => watch.batch is some(batch) and batch.has(id) and not batch.is_shared(id)
    :shared => watch.batch is some(batch) and batch.is_shared(id)
    :resting => false
  }
}

// It awaits the input that's open too, or with none open the one that was.
spec fn awaits_current(plan: Plan, watch: Watch, progress: Progress) -> Bool {
  if not plan.is_parallel and watch.batch is some(batch) {
    plan.current == batch.current
      and batch.is_current_awaited(plan.awaited, watch.inputs, progress.remaining_in_open)
      and (watch.inputs.open.is_empty()
        or (batch.current is some(id) and watch.inputs.open.has(id)))
  }
}

spec fn is_closed(id: FileId, snapshot: Snapshot) -> Bool {
  every file in snapshot.files { not (file.id == id and file.is_writable()) }
}

spec fn is_gone(id: FileId, size: Bytes, snapshot: Snapshot) -> Bool {
  every file in snapshot.files {
    if file.id == id and file.is_writable() { file.size < size }
  }
}

spec fn leaves_doubt(seen: Seen, found: ClosedFile?) -> Bool {
  seen.is_at_risk or closings.had_no_room(seen, found)
}

spec fn is_remembered(seen: Seen, projection: Projection, job: Job, snapshot: Snapshot) -> Bool {
  seen.file == projection.file
    and (if seen.role is :log { is_standard_stream(seen.file.id, snapshot.files) })
    and is_held_to(seen.size_limit, projection.output.process_limit)
    and is_held_to(seen.size_limit, job.drives.get(projection.output.drive)?.file_limit)
}

spec fn is_only_reel(reel: FileId?, watch: Watch) -> Bool {
  reel is some(id) and watch.inputs.open.has(id) and watch.inputs.open.size == 1
}

// Its path is open for writing. In a batch, that's with its own reel, or as a shared export.
spec fn is_retried(doubt: Doubt, watch: Watch, snapshot: Snapshot) -> Bool {
  any file in snapshot.files {
    file.is_writable()
      and file.has_path
      and file.name == doubt.name
      and if watch.batch is some(batch) {
        batch.is_shared(file.id) or is_only_reel(doubt.reel, watch)
      }
  }
}

// The harm that forgetting a reel would do. A batch is told FITS only if each input to come has its
// outputs of every kind in the job, where the claims in fit.stet set them against every ceiling.
pub proof fn no_reel_is_left_out(forecast: Forecast, watch: Watch, snapshot: Snapshot, id: FileId) {
  require is_sound(forecast, watch.stated, snapshot), is_planned(forecast.plan, watch)
  require watch.stated.is_batch, forecast.job.verdict() is :fits

  spec to_come = forecast.plan.outputs_to_come(forecast.file_systems)
  claim every output in to_come { forecast.job.outputs.has(output) }
  claim if watch.inputs.waiting.get(id) is some(input) {
    any awaited in forecast.plan.awaited {
      awaited.name == input.name
        and awaited.size == input.size
        and every kind in forecast.plan.kinds.values() {
          kind.is_provided(to_come, awaited, forecast.file_systems)
        }
    }
  }
}

// The harm that forgetting a format would do. A batch is told FITS only if the current input has
// all that it's due of every kind in the job, with no open file standing in for any of it.
pub proof fn no_format_is_left_out(forecast: Forecast, watch: Watch, snapshot: Snapshot) {
  require is_sound(forecast, watch.stated, snapshot),
    awaits_current(forecast.plan, watch, forecast.progress)
  require forecast.job.verdict() is :fits

  spec to_come = forecast.plan.outputs_to_come(forecast.file_systems)
  claim every output in to_come { forecast.job.outputs.has(output) }
  claim if watch.batch?.current is some(id) and watch.inputs.last_seen(id) is some(input) {
    any awaited in forecast.plan.awaited {
      awaited.name == input.name
        and awaited.size == input.size
        and awaited.opening is :due
        and every kind in forecast.plan.kinds.values() {
          not kind.has_stand_in and kind.is_provided(to_come, awaited, forecast.file_systems)
        }
    }
  }
}
