// Turns a series of snapshots into forecasts, by passing each through the modules that remember
// something from one to the next.
part watch_rules

import ./batch { Batch, Plan }
import ./closings { Closings, Doubt, Seen }
import ./fit { Bytes, Job, Unknown, is_held_to }
import ./forecast { Forecast, is_sound }
import ./inputs { Inputs, Progress }
import ./ledger { Ledger }
import ./projection { Projection, has_its_estimate }
import ./roles { Role }
import ./selection { Selection, Selector, is_standard_stream }
import ./snapshot { ClosedFile, FileId, OpenFile, Snapshot }
import ./stated { Stated }
import ./tracks { Tracks }

pub type Watch {
  stated: Stated,
  selector: Selector = Selector.new(),
  inputs: Inputs,
  closings: Closings,
  ledger: Ledger = Ledger.new(),
  batch: Batch?,
  tracks: Tracks = Tracks.new(),  // of the outputs that are open, and a batch's exports
}
  claim @stated.inputs.is_empty() or @inputs.are_all_named()
  claim @stated.is_batch == (@batch is not none) and @stated.is_batch == @closings.is_batch

pub fn Watch.new(stated: Stated = Stated {}) -> Watch {
  // Each name in a batch gets its own outputs, so none may be left out of the total.
  proved require not stated.is_batch or stated.inputs.all_distinct(file => file.id)
  claim result.stated == stated
  claim if stated.is_batch or stated.inputs.all_distinct(file => file.id) {
    result.inputs.total_size() == stated.inputs.sum(file => file.size)
  }

  batch: Batch? = if stated.is_batch { Batch.new() } else { none }
  Watch {
    stated,
    inputs: Inputs.new(stated.inputs),
    closings: Closings.new(stated.is_batch),
    batch,
  }
}

// The outputs that were open in the last sample, each with its last path.
pub fn Watch.open_outputs(self) -> Map<FileId, Text> {
  Map.of_pairs(@closings.open.map((id, seen) => (id, seen.name)))
}

// The outputs that this sample is the first to find closed, each with its last path.
pub fn Watch.newly_closed(self, snapshot: Snapshot) -> Map<FileId, Text> {
  open = @selector.output_ids(snapshot, @stated, @inputs)
  closed = @closings.open.filter((id, _) => not open.has(id))
  Map.of_pairs(closed.map((id, seen) => (id, seen.name)))
}

// Each rule is spelled out in watch_rules.stet.
pub fn Watch.observe(edit self, snapshot: Snapshot) -> Forecast {
  claim @stated == old @stated and keeps_the_total(old self, self, snapshot)
  claim if succeeds { gives_the_total(result.progress, self) }
  claim if succeeds { has_each_output_once(result, old self, snapshot) }
  claim if succeeds { is_sound(result, @stated, snapshot) }
  claim if succeeds { projects_each_output(result, self, snapshot) }
  claim if succeeds {
    is_planned(result.plan, self) and awaits_current(result.plan, self, result.progress)
  }

  claim if succeeds { counts_closed_outputs(old self, self, snapshot) }
  claim if succeeds { remembers_each_output(result, self, snapshot) }
  claim if succeeds { keeps_each_doubt(old self, self, result.progress, snapshot) }
  claim if succeeds and must_not_say_fits(self, result.progress) {
    if Job.verdict(result.job) returns verdict { verdict is not :fits }
  }

  Selection { sources, outputs, logs } = @selector.select(snapshot, @stated, @inputs)
  has_new_input = sources.any(file => not @inputs.is_open(file.id))
  progress = @inputs.observe(sources, snapshot.named)
  @ledger.settle(@closings.open, snapshot.closed)
  plan = @learn(outputs, logs, progress, snapshot)
  var forecast = @forecast(outputs, logs, progress, plan, snapshot)
  @ledger.record_open(
    forecast.projections, forecast.plan.is_parallel, @closings.open, has_new_input,
  )
  @update_doubts(edit forecast, snapshot, has_new_input)
  forecast
}

// What's still in doubt once the converter has ended, and how far it had read.
pub data LastDoubts { unknowns: List<Unknown>, progress: Progress }

// The converter has ended, which closes all of its outputs. Takes what was found of them, and
// returns none if no output is then in doubt.
pub fn Watch.finish(edit self, closed: Map<FileId, ClosedFile>) -> LastDoubts? {
  claim if succeeds {
    (result is none)
      == ((old @closings).doubts.is_empty()
        and every id, seen in (old @closings).open { not leaves_doubt(seen, closed.get(id)) })
  }

  claim if succeeds and result is some(doubts) { not doubts.unknowns.is_empty() }

  @closings.observe(Map(), closed, has_new_input: false, can_clear: false)
  prove every id, seen in (old @closings).open {
    if leaves_doubt(seen, closed.get(id)) { @closings.doubts.has(seen.doubt()) }
  }

  if @closings.doubts.is_empty() { return none }
  LastDoubts { unknowns: @closings.unknowns(), progress: @inputs.progress() }
}

// Adds the sample to each output's trend, unless a batch has several inputs open.
fn Watch.learn(
  edit self,
  outputs: Map<FileId, OpenFile>,
  logs: Set<FileId>,
  progress: Progress,
  snapshot: Snapshot,
) -> Plan {
  claim @stated == old @stated and identical(@inputs, old @inputs)
  claim identical(@closings, old @closings) and identical(@ledger, old @ledger)
  claim is_planned(result, self) and awaits_current(result, self, progress)
  claim has_learned(self, outputs, logs, progress, result)

  var origins = Map<FileId, Bytes>()
  if edit @batch is some(batch) {
    if @inputs.open.size > 1 {
      batch.observe_parallel(@inputs)
      return batch.plan(outputs, @inputs, progress)
    }

    origins = batch.observe(outputs, logs, snapshot.size_limits(), @inputs, progress.position)
  }

  // A batch's export may be opened again, for its next input.
  @tracks.observe(outputs, progress.consumed, origins, id => @batch?.has(id) == true)
  edit batch = @batch else return Plan {}
  for id, file in outputs {
    invariant every each, _ in outputs { batch.has(each) or logs.has(each) }

    lesson = @tracks.by_file[id].trend().lesson(file.descriptor.is_appending) else continue
    batch.learn(id, lesson)
  }

  batch.plan(outputs, @inputs, progress)
}

// Gives each output its role, and makes a job of them.
fn Watch.forecast(
  self,
  outputs: Map<FileId, OpenFile>,
  logs: Set<FileId>,
  take progress: Progress,
  take plan: Plan,
  snapshot: Snapshot,
) -> Forecast {
  proved require every id, file in outputs { file.id == id and snapshot.files.has(file) }
  proved require every id in logs { is_standard_stream(id, snapshot.files) }
  proved require has_learned(self, outputs, logs, progress, plan)
  claim if succeeds { identical(result.plan, plan) and result.progress == progress }
  claim if succeeds { is_sound(result, @stated, snapshot) }
  claim if succeeds { projects_each_output(result, self, snapshot) }
  claim if succeeds {
    result.projections.all_distinct(each => each.file.id)
      and (every each in result.projections { outputs.get(each.file.id) == each.file })
      and every id, _ in outputs {
        any each in result.projections { each.file.id == id }
      }
  }

  files = outputs.values()
  roles = files.map(file => @role_of(file.id, logs, plan))
  Forecast.of(files, roles, snapshot, progress, plan, @stated, @tracks, @ledger)
}

// While several reels are open, nothing shows whose an export is.
fn Watch.role_of(self, id: FileId, logs: Set<FileId>, plan: Plan) -> Role {
  if logs.has(id) { return :log }
  if plan.is_parallel { return :export }
  @batch?.role_of(id) else :export
}

// Notes which outputs are at risk, have been closed or are being tried again, and adds the doubts
// that remain to the forecast.
fn Watch.update_doubts(
  edit self,
  edit forecast: Forecast,
  snapshot: Snapshot,
  has_new_input: Bool,
) {
  proved require is_forecast_of(forecast, self, snapshot)
  claim identical(self, Watch { ..old self, closings: @closings })
  claim only_gains_unknowns(old forecast, forecast)
  claim remembers_each_output(forecast, self, snapshot)
  claim keeps_each_doubt(old self, self, forecast.progress, snapshot)
  claim if must_not_say_fits(self, forecast.progress) {
    if Job.verdict(forecast.job) returns verdict { verdict is not :fits }
  }

  can_clear = forecast.progress.stage is :reading and not forecast.plan.is_parallel
  ahead = forecast.progress.remaining_in_open
  now = closings.seen_in(forecast.job, forecast.projections, ahead, forecast.plan.current)
  prove every doubt: Doubt {
    if closings.is_tried_again(doubt, now, @stated.is_batch, can_clear) {
      is_retried(doubt, self, snapshot)
    }
  }

  prove every id, before in @closings.open {
    if is_gone(id, before.file.size, snapshot) and now.get(id) is some(seen) {
      seen.file.size < before.file.size
    }
  }

  @closings.observe(now, snapshot.closed, has_new_input, can_clear)
  @closings.add_unknowns(edit forecast.job, can_clear)
}
