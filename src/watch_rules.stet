// The rules that `Watch.observe` is proved to keep, by subject. They're written apart from the
// code. `before` and `after` are the watch on each side of one sample.
part of watch

// The inputs

// With named inputs that keep their sizes, the total never changes, and nothing that was read is
// taken back unless a reader goes back.
spec fn keeps_the_total(before: Watch, after: Watch, snapshot: Snapshot) -> Bool {
  named = snapshot.files.filter(file => before.inputs.has_named(file.id))
  if before.stated.inputs.size > 0 and every file in named { before.inputs.keeps_size(file) } {
    after.inputs.total_size() == before.inputs.total_size()
      and if every file in named { not before.inputs.has_gone_back(file) } {
        after.inputs.total_read() >= before.inputs.total_read()
      }
  }
}

spec fn gives_the_total(progress: Progress, after: Watch) -> Bool {
  progress.position == after.inputs.total_read()
    and progress.position + progress.remaining == after.inputs.total_size()
}

// The open outputs

// The forecast has each of them once, and nothing else.
spec fn has_each_output_once(forecast: Forecast, before: Watch, snapshot: Snapshot) -> Bool {
  (every file in snapshot.files {
    if is_open_output(before, file, snapshot) {
      any each in forecast.projections { each.file.id == file.id }
    }
  })
    and (every each in forecast.projections {
      snapshot.files.has(each.file) and is_open_output(before, each.file, snapshot)
    })
    and forecast.projections.all_distinct(each => each.file.id)
}

spec fn is_open_output(watch: Watch, file: OpenFile, snapshot: Snapshot) -> Bool {
  watch.selector.is_open_output(file, snapshot, watch.stated, watch.inputs)
}

// Each is projected from a trend of its own, which has this sample in it. Only standard output and
// standard error may be let off having an estimate.
spec fn projects_each_output(forecast: Forecast, after: Watch, snapshot: Snapshot) -> Bool {
  (progress, plan) = (forecast.progress, forecast.plan)
  every each in forecast.projections {
    may_have_role(each.file.id, each.role, after, plan, snapshot)
      and (if not plan.is_parallel {
        after.tracks.is_up_to_date(each.file, progress.consumed)
          and has_its_estimate(each, after.tracks, progress, snapshot, after.stated, plan)
      })
      and if forecast.job.unknowns.is_empty() {
        each.basis is :learned(_) | :borrowed(_) or is_standard_stream(each.file.id, snapshot.files)
      }
  }
}

// In a batch, only a log or a shared export is projected beyond the open input.
spec fn may_have_role(
  id: FileId,
  role: Role,
  watch: Watch,
  plan: Plan,
  snapshot: Snapshot,
) -> Bool {
  match role {
    :log => is_standard_stream(id, snapshot.files)
    :export => watch.batch is none or plan.is_parallel
    :own(_) => watch.batch is some(batch) and batch.has(id) and not batch.is_shared(id)
    :shared => watch.batch is some(batch) and batch.is_shared(id)
    :resting => false
  }
}

// Each has this sample in its track, and a batch has each of its exports on record.
spec fn has_learned(
  watch: Watch,
  outputs: Map<FileId, OpenFile>,
  logs: Set<FileId>,
  progress: Progress,
  plan: Plan,
) -> Bool {
  plan.is_parallel or every id, file in outputs {
    (if file.id == id { watch.tracks.is_up_to_date(file, progress.consumed) })
      and if watch.batch is some(batch) { batch.has(id) or logs.has(id) }
  }
}

// A batch's outputs to come

// Without a batch, the plan adds nothing. With one, it awaits each input that has yet to be opened.
spec fn is_planned(plan: Plan, watch: Watch) -> Bool {
  if not watch.stated.is_batch {
    return not plan.is_parallel and plan.kinds.is_empty() and plan.resting.is_empty()
  }

  plan.is_parallel == (watch.inputs.open.size > 1)
    and (plan.is_parallel or plan.awaits_all(watch.inputs))
}

// It awaits the input that's open too, or with none open the one that was.
spec fn awaits_current(plan: Plan, watch: Watch, progress: Progress) -> Bool {
  if not plan.is_parallel and watch.batch is some(batch) {
    plan.current == batch.current
      and batch.is_current_awaited(plan.awaited, watch.inputs, progress.remaining_in_open)
      and (watch.inputs.open.is_empty()
        or (batch.current is some(id) and watch.inputs.open.has(id)))
  }
}

// The harm that forgetting a reel would do. A batch is told FITS only if each input to come has its
// outputs of every kind in the job, where the claims in fit.stet set them against every ceiling.
pub proof fn no_reel_is_left_out(forecast: Forecast, watch: Watch, snapshot: Snapshot, id: FileId) {
  require is_sound(forecast, watch.stated, snapshot), is_planned(forecast.plan, watch)
  require watch.stated.is_batch, forecast.job.verdict() is :fits

  spec to_come = forecast.plan.outputs_to_come(forecast.file_systems)
  claim every output in to_come { forecast.job.outputs.has(output) }
  claim if watch.inputs.waiting.get(id) is some(input) {
    any awaited in forecast.plan.awaited {
      awaited.name == input.name
        and awaited.size == input.size
        and every kind in forecast.plan.kinds.values() {
          kind.is_provided(to_come, awaited, forecast.file_systems)
        }
    }
  }
}

// The harm that forgetting a format would do. A batch is told FITS only if the current input has
// all that it's due of every kind in the job, with no stray standing in for any of it.
pub proof fn no_format_is_left_out(forecast: Forecast, watch: Watch, snapshot: Snapshot) {
  require is_sound(forecast, watch.stated, snapshot),
    awaits_current(forecast.plan, watch, forecast.progress)
  require forecast.job.verdict() is :fits

  spec to_come = forecast.plan.outputs_to_come(forecast.file_systems)
  claim every output in to_come { forecast.job.outputs.has(output) }
  claim if watch.batch?.current is some(id) and watch.inputs.last_seen(id) is some(input) {
    any awaited in forecast.plan.awaited {
      awaited.name == input.name
        and awaited.size == input.size
        and awaited.opening is :due
        and every kind in forecast.plan.kinds.values() {
          kind.strays is none and kind.is_provided(to_come, awaited, forecast.file_systems)
        }
    }
  }
}

// Closed outputs and the quota

// One that has just been closed counts at the space that it was found with. That then stays as it
// is, until its inode is open for writing again.
spec fn counts_closed_outputs(before: Watch, after: Watch, snapshot: Snapshot) -> Bool {
  (every id, seen in before.closings.open {
    if is_closed(id, snapshot)
        and not seen.file.is_deleted
        and snapshot.closed.get(id) is some(found) {
      after.ledger.counts(id, seen.file.file_system.id, found.allocated)
    }
  })
    and every id, entry in before.ledger.entries {
      if is_closed(id, snapshot) and not before.closings.open.has(id) {
        after.ledger.entries.get(id) == entry
      }
    }
}

spec fn is_closed(id: FileId, snapshot: Snapshot) -> Bool {
  every file in snapshot.files { not (file.id == id and file.is_writable()) }
}

// Doubts

// Each open output is remembered with its limits, and in a batch with the reel that it's open with.
// One that's heading for a ceiling is marked as at risk, unless it may be a log.
spec fn remembers_each_output(forecast: Forecast, after: Watch, snapshot: Snapshot) -> Bool {
  every each in forecast.projections {
    after.closings.open.get(each.file.id) is some(seen)
      and is_remembered(seen, each, forecast.job, snapshot)
      and (if after.batch is not none and after.inputs.open.size == 1 {
        is_only_reel(seen.reel, after)
      })
      and if fit.is_stopped_within(forecast.job, each.output, forecast.progress.remaining_in_open) {
        seen.is_at_risk or is_standard_stream(each.file.id, snapshot.files)
      }
  }
}

spec fn is_remembered(seen: Seen, projection: Projection, job: Job, snapshot: Snapshot) -> Bool {
  seen.file == projection.file
    and (if seen.role is :log { is_standard_stream(seen.file.id, snapshot.files) })
    and is_held_to(seen.size_limit, projection.output.process_limit)
    and is_held_to(seen.size_limit, job.drives.get(projection.output.drive)?.file_limit)
}

spec fn is_only_reel(reel: FileId?, watch: Watch) -> Bool {
  reel is some(id) and watch.inputs.open.has(id) and watch.inputs.open.size == 1
}

// An output that was at risk, or was left with no room, is in doubt once it's gone or smaller, and
// until it's tried again. A sample with no input open clears none that's at risk.
spec fn keeps_each_doubt(
  before: Watch,
  after: Watch,
  progress: Progress,
  snapshot: Snapshot,
) -> Bool {
  (every doubt in before.closings.doubts { is_kept_or_retried(doubt, after, snapshot) })
    and (every id, seen in before.closings.open {
      if leaves_doubt(seen, snapshot.closed.get(id)) and is_gone(id, seen.file.size, snapshot) {
        is_kept_or_retried(seen.doubt(), after, snapshot)
      }
    })
    and every id, seen in before.closings.open {
      if seen.is_at_risk and progress.stage is not :reading {
        (after.closings.open.get(id) is some(now) and now.is_at_risk)
          or is_kept_or_retried(seen.doubt(), after, snapshot)
      }
    }
}

spec fn is_gone(id: FileId, size: Bytes, snapshot: Snapshot) -> Bool {
  every file in snapshot.files {
    if file.id == id and file.is_writable() { file.size < size }
  }
}

spec fn leaves_doubt(seen: Seen, found: ClosedFile?) -> Bool {
  seen.is_at_risk or closings.had_no_room(seen, found)
}

spec fn is_kept_or_retried(doubt: Doubt, after: Watch, snapshot: Snapshot) -> Bool {
  after.closings.doubts.has(doubt) or is_retried(doubt, after, snapshot)
}

// Its path is open for writing. In a batch, that's with its own reel, or as a shared export.
spec fn is_retried(doubt: Doubt, watch: Watch, snapshot: Snapshot) -> Bool {
  any file in snapshot.files {
    file.is_writable()
      and file.has_path
      and file.name == doubt.name
      and if watch.batch is some(batch) {
        batch.is_shared(file.id) or is_only_reel(doubt.reel, watch)
      }
  }
}

// An output is in doubt, or one is at risk while no input is open.
spec fn must_not_say_fits(after: Watch, progress: Progress) -> Bool {
  not after.closings.doubts.is_empty()
    or (progress.stage is not :reading and any _, seen in after.closings.open { seen.is_at_risk })
}

// What the doubts need to know of a forecast, before they're added to it.
spec fn is_forecast_of(forecast: Forecast, watch: Watch, snapshot: Snapshot) -> Bool {
  is_sound(forecast, watch.stated, snapshot)
    and projects_each_output(forecast, watch, snapshot)
    and is_planned(forecast.plan, watch)
    and awaits_current(forecast.plan, watch, forecast.progress)
    and (forecast.progress.stage is :reading) == (watch.inputs.open.size > 0)
    and forecast.projections.all_distinct(each => each.file.id)
    and every each in forecast.projections {
      snapshot.files.has(each.file) and each.file.is_writable()
    }
}

spec fn only_gains_unknowns(earlier: Forecast, later: Forecast) -> Bool {
  identical(later, Forecast { ..earlier, job: Job { ..earlier.job, unknowns: later.job.unknowns } })
    and if later.job.unknowns.is_empty() { earlier.job.unknowns.is_empty() }
}
