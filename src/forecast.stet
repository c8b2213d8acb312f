// Makes a job of one sample: projects each output, puts it on its drive, and says what's unknown.
import ./batch { Plan }
import ./drives { gather, is_as_read, is_drive_of, is_within }
import ./fit { Drive, Job, Unknown }
import ./inputs { Progress }
import ./ledger { Ledger }
import ./projection { Projection, has_its_estimate, has_its_limit, is_measured, outlook_for }
import ./roles { Role }
import ./snapshot { FileId, OpenFile, Snapshot }
import ./stated { Stated }
import ./tracks { Tracks }

pub data Forecast {
  progress: Progress,
  projections: List<Projection>,
  resting: List<Projection> = [],  // a batch's shared exports that are closed for now
  job: Job,
  plan: Plan,
  file_systems: ProofOnly<List<Int>>,  // the ID of each of the job's drives
}

// No input is open, or no output is.
pub fn Forecast.is_between_files(self) -> Bool {
  @progress.stage is not :reading or @job.unknowns.has(:no_output)
}

// Takes the open outputs, and the role of each in the same order.
pub fn Forecast.of(
  outputs: [OpenFile],
  roles: [Role],
  snapshot: Snapshot,
  take progress: Progress,
  take plan: Plan,
  stated: Stated,
  tracks: Tracks,
  ledger: Ledger,
) -> Forecast {
  require roles.size == outputs.size
  proved require every file in outputs { snapshot.files.has(file) }
  claim if succeeds { identical(result.plan, plan) }
  claim if succeeds {
    is_sound(result, stated, snapshot) and result.progress == progress
  }

  claim if succeeds {
    result.projections.size == outputs.size and every at, file in outputs {
      identical(result.projections[at].file, file) and result.projections[at].role == roles[at]
    }
  }

  claim if succeeds {
    every each in result.projections {
      (plan.is_parallel or has_its_estimate(each, tracks, progress, snapshot, stated, plan))
        and (if each.basis is :pace_so_far { each.role is :log | :resting })
        and (if each.basis is :nothing_yet { not result.job.unknowns.is_empty() })
    }
  }

  // Each drive's quota gets its own total from the ledger, without the outputs that are in the job.
  claim if succeeds {
    every at, drive in result.job.drives {
      drive.finished == ledger.total_on(
        result.file_systems[at],
        Set.of((outputs + plan.resting).map(file => file.id)),
      )
    }
  }

  in_job = Set.of((outputs + plan.resting).map(file => file.id))
  drives = gather(outputs, plan.file_systems(), snapshot, stated, ledger, in_job)
  limits = snapshot.size_limits()
  projections = List.filled_by(outputs.size, at => {
    (file, role, drive) = (outputs[at], roles[at], position_in(drives, outputs[at]))
    var projection = if plan.is_parallel {
      Projection.as_it_stands(file, role, drive)
    } else {
      trend = tracks.by_file[file.id].trend()
      outlook = outlook_for(file, role.remaining(progress), snapshot, stated)
      Projection.of(file, role, drive, trend, outlook, plan.pattern_for(role))
    }

    projection.output.process_limit = limits.get(file.id)
    projection
  })

  // Each is owed output for what has been read since it was last seen.
  resting = plan.resting.map(file => {
    trend = tracks.by_file[file.id].trend()
    unseen = max(progress.consumed - trend.latest.consumed, 0)
    outlook = outlook_for(file, progress.remaining + unseen, snapshot, stated)
    var projection = Projection.of(file, :resting, position_in(drives, file), trend, outlook, none)
    projection.output.process_limit = file.size_limit
    projection.output.allocated = ledger.entries[file.id].allocated
    projection
  })

  file_systems = drives.keys()
  job = Job {
    remaining: progress.remaining,
    outputs: projections.map(projection => projection.output)
      + resting.map(projection => projection.output)
      + plan.outputs_to_come(file_systems),
    drives: drives.values(),
    unknowns: snapshot.unwatched.map(process => Unknown.unwatched(process))
      + unknowns_in(progress, projections, plan),
  }

  Forecast { progress, projections, resting, job, plan, file_systems: proof_only(file_systems) }
}

fn position_in(drives: Map<Int, Drive>, file: OpenFile) -> Size {
  drives.position(file.file_system.id) else panic("every output has a drive")
}

fn unknowns_in(progress: Progress, projections: [Projection], plan: Plan) -> List<Unknown> {
  claim result.is_empty()
    == (progress.stage is not :idle
      and progress.growing.size == 0
      and (any projection in projections { projection.role is not :log })
      and not plan.is_parallel
      and not plan.has_strays()
      and every projection in projections {
        projection.basis is not :nothing_yet and not plan.lacks_pattern(projection.role)
      })

  has_only_logs = projections.all(projection => projection.role is :log)
  if plan.is_parallel {
    return if has_only_logs { [:several_inputs, :no_output] } else { [:several_inputs] }
  }

  if progress.stage is :idle { return [:no_input] }
  if has_only_logs { return [:no_output] }

  // A kind's largest size so far says little while one of its exports is still growing.
  unlearned = projections.filter(projection => {
    projection.basis is :nothing_yet or plan.lacks_pattern(projection.role)
  })

  found = progress.growing.map(name => Unknown.input_growing(name))
    + unlearned.map(projection => Unknown.not_learned(projection.output.name))
  if found.is_empty() and plan.has_strays() { [:stray_export] } else { found }
}

// What it means for a job to stand for a snapshot, written apart from the code above.

// Each output has its own measurements, two share a drive exactly when they're on one file system,
// and every limit has reached the job.
pub spec fn is_sound(forecast: Forecast, stated: Stated, snapshot: Snapshot) -> Bool {
  (job, projections) = (forecast.job, forecast.projections)
  (plan, ids) = (forecast.plan, forecast.file_systems)
  job.outputs
      == projections.map(each => each.output)
        + forecast.resting.map(each => each.output)
        + plan.outputs_to_come(ids)
    and forecast.resting.size == plan.resting.size
    and ids.size == job.drives.size
    and ids.all_distinct(id => id)
    and (every at, drive in job.drives { is_drive_of(drive, ids[at], snapshot, stated) })
    and job.remaining == forecast.progress.remaining
    and (if job.unknowns.is_empty() {
      forecast.progress.stage is not :idle
        and forecast.progress.growing.is_empty()
        and snapshot.unwatched.is_empty()
        and not plan.is_parallel
        and not plan.has_strays()
    })
    and (every each in projections {
      is_measured(each)
        and has_its_limit(each, snapshot)
        and ids.get(each.output.drive) == each.file.file_system.id
        and job.drives.get(each.output.drive) is some(drive)
        and is_within(drive, each.file.file_system, stated)
        and is_as_read(drive, each.file.file_system.id, snapshot.files, stated)
    })
    and (every a in projections {
      every b in projections {
        (a.output.drive == b.output.drive) == (a.file.file_system.id == b.file.file_system.id)
      }
    })
}

// The harm that a limit lost on the way would do: FITS for a file that may grow too large.
pub proof fn no_output_that_fits_is_too_large(
  forecast: Forecast,
  stated: Stated,
  snapshot: Snapshot,
  at: Size,
) {
  require is_sound(forecast, stated, snapshot), forecast.job.verdict() is :fits
  require at < forecast.projections.size

  spec each = forecast.projections[at]
  spec highest = max(each.file.size, each.output.written + each.output.growth.high)
  claim every file in snapshot.files {
    if file.id == each.file.id and file.is_writable() and file.size_limit is some(limit) {
      highest <= limit
    }
  }

  claim if stated.drive_limit is some(limit) { highest <= limit }
  claim if each.file.file_system.file_limit is some(limit) { highest <= limit }
}
