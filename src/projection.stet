// Projects one output to the end of its part of the input.
import ./batch { Plan }
import ./fit { Bytes, Growth, Output }
import ./inputs { Progress }
import ./roles { Role }
import ./snapshot { OpenFile, Snapshot }
import ./stated { Stated }
import ./tracks { Tracks }
import ./trend { Estimate, Outlook, Pattern, Trend }

const pipe_capacity = 1 << 20  // the most that Linux lets an ordinary user's pipe hold
const no_growth = Growth { low: 0, likely: 0, high: 0 }

// What an output's projection rests on.
pub type Basis = learned(Estimate) | borrowed(Estimate) | pace_so_far | nothing_yet

pub data Projection { file: OpenFile, role: Role, output: Output, basis: Basis }

// With no growth. `drive` is a position in the job's drives.
pub fn Projection.as_it_stands(file: OpenFile, role: Role, drive: Size) -> Projection {
  (name, size, allocated) = (file.name, file.size, file.allocated)
  output = Output { name, drive, size, written: file.write_offset(), allocated, growth: no_growth }
  Projection { file, role, output, basis: :nothing_yet }
}

// It goes by the output's own trend if it can, and otherwise by its kind's pattern.
pub fn Projection.of(
  file: OpenFile,
  role: Role,
  drive: Size,
  trend: Trend,
  outlook: Outlook,
  pattern: Pattern?,
) -> Projection {
  basis: Basis = match trend.estimate(outlook) {
    some(estimate) => :learned(estimate)
    none => match pattern {
      some(of_its_kind) => :borrowed(trend.borrow(of_its_kind, outlook.remaining))
      none => if role.needs_estimate() { :nothing_yet } else { :pace_so_far }
    }
  }

  growth = match basis {
    :learned(estimate) | :borrowed(estimate) => estimate.growth
    :pace_so_far => trend.rough_growth(outlook.remaining)
    :nothing_yet => no_growth
  }

  var projection = Projection.as_it_stands(file, role, drive)
  projection.basis = basis
  projection.output.written = trend.latest.written
  projection.output.growth = growth
  projection.output.span.to = outlook.remaining
  if basis is :borrowed(estimate) { projection.output.span.header = estimate.header }
  projection
}

// In a batch, the input may be read by one process and piped to the one that writes.
pub fn outlook_for(
  file: OpenFile,
  remaining: Bytes,
  snapshot: Snapshot,
  stated: Stated,
) -> Outlook {
  Outlook {
    remaining,
    memory: snapshot.memory,
    is_appended: file.descriptor.is_appending,
    in_transit: if stated.is_batch { pipe_capacity } else { 0 },
  }
}

// What it means for a projection to stand for an output, written apart from the code above.

pub spec fn is_measured(projection: Projection) -> Bool {
  (output, file) = (projection.output, projection.file)
  output.name == file.name and output.size == file.size and output.allocated == file.allocated
}

// Its limit is the tightest among its writers.
pub spec fn has_its_limit(projection: Projection, snapshot: Snapshot) -> Bool {
  snapshot.is_tightest_limit(projection.file.id, projection.output.process_limit)
}

pub spec fn has_its_estimate(
  projection: Projection,
  tracks: Tracks,
  progress: Progress,
  snapshot: Snapshot,
  stated: Stated,
  plan: Plan,
) -> Bool {
  id = projection.file.id
  track = tracks.by_file.get(id) else return false
  (trend, output) = (track.trend(), projection.output)
  remaining = if projection.role is :own(_) {
    progress.remaining_in_open
  } else {
    progress.remaining
  }

  outlook = Outlook {
    remaining,
    memory: snapshot.memory,
    is_appended: projection.file.descriptor.is_appending,
    in_transit: if stated.is_batch { 1 << 20 } else { 0 },
  }

  has_its_growth = if trend.estimate(outlook) is some(estimate) {
    projection.basis is :learned(_) and output.growth == estimate.growth
  } else if plan.pattern_for(projection.role) is some(pattern) {
    projection.basis is :borrowed(_) and output.growth == trend.borrow(pattern, remaining).growth
  } else {
    projection.basis is :nothing_yet
      or (projection.basis is :pace_so_far and output.growth == trend.rough_growth(remaining))
  }

  has_its_growth
    and output.written == trend.latest.written
    and (output.span.from, output.span.to) == (0, remaining)
    and (output.span.header == 0 or projection.basis is :borrowed(_))
}
