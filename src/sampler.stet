// Takes each sample of a converter, or of all the processes of a batch.
import ./probe { Converter, Family }
import ./snapshot { Snapshot }
import ./watch { Watch }

pub type Sampler {
  converter: Converter,
  family: Family?,    // for a batch
  named: List<Path>,  // by the user, as inputs or to be ignored
  deadline: MonotonicTime,
}

pub fn Sampler.new(
  converter: Converter,
  is_batch: Bool,
  take named: List<Path>,
  timeout: Duration,
) -> Sampler {
  family: Family? = if is_batch { Family.new(converter) } else { none }
  Sampler { converter, family, named, deadline: Clock.monotonic() + timeout }
}

pub fn Sampler.time_left(self) -> Duration { @deadline - Clock.monotonic() }

// Returns none once there's nothing left to watch. The watch says which closed outputs to measure.
pub fn Sampler.look(edit self, watch: Watch) -> Snapshot? {
  seen = if edit @family is some(family) {
    family.look(@named, @deadline)
  } else {
    @converter.look(@named, @deadline)
  }

  var snapshot = try seen
  snapshot.closed = probe.find_closed(watch.newly_closed(snapshot))
  snapshot
}
