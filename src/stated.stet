// What the user has said about the job.
import ./fit { Bytes }
import ./snapshot { NamedFile }

pub data Stated {
  drive_limit: Bytes? = none,
  quota: Bytes? = none,
  inputs: List<NamedFile> = [],  // if there are any, no other file is an input
  ignored: List<NamedFile> = [],
  is_batch: Bool = false,  // The inputs are converted one at a time, each to its own outputs.
}
