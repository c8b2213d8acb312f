// The verdict that a watch ends with, and its exit code.
import ./fit { Verdict }

pub table exit_code(verdict: Verdict) -> u8 {
  :fits                            => 0
  :will_not_fit                    => 1
  :may_not_fit or :unlikely_to_fit => 3
  :cannot_tell                     => 4
}

// Scripts rely on these, and README.md lists them.
claim every verdict: Verdict {
  (exit_code(verdict) == 0) == (verdict is :fits)
    and (exit_code(verdict) == 1) == (verdict is :will_not_fit)
    and (exit_code(verdict) == 3) == (verdict is :may_not_fit | :unlikely_to_fit)
    and (exit_code(verdict) == 4) == (verdict is :cannot_tell)
}

// The verdict to end with, given the one that stood before the latest sample. A converter closes
// its files as it finishes, which doesn't undo the forecast for them, but it may go on writing.
pub fn closing_verdict(standing: Verdict, latest: Verdict, is_between_files: Bool) -> Verdict {
  claim if not is_between_files { result == latest }
  claim if is_between_files {
    result == if gravity(latest) > gravity(standing) { latest } else { standing }
  }

  // After a warning, only a sample that says FITS can lead to exit code 0.
  claim if exit_code(result) == 0 {
    latest is :fits or (standing is :fits and latest is :cannot_tell)
  }

  if is_between_files and gravity(latest) <= gravity(standing) { standing } else { latest }
}

table gravity(verdict: Verdict) -> Int {
  :fits or :cannot_tell => 0
  :may_not_fit          => 1
  :unlikely_to_fit      => 2
  :will_not_fit         => 3
}

claim gravity(:fits)
  == gravity(:cannot_tell)
  < gravity(:may_not_fit)
  < gravity(:unlikely_to_fit)
  < gravity(:will_not_fit)

// A warning stands, but an output that's in doubt takes the place of any other verdict.
pub fn final_verdict(standing: Verdict, has_doubts: Bool) -> Verdict {
  if has_doubts and standing is :fits { :cannot_tell } else { standing }
}
