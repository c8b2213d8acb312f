// The rules on what a watch prints and how it ends, in terms of the calls that it has made. They're
// written apart from the code.
part of main

// Each warning that was printed has been followed by a report that said FITS.
spec fn is_every_warning_lifted() -> Bool {
  after announce(_, said) returned _ {
    said is :fits | :cannot_tell or announce(verdict: :fits) returned _
  }
}

// A sample said FITS, whether or not its report was printed.
spec fn has_found_a_fit() -> Bool {
  any report.gist returned gist { gist.verdict is :fits }
}

// One did so after each warning too, since a report that's printed late could be an old one.
spec fn is_fit_up_to_date() -> Bool {
  has_found_a_fit()
    and after announce(_, said) returned _ { said is :fits | :cannot_tell or has_found_a_fit() }
}

// Whether this is the closing verdict as the samples so far have left it.
spec fn is_standing(verdict: Verdict) -> Bool {
  last closing_verdict returned latest and latest == verdict
    or (closing_verdict never called and verdict is :cannot_tell)
}

// Whether this is the verdict to close with, once the converter's last outputs have been examined.
spec fn is_closing(verdict: Verdict) -> Bool {
  last Watch.finish returned in_doubt
    and if in_doubt is not none and verdict is :fits | :cannot_tell {
      verdict is :cannot_tell and (is_standing(:fits) or is_standing(:cannot_tell))
    } else {
      is_standing(verdict)
    }
}

// The verdict is the closing one, or else the watch stopped early. It then goes by its last report,
// which only a quiet FITS leaves unprinted.
spec fn is_final(verdict: Verdict, is_quiet: Bool) -> Bool {
  (is_standing(verdict) and Watch.finish never called)
    or is_closing(verdict)
    or (last announce(_, said) returned _ and said == verdict)
    or (is_quiet and verdict is :fits and last report.gist returned gist and gist.verdict is :fits)
}

// All that it takes to end with FITS. A conversion that has finished can have no output in doubt.
spec fn has_earned_fits(is_quiet: Bool) -> Bool {
  is_fit_up_to_date()
    and is_every_warning_lifted()
    and (is_quiet or announce(verdict: :fits) returned _)
    and after Sampler.look returned none { Watch.finish returned none }
}

// What the reporter remembers is true of the samples and the reports so far.
spec fn is_in_step(reporter: Reporter) -> Bool {
  is_standing(reporter.standing)
    and closing_verdict.calls.size == Watch.observe.calls.size
    and (if reporter.standing is :fits { is_fit_up_to_date() })
    and (if reporter.printed is none { announce never called })
    and if not reporter.is_quiet
        and (reporter.standing is :fits or reporter.printed?.verdict == Verdict.fits) {
          announce(verdict: :fits) returned _ and is_every_warning_lifted()
        }
}
