# Notes

## Open questions
- **What is a "stated drive limit"?** It could be the largest file that a drive accepts, or the most
  that the job may store there. Both can be stated: `--drive-limit` is the first, and `--quota` is
  the second. Each applies to every drive that the job writes to.
- **What is "the job" when a converter works through a list of files?** Nothing shows which files it
  will open next. So a forecast covers the inputs that are open, and any that `--input` names.

## Rules that must always hold
1. I'm told that a job fits only when the high end of its estimate clears every ceiling.
2. I'm never told that a job fits while an output has no estimate, or a ceiling is unknown.
3. Space that an output already has is never counted as needed again.
4. Outputs on one file system draw on the same free space, and those on another don't.
5. The warning names the ceiling that comes first, and the point in the input where it's reached.
6. A header, or anything else that's written once, isn't mistaken for a part of the ratio.
7. Watching never disturbs the conversion: nothing is written, and the converter gets no signal.
