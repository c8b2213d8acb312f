# Notes

## Open questions
There are none.

## Rules that must always hold
1. I'm told that a job fits only when the high end of its estimate clears every ceiling. In a batch,
   that includes the outputs of all the reels to come, and each kind seen so far for the current
   reel too.
2. I'm never told that a job fits while an open output has no estimate, or a ceiling is unknown. In
   a batch, an export may borrow its kind's, and a kind with none counts at its largest size seen.
3. Space that an output already has is never counted as needed again, even when it's first seen.
4. Outputs on one file system draw on the same free space, and those on another don't.
5. The warning names the ceiling that comes first, and the point in the input where it's reached.
   I'm never given a point for a limit that's already past, or when no input is open or named.
6. A header that's complete when the output is first seen to grow changes neither the ratio nor the
   low or likely growth.
7. Watching never disturbs the conversion: nothing is written, and the converter gets no signal.
8. After a warning, I never get exit code 0 unless a later report said FITS.
9. With named inputs that keep their sizes, the total never changes, and closing one never takes
   back what was read.
10. While an output is in doubt, I'm never told FITS, and a finished conversion never gets exit
    code 0. One reel's export never ends the doubt about another's, unless it's shared.
11. I'm never told that a converter has ended while one of its threads is running, or that a batch
    has while a process that was seen in it is.
12. An unshared export is never held against a file size limit for another reel's bytes.
13. A closed output that's still where it was written counts toward the quota once, at the space
    that it was left with.
14. `--quiet` never changes a verdict, the exit code, or when the watch stops. Unless I interrupt
    it, a quiet watch that prints nothing exits with 0.

## Other rules
README.md explains the terms, and gives the main rules.

Inputs and outputs:
- Several inputs count as one, and a point in the input is a point in their total. Named ones stay
  in it for the whole watch, and with `--input`, two names for one file count once.
- A named input that's opened again counts from its offset, and so does an unnamed one, as if it had
  stayed open. Once every named input is closed, no sample says FITS.
- A named input is an output while it's open only for writing.
- An input that grows while it's watched rules out FITS until it's closed, or if it's named, for the
  rest of that run. A named one that isn't open is checked through its path, but its size in the
  total changes only when it's opened.
- A file that has a named input's inode, but neither the name nor the size that the input was last
  seen open with, is a new file. If the input was never seen open, an output that has its inode, and
  is open for reading too, is taken for it.
- Likewise, a file isn't ignored once it has neither the name nor the size that the ignored file was
  first seen open with. Until it has been seen open, it has to be at its path, or keep its size.
- A new name on an output's inode is a rename if the file is no smaller, its offset hasn't gone back
  and no other input has been opened. Otherwise it's a new file.
- Standard output is only a log beside an output that has a name. If it's then left alone, it's
  still a log until it has gained more than that output held.
- The ID of any of a converter's threads stands for the converter. Its threads are taken to share
  their open files, and it has ended when the last has, whether or not its parent has collected it.
- If every thread ends before a sample can be taken through it, the watch keeps trying. It exits
  with 2 if that's still so a second after `--timeout`.

Estimates:
- An output has an estimate once it has been seen to grow at five points in the input, and the part
  that was watched is at least a hundredth of what's left. Watching more narrows its range.
- A warning doesn't wait for every output to have an estimate. Only FITS does.
- A log takes space like any output, but needs no estimate: it's allowed twice its pace so far.
- After a seek back, what was learned further on is forgotten. An output that shrinks starts afresh,
  and so does a batch's export that's being overwritten when its reel is read again.
- An output that's longer than its offset when it's first seen is taken to have been sized ahead,
  until its size has grown more often than its offset.
- A negative overhead means that the output lags behind the input. Only the high end allows for
  that, and after a late start a header can hide some of the lag.
- The high end treats all that was written by the time that an output first grew as ratio, even a
  header, until it has watched sixteen times the input that was read by then. It doesn't if the
  output is being appended to.
- The high end allows that what an output held when it was first seen came from none of the input,
  if it's being appended to, or if the converter had read no more than its memory could hold.
- Output that the converter is holding back is taken to be no more than its memory could produce.

Ceilings:
- Sizes are decimal, so `1MB` is a million bytes, unless the unit has an i, as in `1MiB`.
- Free space leaves out the blocks that are kept for root, even if the converter runs as root.
  A quota that the system enforces on a user isn't found, and has to be stated.
- Holes in an output count as needed at the high end. At the other two, only those ahead of the
  writing do.
- A file may reach a limit on its size exactly without a warning. A quota is past when the space
  that's allocated is over it. Free space is never called past.
- The quota counts each closed output once, even if it's opened again. One that isn't at its path,
  or whose path can't be examined, counts as it was last seen. One that was seen deleted while it
  was open doesn't count, and nor does one whose inode has gone to another output.

Doubts:
- An export is closed after a warning if, in the last sample that saw it open, one of its ceilings
  was already past, or would be passed by the likely sizes within the open inputs. That wording
  comes before `left with no room`, if both are so.
- A sample with no input open doesn't clear such an export, and doesn't say FITS while it's open.
  The unknown is then `no input file is open`.
- Whether an export has room goes by the file at its path when it's first found closed or the
  converter ends, or if it isn't there, as it was last seen.
- It's held to the file size limits that it was last seen under, and to a writer's that it has
  stopped at exactly, even if another process held it longer. If its drive doesn't say what's free
  by then, that's taken as last seen.
- Deleting or renaming the file ends no doubt. One that's deleted while it's open is in doubt under
  its last path, or if it was never seen at one, for the rest of the watch.

Reports:
- The input line lists the named inputs that are finished, then the open ones, then those to come.
- The first ceiling is one that's already past, or else the one that the likely sizes reach first,
  or if they reach none, the one that the high end does. That doesn't affect the order of the
  ceilings' own lines.
- The quota's line gives the stated quota, and each of its needs includes the closed outputs.
- With no input open or named, a limit that isn't past, but that the likely size passes, is worded
  `writing would fail, on reaching …`, and its line ends `, would be reached`.
- The unknowns begin with outputs in doubt, then processes that can't be watched, then several
  inputs. Outputs that are closed between the same two samples are named in the order of their
  descriptors. However many have failed at one path, it's named once for each of the two wordings.
- For the closing verdict, a log isn't an open output, and an input that's to come isn't open.
- The report that names the outputs in doubt also comes before a closing line that was CAN'T TELL
  already, but not before a warning. It has no output or ceiling lines, and is left out if the last
  report that was printed said CAN'T TELL and named them all.

With `--quiet`:
- A warning that's lifted and comes back the same isn't repeated, and nor is a ceiling that's no
  longer past.
- Ceilings are told apart as a report names them. An output that's renamed has a new one, and so
  does `the output of INPUT` once it's opened.

A batch's processes:
- The watcher leaves itself out. A process that was seen stays watched when its parent ends.
- PID itself raises `process N can't be watched` if its files can't be read, like any other. The
  closing line has PID's name. A batch's memory is that of all its processes.
- Each file counts once, under the tightest file size limit among its writers.
- A descendant's standard output is a log beside another export of its own, and PID's beside
  anyone's. A file is a log if it's one for any process. PID's standard output is never the export
  that makes another process's a log. Logs are projected over the rest of the batch.
- A drive with nothing open on it is read afresh at each sample. If none of the batch's processes
  has it mounted any more, its free space is unknown.
- After an input's end, an output may gain what a pipe can hold (1 MiB of input) before the high end
  allows for all that's in memory.

A batch's exports:
- An export's kind goes by the first name that it's seen with, and the extension's case matters. One
  that turns out to be shared or a log is taken out of its kind.
- An export that still counts toward the quota is one of its reel's outputs, even if a later one has
  its path. One that's emptied and written again for the same reel counts once. Those that no longer
  count are one output for each path, unless one that still counts has that path.
- An export that's never seen with a reel counts toward the reel that was open before it. One that's
  emptied for the next reel is a new export, and isn't shared. So is one whose offset has gone back,
  if it was found closed in between or is in another process.
- A *stray* is an open export that has something in it or reserved, but hasn't been seen with a
  reel. It's the last reel's if that reel lacks its kind. Otherwise its length or space is taken off
  what the next reel is expected to get. Those samples can't say FITS, and the unknown is `no input
  file is open`.
- An unshared export that's gone from its path counts toward the quota at its last `ending near`
  size, if it had an estimate, its own or borrowed.
- A shared export that was appended to is still projected while it's closed between reels. It has
  the space that it was left with, for the free space as well as the quota. Its line gives the size
  that it was last seen at, and ends `taken for a log` if it has no estimate. One that wasn't being
  appended to counts as finished.

A batch's outputs to come:
- Each gets its kind's overhead, and is under the limits last seen for that kind. Its likely ratio
  is that of all that was watched of the kind, and its range covers the leanest and fattest in any
  reel. A new export borrows that estimate until it has its own.
- A kind's five points and its hundredth of the batch's remainder are added up over its reels, and
  each reel counts once. Until it has them, an open export of that kind rules out FITS, even with an
  estimate of its own.
- A kind's overhead includes what was seen to be written after a reel's end, and is never negative.
  It's taken to be written as the reel begins. Its range covers the overhead of each export.
- The *current* reel is the one that's open, or with none open the one that was open last. It's
  expected to get the same outputs as any other, less those that it has had, until another reel is
  opened. They count toward putting its open exports in doubt, and the `to come` line leaves them
  out.
- Each of those is sized for the whole reel, and grows over what's left of it. With none left, it's
  needed at once.
- A file size limit for an output to come gets a line only if the high end passes it, with `the
  output of INPUT` for the path.
- A point between two reels belongs to the earlier one.

While several reels are open:
- Nothing is learned or projected, and an export that was heading for a ceiling isn't cleared. The
  size that it was heading for stays as it was, unless it has outgrown that.
- An export that's only seen then is no reel's, so a doubt about it ends only if its path becomes a
  shared export.
- If they're all closed together, only a reel that was open alone just before is expected to get
  more.
