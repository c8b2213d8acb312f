# Notes

## Open questions
There are none.

## Rules that must always hold
1. I'm told that a job fits only when the high end of its estimate clears every ceiling. In a batch,
   that includes the outputs of all the reels to come, and each kind seen so far for the current
   reel too.
2. I'm never told that a job fits while an open output has no estimate, or a ceiling is unknown. In
   a batch, an export may borrow its kind's, and a kind with none counts at its largest size seen.
3. Space that an output already has is never counted as needed again, even when it's first seen.
4. Outputs on one file system draw on the same free space, and those on another don't.
5. The warning names the ceiling that comes first, and the point in the input where it's reached.
   I'm never given a point for a limit that's already past, or when no input is open or named.
6. A header that's complete when the output is first seen to grow changes neither the ratio nor the
   low or likely growth.
7. Watching never disturbs the conversion: nothing is written, and the converter gets no signal.
8. After a warning, I never get exit code 0 unless a later report said FITS.
9. With named inputs that keep their sizes, the total never changes, and closing one never takes
   back what was read.
10. While an output is in doubt, I'm never told FITS, and a finished conversion never gets exit
    code 0. One reel's export never ends the doubt about another's, unless it's shared.
11. I'm never told that a converter has ended while one of its threads is running, or that a batch
    has while a process that was seen in it is.
12. An unshared export is never held against a file size limit for another reel's bytes.
13. A closed output that's still where it was written counts toward the quota once, at the space
    that it was left with.
14. `--quiet` never changes a verdict, the exit code, or when the watch stops. Unless I interrupt
    it, a quiet watch that prints nothing exits with 0.

## Other rules
- An output has an estimate once it has been seen to grow at five points in the input, and the part
  that was watched is at least a hundredth of what's left.
- An output that's deleted while it's open is in doubt under the last path that it was seen at. One
  that was never seen at a path is in doubt for the rest of the watch.
- A new name on an output's inode is a rename if the file is no smaller, its offset hasn't gone back
  and no other input has been opened. Otherwise it's a new file.
- While no input is open, an open output that would be in doubt if it were closed rules out FITS.
  The unknown is then `no input file is open`.
- A closed output is held to the file size limits that it was last seen under, and to a writer's
  that it has stopped at exactly, even if another process held it longer. If its drive doesn't say
  what's free by then, that's taken as last seen.
- The report that names the outputs in doubt also comes before a closing line that was CAN'T TELL
  already, but not before a warning. It has no output or ceiling lines, and is left out if the last
  report that was printed said CAN'T TELL and named them all.
- Outputs that are closed between the same two samples are named in the order of their descriptors.
- A warning doesn't wait for every output to have an estimate. Only FITS does.
- Standard error is a log, and so is standard output if there's another output with a name. If it's
  then left alone, standard output is still a log until it has gained more than that output held.
- A log takes space like any output, but needs no estimate: it's allowed twice its pace so far.
- Several inputs count as one, and a point in the input is a point in their total. One that's open
  but isn't being read counts as still to come, as does a named one that has never been seen open.
- The input line lists the named inputs that are finished, then the open ones, then those to come.
- A file that has a named input's inode, but neither the name nor the size that the input was last
  seen open with, is a new file. That can't be told for an input that was never seen open, so an
  output that has its inode, and is open for reading too, is taken for it and isn't judged.
- Likewise, a file isn't ignored once it has neither the name nor the size that the ignored file was
  first seen open with. Until it has been seen open, it has to be at its path, or keep its size.
- A named input is an output while it's open only for writing.
- An input that grows while it's watched rules out FITS until it's closed, or if it's named, for the
  rest of that run. A named one that isn't open is checked through its path, but its size in the
  total changes only when it's opened.
- After a seek back, what was learned further on is forgotten. An output that shrinks starts afresh,
  and so does a batch's export that's being overwritten when its reel is read again.
- An output that's longer than its offset when it's first seen is taken to have been sized ahead,
  until its size has grown more often than its offset.
- An unnamed input that's closed and opened again counts from its offset, as if it had stayed open.
- After a late start, the high end treats all that was written before as the ratio of the part that
  was missed, unless the output is being appended to.
- The high end allows that what an output held when it was first seen came from none of the input,
  if it's being appended to, or if the converter had read no more than its memory could hold.
- Output that the converter is holding back is taken to be no more than its memory could produce.
- Free space leaves out the blocks that are kept for root, even if the converter runs as root.
  A quota that the system enforces on a user isn't found, and has to be stated.
- Holes in an output count as needed at the high end. At the other two, only those ahead of the
  writing do.
- A closed output whose path can't be examined is taken not to be there.
- A drive with no open output isn't judged, unless a batch has more to write there.
- The quota's line gives the stated quota, and each of its needs includes the closed outputs.
- A file may reach a limit on its size exactly without a warning, though it's in doubt if it's left
  there. A quota is past when the space that's allocated is over it. Free space is never called
  past.
- The first ceiling is one that's already past, or else the one that the likely sizes reach first,
  or if they reach none, the one that the high end does. The ceilings' own lines keep a fixed order.
- With no input open or named, a limit that isn't past, but that the likely size passes, is worded
  `writing would fail, on reaching …`, and its line ends `, would be reached`.
- For the closing verdict, a log isn't an open output, and an input that's to come isn't open.
- The ID of any of a converter's threads stands for the converter. Its threads are taken to share
  their open files.
- If every thread ends before a sample can be taken through it, the watch keeps trying. It exits
  with 2 if that's still so a second after `--timeout`.
- Sizes are decimal, so `1MB` is a million bytes, unless the unit has an i, as in `1MiB`.

With `--quiet`:
- A warning is compared with the last report that was printed, whatever was left out since. So one
  that's lifted and comes back the same isn't repeated, and nor is a ceiling that's no longer past.
- Ceilings are told apart as a report names them. An output that's renamed has a new one, and so
  does `the output of INPUT` once it's opened.

With `--batch`:
- PID itself raises `process N can't be watched` if its files can't be read, like any other. The
  closing line has PID's name. A batch's memory is that of all its processes.
- The unknowns begin with outputs in doubt, then processes that can't be watched, then several
  inputs. A sample with several inputs open doesn't clear an output that was heading for a ceiling.
- A file is a log if it's one for any process. PID's standard output is never the export that makes
  another process's a log.
- An export's kind goes by the first name that it's seen with, and the extension's case matters. One
  that turns out to be shared or a log is taken out of its kind.
- An export that's never seen with an input counts toward the input that was open before it. One
  that's emptied for the next input is a new export, and isn't shared. So is one whose offset has
  gone back, if it was found closed in between or is in another process.
- An export that was only seen while several inputs were open is no reel's, so a doubt about it
  ends only if its path becomes a shared export.
- However many exports have failed at one path, it's named once for each of the two wordings.
- An export that's open while no input is, and has something in it or reserved, is the last reel's
  if that reel lacks its kind. Otherwise its length or space is taken off what the next reel is
  expected to get. Those samples can't say FITS, and the unknown is `no input file is open`.
- A reel's exports that no longer count toward the quota are one output for each path, unless one
  that still counts has that path.
- A kind's five points and its hundredth are added up over its inputs, and each input counts once.
  Until it has them, an open export of that kind rules out FITS, even with an estimate of its own.
- A kind's overhead includes what was written after an input's end, and is never negative. It's
  taken to be written as the input begins. Its range covers the overhead of each export.
- With none of the open input left, what it's still expected to get is needed at once.
- What a reel is still expected to get counts toward putting its open outputs in doubt.
- An export that's opened and closed while several inputs are open isn't one that any has had. If
  they're all closed together, only one that was open alone just before is expected to get more.
- A shared export that's closed between inputs has the space that it was left with, for the free
  space as well as the quota. Its line still gives the size that it was last seen at.
- An export that's gone from its path counts at its last `ending near` size. A sample with several
  inputs open leaves that as it was, unless the export has outgrown it.
- A drive with nothing open on it is read afresh at each sample. If none of the batch's processes
  has it mounted any more, its free space is unknown.
- After an input's end, an output may gain what a pipe can hold (1 MiB of input) before the high end
  allows for all that's in memory.
- A point between two inputs belongs to the earlier one.
