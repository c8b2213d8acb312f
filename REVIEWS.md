# Reviews
Bugs 1, 2 and 7 below have since been fixed. An export that's left at its limit is now in doubt, and
the next reel no longer ends a doubt. The other findings haven't been taken up.

## 2027-01-09, of 793c8e9
I ran the built program on real processes: gzip, bzip2, xz and zstd on each side of a limit, with
`--quiet`; shell loops with links, temporary names, replaced reels and real file size limits; names
with a newline or that aren't UTF-8; odd options; interrupts; descriptors and children that come and
go between 1 ms samples; and 20,000 reels. Nothing panicked or was slow, and I found no fault in
`--quiet` itself. I didn't try a drive that really fills, a process that can't be read, FAT or Btrfs.

Unless a case says otherwise, a.wav, b.wav, c.wav and d.wav are 20 MB each, and `conv IN OUT` writes
half of what it reads, taking about a second for each reel. The loop is in bash, with a pause of
0.2 s after each conversion, and is watched from its start with
`--interval 50ms --batch a.wav b.wav c.wav d.wav`.

### Bugs, worst first
**1. Two formats that go through one temporary name are told FITS at half their need.**

    for r in a b c d; do for f in flac mp3; do conv $r.wav out.tmp; mv out.tmp $r.$f; done; done

- With `--quota 75MB`, it should say WON'T FIT, needing 80 MB, once a.wav's second output has been
  seen. Each input is expected to get "as many as any one input had" (README.md, and rules 12 and
  16). It does say so if the temporary names are flac.tmp and mp3.tmp.
- It said FITS for seven of the eight conversions, as the need crept through 40, 50, 60 and 70 MB,
  and only warned in the last. With `--quiet --timeout 7s` it printed nothing, and exited with 0.

**2. A reel that's a link to another, or is named twice, is left out, and the batch is told FITS.**

    ln -s a.wav d.wav    # in place of d.wav, as for a jingle that's used twice
    for r in a b c d; do conv $r.wav $r.flac; done

- With `--quota 36MB --once`, it should say WON'T FIT, needing 40 MB, as it does when d.wav is a
  copy. Four inputs were named, and each gets its own output (rule 12). README.md's limit on a reel
  that's converted twice is about a pass that nothing foretells, but here the user listed it.
- It said FITS and exited with 0, with a total of 60 MB, `to come  2 inputs` and a need of 30 MB.
  Nothing said that d.wav had been dropped. A hard link goes the same way, as does
  `--batch a.wav b.wav c.wav a.wav`. Without `--once` it first warns during d.wav, and says
  `while converting a.wav`.

**3. A reel that's saved again before its turn gives a false WON'T FIT, which stands to the end.**
In the loop of bug 2, with four ordinary reels, run `cp b.wav new; mv new b.wav` during a.wav, as an
editor does when it saves.

- With `--quota 48MB`, it should end with FITS and 0, since the outputs come to 40 MB and b.wav is
  converted from the path that was named. At the least it should say that b.wav was replaced.
- The need rose to 80 MB, and ended at 70 MB. The last report still had b.wav to come, at 20 MB of
  output, and said that d.flac may be incomplete. It closed with WON'T FIT and 1.

**4. Converting reels in place is told that an input has grown, when none has.** Here `conv` writes
one and a half times what it reads, on ext4, with no limit stated.

    for r in a b c d; do conv $r.wav $r.tmp; mv $r.tmp $r.wav; done

- It should end with FITS and 0, as it does on tmpfs. By NOTES.md, a file that has a named input's
  inode, but neither its name nor its size, is a new file.
- It said `CAN'T TELL: the input a.wav has grown, so its end isn't known` (once, b.wav) for the rest
  of the batch, and exited with 4, in four runs of four. So a quiet watch sends mail. It takes a
  later reel's output getting that reel's old inode, and being larger than that reel was.

### For the owner to decide
Each of these follows README.md or NOTES.md, and could hurt. In the first three, **a quiet watch
printed nothing and exited with 0, though the job didn't fit.** `ulimit -f 15000` is 15.4 MB.

- **An export that's made after the input is closed isn't judged until it's past a limit.** One
  converter, without `--batch`, read a.wav into a scratch file, closed it, and wrote the export from
  the scratch. It was killed at `ulimit -f 15000`, and the scratch file's FITS stood. Should an
  export that never had an estimate leave the closing verdict at CAN'T TELL?
- **A kind with no estimate counts at its largest size so far, even for a longer reel.** The loop
  was `conv $r.wav $r.pcm; conv $r.pcm $r.flac`, where the first only copies, on reels of 10, 10, 10
  and 60 MB. d.flac was cut short at `ulimit -f 15000`. README.md gives only the false warning that
  this rule can cause.
- **What's written as a reel is closed is never expected of the next, and the last reel's isn't
  judged.** Each .flac got 3 MB more as it was closed, so they came to 52 MB under `--quota 51MB`.
  The need went 40, 43, 46 and 49 MB. The shell outlived d.flac, but a drive with nothing open isn't
  judged. NOTES.md says that a kind's overhead includes what was written after an input's end, which
  is only so if a sample sees it while the file is open.
- **The next reel ends the doubt about a failed export, if they share a temporary name.** With
  `conv $r.wav out.tmp; mv out.tmp $r.flac` and an a.wav of 60 MB, a.flac was cut short at
  `ulimit -f 15000`. It warned, and then ended with FITS and 0.
- **An export on standard output is a log, if its converter also writes a small file.** With the
  same reels and limit, a.flac was cut short and left no doubt, so it ended with FITS and 0. It also
  said WON'T FIT of b.flac and c.flac, which fitted.
- **Names from `mktemp` make a new kind for each reel,** since their extensions are random. With
  `t=$(mktemp -p .); conv $r.wav $t; mv $t $r.flac`, 40 MB under `--quota 55MB` was said to need up
  to 80 MB, and ended with WON'T FIT and 1.
- **Each part of a split export is expected at the size of a whole reel's.** With four parts to a
  reel, 40 MB under `--quota 60MB` was told WON'T FIT, and ended with 4. README.md gives only the
  CAN'T TELL.
- **A converter that's still writing at its input's end can close with a false warning.**
  `xz -1 -T3` and `zstd -15` made 69 MB and 64 MB under `--drive-limit 80MB`, and closed with MAY
  NOT FIT and 3. And a verdict that wavers is printed each time: a quiet watch of one bzip2 printed
  15 reports on the same ceiling.

## 2027-01-09, of e1653d9
A second review of the same code, so the bugs above still stand. I tried outputs that are reserved
ahead or overwritten in place; one input with two readers; mixes; logs; `xargs -P`; processes that
can't be read; reels whose folder goes; 900 outputs at once; a stopped converter; a full standard
output; and zip, lz4, dd, gpg and sort under a quota. I also watched 800 processes that open, seek,
cut, rename and delete files at random, and none made it panic. I didn't try a drive that really
fills, FAT or Btrfs. The reels, `conv` and the options are as above, and the drive is ext4.

### Bugs, worst first
**5. An export on standard output is taken for a log after a log is deleted, and a right warning is
lifted.** The second `conv` writes a quarter of what it reads, to standard output.

    for r in a b c d; do
      conv $r.wav $r.flac > conv.log; rm conv.log
      conv $r.wav - > $r.mp3
    done

- With `--quota 55MB`, it should say WON'T FIT from a.mp3 on, needing 60 MB, as it does on tmpfs or
  without the `rm`. a.mp3 is the only output open, and "alone, standard output is taken for the
  export" (README.md). So each reel should be expected to get one (rules 12 and 16).
- It listed a.mp3 as `taken for a log`, and warned. Then it said FITS during b.flac, needing 45 MB,
  and in some runs during c.flac too, needing 50 MB. With `--quiet --timeout 3.3s`, it warned,
  printed FITS, and exited with 0. It went wrong in four runs of five.

**6. Two formats that are made from a reel at the same time get a false WON'T FIT.** Each reel is
42.5 MB, from `head -c 30M /dev/urandom | base64`.

    for r in a b c d; do gzip -k $r.wav & bzip2 -k $r.wav & wait; done

- With `--drive-limit 45MB`, it should say FITS, since no output is over 32.3 MB. Or it should say
  CAN'T TELL throughout, as README.md has it for parallel jobs.
- It said WON'T FIT of every .gz, and exited with 4. A quiet watch printed 11 warnings.
- It's worse the more the speeds differ. With one `conv` four times as fast as the other, a 10 MB
  a.flac was `ending near 43.3 MB (39.1 MB to 47.9 MB), ratio 2.168`, and then `closed after a
  warning, and may be incomplete`. With `--drive-limit 15MB --once`, such a pair exits with 1. Two
  threads that each open the input draw the false warning too, without `--batch`.

**7. In a batch, space that's reserved for an output is counted as needed again.** Here `conv` begins
by giving its output the 10 MB that it will need, with `posix_fallocate`.

    for r in a b c d; do conv $r.wav $r.flac; done

- With `--quota 46MB --quiet`, it should print nothing, as it does without the reserving. The
  outputs come to 40 MB, and "space already allocated to an output is never counted as needed again"
  (SPEC.md, and rule 3).
- As b.wav began, it printed WON'T FIT, with `b.flac: 10.0 MB now, ending near 20.0 MB`. The needs
  of the quota and of the free space were both 10 MB too high.
- With `--drive-limit 15MB`, it said WON'T FIT of b.flac, c.flac and d.flac in turn. So it does if
  the size is set by `ftruncate`, or if old exports are overwritten without being emptied.
- Each warning is lifted once the output has been seen again. But with a d.wav that was converted
  in about one interval, it closed with WON'T FIT and 1.

### For the owner to decide
Each of these follows README.md or NOTES.md, and could hurt. In the first three, **a quiet watch
printed nothing and exited with 0, though an export was cut short.**

- **A parallel batch ends with FITS if its last job runs alone.** With `xargs -P2`, an a.wav of 60 MB
  and `ulimit -f 15000`, a.flac was cut short while the verdict was CAN'T TELL. Then d.wav ran
  alone, and its FITS closed the watch, in four runs of four. Should an export that was never
  forecast, or one that's closed at exactly its limit, leave a doubt?
- **A process that can't be read doesn't stop a batch from closing with FITS.** d.wav's converter
  was unreadable, and died at a limit of its own. A plain watch said `process N can't be watched`,
  but no input was seen open, so c.wav's FITS stood. README.md says that one "rules out FITS".
- **An output that's reserved in steps can meet a limit before its writing does.** Without `--batch`,
  a converter that reserves 8 MB at a time had 20 MB to write, under `ulimit -f 22000` (22.5 MB). It
  was told FITS throughout, and died on reserving the third step.
- **A mix of inputs of different lengths is told FITS at two thirds of its size.** Mixing 20 MB with
  60 MB makes 60 MB, but several inputs count as one, so the high end was 44.2 MB. With
  `--drive-limit 50MB --once`, it exited with 0. Left running, it warned once the short one ended.
  Two threads that each convert their own file get the same wrong FITS.
- **A converter that reads on after a write fails can leave no doubt.** With a 60 MB a.wav and
  `ulimit -f 15000`, a.flac stuck at the limit, and was sampled at the input's end. The warning
  softened to MAY NOT FIT, the next reels lifted it, and the batch ended with FITS and 0.
- **A log's pace is projected from any amount of input.** A converter read a 44-byte header, printed
  300 bytes to a file on standard error, and paused. That log was `ending near 272.7 MB`, so a 20 MB
  export under `--quota 100MB --once` was told UNLIKELY TO FIT, with exit code 3.
- **What a log held before the job counts toward the quota.** With `2>> night.log` on an old log of
  200 MB, the same export was `already past the quota`, and closed with 1, though it logged nothing.
- **If a report can't be written,** as with `> /dev/full`, a job that fits exits with 101 and an
  error. README.md doesn't list that code, and the ticket gives 2 for errors.
