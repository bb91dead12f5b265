# Reviews

## 2027-01-07, after `--from` and `--to` (fa19df9)
**No bug found.**

### What I tried
- About 168,000 runs against a separate model written from NOTES.md, comparing the rows, the summary
  and the exit code. They mixed every format and option, 25 resolutions from 4 to 2^32, files,
  redirects and pipes, CR LF, byte-order marks and damage. About 8,000 were on captures of up to a
  few MB, with `STET_CORES` from 1 to 8. A and B fell around events, block ends and the capture's end.
- Odd values of A and B, such as 0, `+3`, `1e1`, `1,000` and numbers beyond 2^63. A stretch around
  sample 10 billion of a 21 GB file.
- Files that grow, shrink, or are replaced, overwritten or removed during the run. A link, a named
  pipe, a folder, half-read standard input, and a pipe that brings a byte at a time. Closed, full and
  non-blocking streams. The program's output as its input, and appended to its input.
- Speed: samples before A pass as fast as with `--show events`, from a file or a pipe and with either
  decoder. Without the options, times are within 5% of the build before them. Memory is about as
  README.md says.

### For the owner to decide
None of these counts as a bug, since README.md or NOTES.md allows for each. I saw them all.

1. **A track that's lost before a stretch fails the stretch** (the open question in NOTES.md). The
   ticket wants exit code 0 "even if the log goes wrong elsewhere".
   - The lines `000 001 111 111 101` with `-r 8 --from 5` give no rows, "lost track at sample 3" and
     exit code 1. With `-k` the row is printed, with a warning and exit code 1.
   - This touches the ticket's own example. README.md's hour loses track at sample 1,326,289, so rows
     near its end need `-k`, or `--bridge`.
   - `000 001 111` with `-r 8 --from 50` exits with 1, though no row could rest on a guess, and the
     ticket says that a capture that ends early isn't an error. With `-k` it exits with 0.
2. **Several bad readings in a row can cost a turn, with no warning and exit code 0.**
   - If the coarsest track sticks at 0, a full turn forward reads `000 001 011 010 010 011 001 000 000`,
     and `-r 8` ends at position 0, not 8. No decoder could tell that from turning back.
   - `--bridge` widens this for upsets longer than N. If the angles 0 to 6 read
     `0000 1011 1010 1101 1100 0111 0101`, then `-r 16 -b 1` ends at -10, not 6, after three catchups
     and with "longest gap 0". Without `-b`, the first jump loses the track.
3. **A stretch can end in a gap that's never bridged, and exit with 0.** `0000 0000 1100 1100 1100`
   with `-r 16 -b 1 --to 3` ends on a dropout, though the track is lost at sample 4. The row is marked,
   but its held position may be half a turn out.
4. **A file that's cut short during the run, just after B, can still fail the stretch.** The ticket
   says that damage after B doesn't matter, and NOTES.md that a file that's cut short fails the run.
   The command below prints "it's busy", exits with 2 and lacks the stretch's last 6,537 rows, though
   1,000 samples after B are intact. It succeeds if the cut is 40,000 samples after B, as does a short
   file that's cut 10 samples after B.

       head -c 4000000 /dev/zero > w
       graydec -r 8 -f u16 --to 1989000 w | { sleep 1; truncate -s 3980000 w; tail -n 1; }

5. **`--to` can wait on a pipe that has already brought sample B + 1.** With README.md's six lines,
   `(cat shaft.txt; sleep 4) | graydec -r 8 --to 3` prints no row while the pipe stays open. So with
   `tail -f` on a log that has stopped, a stretch near its end would wait for ever.

These gaps are as NOTES.md's decisions describe them, and the owner has settled them: a misread first
sample, a disc of 4 counts, and a file that's overwritten in place.

## 2027-01-07, a second look at the same code (de9163c)
**No bug found.** I looked where the review above didn't.

### What I tried
- About 30,000 long files that end, or are damaged, at each byte around the end of a block, including
  where the long blocks before `--from` end. They had 2 to 32 tracks, every format, and LF, CR LF or
  both. On 1 to 8 cores, the rows, the messages and the exit code were always those of a pipe.
- Against a separate model, with either decoder and also under valgrind: every run of five readings
  on discs of 4, 6 and 8 counts, and of eleven chosen readings on four discs with `--bridge`. Also
  positions that cross each power of ten up to 10^14, either way.
- Files that are wholly or partly out of the disk cache. Reads and writes that are made to fail at
  chosen calls, and a limit on file size. The rows were always a correct start of the answer, a run
  that lost rows never exited with 0, and a guess was always told.
- Terminals, sockets, `<(zcat …)`, signals, and stopping and resuming the run hundreds of times. A
  reader, a writer and a named pipe's writer that each stall for eleven minutes.
- Odd file names, other spellings of the options, repeated options, and the wrong format or resolution.
- The slowest captures that I could think of, such as a shaft that trembles across zero, a dead
  encoder and 16-digit positions. None took much over a second for 10 million samples, or over 72 MB.
  Eight threads on one core, and sixteen runs at once, didn't stall.

### For the owner to decide
These follow on from the five above. README.md or NOTES.md allows for each, and I saw them all.

6. **A text log that the rig is still writing is usually called damaged.** NOTES.md says that such a
   log can be decoded, but a rig that buffers its output leaves part of a line at the end.
   - With a C program writing a clean 12-track log through stdio, 84 of 100 runs ended with "line N
     should have 12 digits, each 0 or 1", exit code 2 and no summary. The finished log exited with 0.
   - `printf '000\n001\n01' | graydec -r 8` shows the same. The whole lines' rows are printed, but the
     message is the one for real damage. `--to` avoids it, if you know a sample number to give.
7. **`--bridge` can hide a resolution that's a little too large.** Take a clean capture of a 360-count
   disc that moves a count a sample from angle 0. With `-r 362` the track is lost at the first
   boundary. With `-r 362 -b 1` each boundary is a catchup, so sample 3,602 is at 3,622, not 3,601, with
   exit code 0. Only the catchups show it. README.md warns of a slipped coupling, but not of this.
8. **With a large `--bridge`, a burst of speed can cost a turn, with exit code 0.** If the shaft goes
   from 0 to 4,100 at 20 counts a sample and then rests, `-r 4096 -b 256` ends at position 4, after one
   gap. Without `-b`, the first jump loses the track. README.md names this, just after it suggests
   trying a large N.

## The owner's answers to those eight
4, 5 and 6 were faults, and are fixed. On the rest the program is right: NOTES.md has 1 as a decision,
and README.md gives 2, 3, 7 and 8 as limits.
