# Reviews

## 2027-01-07, after `--from` and `--to` (fa19df9)
**No bug found.**

### What I tried
- About 168,000 runs against a separate model written from NOTES.md, comparing the rows, the summary
  and the exit code. They mixed every format and option, 25 resolutions from 4 to 2^32, files,
  redirects and pipes, CR LF, byte-order marks and damage. About 8,000 were on captures of up to a
  few MB, with `STET_CORES` from 1 to 8. A and B fell around events, block ends and the capture's end.
- Odd values of A and B, such as 0, `+3`, `1e1`, `1,000` and numbers beyond 2^63. A stretch around
  sample 10 billion of a 21 GB file.
- Files that grow, shrink, or are replaced, overwritten or removed during the run. A link, a named
  pipe, a folder, half-read standard input, and a pipe that brings a byte at a time. Closed, full and
  non-blocking streams. The program's output as its input, and appended to its input.
- Speed: samples before A pass as fast as with `--show events`, from a file or a pipe and with either
  decoder. Without the options, times are within 5% of the build before them. Memory is about as
  README.md says.

### For the owner to decide
None of these counts as a bug, since README.md or NOTES.md allows for each. I saw them all.

1. **A track that's lost before a stretch fails the stretch** (the open question in NOTES.md). The
   ticket wants exit code 0 "even if the log goes wrong elsewhere".
   - The lines `000 001 111 111 101` with `-r 8 --from 5` give no rows, "lost track at sample 3" and
     exit code 1. With `-k` the row is printed, with a warning and exit code 1.
   - This touches the ticket's own example. README.md's hour loses track at sample 1,326,289, so rows
     near its end need `-k`, or `--bridge`.
   - `000 001 111` with `-r 8 --from 50` exits with 1, though no row could rest on a guess, and the
     ticket says that a capture that ends early isn't an error. With `-k` it exits with 0.
2. **Several bad readings in a row can cost a turn, with no warning and exit code 0.**
   - If the coarsest track sticks at 0, a full turn forward reads `000 001 011 010 010 011 001 000 000`,
     and `-r 8` ends at position 0, not 8. No decoder could tell that from turning back.
   - `--bridge` widens this for upsets longer than N. If the angles 0 to 6 read
     `0000 1011 1010 1101 1100 0111 0101`, then `-r 16 -b 1` ends at -10, not 6, after three catchups
     and with "longest gap 0". Without `-b`, the first jump loses the track.
3. **A stretch can end in a gap that's never bridged, and exit with 0.** `0000 0000 1100 1100 1100`
   with `-r 16 -b 1 --to 3` ends on a dropout, though the track is lost at sample 4. The row is marked,
   but its held position may be half a turn out.
4. **A file that's cut short during the run, just after B, can still fail the stretch.** The ticket
   says that damage after B doesn't matter, and NOTES.md that a file that's cut short fails the run.
   The command below prints "it's busy", exits with 2 and lacks the stretch's last 6,537 rows, though
   1,000 samples after B are intact. It succeeds if the cut is 40,000 samples after B, as does a short
   file that's cut 10 samples after B.

       head -c 4000000 /dev/zero > w
       graydec -r 8 -f u16 --to 1989000 w | { sleep 1; truncate -s 3980000 w; tail -n 1; }

5. **`--to` can wait on a pipe that has already brought sample B + 1.** With README.md's six lines,
   `(cat shaft.txt; sleep 4) | graydec -r 8 --to 3` prints no row while the pipe stays open. So with
   `tail -f` on a log that has stopped, a stretch near its end would wait for ever.

These gaps are as NOTES.md's decisions describe them, and the owner has settled them: a misread first
sample, a disc of 4 counts, and a file that's overwritten in place.
