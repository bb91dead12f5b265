# Notes

## Open questions about the spec
None.

## Rules that must always hold
N is the value of `--bridge`, A of `--from`, and B of `--to`.

1. The batch decoder gives the same position as the per-sample state machine after every sample.
2. An accepted sample never moves the position by more than one count, or a catchup by more than
   N + 3.
3. A rejected glitch or a dropout leaves the position exactly as it was.
4. Every position equals its turn count times the resolution plus its angle, and the angle stays
   below the resolution.
5. A sample is called a glitch exactly when it's a single reading that jumps and comes straight back.
6. A clean capture decodes to where the shaft really was, however many turns it makes either way.
7. The user is never given a guessed turn count without being told.
8. Bridging never costs a turn unnoticed. Suppose the shaft moves one count a sample at most, and a
   sample is accepted at its true position. If up to N wrong readings follow, whatever they are, and
   then N + 1 true ones, then at the last of those the position is the shaft's again, or the track
   has been lost.
9. No row from outside the stretch is printed, and a row is the same, byte for byte, whichever stretch
   it's printed in.
10. A clean log that's cut at any byte after its first sample is never said to have a bad line.
11. Nothing that happens after sample B + 1 changes a stretch's rows, summary or exit code, or delays
    them. The one exception is a disk that stalls in the block that has sample B + 1, which does hold
    up the stretch. A file is read in blocks of about 256 kB at most.

## Other rules
### Jumps
- A code that the encoder doesn't have counts as a jump.
- A jump in the last sample is a stray, since nothing shows that it came back.
- A slip of exactly half a turn stays in the same turn.
- With `--keep-going`, standard error names just the first slip or stray.
- If the track is lost before A, then without `--keep-going` the exit code is 1 even if the capture
  doesn't reach A. With it, the warning comes once sample A is decided.

### Damage
- A blank line in a text capture is damage, since it may be a dropped sample.
- A file that ends partway through a byte-order mark has a bad line.
- If a jump comes just before damage, the exit code is the one for damage, since the jump may have
  been a glitch.
- The summary before an unfinished sample counts the samples that `--show all` would print. So without
  `--keep-going`, it leaves out a jump just before the unfinished sample.

### Pipes
- The program is for logs, and not for watching a live rig. The latest sample waits for the next, so
  its row lags, and is never printed if the run is killed or a read fails. The run waits for the
  sample after B even if B isn't a jump.
- A bad line is known at its first wrong byte, so its line feed isn't waited for.

### A file that changes during the run
- A file is read up to the size that it had when it was opened. If the rig overwrites it in place, the
  old and the new samples are read as one capture.
- If a file is cut short, or a page of it can't be read, the bytes before that are decoded first. If
  they end the run, as a lost track or a bad line does, nothing else is reported.
- A cut isn't damage, and doesn't end the capture. So it fails a stretch if it takes any of sample
  B + 1, even if B isn't a jump. The last whole sample before it gets no row, and there's no summary.

### The summary
- Its numbers have commas between the thousands, and that includes the longest gap.
