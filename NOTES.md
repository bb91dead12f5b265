# Notes

## Open questions about the spec
None.

## Rules that must always hold
1. The batch decoder gives the same position as the per-sample state machine after every sample.
2. An accepted sample never moves the position by more than one count.
3. A rejected glitch leaves the position exactly as it was.
4. Every position equals its turn count times the resolution plus its angle, and the angle stays
   below the resolution.
5. A sample is called a glitch exactly when it's a single reading that jumps and comes straight back.
6. A clean capture decodes to where the shaft really was, however many turns it makes either way.
7. I'm never given a guessed turn count without being told.
8. Bridging never costs a turn unnoticed. Suppose the shaft moves one count a sample at most, and a
   sample is accepted at its true position. If up to N wrong readings follow, whatever they are, and
   then N + 1 true ones, then at the last of those the position is the shaft's again, or the track
   has been lost.
9. A dropout leaves the position exactly as it was, and a catchup moves it by N + 3 counts at most.
10. A row is the same, byte for byte, whichever stretch it's printed in.
11. No row from outside the stretch is printed.
12. A clean log that's cut at any byte after its first sample is never said to have a bad line.
13. Nothing that happens after sample B + 1 changes a stretch's rows, summary or exit code, or delays
    them.

N is the value of `--bridge`, and B of `--to`. Rules 1 to 7 hold with it or without, and in any stretch.

## Other rules
### Decisions
The owner has settled these, which the spec left open.
- **A jump that isn't a glitch, and isn't bridged, loses the track.** The command stops and says
  where. With `--keep-going` it carries on, and marks each such sample as a *slip* or a *stray*.
- **"Straight back" is within one count** of the angle before the jump. So a bad reading that hides a
  step, as in the angles 4, 5, ?, 7, isn't a glitch. `--bridge` is the way to ride through it.
- **A sample file** has a line of 0s and 1s for each sample, or raw little-endian words. It holds one
  encoder's samples.
- **The resolution is counts per turn,** and not bits. If it isn't a power of two, the disc has the
  usual Gray excess code.
- **A disc of 4 counts is allowed,** though on it one bad reading can cost a turn with no warning:
  misreading the 1 in the angles 0, 1, 2 as a 3 looks just like turning backward.
- **The first sample is taken on trust,** as an angle in turn 0. If it's a wild reading, the track is
  lost at the good samples after it. If it's one count off across zero, as when 0, 0, 1 is read as
  7, 0, 1 on a disc of 8, every later turn count is off by one, with no warning. With `--bridge`,
  that can happen to one that's as far off as a catchup reaches.
- **It's for logs, and not for watching a live rig.** From a pipe, the latest sample waits for the
  next, so its row lags, and is never printed if the run is killed or a read fails.
- **A file may change while it's read,** so that a log can be decoded while the rig still adds to it.
  If the rig overwrites it in place, the old and the new samples are read as one capture.
- **A track that's lost before a stretch is lost in it too,** since turns count from the start of the
  capture. "Stretches" has the details.

### Bridging
- `--bridge N` takes a whole number from 1 to a sixteenth of the resolution, so a disc of fewer than
  16 counts can't be bridged. Any other is a bad option.
- Accepted samples and glitches are decided first. Any other sample's *gap* is the number of dropouts
  and strays in a row just before it, and it's the first of these that fits:
  1. A *catchup*, if its gap is at most N, it's at most gap + 3 counts from the position, and the next
     sample is within one count of it. The position moves to it, by the shorter way.
  2. A *dropout*, if its gap is less than N and it isn't the last sample, or just before damage.
  3. A slip or a stray.
- Dropouts and catchups don't lose the track. They're events, and the summary counts them.
- The summary's longest gap counts only dropouts, and has commas like its other numbers.

### Stretches
- `--from A` and `--to B` choose the samples A to B, both included. Each is a whole number from 1 up,
  and A can't be above B. Any other is a bad option. A capture may end before either.
- Samples are decided as in the whole capture, so B is decided by the sample after it.
- The summary counts only the stretch's samples. A gap that began before A counts from A on.
- A slip or a stray before A loses the track for the stretch too, though it gets no row:
  - Without `--keep-going`, the run stops there with exit code 1, before it knows whether the capture
    reaches A.
  - With it, the warning comes once sample A is decided, and the exit code is 1. If the capture
    doesn't reach A, nothing rests on the guess, so it isn't reported.
- No other fault before A, and none after B, is listed or counted, or changes the exit code.
- Damage up to B ends the run with exit code 2, even before A. So does damage just after B if B is a
  jump. No other damage matters.
- From a pipe, the run waits for the sample after B, even if B isn't a jump.

### The end of a log that's still in use
- An unfinished sample counts as damage in every rule but those for its message and the summary.
- Its summary counts the samples that `--show all` would print. So without `--keep-going`, it leaves
  out a jump just before the unfinished sample.
- A file that ends partway through a byte-order mark has a bad line.
- From a pipe, a bad line is known at its first wrong byte, so its line feed isn't waited for.
- If a file is cut short during the run, or a page of it can't be read, the bytes before that are
  decoded first. If they end the run, as a lost track or a bad line does, nothing else is reported.
- A cut isn't damage, and doesn't end the capture. So it fails a stretch if it takes any of sample
  B + 1, even just its line ending, and even if B isn't a jump. The last whole sample before it gets no
  row, and there's no summary.
- A file is read in blocks of about 256 kB at most, so a disk that stalls in the block that has sample
  B + 1 does hold up the stretch.

### Details
- A reading that's one count off and then returns can't be told from real movement, so it's accepted.
- A code that the encoder doesn't have counts as a jump.
- If the encoder doesn't have the first sample's code, the file is refused.
- A file is read up to the size that it had when it was opened.
- With `--keep-going`, standard error names just the first slip or stray. `--show events` lists all.
- A jump in the last sample is a stray, since nothing shows that it came back.
- A slip of exactly half a turn stays in the same turn.
- A blank line in a text capture is damage, since it may be a dropped sample. So a sample's number is
  its line number.
- If a jump comes just before damage, the exit code is the one for damage, since the jump may have
  been a glitch.
