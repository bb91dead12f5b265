# Notes

## Open questions about the spec
1. **What happens when a reading jumps and doesn't come straight back?** It isn't a glitch, and it
   can't be accepted, since it would move the position by more than one count. The turn count is
   a guess from there on, so the command stops and says where. With `--keep-going` it carries on,
   and marks each such sample as a *slip* or a *stray*. Only a slip moves the position by more
   than one count.
2. **How close is "straight back"?** We take it as within one count of the angle before the jump.
   So a bad reading that hides a step, as in the angles 4, 5, ?, 7, loses the track. Calling it a
   glitch would make the 7 move the position by two counts.
3. **What does a sample file look like?** The spec doesn't say. We read a line of 0s and 1s for
   each sample, or raw little-endian words. A file holds one encoder's samples.
4. **What is the resolution?** We take it as counts per turn, and not as bits. If it isn't a power
   of two, we assume the usual Gray excess code.
5. **Should a disc of 4 counts be allowed?** On it, one bad reading can cost a turn with no warning,
   since misreading the 1 in the angles 0, 1, 2 as a 3 looks just like turning backward. No decoder
   could tell. We allow it, as the spec sets no minimum. It can't happen with 6 counts or more,
   except in the first sample.
6. **Should the first sample be taken on trust?** We do, as an angle in turn 0. If it's a wild
   reading, the track is lost at sample 2, which was good. If it's one count off across zero, as when
   0, 0, 1 is read as 7, 0, 1 on a disc of 8, every later turn count is one higher, with no warning.
   We could wait for two samples that agree, but then the first rows would have no position.
7. **Is it meant for watching a live rig?** We assume not, since the spec speaks of logs. From a
   pipe, up to 33 bytes wait for more input, so the latest rows lag, and they're never printed if
   the run is killed or a read fails. We could decode each sample as soon as it's whole.
8. **Should a file that changes while it's read be refused?** We allow it, so that a log can be
   decoded while the rig still adds to it. But if the rig overwrites it in place, the old and the new
   samples are read as one capture, and only a jump where they meet would show it.

## Rules that must always hold
1. The batch decoder gives the same position as the per-sample state machine after every sample.
2. An accepted sample never moves the position by more than one count.
3. A rejected glitch leaves the position exactly as it was.
4. Every position equals its turn count times the resolution plus its angle, and the angle stays
   below the resolution.
5. A sample is called a glitch exactly when it's a single reading that jumps and comes straight back.
6. A clean capture decodes to where the shaft really was, however many turns it makes either way.
7. I'm never given a guessed turn count without being told.

## Other rules
- A reading that's one count off and then returns can't be told from real movement, so it's accepted.
- A code that the encoder doesn't have counts as a jump.
- If the encoder doesn't have the first sample's code, the file is refused.
- A file is read up to the size that it had when it was opened. If it's then cut short of that, the
  run fails with exit code 2 and "it's busy".
- With `--keep-going`, standard error names just the first slip or stray. `--show events` lists all.
- A jump in the last sample is a stray, since nothing shows that it came back.
- A slip of exactly half a turn stays in the same turn.
- A blank line in a text capture is damage, since it may be a dropped sample. So a sample's number is
  its line number.
- If a jump comes just before damage, the exit code is the one for damage, since the jump may have
  been a glitch.
