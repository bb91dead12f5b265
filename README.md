# graydec

Turns a log of an absolute rotary encoder's Gray-coded samples into signed multi-turn positions. It
marks turn boundaries, and rejects glitches: single readings that jump and come straight back.

    stet build -o tmp/graydec

    $ printf '%s\n' 101 100 000 110 000 100 > tmp/shaft.txt
    $ tmp/graydec --resolution 8 tmp/shaft.txt
    sample,position,turn,angle,boundary,fault,reading
    1,6,0,6,,,
    2,7,0,7,,,
    3,8,1,0,up,,
    4,8,1,0,,glitch,110
    5,8,1,0,,,
    6,7,0,7,down,,
    6 samples, 2 turn boundaries, 1 glitch

    $ tmp/graydec --resolution 8 --show glitches tmp/shaft.txt
    sample,position,turn,angle,boundary,fault,reading
    4,8,1,0,,glitch,110
    6 samples, 2 turn boundaries, 1 glitch

The last line goes to standard error. With no file, or `-`, it reads standard input.

| Option | Meaning |
|-|-|
| `-r`, `--resolution` | Counts per turn: an even number from 4 to 2^32. One that isn't a power of two uses Gray excess code, so 360 has the codes of 76 to 435. |
| `-f`, `--format` | `text` (the default) has a line for each sample, with a 0 or a 1 for each track, coarsest first. `u8`, `u16` and `u32` are raw little-endian words. |
| `-s`, `--show` | Which rows to print: `all` (the default), `turns`, `glitches`, or `events` for every boundary and fault. |
| `-k`, `--keep-going` | Carry on after losing track. |
| `--per-sample` | Use the state machine in place of the batch decoder, to check it. |

## Losing track
A jump of more than one count that isn't a glitch makes the turn count a guess, so the run stops
just before it. With `--keep-going`, such a sample gets a row with one of these faults:
- `slip`: the next sample is within one count of it, and didn't come back. The position follows, by
  the shorter way around.
- `stray`: any other. The position is held.

The exit code is 0 if the whole capture was decoded, with or without glitches. It's 1 if the track
was lost, even with `--keep-going`, 2 for a bad option or a file that's unreadable or damaged, and 3
if the output couldn't be written. The samples before any damage are still printed.

## Speed
On one core, the batch decoder handles about 500 million samples a second, which is some 2.5 times
as many as the state machine. The whole command gets through about 40 million `u16` samples a second
with a row for each, and over 200 million with `--show events`. Memory doesn't grow with the capture.
To time the two decoders:

    stet build bench/speed.stet -o tmp/speed && tmp/speed

## What's proved
For every resolution and any codes, short of 2^63 turns:
- The batch decoder gives the same turn, angle and verdict as the state machine after every sample.
- A sample is accepted exactly when it's within one count of the position. It then moves the
  position by one count at most, to the angle that it shows.
- A sample is a glitch exactly when it jumps, the one before was accepted, and the next is back
  within one count. A glitch or a stray leaves the position exactly as it was.
- A position is its turn times the resolution plus its angle, and the angle is below the resolution.
- If the shaft moves by one count at most and every reading is true, the decoder follows it exactly,
  through any number of turns either way.
- No bytes can make the sample parser crash.

## What's only tested
The proofs are about decoding one block of codes. These are tested, with examples, a slow model on
generated captures, and long captures through the built program:
- reading the right codes from a file, and joining the blocks;
- the rows, their turn boundaries and the summary;
- telling a slip from a stray, stopping when the track is lost, and the exit codes.
