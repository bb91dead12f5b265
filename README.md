# graydec

Turns a log of an absolute rotary encoder's Gray-coded samples into signed multi-turn positions. It
marks turn boundaries, and rejects glitches: single readings that jump and come straight back.

    stet build -o tmp/graydec

    $ printf '%s\n' 101 100 000 110 000 100 > tmp/shaft.txt
    $ tmp/graydec --resolution 8 tmp/shaft.txt
    sample,position,turn,angle,boundary,fault,reading
    1,6,0,6,,,
    2,7,0,7,,,
    3,8,1,0,up,,
    4,8,1,0,,glitch,110
    5,8,1,0,,,
    6,7,0,7,down,,
    6 samples, 2 turn boundaries, 1 glitch

    $ tmp/graydec --resolution 8 --show glitches tmp/shaft.txt
    sample,position,turn,angle,boundary,fault,reading
    4,8,1,0,,glitch,110
    6 samples, 2 turn boundaries, 1 glitch

The last line goes to standard error. With no file, or `-`, it reads standard input.

| Option | Meaning |
|-|-|
| `-r`, `--resolution` | Counts per turn: an even number from 4 to 2^32. One that isn't a power of two uses Gray excess code, so 360 has the codes of 76 to 435. |
| `-f`, `--format` | `text` (the default) has a line for each sample, with a 0 or a 1 for each track, coarsest first. `u8`, `u16` and `u32` are raw little-endian words. |
| `-s`, `--show` | Which rows to print: `all` (the default), `turns`, `glitches`, or `events` for every boundary and fault. |
| `-k`, `--keep-going` | Carry on after losing track. |
| `--per-sample` | Use the state machine in place of the batch decoder, to check it. |

## Losing track
A jump of more than one count that isn't a glitch makes the turn count a guess, so the run stops
just before it. With `--keep-going`, such a sample gets a row with one of these faults:
- `slip`: the next sample is within one count of it, and didn't come back. The position follows, by
  the shorter way around.
- `stray`: any other. The position is held.

The exit code is 0 if the whole capture was decoded, with or without glitches. It's 1 if the track
was lost, even with `--keep-going`, 2 for a bad option or a file that's unreadable or damaged, and 3
if the output couldn't be written. The samples before any damage are still printed.

## Speed
The batch decoder scans the codes with vector instructions for the few that aren't a small move
within a turn. Only those go to the state machine, and the rest become angles by table. A long file
is shared among the cores, up to eight of them, or fewer if `STET_CORES` says so. A pipe is read on
one core.

These times are on four cores, with the file already in memory and the rows sent to /dev/null:

| A 100 kHz log of a 4096-count encoder | Every row | `--show events` |
|-|-|-|
| An hour as `u16` (360 million samples) | 150 ms, 5 MB | 45 ms, 3.7 MB |
| Twenty minutes as text (120 million lines) | 105 ms, 4.6 MB | 75 ms, 3.8 MB |

The hour's rows are 11 GB, so in practice the wait is for whatever takes them, such as 3.5 s for a
pipe. Memory doesn't grow with the capture, but it does with how dense the events are, to about 14 MB
a core for pure noise. To make those logs and time one:

    stet build bench/rig.stet -o tmp/rig
    tmp/rig 60 > tmp/hour.u16 && tmp/rig 20 --text > tmp/twenty.txt
    time tmp/graydec -r 4096 -k -f u16 tmp/hour.u16 > /dev/null

On one core, the batch decoder alone handles 3 to 13 billion samples a second, which is 10 to 45
times as many as the state machine. To time the two:

    stet build bench/speed.stet -o tmp/speed && tmp/speed

## What's proved
These hold of the per-sample state machine, for every resolution and any codes, short of 2^63 turns:
- A sample is accepted exactly when it's within one count of the position. It then moves the
  position by one count at most, to the angle that it shows.
- A sample is a glitch exactly when it jumps, the one before was accepted, and the next is back
  within one count. A glitch or a stray leaves the position exactly as it was.
- A position is its turn times the resolution plus its angle, and the angle is below the resolution.
- If the shaft moves by one count at most and every reading is true, the state machine follows it
  exactly, through any number of turns either way.

It's also proved that the batch decoder's tables convert every code correctly, and that no bytes can
make the sample parser crash.

## What's only tested
**That the batch decoder gives the same turn, angle and verdict as the state machine after every
sample is only tested.** So the rules above are only tested of a run without `--per-sample`.

The proofs are about decoding one block of codes. These are tested too, with examples, plain
versions and a slow model on generated captures, and long captures through the built program:
- reading the right codes from a file, joining the blocks, and keeping the cores' blocks in order;
- the rows, their turn boundaries and the summary;
- telling a slip from a stray, stopping when the track is lost, and the exit codes.
