# graydec

graydec turns a test rig's log of an absolute rotary encoder into the positions of its shaft. The
encoder only tells the angle within a turn, as a Gray code, so graydec counts the turns in either
direction. It marks each turn boundary, and rejects *glitches*, which are single readings that jump
and come straight back. At any other jump it stops and says where, since the turn count would then
be a guess.

The shaft is supposed to move by one count a sample at most, so sample it at least that fast.

## Running it
Build the program from the top of this folder. Then give it a log, which we also call a *capture*,
and the encoder's resolution. This log has six samples from an encoder of 8 counts a turn:

    stet build -o tmp/graydec

    $ printf '%s\n' 101 100 000 110 000 100 > tmp/shaft.txt
    $ tmp/graydec --resolution 8 tmp/shaft.txt
    sample,position,turn,angle,boundary,fault,reading
    1,6,0,6,,,
    2,7,0,7,,,
    3,8,1,0,up,,
    4,8,1,0,,glitch,110
    5,8,1,0,,,
    6,7,0,7,down,,
    6 samples, 2 turn boundaries, 1 glitch

    $ tmp/graydec --resolution 8 --show glitches tmp/shaft.txt
    sample,position,turn,angle,boundary,fault,reading
    4,8,1,0,,glitch,110
    6 samples, 2 turn boundaries, 1 glitch

The rows go to standard output as CSV. The last line is the summary, which goes to standard error.
With no file, or with `-`, graydec reads standard input. A capture holds one encoder's samples.

### The columns
| Column | Meaning |
|-|-|
| `sample` | This is the sample's number, counting from 1. In a text log, it's also the line number. |
| `position` | This is where the shaft is, in counts. It's the turn times the resolution, plus the angle. |
| `turn` | This is the signed turn count. The first sample is in turn 0. |
| `angle` | This is the place within the turn, from 0 to one less than the resolution. |
| `boundary` | It says `up` or `down` if the turn count has just risen or fallen, and is otherwise empty. |
| `fault` | It's empty if the sample is *accepted*, which means that it's within one count of the position before. Any other sample is a *jump*, and is marked `glitch`, `slip`, `stray`, `dropout` or `catchup`. |
| `reading` | For a jump, this is the code that was read, with a 0 or a 1 for each track, coarsest first. |

A jump is a glitch if the sample before it was accepted, and the one after it is back within one
count of that. The position is then held, as in sample 4 above. "Losing track" explains slips and
strays, and "Bridging short gaps" explains dropouts and catchups.

### The options
| Option | Meaning |
|-|-|
| `-r`, `--resolution` | Give the counts per turn, as an even number from 4 to 2^32. One that isn't a power of two uses Gray excess code, so 360 has the codes of 76 to 435. |
| `-f`, `--format` | Say how the log is stored. `text` (the default) has a line for each sample, with a 0 or a 1 for each track, coarsest first. `u8`, `u16` and `u32` are raw little-endian words. |
| `-s`, `--show` | Choose which rows to print: `all` (the default), `turns`, `glitches`, or `events` for every boundary and fault. |
| `--from A`, `--to B` | Print just the samples numbered A to B, both included. Either may be given alone. |
| `-b`, `--bridge N` | Ride through up to N bad samples in a row. N is from 1 to a sixteenth of the resolution. |
| `-k`, `--keep-going` | Carry on after losing track. |
| `--per-sample` | Use the state machine in place of the batch decoder, to check it. |

### The exit codes
| Code | Meaning |
|-|-|
| 0 | The whole capture, or the stretch that you chose, was decoded. It may have had glitches or bridged gaps. |
| 1 | The track was lost. You get this code even with `--keep-going`. |
| 2 | An option is bad, the file is unreadable, damaged or cut short, or its first sample isn't one of the encoder's codes. The samples before any damage are still printed. |
| 3 | The output couldn't be written. |
| 141 | The reader of the output left early, as `head` does. |

With any of these codes, if a row rested on a guessed turn count, standard error names the lost track
again as the run ends.

## Losing track
A jump that isn't a glitch, and isn't bridged, makes the turn count a guess, so the run stops just
before it. With `--keep-going`, such a sample gets a row with one of these faults:
- It's a `slip` if the next sample is within one count of it, and didn't come back. The position
  follows, by the shorter way around.
- It's a `stray` otherwise. The position is held.

At the first of them, a warning goes to standard error before any row that rests on the guess. So
you're told even if the run is then stopped by Ctrl-C or killed.

### When you get no warning
The turn count can be wrong with no warning in these cases, and in those that "Bridging short gaps"
adds.
- **Wrong readings may look like real movement,** as those from a stuck track can.
- **The first sample may be misread,** and it's taken on trust. If it's a wild reading, the track is
  lost at the good samples after it. But if it's one count off across zero, as when the angles 0, 0, 1
  are read as 7, 0, 1 on a disc of 8, every later turn count is off by one. With `--bridge`, that can
  happen to a first sample that's as far off as a catchup reaches.
- **On a disc of 4 counts, one bad reading is enough.** Misreading the 1 in the angles 0, 1, 2 as a 3
  looks just like turning backward.

## Printing one stretch
To see the rows around something that `--show events` listed, give the first and the last sample:

    $ tmp/graydec --resolution 8 --from 3 --to 4 tmp/shaft.txt
    sample,position,turn,angle,boundary,fault,reading
    3,8,1,0,up,,
    4,8,1,0,,glitch,110
    2 samples, 1 turn boundary, 1 glitch

Each is a whole number from 1 up, and `--from` can't be above `--to`. Sample numbers, positions and
turns still count from the start of the capture, so a row is the same in any stretch. The summary
counts only the stretch. If the capture ends first, you get what there is, which may be no rows.

The run ends once the last sample is decided. Later faults and damage don't matter, unless that
sample is a jump with damage right after it. Damage before the stretch still ends the run. With
`--bridge`, a stretch may end in a gap that's never bridged, and exit with 0. Its last rows are then
dropouts, whose held position may be far out.

**A track that's lost before the stretch is lost in it too,** since its turn counts are then guesses.
The run stops at that jump, with exit code 1. To see the rows anyway, add `--keep-going`, which warns
and exits with 1 as usual, unless the capture ends before the stretch. Other faults before the
stretch aren't listed or counted.

## Bridging short gaps
On a moving shaft, one bad reading often hides a step, and an upset may last for several samples.
Neither is a glitch, but at one count a sample the shaft can't have got far. `--bridge N` waits for it
to show up again nearby:

    $ printf '%s\n' 0110 0111 1010 0100 1100 | tmp/graydec -r 16 --bridge 1
    sample,position,turn,angle,boundary,fault,reading
    1,4,0,4,,,
    2,5,0,5,,,
    3,5,0,5,,dropout,1010
    4,7,0,7,,catchup,0100
    5,8,0,8,,,
    5 samples, 0 turn boundaries, 0 glitches, 1 dropout, 1 catchup, longest gap 1

Accepted samples and glitches are decided first. Any other sample's *gap* is the number of dropouts
and strays in a row just before it, and it's the first of these that fits:
1. `catchup`: its gap is at most N, it's at most gap + 3 counts from the position, and the next
   sample is within one count of it. The position follows, by the shorter way around.
2. `dropout`: its gap is less than N, and it isn't the last sample or just before damage. The position
   is held. Its code needn't be one of the encoder's.
3. A slip or a stray, which loses the track. A gap that outlasts N can't be bridged later, but the
   next accepted sample starts afresh.

Dropouts and catchups don't stop the run, bring a warning or change the exit code. `--show events`
lists both, and `--show turns` lists a catchup into another turn. The summary counts them, and its
longest gap is the most dropouts in a row.

**To choose N,** take the longest upset that you expect, in samples, and add a little. 1 is enough
for most single bad readings. If you don't know, try a large N with `-s events`, and look at the
longest gap. Don't leave N much larger than you need, since a real fault that shifts the angle by up
to N + 3 counts, such as a slipped coupling, can pass for a catchup. And if the shaft moves by more
than a count a sample, a gap may hide whole turns.

`--bridge` can also hide a resolution that's a little too large, such as 362 for a disc of 360. The
sign is a catchup at every boundary.

## A log that's still in use
A rig writes in blocks, so its log often ends partway through a sample:

    $ printf '000\n001\n01' | tmp/graydec -r 8
    sample,position,turn,angle,boundary,fault,reading
    1,0,0,0,,,
    2,1,0,1,,,
    2 samples, 0 turn boundaries, 0 glitches
    graydec: the file ends partway through sample 3

Such an *unfinished* sample is part of a raw word, or a last line that has no line feed, and is either
too few digits or all its digits and a carriage return. A cut-off copy looks the same, so it counts
as damage, and the exit code is 2. Any other damage is a bad line, and gets no summary. A last line
with all its digits and no ending is a sample.

From a pipe, as with `tail -f`, `--to B` ends the run as soon as sample B + 1 has come, with its line
ending if it's text. Without `--keep-going`, so does the sample that shows that the track is lost. An
unfinished sample is waited for while the pipe is open.

If a file is cut short during the run, nothing changes so long as sample B + 1 is left whole, with its
line ending. Any other cut that the run meets ends it with exit code 2, and a message such as
`"rig.log" was cut short while it was being read`. The rows before that are right.

## Speed
The batch decoder scans the codes with vector instructions for the few that aren't a small move
within a turn. Only those go to the state machine, and the rest become angles by table. A long file
is shared among the cores, up to eight of them, or fewer if `STET_CORES` says so. A pipe is read on
one core. With few faults, `--bridge` takes no longer, and memory doesn't depend on its N.

These times are on four cores, with the file already in memory and the rows sent to /dev/null:

| A 100 kHz log of a 4096-count encoder | Every row | `--show events` |
|-|-|-|
| An hour as `u16` (360 million samples) | 150 ms, 5 MB | 45 ms, 3.7 MB |
| Twenty minutes as text (120 million lines) | 105 ms, 4.6 MB | 75 ms, 3.8 MB |

The hour's rows are 11 GB, so in practice the wait is for whatever takes them, such as 3.5 s for a
pipe. Samples before `--from` pass as fast as they do with `--show events`, so a few rows from the end
of the hour take as long as its events. To make those logs and time one:

    stet build bench/rig.stet -o tmp/rig
    tmp/rig 60 > tmp/hour.u16 && tmp/rig 20 --text > tmp/twenty.txt
    time tmp/graydec -r 4096 -k -f u16 tmp/hour.u16 > /dev/null

Memory depends on how dense the events are, since each core holds a block's events and their rows.
The most that we've measured is for a file of random bytes with `-r 256 -f u8 -k -s events`: about
22 MB a core, or 87 MB on four. That's for 40 MB of them. For 1 GB it's 96 MB, as the rows' numbers
get longer. With every row shown, or from a pipe, the same noise takes under 9 MB in all, but
a file's samples before `--from` take about 50 MB to pass.

On one core, the batch decoder alone handles 3 to 13 billion samples a second, which is 10 to 45
times as many as the state machine. To time the two:

    stet build bench/speed.stet -o tmp/speed && tmp/speed

## What's proved
The compiler proves the statements below, where a test only tries some inputs. They hold for every
resolution and any input, with or without `--bridge`, of runs that stay short of 2^63 turns or
samples. They suppose that a file doesn't change while it's read. Without `--from` and `--to`, the
stretch is the whole capture.

**Less is proved of a long file,** which is shared among the cores. A file is long from about 2 MB,
or with some options from as little as 128 kB. Reading each block, decoding it and making its rows are
proved. The rest of what the cores do is only tested, such as printing the blocks in order, and ending
with the state that decides the summary and the exit code. A pipe is never shared, however long it is.

**The state machine** (src/machine.stet, src/gaps.stet, src/shaft.stet)
- A sample is accepted exactly when it's within one count of the position. It then moves the
  position by one count at most, to the angle that it shows.
- A sample is a glitch exactly when it jumps, the one before was accepted, and the next is back
  within one count.
- Any other jump is a catchup or a dropout exactly when the rules of bridging say so, and never
  without `--bridge`. Failing that, it's a slip exactly when it jumps to an angle of the disc, and the
  next is within one count of that and didn't come back. The rest are strays.
- A glitch, a dropout or a stray leaves the position exactly as it was. A slip or a catchup goes the
  shorter way, and a catchup by N + 3 counts at most.
- A position is its turn times the resolution plus its angle, and the angle is below the resolution.
- If the shaft moves by one count at most and every reading is true, the state machine follows it
  exactly, through any number of turns either way.
- One bad reading among true ones never costs a turn unnoticed: two samples later, the position is
  right again or the track has been lost. This doesn't hold of the capture's first sample, or of a
  disc of just 4 counts (see "When you get no warning").
- Bridging never costs a turn unnoticed. Suppose that the shaft moves by one count at most, and a
  sample is accepted at its true position. After up to N wrong readings, whatever they are, and then
  N + 1 true ones, the position is right again or the track has been lost. This says nothing of
  upsets that are longer or closer together, or of a misread first sample. Those can cost a turn with
  no warning.

**The batch decoder** (src/scan.stet, src/batch.stet, src/answers.stet)
- It has the state machine's turn, angle and verdict after every sample, so the rules above hold
  with or without `--per-sample`. That includes that the scan misses no sample that needs the state
  machine, and that the tables convert every code correctly.

**From the bytes to the rows** (src/samples.stet and src/layout.stet say what those are)
- The parser gives just the codes that its bytes hold, in every format, and stops at the first
  sample that's damaged or unfinished. No bytes can make it crash.
- Damage is taken for an unfinished sample exactly when it is one. A clean log that's cut at any byte,
  other than in a byte-order mark, has no bad line. Which message and summary follow is only tested.
- The positions, the rows and the summary's counts are those of the state machine's run from the
  start of the capture. They depend neither on the decoder nor on where the blocks end.
- Each of the stretch's rows that `--show` asks for is written once, in order, and no other. Its
  position is its turn times the resolution plus its angle, digit for digit, whether it's formatted or
  stamped from tables.
- A row is the same, byte for byte, in any stretch as in a run over the whole capture. The summary's
  counts and its longest gap are of the stretch's samples alone.
- For a pipe or a short file, all of this is joined up: unless a read or a write fails, standard
  output is the header and then just the rows of the stretch's samples, up to any stop.
- A pipe is waited for only while no whole sample is at hand, and then for just one more byte.
- For a long file, unless a read fails, the blocks that the cores read hold the file's codes, each of
  them once, and each core decodes the block whose turn it has.

**Losing track** (src/session.stet, src/main.stet)
- Without `--keep-going`, decoding stops just before the first slip or stray, and no row rests on it.
- Nothing else stops it but the end of the capture or the stretch, damage, a bad first code, or a
  failed read or write.
- Damage after the stretch stops it only if that's right after a jump in the stretch's last sample.
- Once decoding has begun, the exit code is 0 exactly when it gets to the end of the capture or the
  stretch, and none of the stretch's samples is a slip or a stray, or comes after one.
- With `--keep-going`, if any of the stretch's turn counts is a guess, the first slip or stray is
  reported with its number, whatever the exit code.

**The warning** (src/feed/in_order.stet, src/feed/on_cores.stet)
- For a pipe or a short file, no row that rests on a guess is written before a line has gone to
  standard error. For a long file, the core that has the first guess writes that line before its
  own rows.

## What's only tested
- **The cores take their turns in order.** That covers passing the decoder's state from each block to
  the next, printing each block's rows in its turn and after any warning, and handing back the last
  state, even after a failed read or write. It's tested with up to eight simulated cores in varied
  orders, and with long captures through the built program.
- The file is opened, and handed to the code that reads it in order or on the cores, along with the
  options. That main passes those options on unchanged, and no bridge that's over a sixteenth of the
  resolution, is proved.
- A bad option is refused, and every good one is accepted.
- The rest of the input isn't read after a stretch, and a run on an open pipe then ends.
- The run ends as it should when a file is cut short meanwhile, or a page of it can't be read.
- A run that fails gets the right one of the exit codes other than 0.
- The header, the summary and the messages are written out in the right words. That includes what the
  warning says, and that it comes just once, and only for a guess.
- The command as a whole never crashes or hangs.

The tests compare the whole command, and the cores by themselves, with a slow model that shares no
code with the program (src/model.tests). Speed and memory are measured by hand.

## Working on it
NOTES.md has the rules that a change must keep. To check a change, run both of these:

    stet prove --thorough
    stet test --thorough --scripts

| To find | Look in |
|-|-|
| The options, and the messages with their exit codes | src/main.stet, src/messages.stet |
| Reading a capture in order or on the cores, and printing | src/feed.stet, src/feed/ |
| Parsing bytes into codes | src/capture.stet |
| Carrying a run from block to block, and counting | src/session.stet, src/block.stet, src/tally.stet |
| The two decoders | src/machine.stet, src/scan.stet, src/batch.stet |
| Writing the rows | src/report.stet, src/stamp.stet |
| What the claims compare the code with | src/samples.stet, src/layout.stet, src/feed/file_blocks.stet |
| Tests of the whole command | src/main.tests, src/command/, and test/ for the built program |
