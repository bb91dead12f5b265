// Compares the cores with reading in order, and both with the slow model, on drawn captures in tiny
// blocks. feed/failures.tests has worked cases of reads and writes that fail.
import random
import sim { always }
import system { FakeDisk, FakeLog, FakeStdout }
import ./block { Decoder }
import ./inputs { Case, Flags, new_session }
import ./model { Settings }
import ./tally { Tally }

with Fs, Disk, FileInfo, FileControl = FakeDisk.new(), Stdout, Console = FakeStdout.new()

// What has been printed since the last call, and how the session ended.
pub fn outcome(session: Session) -> (Text, Tally, session.Stop?) {
  (replace(edit Stdout.out, []).into_text_lossy(), session.tally, session.stop)
}

// Tiny blocks, whose size is one of `choices` multiples of four. The first few may be longer.
fn random_plan(edit rng: random.Rng, settings: Settings, least_words: Int, choices: Int) -> Plan {
  block_bytes = 4 * (least_words + rng.below(choices))
  Plan {
    format: settings.format,
    show: settings.show,
    block_bytes,
    long_blocks: rng.below(4),
    long_block_bytes: block_bytes + 4 * rng.below(20),
  }
}

// What comes of reading the file "in" in order, all in one block.
fn outcome_in_order(settings: Settings, decoder: Decoder) -> (Text, Tally, session.Stop?) {
  var session = new_session(settings, decoder)
  plan = Plan { format: settings.format, show: settings.show, block_bytes: 1 << 16 }
  decode_in_order(io.reader("in"), plan, edit session)
  outcome(session)
}

test "the cores print what the state machine does, in whatever order they run" (
  seed: u32,
  flags: Flags,
) {
  var rng = random.new(seed)
  Case { settings, file } = inputs.each_case(edit rng, [6, 8, 360, 4096, 1 << 16, 1 << 32], flags)
  Fs.files["in"] = file
  expected = outcome_in_order(settings, :per_sample)

  var fast = new_session(settings, :batch)
  plan = random_plan(edit rng, settings, 1, 60)
  core_count = 1 + rng.below(4)
  simulate(only: [], () => decode_on_cores(io.open("in"), file.size, plan, core_count, edit fast))
  expect outcome(fast) == expected
}

test "the cores print what the model does, in whatever order they run" (
  seed: u32,
  flags: Flags,
  decoder: Decoder,
) {
  var rng = random.new(seed)
  Case { settings, file } = inputs.each_case(edit rng, [4, 6, 8, 360], flags)
  Fs.files["in"] = file

  var ended = new_session(settings, decoder)
  plan = random_plan(edit rng, settings, 1, 60)
  core_count = 1 + rng.below(max_cores)
  simulate(only: [], () => decode_on_cores(io.open("in"), file.size, plan, core_count, edit ended))
  expected = model.run(settings, file)
  expect outcome(ended).0 == expected.stdout
  expect (ended.stop is :end and ended.tally.first_guess() is none) == (expected.exit_code == 0)
  expect (ended.stop is :damage(_, _) | :bad_first_code) == (expected.exit_code == 2)
  expect (ended.stop is :damage(_, :unfinished)) == expected.stderr.contains("ends partway")
}

test "a slip before a stretch that's never reached is no guess" {
  Fs.files["in"] = [0, 0, 3, 3, 3, 3]
  var session = new_session(Settings { resolution: 8, keeps_going: true, from: 7 }, :batch)
  plan = Plan { format: :u8, show: :all, block_bytes: 4 }
  simulate(only: [], () => decode_on_cores(io.open("in"), 6, plan, 3, edit session))
  expect session.stop == :end and session.tally.first_loss == 3
  expect session.tally.first_guess() is none
}

// The number of the last sample whose row has been printed, or 0.
fn last_printed() -> Int {
  last = Stdout.out.split('\n').filter(line => not line.is_empty()).last() else return 0
  last.cut(',').0.to_int() else 0
}

test "at no moment has a guessed row gone out without a warning, which comes just once" (
  seed: u32,
  flags: Flags,
  is_shared: Bool,
) with Log = FakeLog.new() {
  var rng = random.new(seed)
  Case { settings, file } = inputs.each_case(edit rng, [6, 8, 200], flags)
  Fs.files["in"] = file
  guess = model.first_guess(settings, file)
  warnings = if guess is some(sample) { [model.warning(sample)] } else { List<Text>() }

  var session = new_session(settings, :batch)
  plan = random_plan(edit rng, settings, 9, 20)
  core_count = 1 + rng.below(max_cores)
  always(
    () => guess is none or last_printed() < (guess else 0) or Log.lines == warnings,
    () => {
      if is_shared {
        simulate(only: [], () => {
          decode_on_cores(io.open("in"), file.size, plan, core_count, edit session)
        })
      } else {
        decode_in_order(io.reader("in"), plan, edit session)
      }
    },
  )

  expect Log.lines == warnings
}

// Decodes the file "in", which is cut to `left` bytes once it's open. Returns whether that failed.
fn fails_when_cut(left: Size, plan: Plan, core_count: Int?, edit session: Session) -> Bool {
  (file, reader, size) = (io.open("in"), io.reader("in"), Fs.files["in"].size)
  Fs.files["in"] = copy Fs.files["in"][..left]
  {
    if core_count is some(count) {
      simulate(only: [], () => decode_on_cores(file, size, plan, count, edit session))
    } else {
      decode_in_order(reader, plan, edit session)
    }
  } catch _ {
    return true
  }

  false
}

test "a cut changes nothing if it leaves what the run needs, and else costs only later rows" (
  seed: u32,
  format: Format,
  keeps_going: Bool,
) {
  var rng = random.new(seed)
  Case { settings, file } =
    inputs.random_stretch_case(edit rng, [4, 6, 8, 360], Flags { format, keeps_going })
  Fs.files["in"] = file
  expected = outcome_in_order(settings, :batch)
  needed = model.bytes_needed(settings, file) else file.size
  left = each(needed, needed - 1, needed - 2, rng.below(4), rng.below(file.size))
  if not (0 <= left < file.size) { return }

  core_count = each(none, some(1 + rng.below(max_cores)))
  plan = random_plan(edit rng, settings, if core_count is none { 9 } else { 1 }, 60)
  var cut = new_session(settings, :batch)
  has_failed = fails_when_cut(left, plan, core_count, edit cut)
  (printed, tally, stop) = outcome(cut)

  // What's left may also show a bad line, short of its line feed.
  rest = file[..left]
  is_in_mark = format is :text and "\u{feff}".bytes.starts_with(rest)
  has_bad_line = model.has_bad_line(settings, rest) and not is_in_mark
  expect has_failed == (left < needed and not has_bad_line)

  if has_failed {
    // Each whole sample decides the one before it.
    (codes, _) = model.codes_in(settings, rest)
    samples = if format is :text { rest.count(byte => byte == '\n') } else { codes.size }
    expect tally.decoded() == max(samples - 1, 0)
    expect printed.is_empty() or printed.lines() == expected.0.lines()[..1 + tally.samples]
    expect not printed.is_empty() or is_in_mark
  } else {
    expect (printed, tally, stop) == expected
  }
}
