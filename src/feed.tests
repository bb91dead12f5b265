// Compares the cores' batch decoder with the state machine reading in order, on tiny blocks.
import random
import system { FakeDisk, FakeStdout }
import ./gray { Encoder }

with Fs, Disk, FileInfo, FileControl = FakeDisk.new(), Stdout, Console = FakeStdout.new()

// A spinning shaft with some misread tracks. The file may be damaged or cut short.
fn random_capture(edit rng: random.Rng, format: Format, encoder: Encoder) -> List<u8> {
  var bytes = List<u8>(), position = rng.below(20) - 10
  if format is :text and rng.below(4) == 0 { bytes.extend(byte_order_mark) }
  (direction, noise) = (2 * rng.below(2) - 1, 10 + rng.below(200))
  ending = if rng.below(2) == 0 { "\n" } else { "\r\n" }
  for _ in 0..2 + rng.below(150) {
    position += direction * rng.below(2)
    var code = encoder.code_at(u32(position.floor_mod(encoder.resolution)))
    if rng.below(noise) == 0 { code ^= u32(1) << rng.below(encoder.tracks) }
    if format is :text {
      bytes.extend("{code.to_radix(2, encoder.tracks)}{ending}")
    } else {
      bytes.extend(code.le_bytes()[..format.max_tracks / 8])
    }
  }

  match rng.below(6) {
    0 => bytes.truncate(max(1, bytes.size - 1 - rng.below(2)))
    1 => bytes[rng.below(bytes.size)] = u8(rng.below(256))
    2 => bytes.insert(rng.below(bytes.size), '\n')
    3 => bytes += List.filled(rng.below(80), '0')
    else => {}
  }

  bytes
}

fn outcome(session: Session) -> (Text, report.Tally, session.Stop?) {
  (replace(edit Stdout.out, []).into_text_lossy(), session.tally, session.stop)
}

test "the cores print what the state machine does, in whatever order they run" (
  seed: u32,
  format: Format,
  show: Show,
  keeps_going: Bool,
) {
  var rng = random.new(seed)
  encoder =
    Encoder(min(try rng.choice([6, 8, 360, 4096, 1 << 16, 1 << 32]), 1 << format.max_tracks))
  bytes = random_capture(edit rng, format, encoder)
  Fs.files["in"] = bytes

  var plain = Session(encoder, :per_sample, keeps_going)
  decode_in_order(io.reader("in"), Plan { format, show, block_bytes: 1 << 16 }, edit plain)
  expected = outcome(plain)

  var fast = Session(encoder, :batch, keeps_going)
  plan = Plan { format, show, block_bytes: 4 * (1 + rng.below(60)) }
  core_count = 1 + rng.below(4)
  simulate(only: [], () => decode_on_cores(io.open("in"), bytes.size, plan, core_count, edit fast))
  expect outcome(fast) == expected
}

const four_bytes = Plan { format: :u8, show: :all, block_bytes: 4 }

test "a file that has shrunk fails, after the rows before that" {
  Fs.files["in"] = [0, 0, 3, 3, 3, 3]
  var session = Session(Encoder(8), :batch, true)
  expect simulate(
    only: [],
    () => decode_on_cores(io.open("in"), 20, four_bytes, 3, edit session),
  ) fails io.Error { reason: :busy, .. }
  expect outcome(session).0 == report.header + "1,0,0,0,,,\n2,0,0,0,,,\n3,2,0,2,,slip,011\n"
  expect session.tally.first_loss == 3
}

test "a failed read after the track is lost doesn't matter" {
  Fs.files["in"] = [0, 0, 3, 3, 3, 3]
  var session = Session(Encoder(8), :batch, false)
  simulate(only: [], () => decode_on_cores(io.open("in"), 20, four_bytes, 3, edit session))
  expect session.stop == :lost_track(3)
}

test "a failed write stops every core" {
  Fs.files["in"] = List.filled(40, 0)
  for _ in 0..each(0..12) { Stdout.write_unbuffered.answer_next(:done) }
  Stdout.write_unbuffered.answer_next(:failed(:full))
  var session = Session(Encoder(8), :batch, false)
  expect decode_on_cores(io.open("in"), 40, four_bytes, 3, edit session) fails WriteFailed { .. }
}

// The rows that did get out may rest on a guess, so the session has to know of it.
test "a failed write leaves the session as the failed block had it" {
  Fs.files["in"] = [0, 0, 0, 0, 0, 3, 3, 3] + List.filled(each(0, 32), 3)
  for _ in 0..2 { Stdout.write_unbuffered.answer_next(:done) }
  Stdout.write_unbuffered.answer_next(:failed(:closed))
  var session = Session(Encoder(8), :batch, true)
  expect simulate(
    only: [],
    () => decode_on_cores(io.open("in"), Fs.files["in"].size, four_bytes, 3, edit session),
  ) fails WriteFailed { .. }
  expect session.tally == report.Tally { samples: 7, first_loss: 6 }
}
