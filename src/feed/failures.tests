// How a run ends when its file is cut short, a read fails or a write does.
import system { FakeDisk, FakeStdout }
import ../capture { Format }
import ../feed { outcome }
import ../gray { Encoder }
import ../report
import ../session { Session, Stop }
import ../stretch { Stretch }
import ../tally { Tally }
import ./on_cores { decode_on_cores }
import ./plan { Plan }

with Fs, Disk, FileInfo, FileControl = FakeDisk.new(), Stdout, Console = FakeStdout.new()

// Decodes the file "in" on three cores, in blocks of four samples. It had this size when it was
// opened, so a larger size than it has now makes it a file that's been cut short.
fn decode_in_fours(size: Size, edit session: Session) {
  plan = Plan { format: :u8, show: :all, block_bytes: 4 }
  decode_on_cores(io.open("in"), size, plan, 3, edit session)
}

test "a file that has shrunk fails, after the rows before that" {
  Fs.files["in"] = [0, 0, 3, 3, 3, 3]
  var session = Session(Encoder(8), :batch, true)
  expect simulate(only: [], () => decode_in_fours(20, edit session)) fails ReadFailed.cut_short(
    "in"
  )
  expect outcome(session).0
    == report.header + "1,0,0,0,,,\n2,0,0,0,,,\n3,2,0,2,,slip,011\n4,2,0,2,,,\n5,2,0,2,,,\n"
  expect session.tally.first_loss == 3
}

test "a cut after the track is lost doesn't matter" {
  Fs.files["in"] = [0, 0, 3, 3, 3, 3]
  var session = Session(Encoder(8), :batch, false)
  simulate(only: [], () => decode_in_fours(20, edit session))
  expect session.stop == :lost_track(3)
}

test "a cut after the stretch doesn't matter, even in the stretch's last block" {
  Fs.files["in"] = [0, 0, 1, 1, 1, 1]
  end = each(3, 5)
  var session = Session(Encoder(8), :batch, false, stretch: Stretch { end })
  simulate(only: [], () => decode_in_fours(20, edit session))
  expect session.stop == :end and session.tally.samples == end
}

// A disk that can't read a file from this offset on.
type FailingDisk { from: Int }

FailingDisk is Disk {
  fn read_at_yielding(
    self,
    file: system.OpenFile,
    at: Int,
    edit into: [u8],
  ) -> Disk.read_at_yielding {
    if at >= @from { return :failed(:other) }
    Disk.read_at_yielding(file, at, edit into[..min(into.size, @from - at)])
  }

  forward open,
    open_like,
    open_to_change,
    open_above,
    save_target,
    draft,
    draft_in_turn,
    draft_like,
    create_to_replace,
    publish,
    copy_range,
    read_at,
    write_at,
    sync,
    sync_yielding,
    resize,
    reserve,
    truncate_and_reopen,
    size,
    stat_file,
    lock,
    is_locked,
    sync_parent,
    unlink,
    keep_open,
    free_space,
    close,
    real_path
}

test "a failed read ends the run, unless the track is lost or the stretch ends before it" {
  Fs.files["in"] = [0, 0, 3, 3] + List.filled(16, 3)
  (keeps_going, stretch, stop) = each<(Bool, Stretch, Stop?)>(
    (true, Stretch {}, none),
    (false, Stretch {}, :lost_track(3)),
    (true, Stretch { end: 3 }, :end),
  )
  var session = Session(Encoder(8), :batch, keeps_going, stretch: stretch), has_failed = false
  with Disk = FailingDisk { from: 4 } {
    simulate(only: [], () => decode_in_fours(20, edit session)) catch ReadFailed(failure) {
      expect failure is :unreadable(_)
      has_failed = true
    }
  }

  expect session.stop == stop and has_failed == (stop is none)
}

test "a page that can't be read matters only if the stretch needs it" {
  (format, sample) =
    each((Format.u8, "\u{0}"), (Format.u32, "\u{0}".repeat(4)), (Format.text, "000\n"))
  Fs.files["in"] = copy sample.repeat(each(1 << 15, 1 << 18)).bytes
  from = 4096 * each(1, 3, 4, 5)
  readable = from / sample.size
  last = readable - each(0, 1)
  var session = Session(Encoder(8), :batch, false, stretch: Stretch { start: last - 1, end: last })
  var reason: system.FsError? = none
  with Disk = FailingDisk { from } {
    feed.decode("in", format, :all, edit session) catch ReadFailed(failure) {
      :unreadable(error) = failure else panic("the file is whole")
      reason = error.reason
    }
  }

  expect reason == if last < readable { none } else { some(:other) }
  expect outcome(session).0
    == report.header
      + List.filled_by(readable - last + 1, at => "{last - 1 + at},0,0,0,,,\n").join("")
}

test "a failed write stops every core" {
  Fs.files["in"] = List.filled(40, 0)
  for _ in 0..each(0..12) { Stdout.write_unbuffered.answer_next(:done) }
  Stdout.write_unbuffered.answer_next(:failed(:full))
  var session = Session(Encoder(8), :batch, false)
  expect decode_in_fours(40, edit session) fails WriteFailed { .. }
}

// The rows that did get out may rest on a guess, so the session has to know of it.
test "a failed write leaves the session as the failed block had it" {
  Fs.files["in"] = [0, 0, 0, 0, 0, 3, 3, 3] + List.filled(each(0, 32), 3)
  for _ in 0..2 { Stdout.write_unbuffered.answer_next(:done) }
  Stdout.write_unbuffered.answer_next(:failed(:closed))
  var session = Session(Encoder(8), :batch, true)
  expect simulate(
    only: [],
    () => decode_in_fours(Fs.files["in"].size, edit session),
  ) fails WriteFailed { .. }
  expect session.tally == Tally { samples: 7, first_loss: 6 }
}
