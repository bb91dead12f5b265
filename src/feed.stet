// Reads a capture, feeds it to a session and prints the rows. A long file is shared among the
// cores, and anything else is read in order.
part proofs/feed

import cores
import io
import system
import ./block { Block }
import ./capture { Damage, Format }
import ./gray { TrackCount }
import ./messages
import ./relay { Relay, Turns }
import ./report { Show }
import ./samples { Samples }
import ./session { Session }
import ./tally { Tally }

pub data WriteFailed { error: io.Error }
pub data CutShort { name: Text }

// A block and its rows should fit in a core's own cache, and yet take far longer than it does to
// pass a turn. Where each sample takes up a row or a fix, a block has at most half as many bytes,
// and about `max_block_rows` samples.
const max_block_bytes = 1 << 18
const max_block_rows = 1 << 14

// Starting the cores isn't worth it for fewer blocks than this.
const min_shared_blocks = 8

// The turns are taken one at a time, so more cores than this would mostly wait.
const max_cores = 8

// The system reads a file in pages of this size, or a multiple of it.
const page_bytes = 4096

// Windows programs may start a text file with this.
const byte_order_mark: [u8; 3] = [0xef, 0xbb, 0xbf]

// On the cores, a file may start with some long blocks, for samples that have no rows.
data Plan {
  format: Format,
  show: Show,
  block_bytes: Size,
  long_blocks: Size = 0,
  long_block_bytes: Size = max_block_bytes,
} where long_block_bytes > 0 and long_block_bytes % 4 == 0

// How many of a file's bytes come before a block.
fn Plan.offset(self, number: Int) -> Int {
  claim result == block_offset(self, number)

  long = min(number, @long_blocks)
  long * @long_block_bytes + (number - long) * @block_bytes
}

// Decodes a file, or standard input if there's no path, until the session stops.
pub fn decode(path: Path?, format: Format, show: Show, edit session: Session) {
  proved require session.codes.is_empty() and session.stop is none

  sample_bytes = capture.usual_sample_bytes(format, session.encoder.tracks)
  row_limit = max_block_rows * sample_bytes
  is_bulky = show is :all or session.decoder is :per_sample
  block_bytes = if is_bulky { min(row_limit, max_block_bytes / 2) } else { max_block_bytes }

  // With short blocks all the way to a distant stretch, busy cores would mostly wait for turns.
  skipped_blocks = (session.stretch.start - 1) / max_block_bytes.ceil_div(sample_bytes)
  long_blocks = if session.decoder is :batch { skipped_blocks } else { 0 }
  plan = Plan { format, show, block_bytes, long_blocks }

  opened = if path is some(name) { io.open(name) } else { io.open_stdin() }
  file = take opened else return decode_in_order(io.stdin(), plan, edit session)
  stat = file.stat()
  if stat.kind is :file and stat.size >= min_shared_blocks * block_bytes {
    decode_on_cores(file, stat.size, plan, min(cores.count(), max_cores), edit session)
  } else {
    decode_in_order(file.reader(), plan, edit session) catch io.Error(unread) {
      // A reader calls a file busy if it has shrunk, but also if a read times out.
      if unread.reason is :busy and file.size() < stat.size { fail CutShort { name: file.name } }
      fail unread
    }
  }
}

// Whether the session had the file's codes, as far as it needed them, and knows of any damage that
// matters.
spec fn is_done_with_file(session: Session, format: Format, contents: [u8]) -> Bool {
  all = samples.in_file(format, session.encoder.tracks, contents)
  damage = samples.damage_in_file(format, session.encoder.tracks, contents)
  session.is_done_with(all.codes)
    and (session.stopped_early()
      or session.damage() == if session.has_accepted_last() { none } else { damage })
}

// Whether the user has been warned, if any of the stretch's turn counts is a guess.
spec fn has_warned(session: Session) -> Bool {
  session.tally.first_guess() is none or Log.line called
}

fn decode_in_order(take reader: io.Reader, plan: Plan, edit session: Session) {
  proved require session.codes.is_empty() and session.stop is none
  proved require reader.position() == 0 and reader.end == system.no_limit
  proved require plan.block_bytes >= capture.max_sample_bytes
  spec name = old reader.name
  claim session.encoder == old session.encoder and session.keeps_going == old session.keeps_going
  claim session.bridge == old session.bridge and session.stretch == old session.stretch

  // However the bytes arrive, it decodes the file's samples and prints their rows.
  claim never uses files except [files.read]
  claim every contents: List<u8> {
    if succeeds and io.holds(name, contents) { is_done_with_file(session, plan.format, contents) }
  }

  claim if succeeds { io.printed() == report.header + session.rows(plan.show) }

  // A pipe may bring no more, so it only waits for a byte that it lacks, of the very next sample.
  claim before io.Reader.fill(input, wanted) {
    at_hand = input.buffered()
    lacks_sample =
      samples.first_size(plan.format, (old session).encoder.tracks, at_hand, false) is none
    wanted <= at_hand.size + Int(lacks_sample)
  }

  // The run may be killed at any time, so no row that rests on a guess goes out before the warning.
  claim before io.write_stdout(_) {
    (every Session.add(added, _, _) returned _ { has_warned(added) })
      and every Session.finish(ended, _, _) returned _ { has_warned(ended) }
  }

  if plan.format is :text and starts_with_mark(edit reader) { reader.skip(byte_order_mark.size) }

  print(report.header)
  tracks = session.encoder.tracks
  var block = session.new_block(plan.show, max_block_rows), converted = List<u8>()
  while session.stop is none {
    invariant io.printed() == report.header + session.rows(plan.show)
    invariant every contents: List<u8> {
      if io.holds(name, contents) {
        if session.stop is none {
          has_read(plan.format, tracks, contents, session.codes, reader.position())
        } else {
          is_done_with_file(session, plan.format, contents)
        }
      }
    }

    // Any guess in an earlier block has been warned of.
    invariant has_warned(session)
    invariant every Session.add(added, _, _) returned _ { has_warned(added) }
    invariant every Session.finish(ended, _, _) returned _ { has_warned(ended) }

    is_short = capture.is_partial(plan.format, tracks, reader.buffered())
    wanted = reader.buffered().size + Int(is_short)
    is_end = reader.fill(wanted) < wanted
    bytes = reader.buffered().first_items(plan.block_bytes)
    if not is_end and capture.is_partial(plan.format, tracks, bytes) { continue }

    used = capture.parse(plan.format, tracks, bytes, is_end, edit converted)
    spec (at, taken) = (reader.position(), session.codes)
    spec found = samples.leading(plan.format, tracks, bytes, is_end)
    prove every contents: List<u8> {
      if io.holds(name, contents) {
        has_read(plan.format, tracks, contents, taken + found.codes, at + used)
          and (used > 0
            or (samples.in_file(plan.format, tracks, contents) == Samples { codes: taken, size: at }
              and bytes.is_empty() == (at == contents.size)))
      }
    } by {
      one_more_block(plan.format, tracks, contents, taken, at, bytes, is_end)
    }

    earlier = session.tally
    if used == 0 {
      session.finish(capture.damage_in(plan.format, tracks, bytes), edit block)
    } else {
      session.add(capture.codes_in(plan.format, tracks, bytes[..used], converted), edit block)
      reader.skip(used)
    }

    print_rows(block, earlier, session.tally)
  }
}

// It waits for each byte only if those before it match.
fn starts_with_mark(edit reader: io.Reader) -> Bool {
  proved require reader.position() == 0 and reader.end == system.no_limit
  claim reader.position() == 0 and reader.end == system.no_limit and reader.name == old reader.name
  claim never uses files except [files.read]
  claim every contents: List<u8> {
    if succeeds and io.holds(reader.name, contents) {
      result == (samples.mark_size(:text, contents) > 0)
    }
  }

  for at, byte in byte_order_mark {
    invariant every contents: List<u8> {
      if io.holds(reader.name, contents) { byte_order_mark[..at].is_prefix_of(contents) }
    }

    if reader.fill(at + 1) <= at or reader.buffered()[at] != byte { return false }
  }

  true
}

// Why a block couldn't all be read, or printed.
type Failure = cut_short | unread(io.Error) | unwritten(WriteFailed)

// The final block passes on no turn. Once its rows are printed, it ends the other cores' waits by
// failing with this. So does a block that can't be printed, since earlier rows may rest on a guess
// that only the session knows of.
data Stopped { session: Session, failure: Failure? = none }

// Reads just the first `size` bytes, even if the file grows meanwhile.
fn decode_on_cores(file: io.File, size: Size, plan: Plan, core_count: Int, edit session: Session) {
  require plan.block_bytes > 0, plan.block_bytes % 4 == 0

  print(report.header)
  with Relay = Turns(session) {
    cores.each(core_count, core => decode_share(file, size, plan, core, core_count)) catch stopped {
      session = stopped.session
      match stopped.failure {
        none => {}
        some(:cut_short) => fail CutShort { name: file.name }
        some(:unread(error)) => fail error
        some(:unwritten(write)) => fail write
      }
    }
  }
}

spec fn reads_all_of(file: io.File, size: Size, contents: [u8]) -> Bool {
  io.holds(file.name, contents) and size == contents.size and io.File.read_at never failed _
}

// Decodes one core's share of the blocks, which are dealt out in rotation.
fn decode_share(file: io.File, size: Size, plan: Plan, core: Int, core_count: Int) {
  proved require core >= 0 and core_count > 0 and plan.block_bytes >= 4
  claim never uses files except [files.read]

  // In a block's turn, it gives that block's codes to the session that it was handed, unless a read
  // has failed.
  claim before Session.decode(handed, codes, _) {
    last relay.wait_to_decode(number) returned some(session)
      and session == handed
      and every contents: List<u8> {
        if reads_all_of(file, size, contents) {
          codes.codes() == block_samples(plan, handed.encoder.tracks, contents, number).codes
        }
      }
  }

  // It passes the session on only from a block that isn't final, and otherwise finishes it.
  claim before Relay.end_decoding(passed) {
    last relay.wait_to_decode(number) returned _ and every contents: List<u8> {
      if io.holds(file.name, contents) and size == contents.size {
        not is_final_block(plan, passed.encoder.tracks, contents, number)
      }
    }
  }

  claim before Session.finish(ending, damage, _) {
    last relay.wait_to_decode(number) returned _ and every contents: List<u8> {
      if reads_all_of(file, size, contents) {
        (ending.stop is not none or is_final_block(plan, ending.encoder.tracks, contents, number))
          and damage == block_damage(plan, ending.encoder.tracks, contents, number)
      }
    }
  }

  // If the first guess is in its block, it warns before it prints that block's rows.
  claim before io.write_stdout(_) {
    last relay.wait_to_decode(_) returned some(handed)
      and (handed.tally.first_guess() is not none
        or (last Session.decode(decoded, _, _) returned _
          and has_warned(decoded)
          and every Session.finish(ended, _, _) returned _ { has_warned(ended) }))
  }

  start = Relay.latest()
  tracks = start.encoder.tracks
  var block = start.new_block(plan.show, max_block_rows)
  var buffer = List<u8>()
  var converted = List<u8>()
  var number = core
  while plan.offset(number) < size {
    invariant Session.finish never called

    part = read_block(file, size, plan, number, edit buffer)
    bytes = buffer[part.from..part.to]
    used = capture.parse(plan.format, tracks, bytes, part.is_last, edit converted)
    codes = capture.codes_in(plan.format, tracks, bytes[..used], converted)
    block.scan(codes)

    var session = relay.wait_to_decode(number) else return
    earlier = session.tally
    session.decode(codes, edit block)
    proof samples_end_whole(plan.format, tracks, bytes, part.is_last)
    damage = capture.damage_in(plan.format, tracks, bytes[used..])
    is_final =
      part.is_last or part.failure is not none or damage is not none or session.stop is not none
    if not is_final { Relay.end_decoding(session) }

    block.write_rows(codes)
    if not relay.wait_to_print(number) { return }
    print_or_stop(block, earlier, session)

    // What couldn't be read only matters if the bytes before it haven't settled the run.
    if part.failure is not none and session.stop is none and damage is not :bad_line {
      fail Stopped { session, failure: part.failure }
    }

    if is_final {
      before_last = session.tally
      session.finish(damage, edit block)
      print_or_stop(block, before_last, session)
      fail Stopped { session }
    }

    Relay.end_printing()
    number += core_count
  }
}

fn print_or_stop(block: Block, earlier: Tally, session: Session) {
  print_rows(block, earlier, session.tally) catch write {
    fail Stopped { session, failure: :unwritten(write) }
  }
}

// Where a block's samples are in a buffer, and whether the file ends with them. After a failure,
// it has all that could be read.
data Part { from: Size, to: Size, is_last: Bool, failure: Failure? = none }

spec fn block_offset(plan: Plan, number: Int) -> Int {
  if number <= plan.long_blocks { return number * plan.long_block_bytes }
  plan.long_blocks * plan.long_block_bytes + (number - plan.long_blocks) * plan.block_bytes
}

// Where a block starts in the file. In text, that's moved on to the start of a line.
spec fn block_start(plan: Plan, contents: [u8], number: Int) -> Int {
  claim 0 <= result <= contents.size

  if number <= 0 { return samples.mark_size(plan.format, contents) }
  at = min(block_offset(plan, number), contents.size)
  if plan.format is not :text { return at }
  reach = contents[at..min(at + capture.max_sample_bytes, contents.size)]
  at + if reach.find_where(byte => byte == '\n') is some(end) { end + 1 } else { reach.size }
}

spec fn bytes_of_block(plan: Plan, contents: [u8], number: Int) -> [u8] {
  from = block_start(plan, contents, number)
  contents[from..max(from, block_start(plan, contents, number + 1))]
}

spec fn is_last_block(plan: Plan, contents: [u8], number: Int) -> Bool {
  block_start(plan, contents, number + 1) == contents.size
}

spec fn block_samples(plan: Plan, tracks: TrackCount, contents: [u8], number: Int) -> Samples {
  bytes = bytes_of_block(plan, contents, number)
  samples.leading(plan.format, tracks, bytes, is_last_block(plan, contents, number))
}

spec fn is_damaged_block(plan: Plan, tracks: TrackCount, contents: [u8], number: Int) -> Bool {
  block_samples(plan, tracks, contents, number).size < bytes_of_block(plan, contents, number).size
}

spec fn block_damage(plan: Plan, tracks: TrackCount, contents: [u8], number: Int) -> Damage? {
  used = block_samples(plan, tracks, contents, number).size
  samples.damage(plan.format, tracks, bytes_of_block(plan, contents, number)[used..])
}

spec fn is_final_block(plan: Plan, tracks: TrackCount, contents: [u8], number: Int) -> Bool {
  is_last_block(plan, contents, number) or is_damaged_block(plan, tracks, contents, number)
}

spec fn codes_of_blocks(plan: Plan, tracks: TrackCount, contents: [u8], count: Int) -> [u32] {
  if count <= 0 { return [] }
  codes_of_blocks(plan, tracks, contents, count - 1)
    + block_samples(plan, tracks, contents, count - 1).codes
}

// Whatever their size, the blocks up to the final one have the file's codes, each of them once.
pub proof fn blocks_cover_the_file(plan: Plan, tracks: TrackCount, contents: [u8], final: Int) {
  require plan.block_bytes > 0, plan.block_bytes % 4 == 0
  require final >= 0, is_final_block(plan, tracks, contents, final)
  require every number in 0..final { not is_final_block(plan, tracks, contents, number) }

  spec all = samples.in_file(plan.format, tracks, contents)
  claim codes_of_blocks(plan, tracks, contents, final + 1) == all.codes
  claim block_damage(plan, tracks, contents, final)
    == samples.damage_in_file(plan.format, tracks, contents)

  whole_blocks_join(plan, tracks, contents, final)
  nothing_follows_the_final_block(plan, tracks, contents, final)
  block_follows(plan, tracks, contents, final)
  final_block_shows_the_damage(plan, tracks, contents, final)
}

fn read_block(file: io.File, size: Size, plan: Plan, number: Int, edit buffer: List<u8>) -> Part {
  proved require number >= 0 and plan.block_bytes >= 4
  claim never uses files except [files.read]
  claim if result.failure is :unread(_) { io.File.read_at failed _ }
  claim every contents: List<u8> {
    if io.holds(file.name, contents)
        and size == contents.size
        and result.failure is not :unread(_) {
      result.failure is none
        and result.from <= result.to <= buffer.size
        and buffer[result.from..result.to] == bytes_of_block(plan, contents, number)
        and result.is_last == is_last_block(plan, contents, number)
    }
  }

  start = plan.offset(number)
  block_bytes = plan.offset(number + 1) - start
  overhang = if plan.format is :text { capture.max_sample_bytes } else { 0 }
  wanted = min(block_bytes + overhang, size - start)
  buffer.grow_to(wanted, 0)
  (count, failure) = read_what_is_there(file, start, edit buffer[..wanted])
  bytes = buffer[..count]

  var from = 0
  if plan.format is :text {
    if number > 0 {
      from = capture.rest_of_line(bytes)
    } else if bytes.starts_with(byte_order_mark) {
      from = byte_order_mark.size
    } else if failure is not none and byte_order_mark.starts_with(bytes) {
      from = count
    }
  }

  if failure is not none { return Part { from, to: count, is_last: false, failure } }

  var to = min(block_bytes, wanted)
  if plan.format is :text { to += capture.rest_of_line(bytes[to..]) }

  prove every contents: List<u8> {
    if io.holds(file.name, contents) and size == contents.size {
      bytes == contents[start..start + wanted]
        and start + from == block_start(plan, contents, number)
        and start + to == block_start(plan, contents, number + 1)
    }
  } by {
    prove bytes == contents[start..start + wanted]
  }

  Part { from, to, is_last: start + to == size }
}

// Fills as much of `bytes` as it can. Returns how much that is, and what went wrong.
fn read_what_is_there(file: io.File, start: Int, edit bytes: [u8]) -> (Size, Failure?) {
  count = file.read_at(start, edit bytes) catch error {
    // A failed read doesn't say how far it got, so the pages before the bad one are read again.
    var good = 0
    while good < bytes.size {
      edit page = bytes[good..min(good + page_bytes, bytes.size)]
      got = file.read_at(start + good, edit page) catch _ { break }
      good += got
      if got < page.size { break }
    }

    return (good, :unread(error))
  }

  (count, if count < bytes.size { :cut_short } else { none })
}

// Prints a block's rows, after a warning if it has the first guess. The tallies are from before and
// after the block.
fn print_rows(block: Block, earlier: Tally, tally: Tally) {
  if earlier.first_guess() is none and tally.first_guess() is some(sample) {
    messages.warn_of_guess(sample)
  }

  print(block.rows())
}

fn print(bytes: [u8]) {
  claim if succeeds { io.printed() == bytes }

  if bytes.is_empty() { return }
  io.write_stdout(bytes) catch error { fail WriteFailed { error } }
}
