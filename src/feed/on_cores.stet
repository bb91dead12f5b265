// Decodes a long file on several cores. Each reads and scans a block, waits for its turn to decode
// it, makes its rows, and waits for its turn to print them.
import cores
import io
import ../block { Block }
import ../capture { Damage }
import ../samples
import ../session { Session }
import ../tally { Tally }
import ./block_reader { Part, read_block }
import ./failures { ReadFailed, WriteFailed }
import ./file_blocks { block_damage, block_samples, is_final_block }
import ./output { has_warned, print_header, print_rows }
import ./plan { Plan, max_block_rows }
import ./relay { Relay, Turns }

// How a run ends with its final block. It's settled if it had all the bytes that it needed.
type Ending = settled | unread(ReadFailed)

// Returns none if the run goes on past this block, which the session has just decoded. `damage` is
// what follows the block's samples.
fn ending_with(part: Part, damage: Damage?, session: Session) -> Ending? {
  // No later byte could change these, so it doesn't matter whether the rest could be read.
  if session.stop is not none or damage is :bad_line { return :settled }

  // Where a read failed, a sample may only look unfinished.
  if part.failure is some(failure) { return :unread(failure) }
  if part.is_last or damage is :unfinished { :settled } else { none }
}

// The final block passes on no turn. Once its rows are printed, it ends the other cores' waits by
// failing with this. So does a block that can't be printed, since earlier rows may rest on a guess
// that only the session knows of.
data Stopped { session: Session, reason: StopReason }

type StopReason = finished | failed_read(ReadFailed) | failed_write(WriteFailed)

// Reads just the first `size` bytes, even if the file grows meanwhile.
pub fn decode_on_cores(
  file: io.File,
  size: Size,
  plan: Plan,
  core_count: Int,
  edit session: Session,
) {
  require plan.block_bytes > 0, plan.block_bytes % 4 == 0

  print_header()
  with Relay = Turns(session) {
    cores.each(core_count, core => decode_share(file, size, plan, core, core_count)) catch stopped {
      session = stopped.session
      match stopped.reason {
        :finished => {}
        :failed_read(failure) => fail failure
        :failed_write(failure) => fail failure
      }
    }
  }
}

spec fn reads_all_of(file: io.File, size: Size, contents: [u8]) -> Bool {
  io.holds(file.name, contents) and size == contents.size and io.File.read_at never failed _
}

// Decodes one core's share of the blocks, which are dealt out in rotation.
fn decode_share(file: io.File, size: Size, plan: Plan, core: Int, core_count: Int) {
  proved require core >= 0 and core_count > 0 and plan.block_bytes >= 4
  claim never uses files except [files.read]

  // In a block's turn, it gives that block's codes to the session that it was handed, unless a read
  // has failed.
  claim before Session.decode(handed, codes, _) {
    last relay.wait_to_decode(number) returned some(session)
      and session == handed
      and every contents: List<u8> {
        if reads_all_of(file, size, contents) {
          codes.codes() == block_samples(plan, handed.encoder.tracks, contents, number).codes
        }
      }
  }

  // It passes the session on only from a block that isn't final, and otherwise finishes it.
  claim before Relay.end_decoding(passed) {
    last relay.wait_to_decode(number) returned _ and every contents: List<u8> {
      if io.holds(file.name, contents) and size == contents.size {
        not is_final_block(plan, passed.encoder.tracks, contents, number)
      }
    }
  }

  claim before Session.finish(finishing, damage, _) {
    last relay.wait_to_decode(number) returned _ and every contents: List<u8> {
      if reads_all_of(file, size, contents) {
        (finishing.stop is not none
            or is_final_block(plan, finishing.encoder.tracks, contents, number))
          and damage == block_damage(plan, finishing.encoder.tracks, contents, number)
      }
    }
  }

  // If the first guess is in its block, it warns before it prints that block's rows.
  claim before io.write_stdout(_) {
    last relay.wait_to_decode(_) returned some(handed)
      and (handed.tally.first_guess() is not none
        or (last Session.decode(decoded, _, _) returned _
          and has_warned(decoded)
          and every Session.finish(ended, _, _) returned _ { has_warned(ended) }))
  }

  start = Relay.latest()
  tracks = start.encoder.tracks
  var block = start.new_block(plan.show, max_block_rows)
  var buffer = List<u8>()
  var converted = List<u8>()
  var number = core
  while plan.offset(number) < size {
    invariant Session.finish never called

    part = read_block(file, size, plan, number, edit buffer)
    bytes = buffer[part.from..part.to]
    used = capture.parse(plan.format, tracks, bytes, part.is_last, edit converted)
    codes = capture.codes_in(plan.format, tracks, bytes[..used], converted)
    block.scan(codes)

    var session = relay.wait_to_decode(number) else return
    earlier = session.tally
    session.decode(codes, edit block)
    proof samples.samples_end_whole(plan.format, tracks, bytes, part.is_last)
    damage = capture.damage_in(plan.format, tracks, bytes[used..])
    ending = ending_with(part, damage, session)
    if ending is none { Relay.end_decoding(session) }

    block.write_rows(codes)
    if not relay.wait_to_print(number) { return }
    print_or_stop(block, earlier, session)

    match ending {
      none => Relay.end_printing()
      some(:unread(failure)) => fail Stopped { session, reason: :failed_read(failure) }
      some(:settled) => {
        before_last = session.tally
        session.finish(damage, edit block)
        print_or_stop(block, before_last, session)
        fail Stopped { session, reason: :finished }
      }
    }

    number += core_count
  }
}

fn print_or_stop(block: Block, earlier: Tally, session: Session) {
  print_rows(block, earlier, session.tally) catch failure {
    fail Stopped { session, reason: :failed_write(failure) }
  }
}
