// Decodes a pipe or a short file on one core, as its bytes arrive.
import io
import system
import ../capture { Format, byte_order_mark }
import ../report
import ../samples { Samples, has_read, one_more_block }
import ../session { Session }
import ./output { has_warned, print_header, print_rows }
import ./plan { Plan, max_block_rows }

// Whether the session had the file's codes, as far as it needed them, and knows of any damage that
// matters.
spec fn is_done_with_file(session: Session, format: Format, contents: [u8]) -> Bool {
  all = samples.in_file(format, session.encoder.tracks, contents)
  damage = samples.damage_in_file(format, session.encoder.tracks, contents)
  session.is_done_with(all.codes)
    and (session.stopped_early()
      or session.damage() == if session.has_accepted_last() { none } else { damage })
}

pub fn decode_in_order(take reader: io.Reader, plan: Plan, edit session: Session) {
  proved require session.codes.is_empty() and session.stop is none
  proved require reader.position() == 0 and reader.end == system.no_limit
  proved require plan.block_bytes >= capture.max_sample_bytes
  spec name = old reader.name
  claim session.encoder == old session.encoder and session.keeps_going == old session.keeps_going
  claim session.bridge == old session.bridge and session.stretch == old session.stretch

  // However the bytes arrive, it decodes the file's samples and prints their rows.
  claim never uses files except [files.read]
  claim every contents: List<u8> {
    if succeeds and io.holds(name, contents) { is_done_with_file(session, plan.format, contents) }
  }

  claim if succeeds { io.printed() == report.header + session.rows(plan.show) }

  // A pipe may bring no more, so it only waits for a byte that it lacks, of the very next sample.
  claim before io.Reader.fill(input, wanted) {
    at_hand = input.buffered()
    lacks_sample =
      samples.first_size(plan.format, (old session).encoder.tracks, at_hand, false) is none
    wanted <= at_hand.size + Int(lacks_sample)
  }

  // The run may be killed at any time, so no row that rests on a guess goes out before the warning.
  claim before io.write_stdout(_) {
    (every Session.add(added, _, _) returned _ { has_warned(added) })
      and every Session.finish(ended, _, _) returned _ { has_warned(ended) }
  }

  if plan.format is :text and starts_with_mark(edit reader) { reader.skip(byte_order_mark.size) }

  print_header()
  tracks = session.encoder.tracks
  var block = session.new_block(plan.show, max_block_rows), converted = List<u8>()
  while session.stop is none {
    invariant io.printed() == report.header + session.rows(plan.show)
    invariant every contents: List<u8> {
      if io.holds(name, contents) {
        if session.stop is none {
          has_read(plan.format, tracks, contents, session.codes, reader.position())
        } else {
          is_done_with_file(session, plan.format, contents)
        }
      }
    }

    // Any guess in an earlier block has been warned of.
    invariant has_warned(session)
    invariant every Session.add(added, _, _) returned _ { has_warned(added) }
    invariant every Session.finish(ended, _, _) returned _ { has_warned(ended) }

    is_short = capture.is_partial(plan.format, tracks, reader.buffered())
    wanted = reader.buffered().size + Int(is_short)
    is_end = reader.fill(wanted) < wanted
    bytes = reader.buffered().first_items(plan.block_bytes)
    if not is_end and capture.is_partial(plan.format, tracks, bytes) { continue }

    used = capture.parse(plan.format, tracks, bytes, is_end, edit converted)
    spec (at, taken) = (reader.position(), session.codes)
    spec found = samples.leading(plan.format, tracks, bytes, is_end)
    prove every contents: List<u8> {
      if io.holds(name, contents) {
        has_read(plan.format, tracks, contents, taken + found.codes, at + used)
          and (used > 0
            or (samples.in_file(plan.format, tracks, contents) == Samples { codes: taken, size: at }
              and bytes.is_empty() == (at == contents.size)))
      }
    } by {
      one_more_block(plan.format, tracks, contents, taken, at, bytes, is_end)
    }

    earlier = session.tally
    if used == 0 {
      session.finish(capture.damage_in(plan.format, tracks, bytes), edit block)
    } else {
      session.add(capture.codes_in(plan.format, tracks, bytes[..used], converted), edit block)
      reader.skip(used)
    }

    print_rows(block, earlier, session.tally)
  }
}

// It waits for each byte only if those before it match.
fn starts_with_mark(edit reader: io.Reader) -> Bool {
  proved require reader.position() == 0 and reader.end == system.no_limit
  claim reader.position() == 0 and reader.end == system.no_limit and reader.name == old reader.name
  claim never uses files except [files.read]
  claim every contents: List<u8> {
    if succeeds and io.holds(reader.name, contents) {
      result == (samples.mark_size(:text, contents) > 0)
    }
  }

  for at, byte in byte_order_mark {
    invariant every contents: List<u8> {
      if io.holds(reader.name, contents) { byte_order_mark[..at].is_prefix_of(contents) }
    }

    if reader.fill(at + 1) <= at or reader.buffered()[at] != byte { return false }
  }

  true
}
