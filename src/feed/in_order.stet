// Decodes a pipe or a short file on one core, as its bytes arrive.
import io
import system
import ../capture { Format }
import ../gray { TrackCount }
import ../report
import ../samples { Samples, has_read, one_more_block }
import ../session { Session }
import ./output { has_warned, print_header, print_rows }
import ./plan { Plan, max_block_rows }

pub fn decode_in_order(take reader: io.Reader, plan: Plan, edit session: Session) {
  proved require session.codes.is_empty() and session.stop is none
  proved require is_unread(reader)
  proved require plan.block_bytes >= capture.max_sample_bytes
  spec name = old reader.name
  claim session.encoder == old session.encoder and session.keeps_going == old session.keeps_going
  claim session.bridge == old session.bridge and session.stretch == old session.stretch

  // However the bytes arrive, it decodes the file's samples and prints their rows.
  claim never uses files except [files.read]
  claim every contents: List<u8> {
    if succeeds and io.holds(name, contents) { is_done_with_file(session, plan.format, contents) }
  }

  claim if succeeds { io.printed() == report.header + session.rows(plan.show) }

  // A pipe may bring no more, so it only waits for a byte that it lacks, of the very next sample.
  claim before io.Reader.fill(input, wanted) {
    at_hand = input.buffered()
    lacks_sample =
      samples.first_size(plan.format, (old session).encoder.tracks, at_hand, false) is none
    wanted <= at_hand.size + Int(lacks_sample)
  }

  // The run may be killed at any time, so no row that rests on a guess goes out before the warning.
  claim before io.write_stdout(_) {
    (every Session.add(added, _, _) returned _ { has_warned(added) })
      and every Session.finish(ended, _, _) returned _ { has_warned(ended) }
  }

  skip_mark(plan.format, edit reader)
  print_header()
  tracks = session.encoder.tracks
  var block = session.new_block(plan.show, max_block_rows), converted = List<u8>()
  while session.stop is none {
    invariant io.printed() == report.header + session.rows(plan.show)
    invariant every contents: List<u8> {
      if io.holds(name, contents) {
        if session.stop is none {
          has_read(plan.format, tracks, contents, session.codes, reader.position())
        } else {
          is_done_with_file(session, plan.format, contents)
        }
      }
    }

    invariant every contents: List<u8> {
      if io.holds(name, contents) { is_reading(reader, contents) }
    }

    // Any guess in an earlier block has been warned of.
    invariant has_warned(session)
    invariant every Session.add(added, _, _) returned _ { has_warned(added) }
    invariant every Session.finish(ended, _, _) returned _ { has_warned(ended) }

    is_end = not wait_for_sample(plan.format, tracks, edit reader)
    bytes = reader.buffered().first_items(plan.block_bytes)
    used = capture.parse(plan.format, tracks, bytes, is_end, edit converted)
    spec (at, taken) = (reader.position(), session.codes)
    spec found = samples.leading(plan.format, tracks, bytes, is_end)
    prove every contents: List<u8> {
      if io.holds(name, contents) {
        has_read(plan.format, tracks, contents, taken + found.codes, at + used)
          and (used > 0
            or (samples.in_file(plan.format, tracks, contents) == Samples { codes: taken, size: at }
              and bytes.is_empty() == (at == contents.size)))
      }
    } by {
      one_more_block(plan.format, tracks, contents, taken, at, bytes, is_end)
    }

    earlier = session.tally
    if used == 0 {
      session.finish(capture.damage_in(plan.format, tracks, bytes), edit block)
    } else {
      session.add(capture.codes_in(plan.format, tracks, bytes[..used], converted), edit block)
      reader.skip(used)
    }

    print_rows(block, earlier, session.tally)
  }
}

// Skips any byte-order mark. A file that ends partway through one keeps those bytes, as a bad line.
fn skip_mark(format: Format, edit reader: io.Reader) {
  proved require is_unread(reader)
  claim reader.end == system.no_limit and reader.name == old reader.name
  claim never uses files except [files.read]
  claim every contents: List<u8> {
    if succeeds and io.holds(reader.name, contents) {
      reader.position() == samples.mark_size(format, contents) and is_reading(reader, contents)
    }
  }

  loop {
    invariant reader.position() == 0 and reader.end == system.no_limit

    if capture.mark_size(format, reader.buffered()) is some(size) { return reader.skip(size) }
    if not wait_for_byte(edit reader) { return }
  }
}

// Waits until the bytes at hand start with a whole sample or a bad line. Returns false if the input
// ends first.
fn wait_for_sample(format: Format, tracks: TrackCount, edit reader: io.Reader) -> Bool {
  proved require reader.end == system.no_limit
  claim reader.position() == (old reader).position()
  claim reader.end == system.no_limit and reader.name == old reader.name
  claim if succeeds {
    if result {
      not capture.is_unfinished(format, tracks, reader.buffered())
    } else {
      reader.buffered().size < capture.max_sample_bytes
    }
  }

  claim never uses files except [files.read]
  claim every contents: List<u8> {
    if succeeds and io.holds(reader.name, contents) and is_reading(old reader, contents) {
      is_reading(reader, contents)
        and (result or reader.position() + reader.buffered().size == contents.size)
    }
  }

  while capture.is_unfinished(format, tracks, reader.buffered()) {
    invariant reader.position() == (old reader).position()
    invariant reader.end == system.no_limit and reader.name == old reader.name
    invariant every contents: List<u8> {
      if io.holds(reader.name, contents) and is_reading(old reader, contents) {
        is_reading(reader, contents)
      }
    }

    if not wait_for_byte(edit reader) { return false }
  }

  true
}

// Waits for one more byte, though many may come with it. Returns false if the input has ended.
fn wait_for_byte(edit reader: io.Reader) -> Bool {
  wanted = reader.buffered().size + 1
  reader.fill(wanted) >= wanted
}

spec fn is_unread(reader: io.Reader) -> Bool {
  reader.position() == 0 and reader.buffered().is_empty() and reader.end == system.no_limit
}

// Whether the bytes at hand are the file's, from the reader's position on.
spec fn is_reading(reader: io.Reader, contents: [u8]) -> Bool {
  at = reader.position()
  0 <= at <= contents.size and reader.buffered().is_prefix_of(contents[at..])
}

// Whether the session had the file's codes, as far as it needed them, and knows of any damage that
// matters.
spec fn is_done_with_file(session: Session, format: Format, contents: [u8]) -> Bool {
  all = samples.in_file(format, session.encoder.tracks, contents)
  damage = samples.damage_in_file(format, session.encoder.tracks, contents)
  session.is_done_with(all.codes)
    and (session.stopped_early()
      or session.damage() == if session.has_accepted_last() { none } else { damage })
}
