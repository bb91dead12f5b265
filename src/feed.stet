// Opens a capture and feeds it to a session, which prints its rows. A long file is shared among the
// cores, and anything else is read in order. The modules in feed/ do the work.
import cores
import io
import ./capture { Format }
import ./feed/failures { ReadFailed }
import ./feed/in_order { decode_in_order }
import ./feed/on_cores { decode_on_cores }
import ./feed/plan { Plan }
import ./report { Show }
import ./session { Session }

// Starting the cores isn't worth it for fewer blocks than this.
const min_shared_blocks = 8

// The turns are taken one at a time, so more cores than this would mostly wait.
const max_cores = 8

// Decodes a file, or standard input if there's no path, until the session stops.
pub fn decode(path: Path?, format: Format, show: Show, edit session: Session) {
  proved require session.codes.is_empty() and session.stop is none

  open_and_decode(path, Plan.of(format, show, session), edit session) catch io.Error(error) {
    fail ReadFailed.unreadable(error)
  }
}

fn open_and_decode(path: Path?, plan: Plan, edit session: Session) {
  proved require session.codes.is_empty() and session.stop is none
  proved require plan.block_bytes >= capture.max_sample_bytes

  opened = if path is some(name) { io.open(name) } else { io.open_stdin() }
  file = take opened else return decode_in_order(io.stdin(), plan, edit session)
  stat = file.stat()
  if stat.kind is :file and stat.size >= min_shared_blocks * plan.block_bytes {
    decode_on_cores(file, stat.size, plan, min(cores.count(), max_cores), edit session)
  } else {
    decode_in_order(file.reader(), plan, edit session) catch io.Error(error) {
      // A reader calls a file busy if it has shrunk, but also if a read times out.
      if error.reason is :busy and file.size() < stat.size { fail ReadFailed.cut_short(file.name) }
      fail error
    }
  }
}
