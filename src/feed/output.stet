// Prints the rows on standard output, and warns before any that rest on a guess.
import io
import ../block { Block }
import ../messages
import ../report
import ../session { Session }
import ../tally { Tally }
import ./failures { WriteFailed }

pub fn print_header() { print(report.header) }

// Prints a block's rows, after a warning if it has the first guess. The tallies are from before and
// after the block.
pub fn print_rows(block: Block, earlier: Tally, tally: Tally) {
  if earlier.first_guess() is none and tally.first_guess() is some(sample) {
    messages.warn_of_guess(sample)
  }

  print(block.rows())
}

fn print(bytes: [u8]) {
  claim if succeeds { io.printed() == bytes }

  if bytes.is_empty() { return }
  io.write_stdout(bytes) catch error { fail WriteFailed { error } }
}

// Whether the user has been warned, if any of the stretch's turn counts is a guess.
pub spec fn has_warned(session: Session) -> Bool {
  session.tally.first_guess() is none or Log.line called
}
