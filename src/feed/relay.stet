// Keeps the cores' blocks in order. The session goes from each block to the next, and so does the
// right to print. Blocks are numbered from 0.
import tasks
import ../session { Session }

pub locked port Relay = Turns

pub port type Turns { session: Session, decoding: Int = 0, printing: Int = 0 }

// Each block waits on keys of its own, so that a turn wakes just one core.
const may_decode = tasks.Notify.new()
const may_print = tasks.Notify.new()

pub fn Turns.new(take session: Session) -> Turns { Turns { session } }

// The session as the latest block left it.
pub fn Turns.latest(self) -> Session { @session }

// Returns none if the wait is canceled.
pub fn wait_to_decode(block: Int) -> Session? {
  :ok(session) =
    may_decode.derive(block).wait_for_item(() => Relay.session_for(block)) else return none
  session
}

// Returns false if the wait is canceled.
pub fn wait_to_print(block: Int) -> Bool {
  may_print.derive(block).wait_until(forever, () => Relay.is_printing(block))
}

pub fn Turns.end_decoding(edit self, take session: Session) {
  @session = session
  @decoding += 1
  may_decode.derive(@decoding).wake_all()
}

pub fn Turns.end_printing(edit self) {
  @printing += 1
  may_print.derive(@printing).wake_all()
}

internal fn Turns.session_for(self, block: Int) -> Session? {
  if @decoding == block { @session } else { none }
}

internal fn Turns.is_printing(self, block: Int) -> Bool { @printing == block }
