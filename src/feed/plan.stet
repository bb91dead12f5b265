// How a capture is cut into blocks.
import ../capture { Format }
import ../report { Show }
import ../session { Session }
import ./file_blocks

// A block and its rows should fit in a core's own cache, and yet take far longer than it does to
// pass a turn. Where each sample takes up a row or a fix, a block has at most half as many bytes,
// and about `max_block_rows` samples.
const max_block_bytes = 1 << 18
pub const max_block_rows = 1 << 14

// On the cores, a file may start with some long blocks, for samples that have no rows.
pub data Plan {
  format: Format,
  show: Show,
  block_bytes: Size,
  long_blocks: Size = 0,
  long_block_bytes: Size = max_block_bytes,
} where long_block_bytes > 0 and long_block_bytes % 4 == 0

pub fn Plan.of(format: Format, show: Show, session: Session) -> Plan {
  sample_bytes = capture.usual_sample_bytes(format, session.encoder.tracks)
  row_limit = max_block_rows * sample_bytes
  is_bulky = show is :all or session.decoder is :per_sample
  block_bytes = if is_bulky { min(row_limit, max_block_bytes / 2) } else { max_block_bytes }

  // With short blocks all the way to a distant stretch, busy cores would mostly wait for turns.
  skipped_blocks = (session.stretch.start - 1) / max_block_bytes.ceil_div(sample_bytes)
  long_blocks = if session.decoder is :batch { skipped_blocks } else { 0 }
  Plan { format, show, block_bytes, long_blocks }
}

// How many of a file's bytes come before a block.
pub fn Plan.offset(self, number: Int) -> Int {
  claim result == file_blocks.block_offset(self, number)

  long = min(number, @long_blocks)
  long * @long_block_bytes + (number - long) * @block_bytes
}
