// Reads one block of a long file, wherever it lies.
import io
import ../capture
import ./failures { ReadFailed }
import ./file_blocks { block_start, bytes_of_block, is_last_block }
import ./plan { Plan }

// The system reads a file in pages of this size, or a multiple of it.
const page_bytes = 4096

// Where a block's samples are in a buffer, and whether the file ends with them. After a failure,
// it has all that could be read.
pub data Part { from: Size, to: Size, is_last: Bool, failure: ReadFailed? = none }

pub fn read_block(
  file: io.File,
  size: Size,
  plan: Plan,
  number: Int,
  edit buffer: List<u8>,
) -> Part {
  proved require number >= 0 and plan.block_bytes >= 4
  claim never uses files except [files.read]
  claim if result.failure is :unreadable(_) { io.File.read_at failed _ }
  claim every contents: List<u8> {
    if io.holds(file.name, contents)
        and size == contents.size
        and result.failure is not :unreadable(_) {
      result.failure is none
        and result.from <= result.to <= buffer.size
        and buffer[result.from..result.to] == bytes_of_block(plan, contents, number)
        and result.is_last == is_last_block(plan, contents, number)
    }
  }

  start = plan.offset(number)
  block_bytes = plan.offset(number + 1) - start
  overhang = if plan.format is :text { capture.max_sample_bytes } else { 0 }
  wanted = min(block_bytes + overhang, size - start)
  buffer.grow_to(wanted, 0)
  (count, failure) = read_what_is_there(file, start, edit buffer[..wanted])
  bytes = buffer[..count]

  var from = 0
  if number > 0 {
    if plan.format is :text { from = capture.rest_of_line(bytes) }
  } else if capture.mark_size(plan.format, bytes) is some(mark_size) {
    from = mark_size
  } else if failure is not none {
    // The read stopped in what may be a whole mark, so these bytes mustn't be taken for a bad line.
    from = count
  }

  if failure is not none { return Part { from, to: count, is_last: false, failure } }

  var to = min(block_bytes, wanted)
  if plan.format is :text { to += capture.rest_of_line(bytes[to..]) }

  prove every contents: List<u8> {
    if io.holds(file.name, contents) and size == contents.size {
      bytes == contents[start..start + wanted]
        and start + from == block_start(plan, contents, number)
        and start + to == block_start(plan, contents, number + 1)
    }
  } by {
    prove bytes == contents[start..start + wanted]
  }

  Part { from, to, is_last: start + to == size }
}

// Fills as much of `bytes` as it can. Returns how much that is, and what went wrong.
fn read_what_is_there(file: io.File, start: Int, edit bytes: [u8]) -> (Size, ReadFailed?) {
  count = file.read_at(start, edit bytes) catch error {
    // A failed read doesn't say how far it got, so the pages before the bad one are read again.
    var good = 0
    while good < bytes.size {
      edit page = bytes[good..min(good + page_bytes, bytes.size)]
      got = file.read_at(start + good, edit page) catch _ { break }
      good += got
      if got < page.size { break }
    }

    return (good, :unreadable(error))
  }

  (count, if count < bytes.size { :cut_short(file.name) } else { none })
}
