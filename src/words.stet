// A block of codes, packed as a raw capture packs them, so that they can stay where they were read.

must not panic

// Little-endian words of 32 bits if they're wide, and otherwise of 16.
pub data Words { bytes: [u8], is_wide: Bool }

pub fn Words.size(self) -> Size {
  if @is_wide { @bytes.size / 4 } else { @bytes.size / 2 }
}

pub inline fn Words.at(self, at: Size) -> u32 {
  require at < @size()

  if @is_wide { @bytes.load_le32(4 * at) } else { @bytes.load_le16(2 * at) }
}

pub fn Words.slice(self, from: Size, to: Size) -> Words {
  require from <= to <= @size()
  claim result.size() == to - from
  claim every at in 0..to - from { result.at(at) == @at(from + at) }

  bytes = if @is_wide { @bytes[4 * from..4 * to] } else { @bytes[2 * from..2 * to] }
  Words { bytes, is_wide: @is_wide }
}

pub fn Words.list(self) -> List<u32> {
  claim result == @codes()

  List.filled_by(@size(), at => @at(at))
}

pub spec fn Words.codes(self) -> [u32] {
  claim result.size == @size() and every at in 0..@size() { result[at] == @at(at) }

  range_list(0, @size()).map(at => @at(at))
}

// Appends a word to the bytes of some Words. A narrow one has just the code's low 16 bits.
pub fn push(code: u32, is_wide: Bool, edit bytes: List<u8>) {
  if is_wide { bytes.put_le32(code) } else { bytes.put_le16(u16.wrap(code)) }
}

pub fn pack(codes: [u32], is_wide: Bool) -> List<u8> {
  var bytes = List<u8>()
  for code in codes { push(code, is_wide, edit bytes) }
  bytes
}
