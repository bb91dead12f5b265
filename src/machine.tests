// Decodes a whole capture, and shows each sample's position and any verdict but `accepted`.
fn decoded_codes(resolution: Resolution, codes: [u32], bridge: Bridge = 0) -> Text {
  encoder = Encoder(resolution)
  before = start(encoder, codes[0]) else panic("the first code is on the disc")
  var fixes = List.filled(codes.size, before)
  _ = decode(encoder, bridge, before, codes, none, edit fixes)
  fixes
    .map(fix => {
      position = fix.position(resolution)
      if fix.verdict is :accepted { "{position}" } else { "{position}:{fix.verdict}" }
    })
    .join(" ")
}

fn decoded(resolution: Resolution, angles: [u32], bridge: Bridge = 0) -> Text {
  decoded_codes(resolution, angles.map(angle => Encoder(resolution).code_at(angle)), bridge)
}

test "turns are counted in both directions" {
  expect decoded(8, [6, 7, 0, 1, 1, 0, 7]) == "6 7 8 9 9 8 7"
  expect decoded(4, [1, 0, 3, 2, 1, 0, 3, 0]) == "1 0 -1 -2 -3 -4 -5 -4"
  expect decoded(360, [359, 0, 359]) == "359 360 359"
  expect decoded(1 << 32, [0, 0xffff_ffff, 0]) == "0 -1 0"
}

test "a glitch holds the position, and the next sample may move on by one count" {
  expect decoded(16, [5, 12, 5]) == "5 5:glitch 5"
  expect decoded(16, [5, 7, 6]) == "5 5:glitch 6"
  expect decoded(16, [15, 8, 0]) == "15 15:glitch 16"
  expect decoded(16, [5, 12, 5, 12, 5]) == "5 5:glitch 5 5:glitch 5"
}

test "a wobble of one count is movement" { expect decoded(16, [5, 6, 5]) == "5 6 5" }

test "a code that the disc doesn't have is a jump" {
  expect decoded_codes(6, [0b001, each(0b000, 0b100, 0b1001), 0b001]) == "0 0:glitch 0"
  expect decoded_codes(6, [0b001, 0, 0, 0b001]) == "0 0:stray 0:stray 0"
  expect start(Encoder(6), 0) is none
}

test "a jump that stays is a slip, by the shorter way" {
  expect decoded(16, [5, 9, 9]) == "5 9:slip 9"
  expect decoded(16, [14, 1, 2]) == "14 17:slip 18"
  expect decoded(16, [1, 14, 14]) == "1 -2:slip -2"
  expect decoded(16, [1, 9, 9, 1, 1]) == "1 9:slip 9 1:slip 1"
}

test "a jump that isn't single, or has nothing after it, is a stray" {
  expect decoded(16, [5, 9, 13, 5]) == "5 5:stray 5:stray 5"
  expect decoded(16, [5, 9]) == "5 5:stray"
}

// Following the 14 would take the position backward, all the way around.
test "a bad reading that hides a step doesn't cost a turn" {
  expect decoded(16, [4, 5, 14, 7, 8]) == "4 5 5:stray 7:slip 8"
}

table Motion | change: Int | is_disturbed: Bool {
  rest       | 0           | false
  forward    | 1           | false
  backward   | -1          | false
  disturbed  | 0           | true
}

// Each disturbance is a far reading while the shaft rests, with a true reading after it.
test "glitches never change where the shaft is found" (half: u8, motions: List<(Motion, u8)>) {
  resolution = 4 + 2 * Int(half % 8)
  var position = 0, angles: List<u32> = [0], expected = "0"
  for (motion, noise) in motions {
    if motion.is_disturbed {
      angles.push(u32((position + 2 + noise % (resolution - 3)).floor_mod(resolution)))
      expected.add(" {position}:glitch")
    }

    position += motion.change
    angles.push(u32(position.floor_mod(resolution)))
    expected.add(" {position}")
  }

  expect decoded(resolution, angles) == expected
}

test "on a disc of 4 counts, one bad reading can look like turning backward" {
  expect decoded(4, [0, 3, 2]) == "0 -1 -2"
  expect decoded(6, [0, 5, 2, 2]) == "0 -1 -4:slip -4"
}

test "a bridge rides through a hidden step, and through an upset of two samples" {
  expect decoded(16, [4, 5, 12, 7, 8], 1) == "4 5 5:dropout(1) 7:catchup 8"
  expect decoded(32, [9, 22, 22, 9], 2) == "9 9:dropout(1) 9:dropout(2) 9"
}

test "a catchup reaches gap + 3 counts, by the shorter way, if the next sample stays with it" {
  expect decoded(32, [30, 1, 1], 2) == "30 33:catchup 33"
  expect decoded(32, [1, 29, 29, 29], 2) == "1 1:dropout(1) -3:catchup -3"
  expect decoded(32, [0, 5, 5, 5, 5], 2) == "0 0:dropout(1) 0:dropout(2) 5:catchup 5"
  expect decoded(32, [0, 6, 6, 6, 6], 2) == "0 0:dropout(1) 0:dropout(2) 6:slip 6"
  expect decoded(32, [0, 2, 4, 4], 2) == "0 0:dropout(1) 4:catchup 4"
}

test "a glitch comes before a catchup, and a catchup before a dropout" {
  expect decoded(32, [5, 7, 6], 2) == "5 5:glitch 6"
  expect decoded(32, [5, 20, 7, 6], 2) == "5 5:dropout(1) 7:catchup 6"
}

test "a gap that outlasts the bridge can't be bridged until a sample is accepted" {
  expect decoded(16, [2, 9, 13, 4, 4, 6, 6], 1) == "2 2:dropout(1) 2:stray 4:slip 4 6:catchup 6"
  expect decoded(16, [2, 9, 13, 4, 3], 1) == "2 2:dropout(1) 2:stray 2:stray 3"
}

test "a code that the disc doesn't have can be a dropout, but the last sample can't" {
  code = Encoder(360).code_at(0)
  expect decoded_codes(360, [code, 0, 0, code], 22) == "0 0:dropout(1) 0:dropout(2) 0"
  expect decoded(360, [0, 90, 2], 22) == "0 0:dropout(1) 0:stray"
}
