fn codes_of(resolution: Resolution) -> List<u32> {
  encoder = Encoder(resolution)
  List.filled_by(resolution, angle => encoder.code_at(u32(angle)))
}

test "the codes, worked by hand" {
  expect codes_of(4) == [0b00, 0b01, 0b11, 0b10]
  expect codes_of(6) == [0b001, 0b011, 0b010, 0b110, 0b111, 0b101]
  expect codes_of(8) == [0b000, 0b001, 0b011, 0b010, 0b110, 0b111, 0b101, 0b100]
}

test "a disc of 360 counts has nine tracks, and uses the Gray codes of 76 to 435" {
  encoder = Encoder(360)
  expect encoder.tracks == 9
  expect encoder.angle_of(to_gray(76)) == 0
  expect encoder.angle_of(to_gray(435)) == 359
  expect encoder.angle_of(to_gray(each(0, 75, 436, 511, 512, 0xffff_ffff))) is none
}

test "the largest disc uses all 32 bits" {
  encoder = Encoder(1 << 32)
  expect encoder.tracks == 32
  expect encoder.angle_of(0x8000_0000) == 0xffff_ffff
}

test "one track changes at each step, even into the next turn" (half: u32, place: u32) {
  resolution = max(4, 2 * Int(half >> 1))
  encoder = Encoder(resolution)
  for angle in [Int(place) % resolution, resolution - 1] {
    changed = encoder.code_at(u32(angle)) ^ encoder.code_at(u32((angle + 1) % resolution))
    expect changed.count_ones() == 1
  }
}
