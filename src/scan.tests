fn suspects_in(encoder: Encoder, codes: [u32], is_wide: Bool) -> List<Size> {
  var suspects: List<Size> = [99]
  bytes = words.pack(codes, is_wide)
  find_suspects(encoder, Words { bytes, is_wide }, edit suspects)
  suspects
}

// Both ways: a missed suspect is a wrong answer, and a needless one is slow. The pair is tried in a
// vector's lane, and among the last few codes.
test "a code is a suspect exactly when it isn't a small move within the turn" (place: u8) {
  resolution = each(4, 6, 8, 360, 4096, 65_534, 1 << 16, 1 << 17, (1 << 32) - 2, 1 << 32)
  encoder = Encoder(resolution)
  is_wide = encoder.tracks > 16 or place % 2 == 0
  at = 1 + Int(place) / 3
  for angle in [0, 1, resolution / 2 - 1, resolution / 2, resolution - 2, resolution - 1] {
    last = encoder.code_at(u32(angle))
    for bit in 0..if is_wide { 32 } else { 16 } {
      code = last ^ (u32(1) << bit)
      is_small = encoder.angle_of(code) is some(other) and (other - angle).abs() == 1
      expect suspects_in(encoder, List.filled(at, last) + [code], is_wide)
          + suspects_in(encoder, List.filled(at, last) + List.filled(64, code), is_wide)
            .first_items(1)
        == if is_small { [] } else { [at, at] }
    }
  }
}
