import random

test "a position beyond 64 bits is printed in full" {
  var report = Report(Encoder(1 << 32), :all)
  report.add(1, 0, 0, Fix { turn: -(1 << 40), angle: 1, verdict: :accepted })
  expect report.rows().utf8_lossy() == "1,-4722366482869645213695,-1099511627776,1,down,,\n"
}

// A number close to one where more than its last digits change.
fn near_a_carry(edit rng: random.Rng) -> Int {
  round = 10.pow(rng.below(if rng.below(2) == 0 { 6 } else { 19 }))
  round * (if rng.below(2) == 0 { 1 } else { rng.below(10) }) + rng.below(41) - 20
}

// The shaft wanders within a turn. It starts near a carry in its angle or in its position.
fn expect_quiet_rows(edit rng: random.Rng, resolution: Resolution) {
  encoder = Encoder(resolution)
  start = near_a_carry(edit rng) * (2 * rng.below(2) - 1)
  turn = if rng.below(4) == 0 { near_a_carry(edit rng) } else { start.floor_div(resolution) }
  first_sample = max(1, near_a_carry(edit rng))
  drift = rng.below(3) - 1
  var angle = start.floor_mod(resolution), codes = List<u32>(), expected = ""
  for at in 0..rng.below(100) {
    step = if rng.below(2) == 0 { drift } else { rng.below(3) - 1 }
    angle = (angle + step).clamp(0, resolution - 1)
    codes.push(encoder.code_at(u32(angle)))
    expected.add("{first_sample + at},{i128(turn) * resolution + angle},{turn},{angle},,,\n")
  }

  is_wide = encoder.tracks > 16 or rng.below(2) == 0
  bytes = words.pack(codes, is_wide)
  var report = Report(encoder, :all)
  report.add_quiet(first_sample, turn, Words { bytes, is_wide })
  expect report.rows().utf8_lossy() == expected
}

test "stamped rows are the same as formatted ones" (seed: u32) {
  var rng = random.new(seed)
  for resolution in [4, 12, 360, 4096, 10_002, 1 << 16, 1_000_002, 1 << 32] {
    expect_quiet_rows(edit rng, resolution)
  }
}
