import random

// The whole batch path, with the fix that it reports for each sample written out, as
// `machine.decode` does. This runs the real vector code, which a proof only reads.
fn decode_each(
  encoder: Encoder,
  bridge: Bridge,
  before: Fix,
  codes: [u32],
  next: u32?,
  edit fixes: [Fix],
  prefers_narrow: Bool,
) -> Fix {
  require fixes.size == codes.size, before.angle < encoder.resolution
  tested claim same as machine.decode

  all = if next is some(code) { codes.list() + [code] } else { codes.list() }
  if all.is_empty() { return before }
  is_wide = not prefers_narrow or encoder.tracks > 16 or all.any(code => code > 0xffff)
  bytes = words.pack(all, is_wide)
  packed = Words { bytes, is_wide }

  var suspects = List<Size>(), events = List<Event>()
  var run: ProofOnly<List<Fix>> = proof_only([])
  scan.find_suspects(encoder, packed, edit suspects)
  after = decode(encoder, bridge, before, packed, suspects, edit events, edit run)

  var turn = before.turn, passed: Size = 0
  for at in 0..all.size - 1 {
    if events.get(passed) is some(event) and event.at == at {
      (fixes[at], turn) = (event.fix, event.fix.turn)
      passed += 1
    } else {
      fixes[at] = Fix { turn, angle: u32(angle_of(encoder, codes[at])), verdict: :accepted }
    }
  }

  if next is not none { return after }
  fixes[codes.size - 1] = machine.step(encoder, bridge, after, codes[codes.size - 1], none)
  fixes[codes.size - 1]
}

test "the tables convert any code" (code: u32) { expect gray.to_gray(tables.look_up(code)) == code }

// The readings wander near the end of a turn, where the numbers just outside it aren't angles.
test "the two decoders agree" (changes: List<i8>, next: u32?) {
  encoder = Encoder(each(4, 6, 360, 1 << 17, (1 << 32) - 2, 1 << 32))
  bridge = min(each(0, 2), encoder.resolution / 16)
  before = Fix { turn: 0, angle: 0, verdict: :accepted }
  var number = Int(encoder.excess), codes = List<u32>()
  for change in changes {
    number = (number + change % 3).floor_mod(1 << encoder.tracks)
    codes.push(gray.to_gray(u32(number)))
  }

  var fast = List.filled(codes.size, before), plain = List.filled(codes.size, before)
  expect decode_each(encoder, bridge, before, codes, next, edit fast, each(false, true))
    == machine.decode(encoder, bridge, before, codes, next, edit plain)
  expect fast == plain
}

// These are long enough for the scan's vectors, and start near the end of a turn.
test "the two decoders agree on a spinning shaft with misread tracks" (seed: u32, next: u32?) {
  encoder = Encoder(each(4, 6, 360, 4096, 65_534, 1 << 16, 1 << 17, (1 << 32) - 2, 1 << 32))
  bridge = min(each(0, 2), encoder.resolution / 16)
  var rng = random.new(seed), codes = List<u32>()
  direction = 2 * rng.below(2) - 1
  var position = -direction * rng.below(100)
  angle = u32(position.floor_mod(encoder.resolution))
  for _ in 0..rng.below(400) {
    position += if rng.below(100) == 0 { rng.below(7) - 3 } else { direction * rng.below(2) }
    misread = if rng.below(40) == 0 { u32(1) << rng.below(min(encoder.tracks + 1, 32)) } else { 0 }
    codes.push(encoder.code_at(u32(position.floor_mod(encoder.resolution))) ^ misread)
  }

  before = Fix { turn: 0, angle, verdict: :accepted }
  var fast = List.filled(codes.size, before), plain = List.filled(codes.size, before)
  expect decode_each(encoder, bridge, before, codes, next, edit fast, rng.below(4) > 0)
    == machine.decode(encoder, bridge, before, codes, next, edit plain)
  expect fast == plain
}
