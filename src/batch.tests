test "the tables convert any code" (code: u32) { expect gray.to_gray(tables.look_up(code)) == code }

// The readings wander near the end of a turn, where the numbers just outside it aren't angles.
test "the two decoders agree" (changes: List<i8>, next: u32?) {
  encoder = Encoder(each(4, 6, 360, 1 << 17, (1 << 32) - 2, 1 << 32))
  before = Fix { turn: 0, angle: 0, verdict: :accepted }
  var number = Int(encoder.excess), codes = List<u32>()
  for change in changes {
    number = (number + change % 3).floor_mod(1 << encoder.tracks)
    codes.push(gray.to_gray(u32(number)))
  }

  var fast = List.filled(codes.size, before), plain = List.filled(codes.size, before)
  expect decode(encoder, before, codes, next, edit fast)
    == machine.decode(encoder, before, codes, next, edit plain)
  expect fast == plain
}
