// Stamps the angles after the row "95,-10002,-3,2286,,,", on a disc of 4096 counts.
fn stamped(angles: [u32]) -> Text {
  encoder = Encoder(4096)
  model = Model {
    text: "95,-10002,-3,2286,,,\n",
    sample: Field { value: 95, end: 2 },
    position: Field { value: -10_002, end: 9 },
    angle: Field { value: 2286, end: 17 },
    turn: proof_only(-3),
  }

  bytes = words.pack(angles.map(angle => encoder.code_at(angle)), false)
  var out = [u8(0); 200]
  count = write_rows(encoder, model, Words { bytes, is_wide: false }, edit out)
  out[..count * model.text.size].utf8_lossy()
}

test "a stamp stops before a number that would change its length" {
  expect stamped([2285; 9])
    == [96, 97, 98, 99].map(sample => "{sample},-10003,-3,2285,,,\n").join("")
  expect stamped([2287, 2288, 2289, 2289]) == "96,-10001,-3,2287,,,\n97,-10000,-3,2288,,,\n"
}

// The numbers past the top of the largest disc are those of its bottom, in 32 bits.
test "a stamp doesn't take angle 0 for the one after the last" {
  encoder = Encoder(1 << 32)
  model = Model {
    text: "1,4294967295,0,4294967295,,,\n",
    sample: Field { value: 1, end: 1 },
    position: Field { value: 0xffff_ffff, end: 12 },
    angle: Field { value: 0xffff_ffff, end: 25 },
    turn: proof_only(0),
  }

  bytes = words.pack([encoder.code_at(0); 4], true)
  var out = [u8(0); 200]
  expect write_rows(encoder, model, Words { bytes, is_wide: true }, edit out) == 0
}
