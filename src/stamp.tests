// Stamps the angles after the row "95,-10002,-3,2286,,,", on a disc of 4096 counts.
fn stamped(angles: [u32]) -> Text {
  encoder = Encoder(4096)
  model = Model {
    text: "95,-10002,-3,2286,,,\n",
    sample: Field { value: 95, end: 2 },
    position: Field { value: -10_002, end: 9 },
    angle: Field { value: 2286, end: 17 },
  }

  bytes = words.pack(angles.map(angle => encoder.code_at(angle)), false)
  var out = [u8(0); 200]
  count = write_rows(encoder, model, Words { bytes, is_wide: false }, edit out)
  out[..count * model.text.size].utf8_lossy()
}

test "a stamp stops before a number that would change its length" {
  expect stamped([2285; 9])
    == [96, 97, 98, 99].map(sample => "{sample},-10003,-3,2285,,,\n").join("")
  expect stamped([2287, 2288, 2289, 2289]) == "96,-10001,-3,2287,,,\n97,-10000,-3,2288,,,\n"
}
