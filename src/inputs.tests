// Generates capture files for the tests.
import random
import ./capture { Format }
import ./gray { Encoder }
import ./model { Choice }
import ./stretch { Stretch }

// A short bridge, or 0 if the disc is too small for one.
pub fn random_bridge(edit rng: random.Rng, resolution: Int) -> Int {
  min(1 + rng.below(6), resolution / 16)
}

// A stretch of a capture that has about this many samples. It often ends close to the capture's
// end.
pub fn random_choice(edit rng: random.Rng, samples: Int) -> Choice {
  to = if rng.below(3) == 0 {
    max(1, samples + 1 - rng.below(4))
  } else {
    1 + rng.below(samples + 2)
  }

  from = if rng.below(3) == 0 { max(1, to - rng.below(4)) } else { 1 + rng.below(to) }
  match rng.below(4) {
    0 => Choice { from }
    1 => Choice { to }
    else => Choice { from, to }
  }
}

pub fn stretch_of(choice: Choice) -> Stretch {
  Stretch { first: choice.from else 1, last: choice.to else Int.max_value() }
}

// A spinning shaft with some misread tracks and slips. The file may be damaged or cut short. For a
// bridge, it also has upsets, some of them a little too long for that.
pub fn random_capture(
  edit rng: random.Rng,
  format: Format,
  encoder: Encoder,
  bridge: Int = 0,
) -> List<u8> {
  var bytes = List<u8>(), position = rng.below(20) - 10, upset_left = 0
  if format is :text and rng.below(4) == 0 { bytes.extend("\u{feff}") }
  (direction, noise) = (2 * rng.below(2) - 1, 10 + rng.below(200))
  ending = if rng.below(2) == 0 { "\n" } else { "\r\n" }
  for _ in 0..2 + rng.below(150) {
    position += if rng.below(4 * noise) == 0 { rng.below(9) - 4 } else { direction * rng.below(2) }
    var code = encoder.code_at(u32(position.floor_mod(encoder.resolution)))
    if rng.below(noise) == 0 { code ^= u32(1) << rng.below(encoder.tracks) }
    if bridge > 0 and rng.below(noise / 4) == 0 { upset_left = 1 + rng.below(bridge + 1) }
    if upset_left > 0 {
      code ^= u32(1) << rng.below(encoder.tracks)
      upset_left -= 1
    }

    if format is :text {
      bytes.extend("{code.to_radix(2, encoder.tracks)}{ending}")
    } else {
      bytes.extend(code.le_bytes()[..format.max_tracks / 8])
    }
  }

  match rng.below(6) {
    0 => bytes.truncate(max(1, bytes.size - 1 - rng.below(2)))
    1 => bytes[rng.below(bytes.size)] = u8(rng.below(256))
    2 => bytes.insert(rng.below(bytes.size), '\n')
    3 => bytes += List.filled(rng.below(80), '0')
    else => {}
  }

  bytes
}
