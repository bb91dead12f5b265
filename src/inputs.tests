// Generates capture files for the tests.
import random
import ./capture { Format }
import ./gray { Encoder }

// A spinning shaft with some misread tracks and slips. The file may be damaged or cut short.
pub fn random_capture(edit rng: random.Rng, format: Format, encoder: Encoder) -> List<u8> {
  var bytes = List<u8>(), position = rng.below(20) - 10
  if format is :text and rng.below(4) == 0 { bytes.extend("\u{feff}") }
  (direction, noise) = (2 * rng.below(2) - 1, 10 + rng.below(200))
  ending = if rng.below(2) == 0 { "\n" } else { "\r\n" }
  for _ in 0..2 + rng.below(150) {
    position += if rng.below(4 * noise) == 0 { rng.below(9) - 4 } else { direction * rng.below(2) }
    var code = encoder.code_at(u32(position.floor_mod(encoder.resolution)))
    if rng.below(noise) == 0 { code ^= u32(1) << rng.below(encoder.tracks) }
    if format is :text {
      bytes.extend("{code.to_radix(2, encoder.tracks)}{ending}")
    } else {
      bytes.extend(code.le_bytes()[..format.max_tracks / 8])
    }
  }

  match rng.below(6) {
    0 => bytes.truncate(max(1, bytes.size - 1 - rng.below(2)))
    1 => bytes[rng.below(bytes.size)] = u8(rng.below(256))
    2 => bytes.insert(rng.below(bytes.size), '\n')
    3 => bytes += List.filled(rng.below(80), '0')
    else => {}
  }

  bytes
}
