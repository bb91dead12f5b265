// Draws the settings and the capture files for the tests that compare the program with the model.
import random
import ./block { Decoder }
import ./capture { Format }
import ./gray { Encoder }
import ./model { Settings }
import ./report { Show }
import ./session { Session }
import ./stretch { Stretch }

// The settings that have few values, so that a test can take them as a parameter.
pub data Flags { format: Format, show: Show = :all, keeps_going: Bool }

pub data Case { settings: Settings, file: List<u8> }

// Runs the test four times: with and without a bridge, on the whole capture and on a stretch.
pub fn each_case(edit rng: random.Rng, resolutions: [Int], flags: Flags) -> Case {
  (has_bridge, has_stretch) = (each(false, true), each(false, true))
  random_case(edit rng, resolutions, flags, has_bridge, has_stretch)
}

// Every one of these has a stretch, and half of them have a bridge.
pub fn random_stretch_case(edit rng: random.Rng, resolutions: [Int], flags: Flags) -> Case {
  has_bridge = rng.below(2) == 0
  random_case(edit rng, resolutions, flags, has_bridge, has_stretch: true)
}

// A disc that's too large for the format is cut down to fit, and one that's too small for a bridge
// has none.
fn random_case(
  edit rng: random.Rng,
  resolutions: [Int],
  flags: Flags,
  has_bridge: Bool,
  has_stretch: Bool,
) -> Case {
  Flags { format, show, keeps_going } = flags
  resolution = min(resolutions[rng.below(resolutions.size)], 1 << format.max_tracks)
  bridge = if has_bridge { min(1 + rng.below(6), resolution / 16) } else { 0 }
  var settings = Settings { resolution, format, show, keeps_going, bridge }
  file = random_capture(edit rng, format, Encoder(resolution), bridge)
  if has_stretch {
    choose_stretch(edit rng, model.codes_in(settings, file).0.size, edit settings)
  }

  Case { settings, file }
}

// Sets `from`, `to` or both, for a capture that has about this many samples. The stretch often ends
// close to the capture's end.
pub fn choose_stretch(edit rng: random.Rng, samples: Int, edit settings: Settings) {
  to = if rng.below(3) == 0 {
    max(1, samples + 1 - rng.below(4))
  } else {
    1 + rng.below(samples + 2)
  }

  from = if rng.below(3) == 0 { max(1, to - rng.below(4)) } else { 1 + rng.below(to) }
  match rng.below(4) {
    0 => settings.from = from
    1 => settings.to = to
    else => (settings.from, settings.to) = (from, to)
  }
}

pub fn new_session(settings: Settings, decoder: Decoder) -> Session {
  stretch = Stretch { start: settings.from else 1, end: settings.to else Int.max_value() }
  Session(Encoder(settings.resolution), decoder, settings.keeps_going, settings.bridge, stretch)
}

// A spinning shaft with some misread tracks and slips. The file may be damaged or cut short. For a
// bridge, it also has upsets, some of them a little too long for that.
fn random_capture(edit rng: random.Rng, format: Format, encoder: Encoder, bridge: Int) -> List<u8> {
  var bytes = List<u8>(), position = rng.below(20) - 10, upset_left = 0
  if format is :text and rng.below(4) == 0 { bytes.extend("\u{feff}") }
  (direction, noise) = (2 * rng.below(2) - 1, 10 + rng.below(200))
  ending = if rng.below(2) == 0 { "\n" } else { "\r\n" }
  for _ in 0..2 + rng.below(150) {
    position += if rng.below(4 * noise) == 0 { rng.below(9) - 4 } else { direction * rng.below(2) }
    var code = encoder.code_at(u32(position.floor_mod(encoder.resolution)))
    if rng.below(noise) == 0 { code ^= u32(1) << rng.below(encoder.tracks) }
    if bridge > 0 and rng.below(noise / 4) == 0 { upset_left = 1 + rng.below(bridge + 1) }
    if upset_left > 0 {
      code ^= u32(1) << rng.below(encoder.tracks)
      upset_left -= 1
    }

    if format is :text {
      bytes.extend("{code.to_radix(2, encoder.tracks)}{ending}")
    } else {
      bytes.extend(code.le_bytes()[..format.max_tracks / 8])
    }
  }

  match rng.below(6) {
    0 => bytes.truncate(max(1, bytes.size - 1 - rng.below(2)))
    1 => bytes[rng.below(bytes.size)] = u8(rng.below(256))
    2 => bytes.insert(rng.below(bytes.size), '\n')
    3 => bytes += List.filled(rng.below(80), '0')
    else => {}
  }

  bytes
}
