// Compares whole reports with the slow model.
import random
import ./inputs
import ./model

fn session_rows(
  take session: Session,
  show: Show,
  codes: [u32],
  is_wide: Bool,
  block_sizes: [u8],
) -> Text {
  bytes = words.pack(codes, is_wide)
  packed = Words { bytes, is_wide }
  var block = Block(session, show), out = List<u8>(), at = 0
  for size in block_sizes {
    end = min(at + size % 5, codes.size)
    session.add(packed.slice(at, end), edit block)
    out.extend(block.rows())
    at = end
  }

  session.add(packed.slice(at, codes.size), edit block)
  out.extend(block.rows())
  session.finish(none, edit block)
  out.extend(block.rows())
  if session.stop is :lost_track(sample) { out.extend("lost at {sample}") }
  out.into_text_lossy()
}

type Happening = rest | forward | backward | leap(i8) | noise(u8)

// A leap is cut down to less than `leap_limit` counts.
fn codes_after(happenings: [Happening], resolution: Int, leap_limit: Int) -> List<u32> {
  (disc, _) = model.disc_of(resolution)
  var position = 0, codes: List<u32> = [disc[0]]
  for happening in happenings {
    position += match happening {
      :rest | :noise(_) => 0
      :forward => 1
      :backward => -1
      :leap(counts) => Int(counts) % leap_limit
    }

    codes.push(
      if happening is :noise(code) { code % 20 } else { disc[position.floor_mod(resolution)] }
    )
  }

  codes
}

test "any capture, cut into any blocks, matches the model" (
  happenings: List<Happening>,
  block_sizes: List<u8>,
  half: u8,
  decoder: Decoder,
  keeps_going: Bool,
  show: Show,
  is_wide: Bool,
) {
  resolution = 4 + 2 * Int(half % 7)
  codes = codes_after(happenings, resolution, 256)
  session = Session(Encoder(resolution), decoder, keeps_going)
  expect session_rows(session, show, codes, is_wide, block_sizes)
    == model.rows(resolution, codes, keeps_going, show, 0)
}

test "any bridged capture, cut into any blocks, matches the model" (
  happenings: List<Happening>,
  block_sizes: List<u8>,
  size: u8,
  decoder: Decoder,
  keeps_going: Bool,
  show: Show,
  is_wide: Bool,
) {
  (resolution, bridge) = [(16, 1), (18, 1), (32, 2), (50, 2), (50, 3), (64, 4)][size % 6]
  codes = codes_after(happenings, resolution, bridge + 6)
  session = Session(Encoder(resolution), decoder, keeps_going, bridge)
  expect session_rows(session, show, codes, is_wide, block_sizes)
    == model.rows(resolution, codes, keeps_going, show, bridge)
}

test "any stretch of a capture, cut into any blocks, matches the model" (
  happenings: List<Happening>,
  block_sizes: List<u8>,
  size: u8,
  seed: u32,
  decoder: Decoder,
  keeps_going: Bool,
  show: Show,
) {
  (resolution, bridge) = [(4, 0), (6, 0), (16, 0), (16, 1), (50, 3), (64, 4)][size % 6]
  codes = codes_after(happenings, resolution, bridge + 6)
  var rng = random.new(seed)
  choice = inputs.random_choice(edit rng, codes.size)
  session = Session(Encoder(resolution), decoder, keeps_going, bridge, inputs.stretch_of(choice))
  expect session_rows(session, show, codes, false, block_sizes)
    == model.rows(resolution, codes, keeps_going, show, bridge, choice)
}
