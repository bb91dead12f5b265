// Compares whole reports with the slow model.
import random
import ./inputs
import ./model { Rows, Settings }

fn session_rows(
  take session: Session,
  show: Show,
  codes: [u32],
  is_wide: Bool,
  block_sizes: [u8],
) -> Rows {
  bytes = words.pack(codes, is_wide)
  packed = Words { bytes, is_wide }
  var block = session.new_block(show), out = List<u8>(), at = 0
  for size in block_sizes {
    end = min(at + size % 5, codes.size)
    session.add(packed.slice(at, end), edit block)
    out.extend(block.rows())
    at = end
  }

  session.add(packed.slice(at, codes.size), edit block)
  out.extend(block.rows())
  session.finish(none, edit block)
  out.extend(block.rows())
  lost_at: Int? = if session.stop is :lost_track(sample) { sample } else { none }
  Rows { text: out.into_text_lossy(), lost_at }
}

type Happening = rest | forward | backward | leap(i8) | noise(u8)

// A leap is cut down to less than `leap_limit` counts.
fn codes_after(happenings: [Happening], resolution: Int, leap_limit: Int) -> List<u32> {
  disc = model.disc_of(resolution)
  var position = 0, codes: List<u32> = [disc[0]]
  for happening in happenings {
    position += match happening {
      :rest | :noise(_) => 0
      :forward => 1
      :backward => -1
      :leap(counts) => Int(counts) % leap_limit
    }

    codes.push(
      if happening is :noise(code) { code % 20 } else { disc[position.floor_mod(resolution)] }
    )
  }

  codes
}

// Each is a resolution and a bridge, which is 0 for none.
const unbridged_discs = [(4, 0), (6, 0), (8, 0), (10, 0), (12, 0), (14, 0), (16, 0)]
const bridged_discs = [(16, 1), (18, 1), (32, 2), (50, 2), (50, 3), (64, 4)]

test "any capture or stretch, cut into any blocks, matches the model" (
  happenings: List<Happening>,
  block_sizes: List<u8>,
  seed: u32,
  decoder: Decoder,
  keeps_going: Bool,
  show: Show,
  is_wide: Bool,
) {
  (resolution, bridge) = each(unbridged_discs[..] + bridged_discs)

  // A short leap is often just within a catchup's reach, or just beyond it.
  leap_limit = if bridge > 0 { bridge + 6 } else { each(6, 256) }
  codes = codes_after(happenings, resolution, leap_limit)
  var settings = Settings { resolution, show, keeps_going, bridge }, rng = random.new(seed)
  if each(false, true) { inputs.choose_stretch(edit rng, codes.size, edit settings) }
  expect session_rows(inputs.new_session(settings, decoder), show, codes, is_wide, block_sizes)
    == model.rows(settings, codes)
}
