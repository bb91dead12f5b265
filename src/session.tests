// Compares whole reports with a slow model, which is written from README.md and NOTES.md. It keeps
// just a position, finds angles by searching the disc, and calls none of the program's code.

// The code at each angle, from the middle of a Gray code that is built by reflection, and the
// number of tracks.
fn model_disc(resolution: Int) -> (List<u32>, Int) {
  var codes: List<u32> = [0], tracks = 0
  while codes.size < resolution {
    codes += codes.reversed().map(code => code + (u32(1) << tracks))
    tracks += 1
  }

  unused = (codes.size - resolution) / 2
  (copy codes[unused..unused + resolution], tracks)
}

// The position that's at most `reach` counts away and shows the code. A tie stays in the turn.
fn model_find(disc: [u32], position: Int, code: u32?, reach: Int) -> Int? {
  List
    .filled_by(2 * reach + 1, i => position - reach + i)
    .filter(place => disc[place.floor_mod(disc.size)] == code)
    .min_by(place => (place.floor_div(disc.size) - position.floor_div(disc.size)).abs())
}

fn model_rows(resolution: Int, codes: [u32], keeps_going: Bool, show: Show) -> Text {
  (disc, tracks) = model_disc(resolution)
  var position = disc.find(codes[0]) else panic("the first code is on the disc")
  var rows = "", fault = ""
  for at, code in codes {
    (last_turn, was_clean, next) = (position.floor_div(resolution), fault == "", codes.get(at + 1))
    if model_find(disc, position, code, 1) is some(place) {
      (position, fault) = (place, "")
    } else if model_find(disc, position, next, 1) is not none {
      fault = if was_clean { "glitch" } else { "stray" }
    } else if model_find(disc, position, code, resolution / 2) is some(place)
        and model_find(disc, place, next, 1) is not none {
      (position, fault) = (place, "slip")
    } else {
      fault = "stray"
    }

    if (fault == "stray" or fault == "slip") and not keeps_going {
      return rows + "lost at {at + 1}"
    }

    (turn, angle) = (position.floor_div(resolution), position.floor_mod(resolution))
    boundary = if turn == last_turn { "" } else if turn > last_turn { "up" } else { "down" }
    reading = if fault == "" { "" } else { code.to_radix(2, tracks) }
    is_shown = match show {
      :all => true
      :events => boundary != "" or fault != ""
      :turns => boundary != ""
      :glitches => fault == "glitch"
    }

    if is_shown {
      rows.add("{at + 1},{position},{turn},{angle},{boundary},{fault},{reading}\n")
    }
  }

  rows
}

fn session_rows(
  take session: Session,
  show: Show,
  codes: [u32],
  is_wide: Bool,
  block_sizes: [u8],
) -> Text {
  bytes = words.pack(codes, is_wide)
  packed = Words { bytes, is_wide }
  var block = Block(session, show), out = List<u8>(), at = 0
  for size in block_sizes {
    end = min(at + size % 5, codes.size)
    session.add(packed.slice(at, end), edit block)
    out.extend(block.rows())
    at = end
  }

  session.add(packed.slice(at, codes.size), edit block)
  out.extend(block.rows())
  session.finish(false, edit block)
  out.extend(block.rows())
  if session.stop is :lost_track(sample) { out.extend("lost at {sample}") }
  out.into_text_lossy()
}

type Happening = rest | forward | backward | leap(i8) | noise(u8)

test "any capture, cut into any blocks, matches the model" (
  happenings: List<Happening>,
  block_sizes: List<u8>,
  half: u8,
  decoder: Decoder,
  keeps_going: Bool,
  show: Show,
  is_wide: Bool,
) {
  resolution = 4 + 2 * Int(half % 7)
  (disc, _) = model_disc(resolution)
  var position = 0, codes: List<u32> = [disc[0]]
  for happening in happenings {
    position += match happening {
      :rest | :noise(_) => 0
      :forward => 1
      :backward => -1
      :leap(counts) => Int(counts)
    }

    codes.push(
      if happening is :noise(code) { code % 20 } else { disc[position.floor_mod(resolution)] }
    )
  }

  session = Session(Encoder(resolution), decoder, keeps_going)
  expect session_rows(session, show, codes, is_wide, block_sizes)
    == model_rows(resolution, codes, keeps_going, show)
}
