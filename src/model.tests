// A slow model of the command, which is written from README.md and NOTES.md. It keeps just a
// position, finds angles by searching the disc, and calls none of the program's code.
import ./capture { Format }
import ./report { Show }

// The fewest tracks that give each angle a code of its own.
pub fn tracks_of(resolution: Int) -> Int {
  var tracks = 0
  while (1 << tracks) < resolution { tracks += 1 }
  tracks
}

// The code at each angle, from the middle of a Gray code that is built by reflection.
pub fn disc_of(resolution: Int) -> List<u32> {
  var codes: List<u32> = [0]
  for track in 0..tracks_of(resolution) {
    codes += codes.reversed().map(code => code + (u32(1) << track))
  }

  unused = (codes.size - resolution) / 2
  copy codes[unused..unused + resolution]
}

// The position that's at most `reach` counts away and shows the code. A tie stays in the turn.
fn find(disc: [u32], position: Int, code: u32?, reach: Int) -> Int? {
  List
    .filled_by(2 * reach + 1, i => position - reach + i)
    .filter(place => disc[place.floor_mod(disc.size)] == code)
    .min_by(place => (place.floor_div(disc.size) - position.floor_div(disc.size)).abs())
}

// The values of the command's options. A bridge of 0 stands for none.
pub data Settings {
  resolution: Int,
  format: Format = :text,
  show: Show = :all,
  keeps_going: Bool = false,
  bridge: Int = 0,
  from: Int? = none,
  to: Int? = none,
}

// `lost_at` is the sample at which a lost track stopped the rows, if one did.
pub data Rows { text: Text, lost_at: Int? = none }

pub fn rows(settings: Settings, codes: [u32]) -> Rows {
  (resolution, bridge) = (settings.resolution, settings.bridge)
  (disc, tracks) = (disc_of(resolution), tracks_of(resolution))
  first_code = codes.first() else return Rows { text: "" }
  var position = disc.find(first_code) else panic("the first code is on the disc")
  var text = "", fault = "", gap = 0
  for at, code in codes {
    (last_turn, was_clean, next) = (position.floor_div(resolution), fault == "", codes.get(at + 1))
    if find(disc, position, code, 1) is some(place) {
      (position, fault) = (place, "")
    } else if was_clean and find(disc, position, next, 1) is not none {
      fault = "glitch"
    } else if bridge > 0
        and gap <= bridge
        and find(disc, position, code, gap + 3) is some(place)
        and find(disc, place, next, 1) is not none {
      (position, fault) = (place, "catchup")
    } else if gap < bridge and at < codes.size - 1 {
      fault = "dropout"
    } else if find(disc, position, next, 1) is not none {
      fault = "stray"
    } else if find(disc, position, code, resolution / 2) is some(place)
        and find(disc, place, next, 1) is not none {
      (position, fault) = (place, "slip")
    } else {
      fault = "stray"
    }

    gap = if fault == "dropout" or fault == "stray" { gap + 1 } else { 0 }
    if (fault == "stray" or fault == "slip") and not settings.keeps_going {
      return Rows { text, lost_at: at + 1 }
    }

    (turn, angle) = (position.floor_div(resolution), position.floor_mod(resolution))
    boundary = if turn == last_turn { "" } else if turn > last_turn { "up" } else { "down" }
    reading = if fault == "" { "" } else { code.to_radix(2, tracks) }
    is_shown = match settings.show {
      :all => true
      :events => boundary != "" or fault != ""
      :turns => boundary != ""
      :glitches => fault == "glitch"
    }

    if is_shown and at + 1 >= (settings.from else 1) {
      text.add("{at + 1},{position},{turn},{angle},{boundary},{fault},{reading}\n")
    }

    if settings.to == at + 1 { break }
  }

  Rows { text }
}

// The codes before any damage, and whether there is some.
pub fn codes_in(settings: Settings, file: [u8]) -> (List<u32>, Bool) {
  (format, tracks) = (settings.format, tracks_of(settings.resolution))
  if format is not :text {
    width = if format is :u8 { 1 } else if format is :u16 { 2 } else { 4 }
    codes = List.filled_by(file.size / width, at => {
      var code: u32 = 0
      for byte in file[at * width..(at + 1) * width].reversed() { code = code * 256 + byte }
      code
    })

    return (codes, file.size % width != 0)
  }

  var codes = List<u32>()
  for line in (file.strip_prefix("\u{feff}") else file).split_inclusive('\n') {
    digits = line.strip_suffix("\r\n") else line.strip_suffix("\n") else line
    if digits.size != tracks { return (codes, true) }
    codes.push(u32(digits.parse_digits(2) else return (codes, true)))
  }

  (codes, false)
}

// Whether the file's only damage is that its last sample is unfinished.
pub fn is_unfinished(settings: Settings, file: [u8]) -> Bool {
  (codes, is_damaged) = codes_in(settings, file)
  if not is_damaged or settings.format is not :text { return is_damaged }
  tracks = tracks_of(settings.resolution)
  lines = (file.strip_prefix("\u{feff}") else file).split('\n').list()
  if lines.size != codes.size + 1 { return false }
  last = lines[codes.size]
  digits = last.strip_suffix("\r") else last
  digits.all(digit => digit is '0' | '1')
    and if last.ends_with("\r") { digits.size == tracks } else { digits.size < tracks }
}

pub fn has_bad_line(settings: Settings, file: [u8]) -> Bool {
  codes_in(settings, file).1 and not is_unfinished(settings, file)
}

// Where the track was lost, if the run carries on past that and has a sample in the stretch.
pub fn first_guess(settings: Settings, file: [u8]) -> Int? {
  disc = disc_of(settings.resolution)
  (codes, _) = codes_in(settings, file)
  if not settings.keeps_going or not disc.has(try codes.first()) { return none }
  if codes.size < (settings.from else 1) { return none }
  rows(Settings { ..settings, keeps_going: false }, codes).lost_at
}

// How many of the file's bytes settle the run, whatever follows them. It's none if the run has to
// see the file end.
pub fn bytes_needed(settings: Settings, file: [u8]) -> Int? {
  disc = disc_of(settings.resolution)
  (codes, _) = codes_in(settings, file)

  // It needs the sample after the stretch, or after a lost track, and none after a bad one.
  var samples = min(codes.size, settings.to else codes.size) + 1
  if codes.first() is some(code) and not disc.has(code) {
    samples = 1
  } else if rows(settings, codes).lost_at is some(sample) {
    samples = sample + 1
  }

  size = if settings.format is :text {
    lines = file.split('\n').list()
    lines.first_items(samples).sum(line => line.size + 1)
  } else {
    samples * settings.format.max_tracks / 8
  }

  if size <= file.size { size } else { none }
}

pub fn warning(sample: Int) -> Text { "graydec: guessing the turn count from sample {sample} on" }

pub data Outcome { exit_code: Int, stdout: Text, stderr: Text }

pub fn run(settings: Settings, file: [u8]) -> Outcome {
  (keeps_going, bridge) = (settings.keeps_going, settings.bridge)
  (disc, tracks) = (disc_of(settings.resolution), tracks_of(settings.resolution))
  (codes, is_damaged) = codes_in(settings, file)
  var stdout = "sample,position,turn,angle,boundary,fault,reading\n", stderr = ""
  if codes.first() is some(code) and not disc.has(code) {
    stderr = "graydec: the first sample isn't a code of this encoder\n"
    return Outcome { exit_code: 2, stdout, stderr }
  }

  stdout.add(rows(settings, codes).text)
  all = rows(Settings { ..settings, keeps_going: true, show: :all }, codes).text

  // A loss before the stretch counts too, unless the run carries on and finds the stretch empty.
  from_start = rows(Settings { ..settings, keeps_going: true, show: :all, from: none }, codes).text
  var loss = from_start.lines().find_where(line => line.contains("stray") or line.contains("slip"))
  if keeps_going and all.is_empty() { loss = none }
  told = if loss is some(at) {
    "graydec: lost track at sample {at + 1}, a jump that isn't a glitch\n"
  } else {
    ""
  }

  // Damage counts ahead of a jump just before it.
  if not keeps_going and loss is some(at) and not (is_damaged and at == codes.size - 1) {
    return Outcome { exit_code: 1, stdout, stderr: told }
  }

  if keeps_going and loss is some(at) { stderr = "{warning(at + 1)}\n" }

  // Damage matters up to the stretch's end, and just after it if that's a jump.
  to = settings.to else Int.max_value()
  if is_damaged and (codes.size < to or (codes.size == to and not all.ends_with(",,\n"))) {
    var problem = "line {codes.size + 1} should have {tracks} digits, each 0 or 1"
    if is_unfinished(settings, file) {
      stderr += summary(rows(Settings { ..settings, show: :all }, codes).text, bridge)
      problem = "the file ends partway through sample {codes.size + 1}"
    }

    stderr += "{if keeps_going { told } else { "" }}graydec: {problem}\n"
    return Outcome { exit_code: 2, stdout, stderr }
  }

  stderr += summary(all, bridge) + told
  Outcome { exit_code: if loss is none { 0 } else { 1 }, stdout, stderr }
}

// Counts the rows that `--show all` prints.
fn summary(all: Str, bridge: Int) -> Text {
  boundaries = all.count(",up,") + all.count(",down,")
  var counts = "{all.count("\n").with_noun("sample", "samples")}, "
    + "{boundaries.with_noun("turn boundary", "turn boundaries")}, "
    + "{all.count("glitch").with_noun("glitch", "glitches")}"
  if bridge > 0 {
    var run_size = 0, longest = 0
    for line in all.lines() {
      run_size = if line.contains("dropout") { run_size + 1 } else { 0 }
      longest = max(longest, run_size)
    }

    counts += ", {all.count("dropout").with_noun("dropout", "dropouts")}, "
      + "{all.count("catchup").with_noun("catchup", "catchups")}, "
      + "longest gap {longest.with_commas()}"
  }

  counts + "\n"
}
