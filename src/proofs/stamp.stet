// Why a stamped row is the row that formatting would give.
part of stamp

// The text with the last of a quad's digits in the gap.
spec fn filled(text: [u8], gap: Gap, quad: u32) -> [u8] {
  require gap.fits(text.size)
  claim result.size == text.size

  text[..gap.end - gap.size] + digits_of(quad)[4 - gap.size..] + text[gap.end..]
}

spec fn digits_of(quad: u32) -> [u8] {
  [u8.wrap(quad), u8.wrap(quad >> 8), u8.wrap(quad >> 16), u8.wrap(quad >> 24)]
}

spec fn Gap.fits(self, size: Int) -> Bool { @size <= 4 and @size <= @end <= size }

spec fn Stamp.is_valid(self) -> Bool {
  @size <= max_row_bytes and @gaps[0].fits(@size) and @gaps[1].fits(@size) and @gaps[2].fits(@size)
}

spec fn Stamp.row(self, sample: u32, position: u32, angle: u32) -> [u8] {
  require @is_valid()
  claim result.size == @size

  filled(filled(filled(@text[..@size], @gaps[0], sample), @gaps[1], position), @gaps[2], angle)
}

// Which of a run's positions and angles a code has.
spec fn Run.place(self, encoder: Encoder, code: u32) -> Int {
  batch.angle_of(encoder, code) - @lowest_angle
}

spec fn Run.covers(self, encoder: Encoder, codes: Words, count: Int) -> Bool {
  0 <= count <= min(@samples.size, codes.size())
    and @positions.size == @angles.size
    and every at in 0..count { 0 <= @place(encoder, codes.at(at)) < @angles.size }
}

spec fn stamped_rows(encoder: Encoder, stamp: Stamp, run: Run, codes: Words, count: Int) -> [u8] {
  require stamp.is_valid(), run.covers(encoder, codes, count)
  decreases count
  claim result.size == count * stamp.size

  if count == 0 { return [] }
  place = run.place(encoder, codes.at(count - 1))
  stamped_rows(encoder, stamp, run, codes, count - 1)
    + stamp.row(run.samples[count - 1], run.positions[place], run.angles[place])
}

// Which byte of the three quads a lane takes, or 15 if it's in no gap.
spec fn Stamp.pick(self, lane: Int, gap_count: Int) -> Int {
  if gap_count > 2 and @gaps[2].has(lane) { return 12 + lane - @gaps[2].end }
  if gap_count > 1 and @gaps[1].has(lane) { return 8 + lane - @gaps[1].end }
  if gap_count > 0 and @gaps[0].has(lane) { return 4 + lane - @gaps[0].end }
  15
}

spec fn Gap.has(self, lane: Int) -> Bool { @end - @size <= lane < @end }

spec fn is_laid_out(stamp: Stamp, text: [u8], picks: [u8]) -> Bool {
  text.size == picks.size <= max_row_bytes and every lane in 0..picks.size {
    picks[lane] == stamp.pick(lane, 3)
      and text[lane] == if picks[lane] == 15 { stamp.text[lane] } else { 0 }
  }
}

proof fn lanes_make_the_row(stamp: Stamp, sample: u32, position: u32, angle: u32, lane: Int) {
  require stamp.is_valid(), 0 <= lane < stamp.size

  spec digits = digits_of(sample) + digits_of(position) + digits_of(angle)
  spec pick = stamp.pick(lane, 3)
  claim stamp.row(sample, position, angle)[lane]
    == if pick == 15 { stamp.text[lane] } else { digits[pick] }
}

spec fn four_digits(number: Int) -> [u8] {
  require 0 <= number < quad_count

  [
    u8('0' + number / 1000),
    u8('0' + number / 100 % 10),
    u8('0' + number / 10 % 10),
    u8('0' + number % 10),
  ]
}

// Whether the band is that of this value, in a row where it ends at `end`.
spec fn Band.is_around(self, value: Int, end: Int) -> Bool {
  text = signed_decimal(value)
  @gap.end == end
    and @gap.size <= min(4, text.size)
    and @below <= @quad_at
    and @quad_at + @above < 2 * quad_count
    and (value < 0 or @below <= value)
    and every near in value - @below..value + @above + 1 {
      signed_decimal(near)
        == text[..text.size - @gap.size]
          + digits_of(quads.all[@quad_at + near - value])[4 - @gap.size..]
    }
}

// A number is written as its digits above the last four, and then up to four more.
proof fn last_digits(number: Int) {
  require number >= 0

  spec four = four_digits(number % quad_count)
  claim decimal(number)
    == if number < 10 {
      four[3..]
    } else if number < 100 {
      four[2..]
    } else if number < 1000 {
      four[1..]
    } else if number < quad_count {
      four
    } else {
      decimal(number / quad_count) + four
    }

  unfold decimal(number) 4
}

proof fn filling_replaces_the_number(
  before: [u8],
  value: Int,
  after: [u8],
  band: Band,
  distance: Int,
) {
  require band.is_around(value, before.size + signed_decimal(value).size)
  require -band.below <= distance <= band.above
  claim signed_decimal(value + distance).size == signed_decimal(value).size
  claim filled(before + signed_decimal(value) + after, band.gap, quads.all[band.quad_at + distance])
    == before + signed_decimal(value + distance) + after
}

spec fn is_stamp_of(stamp: Stamp, model: Model, bands: [Band; 3]) -> Bool {
  stamp.is_valid()
    and stamp.text[..stamp.size] == model.text
    and stamp.gaps[0] == bands[0].gap
    and stamp.gaps[1] == bands[1].gap
    and stamp.gaps[2] == bands[2].gap
    and bands[0].is_around(model.sample.value, model.sample.end)
    and bands[1].is_around(model.position.value, model.position.end)
    and bands[2].is_around(model.angle.value, model.angle.end)
}

// The row that's `later` samples after the model's, when the shaft has `moved`.
proof fn stamped_row_is_right(
  resolution: Int,
  turn: Int,
  model: Model,
  stamp: Stamp,
  bands: [Band; 3],
  later: Int,
  moved: Int,
) {
  require model.is_row(resolution, turn), is_stamp_of(stamp, model, bands)
  require 0 <= later <= bands[0].above
  require -bands[1].below <= moved <= bands[1].above, -bands[2].below <= moved <= bands[2].above

  spec (sample, position, angle) = (model.sample.value, model.position.value, model.angle.value)
  claim stamp.row(
    quads.all[bands[0].quad_at + later],
    quads.all[bands[1].quad_at + moved],
    quads.all[bands[2].quad_at + moved],
  ) == layout.quiet_row(resolution, sample + later, turn, angle + moved)

  spec middle = [','] + signed_decimal(turn) + [',']
  spec tail = middle + signed_decimal(angle) + ",,,\n"
  spec head = signed_decimal(sample + later) + [',']
  spec first = filled(model.text, bands[0].gap, quads.all[bands[0].quad_at + later])
  prove model.text == signed_decimal(sample) + ([','] + signed_decimal(position) + tail)
  prove first == head + signed_decimal(position) + tail
  filling_replaces_the_number(head, position, tail, bands[1], moved)
  spec second = filled(first, bands[1].gap, quads.all[bands[1].quad_at + moved])
  prove second == head + signed_decimal(position + moved) + middle + signed_decimal(angle) + ",,,\n"
  filling_replaces_the_number(
    head + signed_decimal(position + moved) + middle,
    angle,
    ",,,\n",
    bands[2],
    moved,
  )
  prove position + moved == turn * resolution + (angle + moved)
}

proof fn stamped_rows_are_right(
  encoder: Encoder,
  turn: Int,
  model: Model,
  stamp: Stamp,
  bands: [Band; 3],
  run: Run,
  codes: Words,
  count: Int,
) {
  spec below = model.angle.value - run.lowest_angle

  require model.is_row(encoder.resolution, turn), is_stamp_of(stamp, model, bands)
  require run.covers(encoder, codes, count)
  require run.samples.size <= bands[0].above
  require below <= min(bands[1].below, bands[2].below)
  require run.angles.size - below <= min(bands[1].above, bands[2].above) + 1
  require every at, quad in run.samples { quad == quads.all[bands[0].quad_at + 1 + at] }
  require every at, quad in run.positions { quad == quads.all[bands[1].quad_at - below + at] }
  require every at, quad in run.angles { quad == quads.all[bands[2].quad_at - below + at] }
  decreases count

  claim stamped_rows(encoder, stamp, run, codes, count) == layout.quiet_rows(
    encoder.resolution,
    model.sample.value + 1,
    turn,
    batch.angles_of(encoder, codes)[..count],
  )

  if count > 0 {
    stamped_rows_are_right(encoder, turn, model, stamp, bands, run, codes, count - 1)
    spec moved = run.place(encoder, codes.at(count - 1)) - below
    stamped_row_is_right(encoder.resolution, turn, model, stamp, bands, count, moved)
  }
}
