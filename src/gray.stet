// An encoder's disc: which Gray code its tracks show at each angle.
//
// A disc whose resolution is a power of two uses every code of the reflected Gray code. Any other
// leaves out equally many at each end (Gray excess code), so that there's still only one track that
// changes between the last angle and the first.

must not panic

// Counts per turn. With 2, a step forward would look like a step back, and no Gray code has a cycle
// of odd length. A sample has 32 bits.
pub type Resolution = Int
  where 4 <= it <= 1 << 32 and it % 2 == 0, "has to be an even number from 4 to 4294967296"

pub type TrackCount = Int where 2 <= it <= 32

pub type Encoder {
  pub readonly resolution: Resolution,
  pub readonly tracks: TrackCount,
  pub readonly excess: u32,  // How many codes are left out at each end.
}
  claim @resolution + 2 * @excess == 1 << @tracks

pub fn Encoder.new(resolution: Resolution) -> Encoder {
  claim result.resolution == resolution

  // It has no more tracks than it needs.
  claim 1 << result.tracks < 2 * resolution

  tracks = u64(resolution - 1).bit_width()
  Encoder { resolution, tracks, excess: u32(((1 << tracks) - resolution) / 2) }
}

// The definition of the reflected Gray code.
pub fn to_gray(number: u32) -> u32 { number ^ (number >> 1) }

// Each bit of the number is the parity of the code's bits from there up.
pub fn from_gray(code: u32) -> u32 {
  claim to_gray(result) == code by bits

  var number = code
  number ^= number >> 1
  number ^= number >> 2
  number ^= number >> 4
  number ^= number >> 8
  number ^ (number >> 16)
}

pub proof fn from_gray_undoes_to_gray(number: u32) {
  claim from_gray(to_gray(number)) == number by bits
}

// What the tracks show at an angle.
pub fn Encoder.code_at(self, angle: u32) -> u32 {
  require angle < @resolution

  to_gray(angle + @excess)
}

// Returns none if the disc has no such code.
pub fn Encoder.angle_of(self, code: u32) -> u32? {
  claim if result is some(angle) { angle < @resolution and @code_at(angle) == code }

  number = from_gray(code)
  if number >= @excess and number - @excess < @resolution { number - @excess } else { none }
}

pub proof fn every_angle_reads_back(encoder: Encoder, angle: u32) {
  require angle < encoder.resolution
  claim encoder.angle_of(encoder.code_at(angle)) == angle

  from_gray_undoes_to_gray(angle + encoder.excess)
}
