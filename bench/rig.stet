// Prints a made-up 100 kHz log of a 4096-count encoder, to time the whole command on.
import cli
import io
import random
import /src/gray { Encoder }

const samples_per_second = 100_000
const samples_per_misreading = 10_000

// The shaft's place is kept in millionths of a count, and its speed in those per sample.
const count = 1_000_000
const top_speed = 490_000

// Prints the log of a shaft that rests, speeds up, spins, slows down and then reverses.
data Options {
  minutes: u16,  // how long the log is
  text: Bool,    // print lines, in place of u16 words
}

Options is cli.Cli { minutes as "MINUTES" }

// One trip of the shaft. The lengths are in samples.
data Trip { rest: Int, ramp: Int, spin: Int, direction: Int }

fn Trip.new(edit rng: random.Rng, direction: Int) -> Trip {
  Trip {
    rest: (2 + rng.below(10)) * samples_per_second,
    ramp: (3 + rng.below(10)) * samples_per_second,
    spin: rng.below(200) * samples_per_second,
    direction,
  }
}

fn Trip.size(self) -> Int { @rest + @ramp + @spin + @ramp }

fn Trip.speed(self, at: Int) -> Int {
  @direction * top_speed * min(at - @rest, @size() - at).clamp(0, @ramp) / @ramp
}

fn main() -> u8 {
  options = cli.read<Options>("rig") catch e { return cli.report(e) }
  encoder = Encoder(4096)
  var rng = random.new(1), trip = Trip(edit rng, 1), at = 0, place = 0, out = List<u8>()
  for _ in 0..60 * Int(options.minutes) {
    for _ in 0..samples_per_second {
      if at == trip.size() { (trip, at) = (Trip(edit rng, -trip.direction), 0) }
      place += trip.speed(at)
      at += 1

      var code = encoder.code_at(u32(place.floor_div(count).floor_mod(encoder.resolution)))
      if rng.below(samples_per_misreading) == 0 { code ^= u32(1) << rng.below(encoder.tracks) }
      if options.text {
        out.extend("{code.to_radix(2, encoder.tracks)}\n")
      } else {
        out.put_le16(u16(code))
      }
    }

    io.write_stdout(out)
    out.clear()
  }

  0
}
