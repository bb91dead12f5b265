// Times the batch path against the per-sample path, on long captures of several kinds.
import random
import extra/timing
import /src/batch
import /src/gray { Encoder, Resolution }
import /src/machine { Fix }

const capture_samples = 1 << 22

// As many u16 samples as the command gets from one read.
const block_samples = 1 << 15

// In every 1,000 samples, the shaft takes about this many steps, and has this many glitches.
table Rig | resolution: Resolution | steps: Int | glitches: Int {
  slow    | 4096                   | 50         | 0
  fast    | 4096                   | 1000       | 0
  noisy   | 360                    | 300        | 10
  fine    | 1 << 25                | 500        | 1
}

fn record(rig: Rig) -> List<u32> {
  encoder = Encoder(rig.resolution)
  var rng = random.new(1), codes: List<u32> = [encoder.code_at(0)], angle = 0
  while codes.size < capture_samples {
    if rng.below(1000) < rig.glitches {
      codes.push(encoder.code_at(u32((angle + rig.resolution / 2) % rig.resolution)))
    }

    if rng.below(1000) < rig.steps { angle = (angle + 1) % rig.resolution }
    codes.push(encoder.code_at(u32(angle)))
  }

  codes
}

// Decodes a block at a time, as the command does, and returns the last block's fixes.
fn decode_all(codes: [u32], decode: fn(Fix, [u32], u32?, edit [Fix]) -> Fix) -> List<Fix> {
  var state = Fix { turn: 0, angle: 0, verdict: :accepted }
  var fixes = List.filled(block_samples, state)
  for from in 0..codes.size by block_samples {
    to = min(from + block_samples, codes.size)
    state = decode(state, codes[from..to], codes.get(to), edit fixes[..to - from])
  }

  fixes
}

fn main() {
  for rig in Rig.all {
    encoder = Encoder(rig.resolution)
    capture = timing.inputs_with_size([record(rig)], "samples", codes => codes.size)
    report = timing.run(timing.Options { time_per_case: 1s, rounds: 20 }, (edit bench) => {
      bench.time(
        "per-sample",
        capture,
        codes => decode_all(
          codes,
          (state, block, next, edit fixes) => machine.decode(
            encoder,
            state,
            block,
            next,
            edit fixes,
          ),
        ),
      )
      bench.time(
        "batch",
        capture,
        codes => decode_all(
          codes,
          (state, block, next, edit fixes) => batch.decode(encoder, state, block, next, edit fixes),
        ),
      )
    })

    Console.print("{rig.name}, {rig.resolution} counts per turn")
    Console.print(report.comparison_text("per-sample"))
  }
}
