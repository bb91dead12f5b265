// Times the batch path against the per-sample path, on long captures of several kinds.
import random
import extra/timing
import /src/batch
import /src/event_list { Event }
import /src/gray { Encoder, Resolution }
import /src/machine { Fix }
import /src/scan
import /src/words { Words }

const capture_samples = 1 << 22

// As many u16 samples as the command gets from one read.
const block_samples = 1 << 15

const start = Fix { turn: 0, angle: 0, verdict: :accepted }

// In every 1,000 samples, the shaft takes about this many steps, and has this many glitches.
table Rig | resolution: Resolution | steps: Int | glitches: Int {
  slow    | 4096                   | 50         | 0
  fast    | 4096                   | 1000       | 0
  noisy   | 360                    | 300        | 10
  fine    | 1 << 25                | 500        | 1
}

fn record(rig: Rig) -> List<u32> {
  encoder = Encoder(rig.resolution)
  var rng = random.new(1), codes: List<u32> = [encoder.code_at(0)], angle = 0
  while codes.size < capture_samples {
    if rng.below(1000) < rig.glitches {
      codes.push(encoder.code_at(u32((angle + rig.resolution / 2) % rig.resolution)))
    }

    if rng.below(1000) < rig.steps { angle = (angle + 1) % rig.resolution }
    codes.push(encoder.code_at(u32(angle)))
  }

  codes
}

// These two decode a block at a time, as the command does, and return the last fix.
fn decode_per_sample(encoder: Encoder, codes: [u32]) -> Fix {
  var state = start, fixes = List.filled(block_samples, start)
  for from in 0..codes.size - 1 by block_samples {
    to = min(from + block_samples, codes.size - 1)
    state = machine.decode(encoder, 0, state, codes[from..to], codes[to], edit fixes[..to - from])
  }

  state
}

fn decode_in_batches(encoder: Encoder, codes: Words) -> Fix {
  var state = start, suspects = List<Size>(), events = List<Event>()
  var fixes: ProofOnly<List<Fix>> = proof_only([])
  for from in 0..codes.size() - 1 by block_samples {
    block = codes.slice(from, min(from + block_samples + 1, codes.size()))
    events.clear()
    scan.find_suspects(encoder, block, edit suspects)
    state = batch.decode(encoder, 0, state, block, suspects, edit events, edit fixes)
  }

  state
}

fn main() {
  for rig in Rig.all {
    encoder = Encoder(rig.resolution)
    is_wide = encoder.tracks > 16
    recorded = record(rig)
    bytes = words.pack(recorded, is_wide)
    capture = timing.inputs_with_size([(recorded, bytes)], "samples", both => both.0.size)
    report = timing.run(timing.Options { time_per_case: 1s, rounds: 20 }, (edit bench) => {
      bench.time("per-sample", capture, both => decode_per_sample(encoder, both.0))
      bench.time("batch", capture, both => decode_in_batches(encoder, Words {
        bytes: both.1,
        is_wide,
      }))
    })

    Console.print("{rig.name}, {rig.resolution} counts per turn")
    Console.print(report.comparison_text("per-sample"))
  }
}
