import math { tau }
import ../rules/speed { Gait, Speed }
import ../voice/listening { loudness, strongest }

const beat = 3200

// Four beats of 600 Hz.
const tone = Tape {
  samples: List.filled_by(4 * beat, i => F32((tau * 600.0 * F64(i) / 32_000.0).sin())),
  beat_samples: beat,
}

fn heard(tape: Tape, speeds: List<Speed>, beats: Size) -> List<F32> {
  routine = Routine { speeds }
  var head = Playhead(), sound = List<F32>()
  for instant in 0..beats * beat { sound.push(F32(head.play(tape, routine, instant))) }
  sound
}

test "pitch is in proportion to speed, either way" {
  gait = each(Gait.all)
  if gait == :ride { return }
  expect strongest(heard(tone, [gait.speed], 1), 200, 1400, 10) == 10 * gait.speed.abs()
}

test "double speed is an octave up, and riding is silent wherever it begins" {
  sound = heard(tone, [120, 61, 0, 0], 4)
  expect strongest(sound[..beat], 200, 1400, 10) == 1200
  expect loudness(sound[2 * beat + 1600..]) < 0.0001
  expect loudness(heard(tone, [0], 4)) == 0.0
}

test "going backward plays the tape's end first, and a dying note swells" {
  fading = Tape {
    samples: List.filled_by(4 * beat, i => tone.samples[i] * F32(1.0 - F64(i) / F64(4 * beat))),
    beat_samples: beat,
  }

  quarters = heard(fading, [-60], 4).chunks(beat).map(part => loudness(part).to_fixed(1))
  expect quarters == ["0.1", "0.3", "0.4", "0.6"]
}

test "no change of speed makes a click" (speeds: List<Speed>) {
  if not (1 <= speeds.size <= 4) { return }
  sound = heard(tone, speeds, speeds.size + 1)

  // At double speed, this tone changes by at most 0.236 a sample.
  for i in 1..sound.size { expect F64(sound[i] - sound[i - 1]).abs() < 0.25 }
}

test "a child who drifts goes on from where each round ended" (moves: Routine) {
  // Each sample of this tape is its own position, so what's read says where the playhead is.
  counting = Tape { samples: List.filled_by(40, i => F32(i)), beat_samples: 5 }
  var head = Playhead(), sixtieths = 0, instant: Size = 0
  for _round in 0..10 {
    for pace in moves.speeds {
      for _ in 0..5 {
        _ = head.play(counting, moves, instant)

        // Between the last sample and the first, the tape falls back from 39 to 0.
        place = F64(sixtieths.floor_mod(40 * 60)) / 60.0
        expect head.last_read.is_near(
          if place <= 39.0 { place } else { 39.0 * (40.0 - place) },
          1e-9,
        )
        sixtieths += pace
        instant += 1
      }
    }
  }
}
