// Records a phrase and its tune as a loop of tape, with one beat of sound for each tile.
import json { Json }
import math { tau }
import ./phrase { Tile }
import ./signal { sample_rate, sample_seconds }
import ./singer

// Beats a minute.
pub type Tempo = Int where 50 <= it <= 140

// A pentatonic scale, so that any two parts of a tune can be heard together.
pub table Note | label: Str | hertz: F64 {
  low_d        | "low D"    | 146.83
  low_e        | "low E"    | 164.81
  g            | "G"        | 196.0
  a            | "A"        | 220.0
  b            | "B"        | 246.94
  d            | "high D"   | 293.66
  e            | "high E"   | 329.63
}

pub table Timbre | label: Str        | voice_level: F64 | chime_level: F64 {
  both           | "Voice and chime" | 0.17             | 0.13
  voice          | "Voice"           | 0.19             | 0.0
  chime          | "Chime"           | 0.0              | 0.42
}

pub Note is Json
pub Timbre is Json

// All that a tape depends on. The tune has a note for every tile.
pub data Recording { tiles: List<Tile>, tune: List<Note>, timbre: Timbre, tempo: Tempo }
  where 1 <= tiles.size <= tune.size

pub type BeatSamples = Int where 1 <= it <= 100_000

pub data Tape { samples: List<F32>, beat_samples: BeatSamples } where samples.size > 0

pub fn beat_samples(tempo: Tempo) -> BeatSamples { sample_rate * 60 / tempo }

pub fn Recording.tape(self) -> Tape {
  claim result.samples.size == @tiles.size * result.beat_samples
  claim result.beat_samples == 60 * sample_rate / @tempo

  length = beat_samples(@tempo)
  var samples = List<F32>()
  for i, tile in @tiles {
    :sung(syllable, _) = tile else {
      samples.grow_by(length, 0.0)
      continue
    }

    pitch = @tune[i].hertz
    for at, voice in singer.sing(syllable, pitch, length) {
      bell = chime(pitch * 2.0, at, length)
      samples.push(F32(voice * @timbre.voice_level + bell * @timbre.chime_level))
    }
  }

  Tape { samples, beat_samples: length }
}

// A struck bar, as before an announcement. Its sharp start and long tail make it plain which way
// the tape is being played.
fn chime(pitch: F64, at: Size, length: Size) -> F64 {
  seconds = F64(at) * sample_seconds
  angle = tau * pitch * seconds
  left = 1.0 - F64(at) / F64(length)
  strike = min(seconds / 0.003, 1.0)
  strike * (angle.sin() * left * left + 0.3 * (4.0 * angle).sin() * left.powi(12))
}

// The tape's loudest sample in each of `count` equal stretches, for drawing it.
pub fn Tape.peaks(self, count: Size) -> List<F64> {
  List.filled_by(count, i => {
    stretch = @samples[i * @samples.size / count..(i + 1) * @samples.size / count]
    var peak = 0.0
    for sample in stretch { peak = max(peak, F64(sample).abs()) }
    peak
  })
}
