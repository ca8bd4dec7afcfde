// Ways for a test to listen to a sound.
import math { tau }
import ./signal { sample_seconds }

pub fn loudness(samples: [F32]) -> F64 {
  (samples.sum(sample => F64(sample) * F64(sample)) / F64(samples.size)).sqrt()
}

// How strong one frequency is.
pub fn strength(samples: [F32], hertz: F64) -> F64 {
  var across = 0.0, along = 0.0
  for i, sample in samples {
    angle = tau * hertz * F64(i) * sample_seconds
    across += F64(sample) * angle.sin()
    along += F64(sample) * angle.cos()
  }

  2.0 * across.hypot(along) / F64(samples.size)
}

// The strongest frequency from `low` to `high`, to the nearest `step`.
pub fn strongest(samples: [F32], low: Int, high: Int, step: Size) -> Int {
  List
      .filled_by((high - low) / step + 1, i => low + i * step)
      .max_by(hertz => (strength(samples, F64(hertz)) * 1e9).to_int_clamped())
    else panic("the range is empty")
}

// How far a mix is from the sum of its parts, as a share of that sum's loudness.
pub fn distortion(mix: [F32], parts: [List<F32>]) -> F64 {
  sum = List.filled_by(mix.size, i => parts.sum(part => part[i]))
  error = loudness(List.filled_by(mix.size, i => mix[i] - sum[i]))
  if error == 0.0 { 0.0 } else { error / loudness(sum) }
}
