// The small parts that sound is made from.
import math { pi, tau }

// Samples a second, on the tape and at the speakers.
pub const sample_rate = 32_000
pub const sample_seconds = 1.0 / F64(sample_rate)

// A filter that rings at one pitch.
pub type Resonator {
  gain: F64 = 1.0,
  last_weight: F64 = 0.0,
  older_weight: F64 = 0.0,
  last: F64 = 0.0,
  older: F64 = 0.0,
}

pub fn Resonator.new(pitch: F64, width: F64) -> Resonator {
  var resonator = Resonator {}
  resonator.tune(pitch, width)
  resonator
}

// Both are in hertz.
pub fn Resonator.tune(edit self, pitch: F64, width: F64) {
  radius = (-pi * width * sample_seconds).exp()
  @last_weight = 2.0 * radius * (tau * pitch * sample_seconds).cos()
  @older_weight = -radius * radius
  @gain = 1.0 - @last_weight - @older_weight
}

pub fn Resonator.filter(edit self, input: F64) -> F64 {
  output = @gain * input + @last_weight * @last + @older_weight * @older
  @older = @last
  @last = output
  output
}

// White noise that's the same every time, so that a phrase always makes the same tape.
pub type Noise { state: u32 = 0x2545f491 }

pub fn Noise.new() -> Noise { Noise {} }

pub fn Noise.next(edit self) -> F64 {
  @state = @state *% 1_664_525 +% 1_013_904_223
  F64(@state) / 2_147_483_648.0 - 1.0
}

// Evens a sound out to a loudness of 1, measured over `window` samples round each one.
pub fn leveled(samples: [F64], window: Size) -> List<F64> {
  var energy_before: List<F64> = [0.0]
  for i, sample in samples { energy_before.push(energy_before[i] + sample * sample) }

  List.filled_by(samples.size, i => {
    (from, to) = (max(i - window / 2, 0), min(i + window / 2 + 1, samples.size))
    power = (energy_before[to] - energy_before[from]) / F64(to - from)
    samples[i] / (power + 1e-9).sqrt()
  })
}
