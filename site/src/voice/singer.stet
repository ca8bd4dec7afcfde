// A formant voice. A buzz like that of the vocal folds goes through filters that ring as a mouth
// does, and bands of noise are added for the consonants.
import math { tau }
import ./gestures { Pose }
import ./phones { Formants }
import ./signal { Noise, Resonator, sample_rate, sample_seconds }
import ./spelling { Syllable }

// The mouth moves once in this many samples, which is a millisecond.
const samples_per_move = 32
const move_seconds = F64(samples_per_move) * sample_seconds

// The share of each cycle for which the vocal folds are open.
const open_share = 0.62

// A vowel comes out with a root mean square of about 1.
pub fn sing(syllable: Syllable, pitch: F64, samples: Size) -> List<F64> {
  claim result.size == samples

  poses = timeline(gestures.poses_of(syllable, F64(samples) * sample_seconds), samples)

  // Loudness would leap whenever a harmonic met a formant. So both sounds are evened out first,
  // and then given the loudness that the poses ask for.
  two_cycles = Size((2.0 * F64(sample_rate) / pitch).to_int_clamped(1, sample_rate))
  mouth = signal.leveled(mouth_sound(poses, pitch, samples), two_cycles)
  hiss = signal.leveled(hiss_sound(poses, samples), two_cycles)

  var sound = List<F64>(), loudness = 0.0, hiss_level = 0.0
  for i in 0..samples {
    pose = poses[i / samples_per_move]
    loudness += (pose.loudness - loudness) * 0.006
    hiss_level += ((pose.hiss?.level else 0.0) - hiss_level) * 0.012
    sound.push(mouth[i] * loudness + hiss[i] * hiss_level * 0.7)
  }

  sound
}

// The pose that's being aimed for at each move of the mouth.
fn timeline(poses: [Pose], samples: Size) -> List<Pose> {
  var aimed = List<Pose>(), ends_at = 0.0
  for pose in poses {
    ends_at += pose.seconds
    while F64(aimed.size) * move_seconds < ends_at { aimed.push(pose) }
  }

  while aimed.size * samples_per_move < samples { aimed.push(poses[poses.size - 1]) }
  aimed
}

// The three formants that move, and then those that depend only on the size of the head.
type Mouth { shape: Formants, nasality: F64 = 0.0, resonators: List<Resonator> }

fn Mouth.new(shape: Formants) -> Mouth {
  moving = List.filled(3, Resonator(500.0, 100.0))
  fixed = [3600.0, 4500.0, 5500.0, 6500.0].map(pitch => Resonator(pitch, pitch * 0.1))
  Mouth { shape, resonators: moving + fixed }
}

fn Mouth.move_toward(edit self, pose: Pose) {
  share = min(move_seconds / pose.ease, 1.0)
  @shape.first += (pose.shape.first - @shape.first) * share
  @shape.second += (pose.shape.second - @shape.second) * share
  @shape.third += (pose.shape.third - @shape.third) * share
  @nasality += ((if pose.is_nasal { 1.0 } else { 0.0 }) - @nasality) * 0.15

  // The nose soaks up the upper formants, and an open throat the first.
  @resonators[0].tune(@shape.first, if pose.is_whispered { 400.0 } else { 90.0 })
  @resonators[1].tune(@shape.second, 110.0 + 350.0 * @nasality)
  @resonators[2].tune(@shape.third, 160.0 + 350.0 * @nasality)
}

fn mouth_sound(poses: [Pose], pitch: F64, samples: Size) -> List<F64> {
  var mouth = Mouth(poses[0].shape), noise = Noise(), phase = 0.0, phase_step = 0.0
  var sound = List<F64>()
  for i in 0..samples {
    pose = poses[i / samples_per_move]
    if i % samples_per_move == 0 {
      mouth.move_toward(pose)
      phase_step = pitch * vibrato(F64(i) * sample_seconds) * sample_seconds
    }

    phase += phase_step
    if phase >= 1.0 { phase -= 1.0 }
    breath = noise.next()
    var sample = if pose.is_whispered {
      breath * 0.4
    } else {
      buzz(phase, phase_step) + breath * 0.015
    }

    for edit resonator in mouth.resonators { sample = resonator.filter(sample) }
    sound.push(sample)
  }

  brightened(sound, 0.8)
}

// A held note starts straight, and begins to waver.
fn vibrato(seconds: F64) -> F64 {
  1.0 + 0.007 * min(seconds / 0.35, 1.0) * (tau * 5.5 * seconds).sin()
}

// One cycle of the vocal folds, which open slowly and snap shut as the phase wraps round.
fn buzz(phase: F64, phase_step: F64) -> F64 {
  opened = max(phase - (1.0 - open_share), 0.0) / open_share
  pulse = 2.0 * opened - 3.0 * opened * opened

  // The snap is spread over two samples, or it would add tones that are out of tune.
  if phase < phase_step { return pulse - 0.5 * (1.0 - phase / phase_step).powi(2) }
  if phase > 1.0 - phase_step {
    return pulse + 0.5 * (1.0 - (1.0 - phase) / phase_step).powi(2)
  }

  pulse
}

fn hiss_sound(poses: [Pose], samples: Size) -> List<F64> {
  var bands = List.filled(2, Resonator(4000.0, 2000.0)), noise = Noise()
  var sound = List<F64>()
  for i in 0..samples {
    if i % samples_per_move == 0 and poses[i / samples_per_move].hiss is some(hiss) {
      for edit band in bands { band.tune(hiss.pitch, hiss.width) }
    }

    var sample = noise.next()
    for edit band in bands { sample = band.filter(sample) }
    sound.push(sample)
  }

  brightened(sound, 1.0)
}

// Takes away some of the sample before, which weakens the low notes and so makes words clearer.
fn brightened(sound: [F64], amount: F64) -> List<F64> {
  List.filled_by(sound.size, i => if i == 0 { sound[i] } else { sound[i] - amount * sound[i - 1] })
}
