// What the mouth does to sing a syllable, as a list of poses that it moves through.
import ./phones { Consonant, Formants, Hiss }
import ./spelling { Syllable }

pub data Pose {
  seconds: F64,
  shape: Formants,
  // How loud the sound through the mouth is, where a vowel is 1.
  loudness: F64 = 0.0,
  // That sound is breath, and has no pitch.
  is_whispered: Bool = false,
  is_nasal: Bool = false,
  hiss: Hiss? = none,
  // Roughly how many seconds the mouth takes to reach this shape.
  ease: F64 = 0.016,
}

// The voice dies away in this gap, so each tile ends in silence and the loop has no seam.
const gap_seconds = 0.04

// At a quick tempo, consonants are hurried to leave this much of the beat for the vowel.
const least_vowel_share = 0.35

// The poses last `seconds` in all.
pub fn poses_of(syllable: Syllable, seconds: F64) -> List<Pose> {
  vowel = syllable.vowel
  var onset = syllable.onset.flat_map(consonant => opening(consonant, vowel.start))
  var coda = syllable.coda.flat_map(consonant => closing(consonant))

  // A listener knows a closing consonant mostly by how the vowel bends toward it.
  if syllable.coda.first() is some(next) {
    coda.insert(0, Pose { seconds: 0.03, shape: next.shape, loudness: 0.85, ease: 0.025 })
  }

  sung = seconds - gap_seconds
  wanted = length_of(onset) + length_of(coda)
  spent = min(wanted, sung * (1.0 - least_vowel_share))
  for edit pose in onset { pose.seconds *= spent / wanted }
  for edit pose in coda { pose.seconds *= spent / wanted }

  held = sung - spent
  var poses = onset
  poses.push(Pose { seconds: held * 0.6, shape: vowel.start, loudness: 1.0, ease: 0.022 })
  poses.push(Pose { seconds: held * 0.4, shape: vowel.end, loudness: 0.9, ease: held * 0.18 })
  poses.append(coda)
  poses.push(Pose { seconds: gap_seconds, shape: poses[poses.size - 1].shape })
  poses
}

pub fn length_of(poses: [Pose]) -> F64 { poses.sum(pose => pose.seconds) }

// Before a vowel, "h" is a puff of breath in that vowel's shape, and p, t and k end with one.
fn opening(consonant: Consonant, vowel: Formants) -> List<Pose> {
  puff = Pose { seconds: 0.04, shape: vowel, loudness: 0.22, is_whispered: true, ease: 0.03 }
  match consonant.manner {
    :stop if consonant.is_voiced => [closure(consonant, 0.035), release(consonant, 0.012)]
    :stop => [closure(consonant, 0.012), release(consonant, 0.018), puff]
    :affricate => [closure(consonant, 0.015), release(consonant, 0.065)]
    :fricative => [release(consonant, if consonant.is_voiced { 0.055 } else { 0.085 })]
    :nasal | :glide => [hum(consonant, 0.06)]
    :breath => [Pose { ..puff, seconds: 0.07 }]
  }
}

fn closing(consonant: Consonant) -> List<Pose> {
  match consonant.manner {
    :stop => [closure(consonant, 0.05), release(consonant, 0.022)]
    :affricate => [closure(consonant, 0.04), release(consonant, 0.075)]
    :fricative => [release(consonant, 0.095)]
    :nasal | :glide => [hum(consonant, 0.08)]
    :breath => []
  }
}

fn closure(consonant: Consonant, seconds: F64) -> Pose {
  loudness = if consonant.is_voiced { 0.16 } else { 0.0 }
  Pose { seconds, shape: consonant.shape, loudness, is_nasal: consonant.is_voiced }
}

fn release(consonant: Consonant, seconds: F64) -> Pose {
  if not consonant.is_voiced {
    return Pose { seconds, shape: consonant.shape, hiss: consonant.hiss }
  }

  hiss = Hiss { ..consonant.hiss, level: consonant.hiss.level * 0.6 }
  Pose { seconds, shape: consonant.shape, loudness: 0.32, hiss }
}

fn hum(consonant: Consonant, seconds: F64) -> Pose {
  is_nasal = consonant.manner == :nasal
  Pose { seconds, shape: consonant.shape, loudness: if is_nasal { 0.5 } else { 0.7 }, is_nasal }
}
