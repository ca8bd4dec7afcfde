// The sounds of English, named much as in ARPAbet, and the shape of the mouth for each.

// The first three resonances of the mouth, in hertz. They're what tells one vowel from another.
pub data Formants { first: F64, second: F64, third: F64 }

fn at(first: Int, second: Int, third: Int) -> Formants {
  Formants { first: F64(first), second: F64(second), third: F64(third) }
}

// A vowel is held at `start`, and glides to `end` as it finishes.
pub table Vowel | start: Formants     | end: Formants {
  aa            | at(750, 1180, 2600) | at(750, 1180, 2600)  // father
  ae            | at(720, 1720, 2500) | at(720, 1620, 2520)  // cat
  ah            | at(620, 1250, 2600) | at(620, 1250, 2600)  // cup
  ao            | at(590, 900, 2600)  | at(600, 960, 2600)   // walk
  aw            | at(740, 1300, 2580) | at(440, 900, 2400)   // now
  ay            | at(740, 1230, 2580) | at(390, 2050, 2650)  // ride
  eh            | at(570, 1800, 2560) | at(590, 1720, 2560)  // step
  er            | at(480, 1320, 1640) | at(440, 1320, 1600)  // her
  ey            | at(480, 1950, 2600) | at(330, 2250, 2800)  // gate
  ih            | at(420, 1950, 2620) | at(440, 1880, 2620)  // skip
  iy            | at(300, 2280, 3000) | at(290, 2320, 3050)  // please
  ow            | at(530, 980, 2450)  | at(400, 780, 2400)   // go
  oy            | at(540, 880, 2500)  | at(380, 1950, 2550)  // toy
  uh            | at(460, 1100, 2400) | at(480, 1160, 2420)  // look
  uw            | at(340, 1050, 2300) | at(320, 850, 2280)   // move
}

// How the breath is obstructed. An affricate is a stop that's let go as a hiss.
pub type Manner = stop | affricate | fricative | nasal | glide | breath

// A band of noise, with its middle and its width in hertz.
pub data Hiss { pitch: F64, width: F64, level: F64 }

const no_hiss = Hiss { pitch: 3000.0, width: 2000.0, level: 0.0 }
const lips = Hiss { pitch: 1100.0, width: 2200.0, level: 0.3 }
const teeth = Hiss { pitch: 5000.0, width: 6000.0, level: 0.14 }
const ridge = Hiss { pitch: 4400.0, width: 2400.0, level: 0.45 }
const whistle = Hiss { pitch: 6200.0, width: 1800.0, level: 0.42 }
const hush = Hiss { pitch: 3000.0, width: 1300.0, level: 0.5 }
const palate = Hiss { pitch: 2100.0, width: 600.0, level: 0.5 }

pub table Consonant | manner: Manner | is_voiced: Bool | shape: Formants     | hiss: Hiss {
  p                 | :stop          | false           | at(350, 950, 2200)  | lips
  b                 | :stop          | true            | at(220, 950, 2200)  | lips
  t                 | :stop          | false           | at(350, 1750, 2700) | ridge
  d                 | :stop          | true            | at(220, 1750, 2700) | ridge
  k                 | :stop          | false           | at(320, 2000, 2450) | palate
  g                 | :stop          | true            | at(220, 2000, 2450) | palate
  ch                | :affricate     | false           | at(330, 1900, 2800) | hush
  j                 | :affricate     | true            | at(260, 1900, 2800) | hush
  f                 | :fricative     | false           | at(340, 1100, 2150) | teeth
  v                 | :fricative     | true            | at(240, 1100, 2150) | teeth
  th                | :fricative     | false           | at(320, 1400, 2600) | teeth
  dh                | :fricative     | true            | at(270, 1400, 2600) | teeth
  s                 | :fricative     | false           | at(320, 1500, 2600) | whistle
  z                 | :fricative     | true            | at(250, 1500, 2600) | whistle
  sh                | :fricative     | false           | at(300, 1900, 2750) | hush
  zh                | :fricative     | true            | at(260, 1900, 2750) | hush
  m                 | :nasal         | true            | at(260, 1000, 2200) | no_hiss
  n                 | :nasal         | true            | at(260, 1600, 2650) | no_hiss
  ng                | :nasal         | true            | at(260, 2100, 2600) | no_hiss
  l                 | :glide         | true            | at(340, 1050, 2900) | no_hiss
  r                 | :glide         | true            | at(330, 1080, 1450) | no_hiss
  w                 | :glide         | true            | at(300, 640, 2200)  | no_hiss
  y                 | :glide         | true            | at(270, 2200, 3050) | no_hiss
  h                 | :breath        | false           | at(500, 1500, 2500) | no_hiss
}

pub type Phone = vowel(Vowel) | consonant(Consonant)

pub fn Phone.named(name: Str) -> Phone? {
  if Vowel.from_name(name) is some(vowel) { return :vowel(vowel) }
  :consonant(try Consonant.from_name(name))
}
