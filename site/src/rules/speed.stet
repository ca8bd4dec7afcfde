// How fast someone moves over the belt, and what that sounds like.
//
// The belt is measured in steps, and one beat of the phrase takes up 60 of them. That number
// divides by 2, 3, 4 and 5, so every harmony is a whole number of steps a beat, and two people who
// meet are in exactly the same place.

pub const steps_per_tile = 60

// Steps a beat, relative to the belt. A negative speed is backward.
pub type Speed = Int where -120 <= it <= 120

pub const riding: Speed = 0

// A tile a beat, which plays the phrase as it's written.
pub const walking: Speed = 60

// A child's top speed, in either direction. Every child can at least keep up with a walk.
pub type Limit = Int where 60 <= it <= 120

// The speeds that have a name, from the fastest forward to the fastest backward.
pub table Gait   | speed: Speed | ratio: Str | interval: Str {
  octave_up      | 120          | "2"        | "an octave up"
  sixth_up       | 100          | "1⅔"       | "a sixth up"
  fifth_up       | 90           | "1½"       | "a fifth up"
  fourth_up      | 80           | "1⅓"       | "a fourth up"
  major_third_up | 75           | "1¼"       | "a major third up"
  minor_third_up | 72           | "1⅕"       | "a minor third up"
  walk           | 60           | "1"        | "same pitch"
  fourth_down    | 45           | "¾"        | "a fourth down"
  fifth_down     | 40           | "⅔"        | "a fifth down"
  octave_down    | 30           | "½"        | "an octave down"
  ride           | 0            | "0"        | "silent"
  back_slow      | -30          | "½"        | "an octave down"
  back           | -60          | "1"        | "same pitch"
  back_fast      | -90          | "1½"       | "a fifth up"
  back_sprint    | -120         | "2"        | "an octave up"
}

// The grid has a row for this speed, and it sounds in tune.
pub fn is_named(speed: Speed) -> Bool {
  claim result
    == (speed is 120 | 100 | 90 | 80 | 75 | 72 | 60 | 45 | 40 | 30 | 0 | -30 | -60 | -90 | -120)

  Gait.all.any(gait => gait.speed == speed)
}

// The fastest named speed that goes the same way as this one, and is no faster.
pub fn slowed_to_named(speed: Speed) -> Speed {
  claim is_named(result) and min(speed, 0) <= result <= max(speed, 0)
  claim every gait: Gait {
    not (min(speed, 0) <= gait.speed <= max(speed, 0)) or gait.speed.abs() <= result.abs()
  }

  slower = Gait.all.map(gait => gait.speed).filter(it => min(speed, 0) <= it <= max(speed, 0))
  slower.max_by(it => it.abs()) else panic("no speed is slower than riding")
}

// The named speed that's as fast as this one, whichever way it goes.
fn gait_as_fast_as(speed: Speed) -> Gait? {
  Gait.all.first_where(gait => gait.speed == speed.abs())
}

// Such as "1½×" or "−0.85×".
pub fn ratio_text(speed: Speed) -> Text {
  sign = if speed < 0 { "−" } else { "" }
  if gait_as_fast_as(speed) is some(gait) { return "{sign}{gait.ratio}×" }
  "{sign}{(F64(speed.abs()) / F64(walking)).to_fixed(2)}×"
}

// What's heard at this speed, such as "a fifth up" or "reversed, an octave down".
pub fn sound_text(speed: Speed) -> Text {
  direction = if speed < 0 { "reversed, " } else { "" }
  if gait_as_fast_as(speed) is some(gait) { return "{direction}{gait.interval}" }
  semitones = 12.0 * (F64(speed.abs()) / F64(walking)).log2()
  way = if semitones > 0.0 { "up" } else { "down" }
  "{direction}{semitones.abs().to_fixed(1)} semitones {way}"
}

pub table verb(speed: Speed) -> Str {
  -120..=-61 => "run backward"
  -60..=-1   => "walk backward"
  0          => "ride"
  1..=59     => "dawdle"
  60         => "walk"
  61..=89    => "skip"
  else       => "run"
}
