test "each gait's interval is the one that its speed makes" {
  semitones = Gait.all
    .filter(gait => gait != :ride)
    .map(gait => (12.0 * (F64(gait.speed.abs()) / 60.0).log2()).to_fixed(0))
  expect semitones.join(" ") == "12 9 7 5 4 3 0 -5 -7 -12 -12 0 7 12"
}

test "gaits are listed from fastest forward to fastest backward" {
  for i in 1..Gait.all.size { expect Gait.all[i].speed < Gait.all[i - 1].speed }
}

expect sound_text(120) == "an octave up"
expect sound_text(0) == "silent"
expect sound_text(-30) == "reversed, an octave down"
expect sound_text(-80) == "reversed, a fourth up"
expect sound_text(51) == "2.8 semitones down"
expect sound_text(-105) == "reversed, 9.7 semitones up"

expect ratio_text(90) == "1½×"
expect ratio_text(-51) == "−0.85×"

expect [120, 99, 73, 29, 0, -72, -100].map(it => slowed_to_named(Speed(it)))
  == [120, 90, 72, 0, 0, -60, -90]
