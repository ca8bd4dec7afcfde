type Tenths = Int where 0 <= it <= 9

test "the picture waits for a device that's slow to start, and then for its delay" (
  cue: u8,
  starting: Tenths,
  delay: Tenths,
) {
  // At two beats a second, each tenth of a second is a fifth of a beat.
  var keeper = Timekeeper(F64(cue))
  for tenths in 0..30 {
    if tenths >= starting {
      keeper.follow(F64(cue) + F64(tenths - starting) / 5.0, F64(delay) / 5.0)
    }

    expect keeper.shown.is_near(F64(cue) + F64(max(tenths - starting - delay, 0)) / 5.0, 1e-9)
    expect not keeper.has_left_sound_behind()
    keeper.pass(0.1, 2.0, true)
  }
}

test "with no sound to wait for, the picture sets off at once" {
  var keeper = Timekeeper(4.0)
  keeper.pass(0.25, 2.0, false)
  expect keeper.shown == 4.5
}

test "a player that stands still is left behind, which matters only once it moves" {
  var keeper = Timekeeper(0.0)
  for _ in 0..12 {
    keeper.follow(0.0, 0.5)
    keeper.pass(0.25, 2.0, true)
  }

  expect keeper.shown > 3.0 and not keeper.has_left_sound_behind()
  keeper.follow(0.1, 0.5)
  expect keeper.shown > 3.0 and keeper.has_left_sound_behind()
}
