fn printed(text: Str) -> Text { Phrase.of(text).tiles.map(tile => tile.label()).join("|") }

expect printed("The moving walkway is ending") == "THE|MO-|VING|WALK-|WAY|IS|EN-|DING"
expect printed("") == "|||||||"
expect printed("...wait!! for me?") == "WAIT||FOR|ME||||"
expect printed("Gate 27") == "GATE|TWO|SE-|VEN||||"
expect printed("'Don’t' be NAÏVE") == "DON'T|BE|NAIVE|||||"

test "rests fill out the last bar" {
  phrase = Phrase.of("la ".repeat(9))
  expect phrase.tiles.size == 12 and phrase.syllable_count() == 9
}

test "a phrase that's too long is cut short, but closing punctuation takes no room" {
  expect not Phrase.of("la ".repeat(16) + "!").is_cut_short
  long = Phrase.of("la ".repeat(17))
  expect long.is_cut_short and long.tiles.size == 16
}

test "letters that can't be sung are noticed" {
  expect Phrase.of("go привет").has_unsung_letters
  expect not Phrase.of("déjà vu 🎈").has_unsung_letters
}

test "any text makes a belt of whole bars" (text: Text) {
  expect Phrase.of(text).tiles.size is 8 | 12 | 16
}
