fn said(words: Str) -> Text {
  var spoken = List<Text>()
  for word in words.words() {
    spoken.push(syllables_of(word).map(syllable => sounds(syllable)).join("-"))
  }

  spoken.join(" ")
}

fn sounds(syllable: Syllable) -> Text {
  onset = syllable.onset.map(it => it.name).join("")
  coda = syllable.coda.map(it => it.name).join("")
  "{onset}{syllable.vowel.name.upper_ascii()}{coda}"
}

fn printed(word: Str) -> Text {
  syllables_of(word).map(syllable => syllable.letters).join("-")
}

expect said("the moving walkway is ending") == "dhAH mUW-vIHng wAOk-wEY IHz EHn-dIHng"
expect said("please watch your step") == "plIYz wAAch yAOr stEHp"
expect said("are we nearly there yet") == "AAr wIY nIYr-lIY dhEHr yEHt"
expect said("children walked and waited") == "chIHl-drAHn wAOkt AEnd wEY-tIHd"
expect said("don't lose my little suitcase") == "dOWnt lUWz mAY lIH-tAHl sUWt-kEYs"
expect said("hmm") == "hmAH"

expect printed("walkway") == "walk-way"
expect printed("attention") == "at-ten-tion"
expect printed("wiggle") == "wig-gle"
expect printed("singing") == "sing-ing"

test "no rule has more than one vowel, which would hide a syllable" {
  for rule in rules { expect rule.sounds.count(sound => sound is :vowel(_)) <= 1 }
}

test "any word can be sung, and its syllables spell it" (letters: List<u8>) {
  alphabet = "abcdefghijklmnopqrstuvwxyz'aeiou"
  word = letters.map(it => "{Char(alphabet[Int(it) % alphabet.size])}").join("")
  expect syllables_of(word).map(syllable => syllable.letters).join("") == word
}
