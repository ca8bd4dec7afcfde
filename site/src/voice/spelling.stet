// Turns an English word into syllables that can be sung, by the rules in spelling.txt.
import ./phones { Consonant, Phone, Vowel }

pub data Syllable { letters: Text, onset: List<Consonant>, vowel: Vowel, coda: List<Consonant> }

// `before` is kept back to front, so that both contexts are read outward from the letters.
data Rule { before: List<u8>, letters: Text, after: List<u8>, sounds: List<Phone> }

const rules_text: Str = embed "spelling.txt"
const rules = read_rules(rules_text)
const vowel_letters = ascii_set("aeiouy")
const endings: List<Text> = ["e", "es", "ed", "er", "ers", "ing", "ely", "eful", "eless", "e's"]

fn read_rules(text: Str) -> List<Rule> {
  var found = List<Rule>()
  for line in text.lines() {
    if line.is_blank() or line.starts_with("#") { continue }
    for rule in line.split(',') {
      found.push(read_rule(rule.trim()) else panic("spelling.txt has a malformed rule"))
    }
  }

  found
}

fn read_rule(text: Str) -> Rule? {
  (before, from_letters) = text.cut('[')
  (letters, from_after) = (try from_letters).cut(']')
  (after, names) = (try from_after).cut('=')
  var sounds = List<Phone>()
  for name in (try names).words() { sounds.push(try Phone.named(name)) }
  Rule { before: before.bytes.reversed(), letters, after: after.trim().bytes, sounds }
}

// Whether the letters on one side, read outward, fit that side's context.
fn fits(context: [u8], letters: [u8]) -> Bool {
  for i, symbol in context {
    rest = letters[i..]
    match symbol {
      '_' => return rest.is_empty()
      '*' => return rest.any(letter => vowel_letters.has(letter))
      '!' => return not rest.any(letter => vowel_letters.has(letter))
      'E' => return endings.any(ending => ending.bytes == rest)
      else => if not stands_for(symbol, rest.first() else return false) { return false }
    }
  }

  true
}

fn stands_for(symbol: u8, letter: u8) -> Bool {
  match symbol {
    'V' => vowel_letters.has(letter)
    'C' => letter is 'a'..='z' and not vowel_letters.has(letter)
    'F' => letter is 'e' | 'i' | 'y'
    else => letter == symbol
  }
}

// The rules that spell out a word, in order. Their letters add up to the word.
fn rules_for(word: Str) -> List<Rule> {
  var used = List<Rule>(), at = 0
  while at < word.size {
    (before, rest) = (word.bytes[..at].reversed(), word.bytes[at..])
    rule = rules.first_where(it => {
      rest.starts_with(it.letters)
        and fits(it.before, before)
        and fits(it.after, rest[it.letters.size..])
    }) else panic("every letter has a rule with no context")

    used.push(rule)
    at += rule.letters.size
  }

  used
}

fn Rule.has_vowel(self) -> Bool { @sounds.any(sound => sound is :vowel(_)) }

// Whether these two can begin a syllable together, as "pl" and "tr" do.
fn is_cluster(first: Rule, second: Rule) -> Bool {
  [:consonant(lead)] = first.sounds else return false
  if second.letters == "l" { return lead is :p | :b }
  lead.manner == :stop and second.letters is "r" | "le"
}

// Where the syllable whose vowel is at `vowel` begins, given where the one before has its vowel.
fn syllable_start(spelled: [Rule], last_vowel: Int, vowel: Int) -> Int {
  lead = vowel - 1
  if lead == last_vowel or spelled[lead].sounds.is_empty() { return vowel }
  if spelled[lead].letters is "ng" | "ck" | "x" { return vowel }
  if lead - 1 > last_vowel and is_cluster(spelled[lead - 1], spelled[lead]) {
    lead - 1
  } else {
    lead
  }
}

// Letters with no vowel, such as "hmm", are sung on "uh".
fn syllable_of(spelled: [Rule]) -> Syllable {
  var onset = List<Consonant>(), coda = List<Consonant>()
  var vowel: Vowel? = none
  for sound in spelled.flat_map(rule => rule.sounds) {
    match sound {
      :vowel(it) => vowel = it
      :consonant(it) => if vowel is none { onset.push(it) } else { coda.push(it) }
    }
  }

  Syllable {
    letters: spelled.map(rule => rule.letters).join(""),
    onset,
    vowel: vowel else :ah,
    coda,
  }
}

// The word has only small ASCII letters and apostrophes.
pub fn syllables_of(word: Str) -> List<Syllable> {
  spelled = rules_for(word)
  var syllables = List<Syllable>(), start = 0
  var last_vowel: Int? = none
  for i, rule in spelled {
    if not rule.has_vowel() { continue }
    if last_vowel is some(last) {
      next = syllable_start(spelled, last, i)
      syllables.push(syllable_of(spelled[start..next]))
      start = next
    }

    last_vowel = i
  }

  syllables.push(syllable_of(spelled[start..]))
  share_double_letters(edit syllables)
  syllables
}

// A doubled consonant is sung once, but it's printed as "hel-lo" and not as "he-llo".
fn share_double_letters(edit syllables: [Syllable]) {
  for i in 1..syllables.size {
    letters = copy syllables[i].letters
    if letters.size > 2 and letters[0] == letters[1] and not vowel_letters.has(letters[0]) {
      syllables[i - 1].letters.add(letters[..1])
      syllables[i].letters = letters[1..]
    }
  }
}
