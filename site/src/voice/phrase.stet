// Lays a written phrase out on the belt, a syllable to a tile.
import unicode
import ./spelling { Syllable }

pub const min_tiles = 8
pub const max_tiles = 16
const tiles_per_bar = 4

const digit_names: List<Text> = [
  "zero", "one", "two", "three", "four", "five", "six", "seven", "eight", "nine",
]

pub type Tile = sung(syllable: Syllable, ends_word: Bool) | rest

pub data Phrase {
  tiles: List<Tile>,
  // The phrase was too long for the belt.
  is_cut_short: Bool,
  // It has letters that the voice doesn't know, such as those of another alphabet.
  has_unsung_letters: Bool,
} where min_tiles <= tiles.size <= max_tiles

type Token = word(Text) | pause

// What's printed on a tile, such as "WALK-".
pub fn Tile.label(self) -> Text {
  match self {
    :sung(syllable, ends_word) => syllable.letters.upper_ascii() + if ends_word { "" } else { "-" }
    :rest => ""
  }
}

// Rests fill out the last bar, so that a short phrase still makes a loop worth walking round.
pub fn Phrase.of(text: Str) -> Phrase {
  plain = without_accents(text)
  var tiles = tiles_of(tokens_of(plain))
  is_cut_short = tiles.size > max_tiles
  tiles.truncate(max_tiles)
  while tiles.size < min_tiles or tiles.size % tiles_per_bar != 0 { tiles.push(:rest) }
  has_unsung_letters = plain.any(char => unicode.is_letter(char) and char is not 'a'..='z')
  Phrase { tiles, is_cut_short, has_unsung_letters }
}

pub fn Phrase.syllable_count(self) -> Int { @tiles.count(tile => tile is not :rest) }

fn without_accents(text: Str) -> List<Char> {
  unicode.nfd(text).lower_ascii().char_list().filter(char => unicode.mark_category(char) is none)
}

fn tokens_of(chars: [Char]) -> List<Token> {
  var spaced = ""
  for char in chars {
    match char {
      'a'..='z' => spaced.push_char(char)
      '\'' | '’' => spaced.add("'")
      ',' | '.' | ';' | ':' | '!' | '?' | '…' | '—' => spaced.add(" , ")
      else => spaced.add(if char.to_digit(10) is some(n) { " {digit_names[n]} " } else { " " })
    }
  }

  var tokens = List<Token>()
  for piece in spaced.words() {
    word = piece.trim_chars(ascii_set("'"))
    if word == "," { tokens.push(:pause) } else if not word.is_empty() { tokens.push(:word(word)) }
  }

  tokens
}

// Punctuation between two words is one rest, however much of it there is.
fn tiles_of(tokens: [Token]) -> List<Tile> {
  var tiles = List<Tile>(), is_pausing = false
  for token in tokens {
    :word(word) = token else {
      is_pausing = not tiles.is_empty()
      continue
    }

    if is_pausing { tiles.push(:rest) }
    is_pausing = false
    syllables = spelling.syllables_of(word)
    for i, syllable in syllables { tiles.push(:sung(syllable, i == syllables.size - 1)) }
  }

  tiles
}
