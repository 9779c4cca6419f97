// The proofs take `Song.key`'s word for which songs are the same, so it's tested here.
import unicode

pub table Word | lower: Str     | upper: Str {
  blue         | "blue"         | "BLUE"
  sky          | "sky"          | "Sky"
  summer       | "été"          | "E\u{301}TE\u{301}"
  ete          | "ete"          | "ETE"
  light        | "ışık"         | "IŞIK"
  silk         | "ipek"         | "İPEK"
  thread       | "i\u{307}plik" | "I\u{307}PLİK"
}

table Gap     | text: Str {
  no_gap      | ""
  space       | " "
  two_spaces  | "  "
  tab         | "\t"
  new_line    | "\n"
  no_break    | "\u{a0}"
  narrow      | "\u{202f}"
  ideographic | "\u{3000}"
}

table Unseen       | text: Str {
  nothing          | ""
  zero_width_space | "\u{200b}"
  direction_mark   | "\u{200e}"
  soft_hyphen      | "\u{ad}"
  byte_order_mark  | "\u{feff}"
  control          | "\u{1}"
  empty_braille    | "\u{2800}"
  private_use      | "\u{e000}"
}

pub data Typed { is_upper: Bool, unseen: Unseen, gap: Gap, first_gap: Gap }

// Some words, and two ways to type each.
pub type Typings = List<(Word, Typed, Typed)> where 1 <= it.size <= 3

pub const thunderstruck = Song { title: "Thunderstruck", artist: "AC/DC" }

pub fn spelled(word: Word, typed: Typed) -> Text {
  letters = (if typed.is_upper { word.upper } else { word.lower }).chars.list()
  rest = letters[1..].map(letter => "{letter}").join("")
  "{letters[0]}{typed.first_gap.text}{rest}{typed.unseen.text}{typed.gap.text}"
}

pub fn both_ways(typings: Typings) -> (Text, Text) {
  (typings.map(it => spelled(it.0, it.1)).join(""), typings.map(it => spelled(it.0, it.2)).join(""))
}

test "a song is the same however its words are typed" (title: Typings, artist: Typings) {
  (titles, artists) = (both_ways(title), both_ways(artist))
  again = Song { title: titles.1, artist: artists.1 }
  expect first_duplicate([Song { title: titles.0, artist: artists.0 }, again]) == again
}

test "songs with different words are different" (titles: [Typings; 2], artists: [Typings; 2]) {
  listed = [0, 1].map(i => Song { title: both_ways(titles[i]).0, artist: both_ways(artists[i]).0 })
  read_as = [0, 1].map(i => (titles[i].map(it => it.0), artists[i].map(it => it.0)))
  if read_as[0] != read_as[1] { expect first_duplicate(listed) is none }
}

fn every_char() -> List<Char> {
  List.filled_by(0x11_0000, code => Char.of(code)).filter_map(it => it)
}

test "no letter of any alphabet is different in capitals" {
  for char in every_char() {
    (upper, lower) = (unicode.upper_char(char), unicode.lower_char(char))
    if upper == char and lower == char { continue }
    for other in [unicode.upper("{char}"), unicode.lower("{char}"), "{upper}", "{lower}"] {
      expect words.key(other) == words.key("{char}")
    }
  }
}

test "a character is ignored in a name just when it would be blank in a waiver" {
  dee = words.key("Dee")
  for char in every_char() {
    expect (char, words.key("De{char}e") != dee) == (char, words.is_legible("{char}"))
  }
}

test "the four forms of i are one letter under any other accent" {
  accent = each("", "\u{301}", "\u{323}", "\u{328}")
  for letter in ["I", "İ", "ı"] {
    for text in ["é{letter}{accent}", unicode.nfc("é{letter}{accent}")] {
      expect words.key(text) == words.key("éi{accent}")
    }
  }
}

test "accents and punctuation count, on an i too" {
  texts: [Str] = ["i", "í", "ì", "î", "ï", "į", "z", "ż", "iz", "iż", "AC/DC", "AC-DC", "ACDC"]
  expect Set.of(texts.map(text => words.key(text))).size == texts.size
}
