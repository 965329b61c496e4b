import random
import ./presets { Preset }

const english = "abcdefghijklmnopqrstuvwxyz"

// Each word files strictly before the next.
fn is_ascending(entered: Str, words: [Str]) -> Bool {
  alphabet = Alphabet.read(entered)
  every at in 1..words.size { alphabet.spell(words[at - 1]) < alphabet.spell(words[at]) }
}

fn files_alike(entered: Str, a: Str, b: Str) -> Bool {
  Alphabet.read(entered).spell(a) == Alphabet.read(entered).spell(b)
}

test "the entered order decides, and not Unicode's" {
  expect is_ascending("c b a", ["c", "cb", "ca", "b", "a"])
  expect is_ascending("д, е, ё, ж", ["Дед", "Еж", "Ёж", "Же"])
  expect is_ascending("a z å ä ö", ["a", "z", "Å", "ä", "Ö"])
}

test "a letter of two characters has its own place" {
  expect is_ascending("a c h ch i z", ["ca", "cz", "ha", "hz", "Cha", "i"])
}

test "letters joined by = file as one" {
  expect files_alike("a b=c d", "Cab", "bac")
  expect is_ascending("a b=c d", ["ca", "bd", "d"])
}

test "case, punctuation and unlisted accents don't count" {
  expect files_alike(english, "  “O'Brien,Émile!” ", "obrien emile")
  expect files_alike(english, "Straße", "STRASSE")
  expect files_alike("и й к", "и\u{306}", "Й")
  expect is_ascending("и й к", ["ик", "йи"])
}

test "a Turkish alphabet tells I from İ" {
  expect is_ascending("h ı i k z", ["hz", "Iz", "İk", "iz"])
  expect is_ascending("H I İ K Z", ["hz", "ız", "ik"])
}

test "words file one at a time, and numbers by their size" {
  expect is_ascending(english, ["", "2 cats", "010 cats", "1984", "de", "De-Vries", "Deaver"])
  expect is_ascending(english, ["Book 9", "Book 10", "Book a"])
}

test "a letter from another alphabet files last, and is reported" {
  expect is_ascending("а б в я", ["ба", "бя", "бa"])
  expect Alphabet.read("а б в").strays("Бaба, 2") == ["a"]
}

test "any alphabet can spell any text" (entered: Text, text: Text) {
  expect Alphabet.read(entered).spell(text).first()?.tier != gap_tier
}

test "words file as their letters' positions do" (seed: u8, a: List<u8>, b: List<u8>) {
  var letters: List<Text> = ["а", "б", "ж", "я", "a", "z", "č"], rng = random.new(seed)
  rng.shuffle(edit letters)
  alphabet = Alphabet.read(letters.join(" "))
  (first, second) = (a.map(n => Int(n) % 7), b.map(n => Int(n) % 7))
  first_word = first.map(at => letters[at]).join("")
  second_word = unicode.upper(second.map(at => letters[at]).join(""))
  expect (alphabet.spell(first_word) < alphabet.spell(second_word)) == (first < second)
}

test "each preset's letters file in its order, in capitals too" {
  for preset in Preset.all {
    alphabet = Alphabet.read(preset.letters)
    expect alphabet.repeated() is none
    for rank, group in preset.letters.words().list() {
      for letter in group.split('=') {
        capital = if preset is :turkish and letter == "i" { "İ" } else { unicode.upper(letter) }
        expect alphabet.spell(letter) == [Symbol { tier: letter_tier, rank }]
        expect alphabet.spell(capital) == alphabet.spell(letter)
      }
    }
  }
}

test "a space, a dash, a slash or a comma ends a word, and other marks don't" {
  for gap in [" ", "\t", "\u{a0}", "-", "–", "—", "/", ",", " - "] {
    expect files_alike(english, "a{gap}b", "a b") and not files_alike(english, "a{gap}b", "ab")
  }

  for mark in [".", "'", "’", "!", "(", "&", "\u{300}"] {
    expect files_alike(english, "x{mark}b", "xb")
  }
}

// What's typed, and where it files in the alphabet "я b=ä ch c e". The last two aren't in it.
table Typed | text: Str  | place: Int {
  ya        | "Я"        | 0
  b         | "b"        | 1
  a_umlaut  | "a\u{308}" | 1
  ch        | "Ch"       | 2
  c         | "c"        | 3
  c_cedilla | "Ç"        | 3
  e_acute   | "é."       | 4
  q         | "Q"        | 5
  zhe       | "ж"        | 6
}

type Term = number(value: u8, zeros: Bool) | letters(first: Typed, rest: List<Typed>)

fn written(word: Term) -> Text {
  match word {
    :number(value, zeros) => if zeros { "00{value}" } else { "{value}" }
    :letters(first, rest) => "{first.text}{rest.map(letter => letter.text).join("")}"
  }
}

fn places(word: Term) -> List<Int> {
  match word {
    :number(value, _) => [-1, Int(value)]
    :letters(first, rest) => [first.place] + rest.map(letter => letter.place)
  }
}

test "names file word by word" (shared: List<Term>, a: List<Term>, b: List<Term>) {
  alphabet = Alphabet.read("Я, b=ä ch c e")
  (first, second) = (shared + a, shared + b)
  one = alphabet.spell(" {first.map(written).join(", ")}")
  other = alphabet.spell("“{second.map(written).join("-")}” ")
  expect (one < other) == (first.map(places) < second.map(places))
  expect (one == other) == (first.map(places) == second.map(places))
}

table Thousands   | text: Str {
  comma           | ","
  full_stop       | "."
  space           | " "
  no_break        | "\u{a0}"
  narrow_no_break | "\u{202f}"
}

// The marks are used in turn. With none, it's just the digits.
fn with_marks(number: Int, marks: [Thousands]) -> Text {
  mark = marks.first() else return "{number}"
  if number < 1000 { return "{number}" }
  "{with_marks(number / 1000, marks[1..] + [mark])}{mark.text}{(number % 1000).zero_pad(3)}"
}

test "numbers go by size, whichever marks they're written with" (
  one: u32,
  other: u32,
  ones: List<Thousands>,
  others: List<Thousands>,
) {
  (before, after) = each(("", ""), ("Room ", ", Vol. 2"), ("1984 ", " 42"), ("№", "."))
  alphabet = Alphabet.read(english)
  first = alphabet.spell("{before}{with_marks(one, ones)}{after}")
  second = alphabet.spell("{before}{with_marks(other, others)}{after}")
  expect (first < second) == (one < other) and (first == second) == (one == other)
}

fn numbers_in(name: Str) -> Text {
  symbols = Alphabet.read(english).spell(name).filter(symbol => symbol.tier == number_tier)
  symbols.map(symbol => symbol.text).join(" ")
}

test numbers_in {
  "1,234.567 890" => "1234567890"
  "007,123"       => "7123"
  "3.141"         => "3141"
  "b12 345th"     => "12345"

  // The number ends where the rule does.
  "1,234,56"      => "1234 56"
  "1,234,5678"    => "1234 5678"
  "1984,100,200"  => "1984 100200"

  // None of these has a thousands mark.
  "2.5"           => "2 5"
  "1,23"          => "1 23"
  "1,2345"        => "1 2345"
  "1234,567"      => "1234 567"
  "1, 234"        => "1 234"
  "1..234"        => "1 234"
  "1-234"         => "1 234"
  "1'234"         => "1 234"
  ",234,"         => "234"
}

test "a letter with a tone mark files under the accented letter that the alphabet has" {
  expect is_ascending(vietnamese, ["Trang", "Trắng", "Trần", "Trinh", "Trúc", "Trường"])
}

test "an accent that the alphabet lacks never changes where a letter files" {
  entered = each([vietnamese] + Preset.all.map(preset => preset.letters))
  alphabet = Alphabet.read(entered)
  listed = unicode.nfd(entered)

  // An accent on the h of "ch" would make it two other letters.
  for letter in alphabet.letters.filter(letter => letter.spelling.char_count() == 1) {
    for accent in ["\u{300}", "\u{301}", "\u{303}", "\u{304}", "\u{309}", "\u{323}"] {
      if listed.contains(accent) { continue }
      expect alphabet.spell("{letter.spelling}{accent}") == alphabet.spell(letter.spelling)
    }
  }
}
