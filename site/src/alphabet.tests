import random
import ./presets { Preset }

const english = "abcdefghijklmnopqrstuvwxyz"

// Each word files strictly before the next.
fn is_ascending(entered: Str, words: [Str]) -> Bool {
  alphabet = Alphabet.read(entered)
  every at in 1..words.size { alphabet.spell(words[at - 1]) < alphabet.spell(words[at]) }
}

fn files_alike(entered: Str, a: Str, b: Str) -> Bool {
  Alphabet.read(entered).spell(a) == Alphabet.read(entered).spell(b)
}

test "the entered order decides, and not Unicode's" {
  expect is_ascending("c b a", ["c", "cb", "ca", "b", "a"])
  expect is_ascending("д, е, ё, ж", ["Дед", "Еж", "Ёж", "Же"])
  expect is_ascending("a z å ä ö", ["a", "z", "Å", "ä", "Ö"])
}

test "a letter of two characters has its own place" {
  expect is_ascending("a c h ch i z", ["ca", "cz", "ha", "hz", "Cha", "i"])
}

test "letters joined by = file as one" {
  expect files_alike("a b=c d", "Cab", "bac")
  expect is_ascending("a b=c d", ["ca", "bd", "d"])
}

test "case, punctuation and unlisted accents don't count" {
  expect files_alike(english, "  “O'Brien,Émile!” ", "obrien emile")
  expect files_alike(english, "Straße", "STRASSE")
  expect files_alike("и й к", "и\u{306}", "Й")
  expect is_ascending("и й к", ["ик", "йи"])
}

test "a Turkish alphabet tells I from İ" {
  expect is_ascending("h ı i k z", ["hz", "Iz", "İk", "iz"])
  expect is_ascending("H I İ K Z", ["hz", "ız", "ik"])
}

test "words file one at a time, and numbers by their size" {
  expect is_ascending(english, ["", "2 cats", "010 cats", "1984", "de", "De-Vries", "Deaver"])
  expect is_ascending(english, ["Book 9", "Book 10", "Book a"])
}

test "a letter from another alphabet files last, and is reported" {
  expect is_ascending("а б в я", ["ба", "бя", "бa"])
  expect Alphabet.read("а б в").strays("Бaба, 2") == ["a"]
}

expect Alphabet.read("a b=c C d").repeated() == "c"
expect Alphabet.read("a c ch").repeated() is none

test "any alphabet can spell any text" (entered: Text, text: Text) {
  expect Alphabet.read(entered).spell(text).first()?.tier != gap_tier
}

test "words file as their letters' positions do" (seed: u8, a: List<u8>, b: List<u8>) {
  var letters: List<Text> = ["а", "б", "ж", "я", "a", "z", "č"], rng = random.new(seed)
  rng.shuffle(edit letters)
  alphabet = Alphabet.read(letters.join(" "))
  (first, second) = (a.map(n => Int(n) % 7), b.map(n => Int(n) % 7))
  first_word = first.map(at => letters[at]).join("")
  second_word = unicode.upper(second.map(at => letters[at]).join(""))
  expect (alphabet.spell(first_word) < alphabet.spell(second_word)) == (first < second)
}

test "each preset's letters file in its order, in capitals too" {
  for preset in Preset.all {
    alphabet = Alphabet.read(preset.letters)
    expect alphabet.repeated() is none
    for rank, group in preset.letters.words().list() {
      for letter in group.split('=') {
        capital = if preset is :turkish and letter == "i" { "İ" } else { unicode.upper(letter) }
        expect alphabet.spell(letter) == [Symbol { tier: letter_tier, rank }]
        expect alphabet.spell(capital) == alphabet.spell(letter)
      }
    }
  }
}

test "a space, a dash, a slash or a comma ends a word, and other marks don't" {
  for gap in [" ", "\t", "\u{a0}", "-", "–", "—", "/", ",", " - "] {
    expect files_alike(english, "a{gap}b", "a b") and not files_alike(english, "a{gap}b", "ab")
  }

  for mark in [".", "'", "’", "!", "(", "&", "\u{300}"] {
    expect files_alike(english, "x{mark}b", "xb")
  }
}

// What's typed, and where it files in the alphabet "я b=ä ch c e". The last two aren't in it.
table Typed | text: Str  | place: Int {
  ya        | "Я"        | 0
  b         | "b"        | 1
  a_umlaut  | "a\u{308}" | 1
  ch        | "Ch"       | 2
  c         | "c"        | 3
  c_cedilla | "Ç"        | 3
  e_acute   | "é."       | 4
  q         | "Q"        | 5
  zhe       | "ж"        | 6
}

type Word = number(value: u8, zeros: Bool) | letters(first: Typed, rest: List<Typed>)

fn written(word: Word) -> Text {
  match word {
    :number(value, zeros) => if zeros { "00{value}" } else { "{value}" }
    :letters(first, rest) => "{first.text}{rest.map(letter => letter.text).join("")}"
  }
}

fn places(word: Word) -> List<Int> {
  match word {
    :number(value, _) => [-1, Int(value)]
    :letters(first, rest) => [first.place] + rest.map(letter => letter.place)
  }
}

test "names file word by word" (shared: List<Word>, a: List<Word>, b: List<Word>) {
  alphabet = Alphabet.read("Я, b=ä ch c e")
  (first, second) = (shared + a, shared + b)
  one = alphabet.spell(" {first.map(written).join(", ")}")
  other = alphabet.spell("“{second.map(written).join("-")}” ")
  expect (one < other) == (first.map(places) < second.map(places))
  expect (one == other) == (first.map(places) == second.map(places))
}

table Thousands   | text: Str {
  comma           | ","
  full_stop       | "."
  space           | " "
  no_break        | "\u{a0}"
  narrow_no_break | "\u{202f}"
}

// The marks are used in turn. With none, it's just the digits.
fn with_marks(number: Int, marks: [Thousands]) -> Text {
  mark = marks.first() else return "{number}"
  if number < 1000 { return "{number}" }
  "{with_marks(number / 1000, marks[1..] + [mark])}{mark.text}{(number % 1000).zero_pad(3)}"
}

test "numbers go by size, whichever marks they're written with" (
  one: u32,
  other: u32,
  ones: List<Thousands>,
  others: List<Thousands>,
) {
  (before, after) = each(("", ""), ("Room ", ", Vol. 2"), ("1984 ", " 42"), ("№", "."))
  alphabet = Alphabet.read(english)
  first = alphabet.spell("{before}{with_marks(one, ones)}{after}")
  second = alphabet.spell("{before}{with_marks(other, others)}{after}")
  expect (first < second) == (one < other) and (first == second) == (one == other)
}

fn numbers_in(name: Str) -> Text {
  symbols = Alphabet.read(english).spell(name).filter(symbol => symbol.tier == number_tier)
  symbols.map(symbol => symbol.text).join(" ")
}

test numbers_in {
  "1,234.567 890" => "1234567890"
  "007,123"       => "7123"
  "3.141"         => "3141"
  "b12 345th"     => "12345"

  // The number ends where the rule does.
  "1,234,56"      => "1234 56"
  "1,234,5678"    => "1234 5678"
  "1984,100,200"  => "1984 100200"

  // None of these has a thousands mark.
  "2.5"           => "2 5"
  "1,23"          => "1 23"
  "1,2345"        => "1 2345"
  "1234,567"      => "1234 567"
  "1, 234"        => "1 234"
  "1..234"        => "1 234"
  "1-234"         => "1 234"
  "1'234"         => "1 234"
  ",234,"         => "234"
}

const vietnamese = "a ă â b c d đ e ê g h i k l m n o ô ơ p q r s t u ư v x y"

test "a letter with a tone mark files under the accented letter that the alphabet has" {
  expect is_ascending(vietnamese, ["Trang", "Trắng", "Trần", "Trinh", "Trúc", "Trường"])
}

test "an accent that the alphabet lacks never changes where a letter files" {
  entered = each([vietnamese] + Preset.all.map(preset => preset.letters))
  alphabet = Alphabet.read(entered)
  listed = unicode.nfd(entered)

  // An accent on the h of "ch" would make it two other letters.
  for letter in alphabet.letters.filter(letter => letter.spelling.char_count() == 1) {
    for accent in ["\u{300}", "\u{301}", "\u{303}", "\u{304}", "\u{309}", "\u{323}"] {
      if listed.contains(accent) { continue }
      expect alphabet.spell("{letter.spelling}{accent}") == alphabet.spell(letter.spelling)
    }
  }
}

// These have letters such as "ll", whose capital "Ll" looks like a pair itself.
const welsh = "a b c ch d dd e f ff g ng h i j l ll m n o p ph r rh s t th u w y"
const hungarian = "a=á b c cs d dz dzs e=é f g gy h i=í j k l ly m n ny o=ó ö=ő p r s sz t ty z zs"
const danish = "a b c d e f g h i j k l m n o p q r s ß t u v w x y z æ ø å=aa"

// In these, an apostrophe is part of a letter.
const uzbek = "a b d e f g h i j k l m n o p q r s t u v x y z o' g‘ sh ch ng"
const breton = "a b ch c’h d e f g h i j k l m n o p r s t u v w y z"

const greek = "α β γ δ ε ζ η θ ι κ λ μ ν ξ ο π ρ σ τ υ φ χ ψ ω"

fn real_alphabets() -> List<Str> {
  [welsh, hungarian, danish, vietnamese, uzbek, breton, greek]
    + Preset.all.map(preset => preset.letters)
}

table Printing | is_all_capitals: Bool | gap: Str {
  joined       | true                  | ""
  joined_title | false                 | ""
  spaced       | true                  | " "
  spaced_title | false                 | " "
}

fn with_capital(letter: Str, printing: Printing, is_turkish: Bool) -> Text {
  if letter == "ß" { return letter }
  first = unicode.first_graphemes(letter, if printing.is_all_capitals { 3 } else { 1 })
  capital = if is_turkish and first == "i" { "İ" } else { unicode.upper(first) }
  "{capital}{letter[first.size..]}{printing.gap}{letter}"
}

test "an alphabet is the same with its capitals as without, however they're printed" (seed: u8) {
  var rng = random.new(seed)
  for plain in real_alphabets() {
    // Up to a third of the letters have no capital, and each pair may be printed its own way.
    var count = rng.below(3), printed = List<Text>()
    for group in plain.words() {
      var letters = List<Text>()
      for letter in group.split('=') {
        count += 1
        is_alone = count % 3 == 0 and rng.below(2) == 0
        printing = Printing.all[if seed % 2 == 0 { seed / 2 % 4 } else { rng.below(4) }]
        letters.push(
          if is_alone { letter } else { with_capital(letter, printing, plain.contains("ı")) }
        )
      }

      printed.push(letters.join("="))
    }

    entered = printed.join([" ", ", ", ",", "\n", "\u{a0}"][rng.below(5)])
    expect Alphabet.read(entered) == Alphabet.read(plain)
    expect Alphabet.read(unicode.nfd(entered)) == Alphabet.read(plain)
  }
}

test "an alphabet with no spaces is the same with its capitals as without" {
  for plain in real_alphabets() {
    letters =
      plain.replace("=", " ").words().filter(letter => letter.char_count() == 1).map(it => "{it}")
    printed = letters.map(letter => with_capital(letter, :joined, plain.contains("ı")))
    expect Alphabet.read(printed.join("")) == Alphabet.read(letters.join(""))
  }
}

const stops = ".;,。．；\u{37e}։؛"
const brackets: List<Str> = ["()", "[]", "\{}", "<>", "⟨⟩", "（）", "【】"]

const quotes: List<Str> = [
  "\"\"",
  "“”",
  "„“",
  "„”",
  "\u{201f}”",
  "«»",
  "»«",
  "\u{ff02}\u{ff02}",
  "「」",
  "\u{301d}\u{301e}",
]

// The text as it is, or now and then with a stop after it, or in brackets or quotation marks.
fn punctuated(text: Str, edit rng: random.Rng) -> Text {
  (ends, pairs) = (characters(stops), brackets + quotes)
  pair = characters(pairs[rng.below(pairs.size)])
  match rng.below(4) {
    0 => "{text}{ends[rng.below(ends.size)]}"
    1 => "{pair[0]}{text}{pair[1]}"
    else => text
  }
}

test "however an alphabet is punctuated, it has just its letters, in order" (seed: u16) {
  var rng = random.new(u64(seed))
  for plain in real_alphabets() {
    (has_capitals, printing) = (rng.below(2) == 0, Printing.all[rng.below(4)])
    var printed = List<Text>()
    for group in plain.words() {
      letters = group.split('=').map(letter => {
        if has_capitals { with_capital(letter, printing, plain.contains("ı")) } else { "{letter}" }
      })

      printed.push(punctuated(letters.join("="), edit rng))
    }

    between = [" ", ", ", ";", "; ", ".", ". "][rng.below(6)]
    entered = punctuated(punctuated(printed.join(between), edit rng), edit rng)
    expect boxes(entered) == plain.replace(" ", "|").replace("=", " ")
  }
}

test "marks around an alphabet with no spaces aren't letters" (seed: u8) {
  var rng = random.new(seed)
  entered = punctuated(punctuated(each("abö", "AaBbÖö"), edit rng), edit rng)
  expect boxes(entered) == "a|b|ö"
}

test "the Greek sigma is one letter, however its forms are printed" {
  expect boxes(each("Σσς Ττ", "ΣσςΤτ", "Σ σς, Τ τ", "Σ σ ς, Τ τ", "σς τ", "Σσς τ")) == "σ|τ"
}

fn boxes(entered: Str) -> Text {
  Alphabet.read(entered).groups().map(group => group.join(" ")).join("|")
}

test boxes {
  "Hh Iı İi Jj"   => "h|ı|i|j"
  "Hh I İi Jj"    => "h|ı|i|j"
  "A a=Ä ä B b"   => "a ä|b"
  "Cc Ch ch Dždž" => "c|ch|dž"
  "Rr Ss ß Tt"    => "r|s|ß|t"
  "ЩщЪъьЮю"       => "щ|ъ|ь|ю"
  "Aa Bb Å=aa"    => "aa|bb|å aa"
  "Aa Bb Cc Å=aa" => "a|b|c|å aa"

  // "Ll ll" is two letters if there's no other l.
  "K k L l Ll ll" => "k|l|ll"
  "Kk Ll Ll ll"   => "k|l|ll"
  "Kk Ll ll"      => "k|l|ll"

  // A mark parts letters as a comma does, so it never comes inside a pair.
  "A (a) B b"     => "a|a|b|b"
  "a.b c"         => "a|b|c"
  "a‚ b' ‹c"      => "a‚|b'|‹c"

  // Half isn't enough.
  "Aa Bb c d"     => "aa|bb|c|d"
  "Aa Bb Cc d e"  => "a|b|c|d|e"

  // None of these is a capital followed by its own small letter.
  "aA bB"         => "aa|bb"
  "AA BB"         => "aa|bb"
  "aa bb"         => "aa|bb"
  "Ab Cd"         => "ab|cd"
}

test "a letter that's really entered twice is found among pairs" {
  entered =
    each("Aa Bb Cc a", "A a a B b", "A A a B b", "A, a, Bb, Cc, Dd", "A=a Bb Cc Dd", "AaBbAa")
  expect Alphabet.read(entered).repeated() == "a"
}

test "an alphabet that's all in one case has no capitals to take out" (text: Text) {
  entered = if each(true, false) { unicode.lower(text) } else { unicode.upper(text) }
  with_commas = entered.chars.map(char => if separates_letters(char) { "," } else { "{char}" })
  expect Alphabet.read(entered) == Alphabet.read_literally(with_commas.join("").replace("σς", "σ"))
}
