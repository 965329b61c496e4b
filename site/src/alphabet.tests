import random
import ./presets { Preset }

expect Alphabet.read("a b=c C d").repeated() == "c"
expect Alphabet.read("a c ch").repeated() is none

const vietnamese = "a ă â b c d đ e ê g h i k l m n o ô ơ p q r s t u ư v x y"

// These have letters such as "ll", whose capital "Ll" looks like a pair itself.
const welsh = "a b c ch d dd e f ff g ng h i j l ll m n o p ph r rh s t th u w y"
const hungarian = "a=á b c cs d dz dzs e=é f g gy h i=í j k l ly m n ny o=ó ö=ő p r s sz t ty z zs"
const danish = "a b c d e f g h i j k l m n o p q r s ß t u v w x y z æ ø å=aa"

// In these, an apostrophe is part of a letter.
const uzbek = "a b d e f g h i j k l m n o p q r s t u v x y z o' g‘ sh ch ng"
const breton = "a b ch c’h d e f g h i j k l m n o p r s t u v w y z"

const greek = "α β γ δ ε ζ η θ ι κ λ μ ν ξ ο π ρ σ τ υ φ χ ψ ω"

fn real_alphabets() -> List<Str> {
  [welsh, hungarian, danish, vietnamese, uzbek, breton, greek]
    + Preset.all.map(preset => preset.letters)
}

table Printing | is_all_capitals: Bool | gap: Str {
  joined       | true                  | ""
  joined_title | false                 | ""
  spaced       | true                  | " "
  spaced_title | false                 | " "
}

fn with_capital(letter: Str, printing: Printing, is_turkish: Bool) -> Text {
  if letter == "ß" { return letter }
  first = unicode.first_graphemes(letter, if printing.is_all_capitals { 3 } else { 1 })
  capital = if is_turkish and first == "i" { "İ" } else { unicode.upper(first) }
  "{capital}{letter[first.size..]}{printing.gap}{letter}"
}

test "an alphabet is the same with its capitals as without, however they're printed" (seed: u8) {
  var rng = random.new(seed)
  for plain in real_alphabets() {
    // Up to a third of the letters have no capital, and each pair may be printed its own way.
    var count = rng.below(3), printed = List<Text>()
    for group in plain.words() {
      var letters = List<Text>()
      for letter in group.split('=') {
        count += 1
        is_alone = count % 3 == 0 and rng.below(2) == 0
        printing = Printing.all[if seed % 2 == 0 { seed / 2 % 4 } else { rng.below(4) }]
        letters.push(
          if is_alone { letter } else { with_capital(letter, printing, plain.contains("ı")) }
        )
      }

      printed.push(letters.join("="))
    }

    entered = printed.join([" ", ", ", ",", "\n", "\u{a0}"][rng.below(5)])
    expect Alphabet.read(entered) == Alphabet.read(plain)
    expect Alphabet.read(unicode.nfd(entered)) == Alphabet.read(plain)
  }
}

test "an alphabet with no spaces is the same with its capitals as without" {
  for plain in real_alphabets() {
    letters =
      plain.replace("=", " ").words().filter(letter => letter.char_count() == 1).map(it => "{it}")
    printed = letters.map(letter => with_capital(letter, :joined, plain.contains("ı")))
    expect Alphabet.read(printed.join("")) == Alphabet.read(letters.join(""))
  }
}

const stops = ".;,。．；\u{37e}։؛"
const brackets: List<Str> = ["()", "[]", "\{}", "<>", "⟨⟩", "（）", "【】"]

const quotes: List<Str> = [
  "\"\"",
  "“”",
  "„“",
  "„”",
  "\u{201f}”",
  "«»",
  "»«",
  "\u{ff02}\u{ff02}",
  "「」",
  "\u{301d}\u{301e}",
]

// The text as it is, or now and then with a stop after it, or in brackets or quotation marks.
fn punctuated(text: Str, edit rng: random.Rng) -> Text {
  (ends, pairs) = (characters(stops), brackets + quotes)
  pair = characters(pairs[rng.below(pairs.size)])
  match rng.below(4) {
    0 => "{text}{ends[rng.below(ends.size)]}"
    1 => "{pair[0]}{text}{pair[1]}"
    else => text
  }
}

test "however an alphabet is punctuated, it has just its letters, in order" (seed: u16) {
  var rng = random.new(u64(seed))
  for plain in real_alphabets() {
    (has_capitals, printing) = (rng.below(2) == 0, Printing.all[rng.below(4)])
    var printed = List<Text>()
    for group in plain.words() {
      letters = group.split('=').map(letter => {
        if has_capitals { with_capital(letter, printing, plain.contains("ı")) } else { "{letter}" }
      })

      printed.push(punctuated(letters.join("="), edit rng))
    }

    between = [" ", ", ", ";", "; ", ".", ". "][rng.below(6)]
    entered = punctuated(punctuated(printed.join(between), edit rng), edit rng)
    expect boxes(entered) == plain.replace(" ", "|").replace("=", " ")
  }
}

test "marks around an alphabet with no spaces aren't letters" (seed: u8) {
  var rng = random.new(seed)
  entered = punctuated(punctuated(each("abö", "AaBbÖö"), edit rng), edit rng)
  expect boxes(entered) == "a|b|ö"
}

test "the Greek sigma is one letter, however its forms are printed" {
  expect boxes(each("Σσς Ττ", "ΣσςΤτ", "Σ σς, Τ τ", "Σ σ ς, Τ τ", "σς τ", "Σσς τ")) == "σ|τ"
}

fn boxes(entered: Str) -> Text {
  Alphabet.read(entered).groups().map(group => group.join(" ")).join("|")
}

test boxes {
  "Hh Iı İi Jj"   => "h|ı|i|j"
  "Hh I İi Jj"    => "h|ı|i|j"
  "A a=Ä ä B b"   => "a ä|b"
  "Cc Ch ch Dždž" => "c|ch|dž"
  "Rr Ss ß Tt"    => "r|s|ß|t"
  "ЩщЪъьЮю"       => "щ|ъ|ь|ю"
  "Aa Bb Å=aa"    => "aa|bb|å aa"
  "Aa Bb Cc Å=aa" => "a|b|c|å aa"

  // "Ll ll" is two letters if there's no other l.
  "K k L l Ll ll" => "k|l|ll"
  "Kk Ll Ll ll"   => "k|l|ll"
  "Kk Ll ll"      => "k|l|ll"

  // A mark parts letters as a comma does, so it never comes inside a pair.
  "A (a) B b"     => "a|a|b|b"
  "a.b c"         => "a|b|c"
  "a‚ b' ‹c"      => "a‚|b'|‹c"

  // Half isn't enough.
  "Aa Bb c d"     => "aa|bb|c|d"
  "Aa Bb Cc d e"  => "a|b|c|d|e"

  // None of these is a capital followed by its own small letter.
  "aA bB"         => "aa|bb"
  "AA BB"         => "aa|bb"
  "aa bb"         => "aa|bb"
  "Ab Cd"         => "ab|cd"
}

test "a letter that's really entered twice is found among pairs" {
  entered =
    each("Aa Bb Cc a", "A a a B b", "A A a B b", "A, a, Bb, Cc, Dd", "A=a Bb Cc Dd", "AaBbAa")
  expect Alphabet.read(entered).repeated() == "a"
}

test "an alphabet that's all in one case has no capitals to take out" (text: Text) {
  entered = if each(true, false) { unicode.lower(text) } else { unicode.upper(text) }
  bare = entered.chars.map(char => if separates_letters(char) { "," } else { "{char}" }).join("")
  expect Alphabet.read(entered) == Alphabet.of(Printed.split(bare.replace("σς", "σ")))
}
