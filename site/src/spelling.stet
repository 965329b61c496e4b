// Spells a name in an alphabet, with its numbers and accents, so that names can be compared.
part of alphabet

// A text is spelled as a list of symbols. A number's rank is how many digits it has, so that 9
// comes before 10.
pub data Symbol { tier: Int, rank: Int = 0, text: Text = "" }

pub Symbol is Ordered

// The gap between words files first, then numbers, then the alphabet's own letters, and last any
// letters that it lacks.
const gap_tier = 0
const number_tier = 1
const letter_tier = 2
const stray_tier = 3

// The longest letter that the text begins with, so that "ch" is never read as "c" and "h".
fn Alphabet.first_letter(self, text: Str) -> Letter? {
  claim if result is some(found) { @letters.has(found) and text.starts_with(found.spelling) }
  claim every letter in @letters {
    if text.starts_with(letter.spelling) {
      result is some(found) and found.spelling.size >= letter.spelling.size
    }
  }

  var longest: Letter? = none
  for letter in @letters {
    if not text.starts_with(letter.spelling) { continue }
    if longest is some(found) and found.spelling.size >= letter.spelling.size { continue }
    longest = letter
  }

  longest
}

const digits = ascii_set("0123456789")
const zero = ascii_set("0")

pub fn Alphabet.in_small_letters(self, text: Str) -> Text { fold_case(text, @has_dotless_i) }

// The text in small letters, with each number as an unbroken run of digits.
fn Alphabet.fold(self, text: Str) -> Text {
  small = @in_small_letters(text)
  if small.find_in(digits) is none { small } else { without_thousands_marks(small) }
}

// Such a mark has one to three digits before it, and exactly three after.
fn without_thousands_marks(text: Str) -> Text {
  var kept = "", digits_before = 0
  for (at, char) in unicode.char_indices(text) {
    rest = text[at + "{char}".size..]
    is_mark = 1 <= digits_before <= 3
      and (char is ',' | '.' or unicode.category(char) is :space_separator)
      and rest.bytes.skip(0, digits) == 3

    if not is_mark { kept.push_char(char) }
    digits_before = if char.is_digit() { digits_before + 1 } else { 0 }
  }

  kept
}

// Texts file in the order of their spellings, word by word. Case and punctuation don't count.
pub fn Alphabet.spell(self, text: Str) -> List<Symbol> {
  spec whole = spelling(self, @fold(text), false)
  claim result == if ends_in_word(whole, true) { whole } else { whole[..whole.size - 1] }

  @spell_as_written(@fold(text))
}

// This takes the text as it stands, so a mark between two digits parts two numbers.
pub fn Alphabet.spell_as_written(self, text: Str) -> List<Symbol> {
  spec whole = spelling(self, text, false)
  claim result == if ends_in_word(whole, true) { whole } else { whole[..whole.size - 1] }

  var symbols = List<Symbol>(), rest: Str = text
  while not rest.is_empty() {
    invariant symbols + spelling(self, rest, ends_in_word(symbols, false))
      == spelling(self, text, false)

    rest = rest[@read_symbol(rest, edit symbols)..]
  }

  if symbols.last()?.tier == gap_tier { _ = symbols.pop() }
  symbols
}

// Adds whatever the text begins with, and returns how many bytes that took.
fn Alphabet.read_symbol(self, text: Str, edit symbols: List<Symbol>) -> Size {
  require not text.is_empty()
  spec expected = beginning(self, text, ends_in_word(old symbols, false))
  claim symbols == old symbols + expected.0 and result == expected.1

  if @first_letter(text) is some(letter) {
    symbols.push(Symbol { tier: letter_tier, rank: letter.rank })
    return letter.spelling.size
  }

  end = text.bytes.skip(0, digits)
  if end > 0 {
    significant = text[text.bytes.skip(0, zero)..end]
    symbols.push(Symbol { tier: number_tier, rank: significant.size, text: significant })
    return end
  }

  char = text.chars.first() else panic("the text is empty")
  if unicode.is_letter(char) {
    symbols.extend(@without_accent(char, text) else [Symbol { tier: stray_tier, text: "{char}" }])
  } else if separates_words(char) and symbols.last() is some(last) and last.tier != gap_tier {
    symbols.push(Symbol { tier: gap_tier })
  }

  "{char}".size
}

fn separates_words(char: Char) -> Bool {
  char is '-' | '–' | '—' | '/' | ',' or unicode.trim("{char}").is_empty()
}

// An "é" that the alphabet doesn't list files as "e", and a "ß" as "ss".
fn Alphabet.without_accent(self, char: Char, text: Str) -> List<Symbol>? {
  spec parts = @stand_ins(char, text)
  claim (result is not none) == every part in parts { @first_letter(part) is not none }
  claim if result is some(found) {
    found.size == parts.size and every at, part in parts {
      @first_letter(part) is some(letter)
        and found[at] == Symbol { tier: letter_tier, rank: letter.rank }
    }
  }

  var symbols = List<Symbol>()
  for part in @stand_ins(char, text) {
    letter = try @first_letter(part)
    symbols.push(Symbol { tier: letter_tier, rank: letter.rank })
  }

  symbols
}

// A letter keeps as many of its accents as the alphabet allows, so "ấ" files as "â" if that's
// listed. The text begins with the letter, and may have more of its accents after it.
fn Alphabet.stand_ins(self, char: Char, text: Str) -> List<Text> {
  (plain, accents) = (plain_letters(char), accents_in(unicode.first_graphemes(text, 1)))
  if accents.size < 2 { return plain }
  simpler = @letters.filter(letter => {
    letter.spelling.chars.list() is [only]
      and plain_letters(only) == plain
      and accents_in(letter.spelling).all(accent => accents.has(accent))
  })

  nearest = simpler.max_by(letter => accents_in(letter.spelling).size) else return plain
  [nearest.spelling]
}

fn accents_in(text: Str) -> List<Char> {
  unicode.nfd(text).chars.filter(part => not unicode.is_letter(part))
}

fn plain_letters(char: Char) -> List<Text> {
  unicode.nfkd(unicode.fold_full("{char}")).chars.filter(unicode.is_letter).map(part => "{part}")
}

// The letters in a text that this alphabet has no place for.
pub fn Alphabet.strays(self, text: Str) -> List<Text> {
  @spell(text).filter(symbol => symbol.tier == stray_tier).map(symbol => symbol.text)
}
