// An alphabet as someone entered it, and the order that it gives to words.
import unicode

part capitals, printing, spelling, lemmas/spelling

// A letter may be several characters long, as the Czech "ch" is. Letters that file as one, which
// are entered as "a=ä", share a rank.
pub data Letter { spelling: Text, rank: Size }

pub type Alphabet {
  pub readonly letters: List<Letter>,
  has_dotless_i: Bool,
  reads_thousands: Bool = true,
}
  claim every letter in @letters { not letter.spelling.is_empty() }

// The alphabet has each spelling in each of the groups, ranked by the group's position, and no
// other.
spec fn lists(letters: [Letter], groups: [Str]) -> Bool {
  every letter: Letter { letters.has(letter) == is_listed(letter, groups) }
}

spec fn is_listed(letter: Letter, groups: [Str]) -> Bool {
  letter.rank < groups.size
    and not letter.spelling.is_empty()
    and groups[letter.rank].parts('=').has(letter.spelling)
}

spec fn has_letters_of(alphabet: Alphabet, entered: Str) -> Bool {
  words = unicode.words(fold_case(entered, alphabet.has_dotless_i).replace(",", " "))
  alphabet.has_dotless_i == (entered.contains("ı") or entered.contains("İ"))
    and if words.size == 1 and not words[0].contains("=") {
      lists(alphabet.letters, characters(words[0]))
    } else {
      lists(alphabet.letters, words)
    }
}

pub fn Alphabet.read(entered: Str) -> Alphabet {
  claim has_letters_of(result, bare_letters(entered))

  Alphabet.read_literally(bare_letters(entered))
}

// What an earlier version of the page didn't understand. Saved moves may still go by its order.
// The one that misread capitals misread the marks too.
pub table Misreading | subject: Str {
  marks              | "the marks in alphabets and numbers"
  capitals           | "an alphabet's capitals"
}

pub fn Alphabet.misread(entered: Str, misreading: Misreading) -> Alphabet {
  text = if misreading is :marks { without_capitals(entered) } else { entered }
  Alphabet { ..Alphabet.read_literally(text), reads_thousands: false }
}

// Letters are separated by spaces or commas. Without any, each character is a letter.
fn Alphabet.read_literally(entered: Str) -> Alphabet {
  claim has_letters_of(result, entered)

  has_dotless_i = is_turkic(entered)
  text = fold_case(entered, has_dotless_i).replace(",", " ")
  var groups = unicode.words(text)
  if groups is [only] and not only.contains("=") { groups = characters(only) }
  Alphabet { letters: ranked(groups), has_dotless_i }
}

fn is_turkic(entered: Str) -> Bool { entered.contains("ı") or entered.contains("İ") }

fn characters(text: Str) -> List<Str> { unicode.graphemes(text).list() }

fn ranked(groups: [Str]) -> List<Letter> {
  claim lists(result, groups)
  claim every letter in result { not letter.spelling.is_empty() }

  var letters = List<Letter>()
  for rank, group in groups {
    spellings = group.split('=').list()
    for at, spelling in spellings {
      invariant every letter: Letter {
        letters.has(letter)
          == (is_listed(letter, groups[..rank])
            or (letter.rank == rank
              and not letter.spelling.is_empty()
              and spellings[..at].has(letter.spelling)))
      }

      if not spelling.is_empty() { letters.push(Letter { spelling, rank }) }
    }
  }

  letters
}

// Turkish pairs I with ı and İ with i, unlike every other language.
fn fold_case(text: Str, has_dotless_i: Bool) -> Text {
  composed = unicode.nfc(text)
  if has_dotless_i {
    return unicode.fold_simple(composed.replace("I", "ı").replace("İ", "i"))
  }

  unicode.fold_simple(composed)
}

// The spellings that share each rank, in order.
pub fn Alphabet.groups(self) -> List<List<Text>> {
  var by_rank = Map<Size, List<Text>>()
  for letter in @letters { by_rank.get_or_insert(letter.rank, []).push(letter.spelling) }
  by_rank.values()
}

// The first letter that was entered twice, which leaves its place in doubt.
pub fn Alphabet.repeated(self) -> Text? {
  claim (result is none) == @letters.all_distinct(letter => letter.spelling)

  for at, letter in @letters {
    if @letters[..at].any(earlier => earlier.spelling == letter.spelling) { return letter.spelling }
  }

  none
}
