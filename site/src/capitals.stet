// Schoolbooks print an alphabet as "Аа Бб Вв", or "А а, Б б, В в". This takes the capitals out.
part of alphabet

// If more than half of the letters are a capital with its own small letter, each of those becomes
// the small letter. Any other alphabet is left as it is, so that the Danish "Å=Aa" keeps its "aa".
pub fn Printed.without_capitals(take self) -> Printed {
  pieces = spread_if_alone(@pieces)
  var kept = List<Piece>(), pairs = 0, others = 0, at = 0, rank: Size = 0
  while pieces.get(at) is some(piece) {
    spaced = spaced_pair(pieces, at, @has_dotless_i)
    small: Str? = if spaced is none { joined_pair(piece.text, @has_dotless_i) } else { spaced }
    if small is not none { pairs += 1 } else if not piece.text.is_empty() { others += 1 }

    // The ranks are counted again, since a pair with a space in it had two, and now has one.
    if at > 0 and piece.rank != pieces[at - 1].rank { rank += 1 }
    kept.push(Piece { text: small else piece.text, rank, follows_space: piece.follows_space })
    at += if spaced is none { 1 } else { 2 }
  }

  if pairs <= others { return self }

  // From here on, it's as if only the small letters had been entered.
  letters = folded(kept, @has_dotless_i)
  Printed { has_dotless_i: letters.any(piece => is_turkic(piece.text)), pieces: letters }
}

fn is_pair(capital: Str, small: Str, has_dotless_i: Bool) -> Bool {
  unicode.lower(capital) != capital
    and unicode.lower(small) == small
    and fold_case(capital, has_dotless_i) == fold_case(small, has_dotless_i)
}

// Each of these two returns the pair's small letter.
fn joined_pair(text: Str, has_dotless_i: Bool) -> Str? {
  capital = unicode.first_graphemes(text, unicode.grapheme_count(text) / 2)
  small = text[capital.size..]
  if is_pair(capital, small, has_dotless_i) { small } else { none }
}

fn spaced_pair(pieces: [Piece], at: Int, has_dotless_i: Bool) -> Str? {
  capital = pieces[at]
  small = try pieces.get(at + 1)
  if not (small.follows_space and is_pair(capital.text, small.text, has_dotless_i)) { return none }

  // "Ll ll" is the one letter "ll", unless that would leave the alphabet with no "l".
  single = fold_case(joined_pair(capital.text, has_dotless_i) else return small.text, has_dotless_i)
  mentions = pieces.count(piece => {
    fold_case(joined_pair(piece.text, has_dotless_i) else piece.text, has_dotless_i) == single
  })

  if mentions > 1 { small.text } else { none }
}

fn folded(pieces: [Piece], has_dotless_i: Bool) -> List<Piece> {
  pieces.map(piece => Piece { ..piece, text: fold_case(piece.text, has_dotless_i) })
}

fn is_turkic(text: Str) -> Bool { text.contains("ı") or text.contains("İ") }

// Turkish pairs I with ı and İ with i, unlike every other language.
fn fold_case(text: Str, has_dotless_i: Bool) -> Text {
  composed = unicode.nfc(text)
  if has_dotless_i {
    return unicode.fold_simple(composed.replace("I", "ı").replace("İ", "i"))
  }

  unicode.fold_simple(composed)
}
