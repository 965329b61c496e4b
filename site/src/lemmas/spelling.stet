// The rules for spelling a name, and the order that they give. Only proofs use them. They are kept
// apart from the code that they judge, so that one slip can't change both.
part of alphabet

// The rules that `spell` is held to, for a text that has been folded. `in_word` says that something
// has been spelled since the last gap.
spec fn spelling(alphabet: Alphabet, text: Str, in_word: Bool) -> [Symbol] {
  decreases text.size

  if text.is_empty() { return [] }
  (symbols, size) = beginning(alphabet, text, in_word)
  prove is_utf8(text[size..])
  symbols + spelling(alphabet, text[size..], ends_in_word(symbols, in_word))
}

spec fn ends_in_word(symbols: [Symbol], otherwise: Bool) -> Bool {
  last = symbols.last() else return otherwise
  last.tier != gap_tier
}

// What the text begins with, and how many bytes that takes.
spec fn beginning(alphabet: Alphabet, text: Str, in_word: Bool) -> ([Symbol], Int) {
  require not text.is_empty()
  claim 0 < result.1 <= text.size
  claim is_utf8(text[result.1..])

  if alphabet.first_letter(text) is some(letter) {
    return ([Symbol { tier: letter_tier, rank: letter.rank }], letter.spelling.size)
  }

  end = text.skip(0, digits)
  if end > 0 {
    number = text[text.skip(0, zero)..end]
    return ([Symbol { tier: number_tier, rank: number.size, text: number }], end)
  }

  char = text.chars.first() else never
  size = "{char}".size
  if unicode.is_letter(char) {
    if alphabet.without_accent(char, text) is some(plain) { return (plain, size) }
    return ([Symbol { tier: stray_tier, text: "{char}" }], size)
  }

  if separates_words(char) and in_word { ([Symbol { tier: gap_tier }], size) } else { ([], size) }
}

// The text is these letters and nothing else.
spec fn is_written_in(alphabet: Alphabet, text: Str, word: [Letter]) -> Bool {
  decreases word.size

  first = word.first() else return text.is_empty()
  rest = text.strip_prefix(first.spelling) else return false
  alphabet.first_letter(text) == first
    and is_utf8(rest)
    and is_written_in(alphabet, rest, word[1..])
}

// Two words file as their letters were entered, going by the first that differ.
pub proof fn words_file_by_rank(
  alphabet: Alphabet,
  one: Str,
  other: Str,
  ones: [Letter],
  others: [Letter],
) {
  require is_written_in(alphabet, alphabet.fold(one), ones)
  require is_written_in(alphabet, alphabet.fold(other), others)
  claim (alphabet.spell(one) < alphabet.spell(other)) == (ranks(ones) < ranks(others))

  spelled_by_rank(alphabet, alphabet.fold(one), ones, false)
  spelled_by_rank(alphabet, alphabet.fold(other), others, false)
  compare_by_rank(ones, others)
}

// The end of a word files first, then numbers, then the alphabet's letters, and then any others.
// Of two numbers, the one with fewer digits is first.
pub proof fn kinds_file_in_turn(number: Text, longer: Text, rank: Size, stray: Text) {
  require number.size < longer.size
  claim Symbol { tier: gap_tier }
    < Symbol { tier: number_tier, rank: number.size, text: number }
    < Symbol { tier: number_tier, rank: longer.size, text: longer }
    < Symbol { tier: letter_tier, rank }
    < Symbol { tier: stray_tier, text: stray }
}

spec fn ranks(word: [Letter]) -> [Size] { word.map(letter => letter.rank) }

spec fn symbols_of(word: [Letter]) -> [Symbol] {
  word.map(letter => Symbol { tier: letter_tier, rank: letter.rank })
}

proof fn spelled_by_rank(alphabet: Alphabet, text: Str, word: [Letter], in_word: Bool) {
  require is_written_in(alphabet, text, word)
  decreases word.size
  claim spelling(alphabet, text, in_word) == symbols_of(word)

  if word.is_empty() { return }
  size = beginning(alphabet, text, true).1
  spelled_by_rank(alphabet, text[size..], word[1..], true)
}

proof fn compare_by_rank(ones: [Letter], others: [Letter]) {
  claim (symbols_of(ones) < symbols_of(others)) == (ranks(ones) < ranks(others))

  if ones.size > 0 and others.size > 0 { compare_by_rank(ones[1..], others[1..]) }
}
