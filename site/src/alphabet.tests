import random

const english = "abcdefghijklmnopqrstuvwxyz"

// Each word files strictly before the next.
fn is_ascending(entered: Str, words: [Str]) -> Bool {
  alphabet = Alphabet.read(entered)
  every at in 1..words.size { alphabet.spell(words[at - 1]) < alphabet.spell(words[at]) }
}

fn files_alike(entered: Str, a: Str, b: Str) -> Bool {
  Alphabet.read(entered).spell(a) == Alphabet.read(entered).spell(b)
}

test "the entered order decides, and not Unicode's" {
  expect is_ascending("c b a", ["c", "cb", "ca", "b", "a"])
  expect is_ascending("д, е, ё, ж", ["Дед", "Еж", "Ёж", "Же"])
  expect is_ascending("a z å ä ö", ["a", "z", "Å", "ä", "Ö"])
}

test "a letter of two characters has its own place" {
  expect is_ascending("a c h ch i z", ["ca", "cz", "ha", "hz", "Cha", "i"])
}

test "letters joined by = file as one" {
  expect files_alike("a b=c d", "Cab", "bac")
  expect is_ascending("a b=c d", ["ca", "bd", "d"])
}

test "case, punctuation and unlisted accents don't count" {
  expect files_alike(english, "  “O'Brien,Émile!” ", "obrien emile")
  expect files_alike(english, "Straße", "STRASSE")
  expect files_alike("и й к", "и\u{306}", "Й")
  expect is_ascending("и й к", ["ик", "йи"])
}

test "a Turkish alphabet tells I from İ" {
  expect is_ascending("h ı i k z", ["hz", "Iz", "İk", "iz"])
  expect is_ascending("H I İ K Z", ["hz", "ız", "ik"])
}

test "words file one at a time, and numbers by their size" {
  expect is_ascending(english, ["", "2 cats", "010 cats", "1984", "de", "De-Vries", "Deaver"])
  expect is_ascending(english, ["Book 9", "Book 10", "Book a"])
}

test "a letter from another alphabet files last, and is reported" {
  expect is_ascending("а б в я", ["ба", "бя", "бa"])
  expect Alphabet.read("а б в").strays("Бaба, 2") == ["a"]
}

expect Alphabet.read("a b=c C d").repeated() == "c"
expect Alphabet.read("a c ch").repeated() is none

test "any alphabet can spell any text" (entered: Text, text: Text) {
  expect Alphabet.read(entered).spell(text).first()?.tier != gap_tier
}

test "words file as their letters' positions do" (seed: u8, a: List<u8>, b: List<u8>) {
  var letters: List<Text> = ["а", "б", "ж", "я", "a", "z", "č"], rng = random.new(seed)
  rng.shuffle(edit letters)
  alphabet = Alphabet.read(letters.join(" "))
  (first, second) = (a.map(n => Int(n) % 7), b.map(n => Int(n) % 7))
  first_word = first.map(at => letters[at]).join("")
  second_word = unicode.upper(second.map(at => letters[at]).join(""))
  expect (alphabet.spell(first_word) < alphabet.spell(second_word)) == (first < second)
}
