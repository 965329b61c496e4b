import test_tabs { BrowserTab, css, open_tab, role }
import ./pages { drawn, open_small, open_with, tap, tap_each }

with test_tabs

fn reshelve_one_book(tab: BrowserTab) {
  tab.click(role(:tab, "Tonight"))
  tap_each(tab, ["Start reshelving", "Done", "Close up"])
}

test "the books end in the order of the alphabet that she enters" {
  tab = open_small(5, "10: a1 b1 c1")
  tab.click(role(:tab, "Alphabets"))
  tab.click("Change English")
  tab.type("Alphabet", "C, a=ä, b")
  expect tab.texts(css("dialog .letters span")) == ["c", "a ä", "b"]
  tab.click("Save")
  reshelve_one_book(tab)
  expect drawn(tab) == "|CAB|"
}

test "the languages are shelved in the order that she puts them" {
  tab = open_with(50, "Shelf 10\n|Я|Bulgarian|1\n|Б|Russian|1\n|В|Russian|1")
  tab.click(role(:tab, "Alphabets"))
  expect tab.texts(css(".entry small"))[..3] == ["· 1 book", "· 2 books", "· 0 books"]
  tab.press_in(css("li:first-child button:not([aria-label^=Change])"), "space")
  tab.press("down")
  tab.press("space")
  reshelve_one_book(tab)
  expect drawn(tab) == "|БВЯ|"
}

test "a known language brings its alphabet, whether it's picked or typed" {
  tab = open_tab("/")
  tab.click(role(:tab, "Alphabets"))
  tab.click("Add a language")
  tab.type("Name", "swe")
  tab.click(role(:option, "Swedish"))
  expect tab.value("Alphabet").ends_with("z å ä ö")
  tab.click("Save")

  tab.click("Add a language")
  tab.type("Name", "Polish")
  tab.focus("Alphabet")
  tab.click("Save")
  expect tab.texts(css(".entry b"))[4..] == ["Czech", "Swedish", "Polish"]
}

test "a language needs a name of its own, and each letter once" {
  tab = open_tab("/")
  tab.click(role(:tab, "Alphabets"))
  tab.click("Add a language")
  for (name, letters, complaint) in [
    (" ", "a b", "The language needs a name."),
    ("ENGLISH", "a b", "English is already listed."),
    ("Elvish", " ", "Enter the alphabet's letters, in order."),
    ("Elvish", "a b A", "“a” is in the alphabet twice."),
  ] {
    tab.type("Name", name)
    tab.type("Alphabet", letters)
    tab.click("Save")
    expect tab.texts(css("dialog .alert")) == [complaint]
  }
}

test "only a language with no books can be removed" {
  tab = open_small(5, "10: a1")
  tab.click(role(:tab, "Alphabets"))
  tab.click("Change English")
  expect not tab.is_visible("Remove")
  tab.click("Close")
  tab.click("Change Russian")
  tab.click("Remove")
  expect tab.texts(css(".entry b")) == ["Bulgarian", "English", "German", "Czech"]
}

test "a Latin letter in a Bulgarian title is pointed out, until it's corrected" {
  tab = open_with(50, "Shelf 10\n|Мope|Bulgarian|1\n|Café|English|1")
  tab.click("1 book has a letter from outside the alphabet")
  expect tab.texts(css(".strays li")) == ["Мope: “o” isn't in the Bulgarian alphabet."]
  tab.click(css(".strays button"))
  tab.type("Title", "Море")
  tab.click("Save")
  expect not tab.is_visible(css(".strays"))
}

const printed_polish = "Aa Ąą Bb Cc Ćć Dd Ee Ęę Ff Gg Hh Ii Jj Kk Ll Łł Mm Nn Ńń Oo Óó Pp Qq Rr Ss Śś Tt Uu Vv Ww Xx Yy Zz Źź Żż"

fn enter_language(tab: BrowserTab, name: Str, letters: Str) {
  tab.click(role(:tab, "Alphabets"))
  tab.click("Add a language")
  tab.type("Name", name)
  tab.type("Alphabet", letters)
}

const polish_books = """
  Shelf 20
  Lem, Stanisław | Solaris | Polski | 2
  Łysiak, Waldemar | Szachista | Polski | 2
  Miłosz, Czesław | Dolina Issy | Polski | 2
  """

test "Polish that's pasted with its capitals files Łysiak between Lem and Miłosz" {
  set_time_limit(120s)
  tab = open_small(30, "20:")
  enter_language(tab, "Polski", printed_polish)
  tap_each(tab, ["Save", "Shelves", "Edit as a list"])
  tab.type("List of books", polish_books)
  tap_each(tab, ["Use this list", "Tonight"])
  expect tab.texts(css(".verdict h2")) == ["Everything is in order"]
  expect not tab.is_visible(css(".strays"))
}

test "a capital and its small letter share a box, which shows the small one" {
  set_time_limit(120s)
  tab = open_small(30, "20:")
  for at, (letters, boxes) in [
    ("Аа Бб Вв", "а|б|в"),
    ("А а, Б б, В в", "а|б|в"),
    ("АаБбВв", "а|б|в"),
    ("Щщ Ъъ ь Юю", "щ|ъ|ь|ю"),
    ("Aa=Ää Hh CHch Ii", "a ä|h|ch|i"),
    ("A B C Å=Aa", "a|b|c|å aa"),
  ] {
    enter_language(tab, "Language {at}", letters)
    expect tab.texts(css("dialog .letters span")).join("|") == boxes
    tab.click("Save")
    expect tab.texts(css(".entry b")).last() == "Language {at}"
    expect tab.texts(css("li:last-child .letters span")).join("|") == boxes
  }
}

test "capitals, marks and both sigmas can all be in one alphabet" {
  tab = open_small(30, "30:")
  enter_language(tab, "Mixed", "(Aa=Ää); Bb. «CHch», Σσς.")
  expect tab.texts(css("dialog .letters span")) == ["a ä", "b", "ch", "σ"]
  tab.click("Save")
  expect tab.texts(css("li:last-child .letters span")) == ["a ä", "b", "ch", "σ"]
}

test "a pair that's entered twice is refused" {
  tab = open_small(30, "20:")
  enter_language(tab, "Elvish", "Аа Бб Аа")
  expect tab.has_text(css("dialog small"), "Capitals may be included")
  tab.click("Save")
  expect tab.texts(css("dialog .alert")) == ["“а” is in the alphabet twice."]
}

// Adds the language and one shelf of its books, and returns the alphabet's boxes.
fn enter_shelf(tab: BrowserTab, language: Str, letters: Str, books: [Str]) -> List<Text> {
  enter_language(tab, language, letters)
  tap(tab, "Save")
  boxes = tab.texts(css("li:last-child .letters span"))
  tap_each(tab, ["Shelves", "Edit as a list"])
  tab.type("List of books", "Shelf 30\n{books.map(book => "{book} | {language} | 2").join("\n")}")
  tap_each(tab, ["Use this list", "Tonight"])
  boxes
}

const printed_swedish =
  "A, B, C, D, E, F, G, H, I, J, K, L, M, N, O, P, Q, R, S, T, U, V, W, X, Y, Z, Å, Ä, Ö"

test "Swedish that's copied from a sentence files Östergren after Strindberg" {
  set_time_limit(120s)
  letters = each(
    "{printed_swedish}.",
    "{printed_swedish.replace(",", ";")}.",
    "\"{printed_swedish}\"",
    "„{printed_swedish}.“",
    printed_swedish.replace("W", "(W)"),
  )

  tab = open_small(30, "30:")
  books: List<Str> = ["Strindberg, August | Hemsöborna", "Östergren, Klas | Gentlemen"]
  expect enter_shelf(tab, "Swedish", letters, books).join(" ")
    == "a b c d e f g h i j k l m n o p q r s t u v w x y z å ä ö"
  expect tab.texts(css(".verdict h2")) == ["Everything is in order"]
}

test "Greek that's printed with both its small sigmas files Σεφέρης before Ταχτσής" {
  set_time_limit(120s)
  tab = open_small(30, "30:")
  letters = "Αα Ββ Γγ Δδ Εε Ζζ Ηη Θθ Ιι Κκ Λλ Μμ Νν Ξξ Οο Ππ Ρρ Σσς Ττ Υυ Φφ Χχ Ψψ Ωω."
  books: List<Str> = ["Σεφέρης, Γιώργος | Ποιήματα", "Ταχτσής, Κώστας | Το τρίτο στεφάνι"]
  expect enter_shelf(tab, "Greek", letters, books).join(" ")
    == "α β γ δ ε ζ η θ ι κ λ μ ν ξ ο π ρ σ τ υ φ χ ψ ω"
  expect tab.texts(css(".verdict h2")) == ["Everything is in order"]
  expect not tab.is_visible(css(".strays"))
}
