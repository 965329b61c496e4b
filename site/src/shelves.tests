import test_tabs { BrowserTab, css, open_tab, role }
import ./pages { drawn, edit_unheard, open_small, saved_text, tap, tap_each }

with test_tabs

fn open_shelves(shelves: Str) -> BrowserTab {
  tab = open_small(5, shelves)
  tab.click(role(:tab, "Shelves"))
  tab
}

fn enter(tab: BrowserTab, field: Str, text: Str) {
  tab.type(field, text)
  tab.press("enter")
}

test "books are added one after another, keeping their language and thickness" {
  tab = open_shelves("10: a1 10:")
  tab.click("Add books to shelf 2")
  tab.type("Author", " Вазов,  Иван ")
  tab.type("Thickness in cm", "3,5")
  tab.type("Language", "Russian")
  enter(tab, "Title", "Под игото")
  expect tab.is_visible("Added Под игото (Вазов).") and tab.is_focused("Author")
  enter(tab, "Title", "Z")
  tab.click("Close")

  expect tab.texts(css(".entry")) == ["A 1 cm", "Под игото Вазов, Иван 3.5 cm", "Z 3.5 cm"]
  expect tab.count(css(".entry.language-1")) == 2
  expect tab.texts(css(".heading .room")) == ["9 cm free", "3 cm free"]
  tab.reload()
  expect drawn(tab) == "|A|ВазовZ"
}

test "a book needs a title and a thickness, and a half-filled form changes nothing" {
  tab = open_shelves("10: a1")
  tab.click("Add books to shelf 1")
  enter(tab, "Title", "  ")
  expect tab.is_visible("The book needs a title.")
  tab.type("Title", "B")
  enter(tab, "Thickness in cm", "0")
  expect tab.is_visible("A thickness is a number of centimeters, from 0.1 to 30.")
  tab.press("escape")
  expect drawn(tab) == "|A|"
  tab.click("Add books to shelf 1")
  expect tab.value("Title") == ""
}

test "a book is changed or removed from the list or from the picture" {
  tab = open_shelves("10: a1 b1 c1")
  tab.click("Change B")
  tab.type("Thickness in cm", "9")
  enter(tab, "Title", "Q")
  expect drawn(tab) == "|AQC|" and tab.texts(css(".heading .room")) == ["1 cm too much"]

  tab.click(css(".book[data-book='3']"))
  expect tab.value("Title") == "C"
  tab.click("Remove")
  expect drawn(tab) == "|AQ|"
}

test "a book is carried along its shelf or to the next by its handle" {
  tab = open_shelves("10: a1 b1 c1 10: d1")
  handle = css("li:has([aria-label='Change A']) button:not([aria-label='Change A'])")
  for (keys, expected) in [(["down"], "|BAC|D"), (["right"], "|BC|DA")] {
    tab.press_in(handle, "space")
    for key in keys { tab.press(key) }
    tab.press("space")
    expect drawn(tab) == expected
  }
}

test "a book is added to the basket, changed, carried to a shelf and back, and removed" {
  tab = open_shelves("10: a1")
  tab.click("Add books to the basket")
  enter(tab, "Title", "B")
  tab.click("Close")
  expect drawn(tab) == "B|A|" and tab.texts(css(".heading .room")) == ["3 cm free", "9 cm free"]

  tab.click("Change B")
  enter(tab, "Thickness in cm", "6")
  expect tab.texts(css(".heading .danger")) == ["1 cm too much"]

  handle = css("li:has([aria-label='Change B']) button:not([aria-label='Change B'])")
  for (key, expected) in [("right", "|BA|"), ("left", "B|A|")] {
    tab.press_in(handle, "space")
    for next in [key, "space"] { tab.press(next) }
    expect drawn(tab) == expected
  }

  remove(tab, "B")
  expect drawn(tab) == "|A|"
}

test "widths are kept, and one that can't be read is turned down" {
  tab = open_shelves("10: a1")
  enter(tab, "Width of shelf 1", "12,5")
  enter(tab, "Basket width", "7")
  enter(tab, "Width of shelf 1", "wide")
  expect tab.is_visible("A width is a number of centimeters, up to 1000.")
  expect tab.value("Width of shelf 1") == "12.5"
  expect tab.texts(css(".scene .room")) == ["11.5 cm free", "Basket: 0 of 7 cm used"]
}

test "shelves are added, and only an empty one can be removed" {
  tab = open_shelves("7: 10: a1")
  tab.click("Add a shelf")
  expect tab.value("Width of shelf 3") == "10" and not tab.is_visible("Remove shelf 2")
  tab.click("Remove shelf 1")
  expect tab.texts(css(".heading .room")) == ["9 cm free", "10 cm free"]
}

fn remove(tab: BrowserTab, title: Str) {
  tab.click("Change {title}")
  tab.click("Remove")
}

fn mark_out(tab: BrowserTab, title: Str) {
  tab.click("Change {title}")
  tab.click("Mark as out")
}

test "a book that's out takes no room and isn't counted, until it's handed back" {
  tab = open_shelves("4: c2 a1 d1 b2")
  for title in ["C", "D"] { mark_out(tab, title) }
  tab.reload()
  expect drawn(tab) == "|AB|" and tab.is_visible("Everything is in order")
  tab.click("Alphabets")
  expect tab.has_text(css(".entry.language-2"), "· 2 books")

  tab.click("Shelves")
  expect tab.texts(css(".out b")) == ["C", "D"]
  tap(tab, "Handed back D")
  expect drawn(tab) == "D|AB|" and tab.texts(css(".out b")) == ["C"]
  tap(tab, "Remove C")
  expect not tab.is_visible("Out")
  mark_out(tab, "D")
  expect drawn(tab) == "|AB|" and tab.texts(css(".out b")) == ["D"]
}

test "a language can't be removed while one of its books is out" {
  tab = open_shelves("4: a1")
  mark_out(tab, "A")
  for label in ["Alphabets", "Change English"] { tab.click(label) }
  expect not tab.is_visible("Remove")
  for label in ["Close", "Shelves", "Remove A", "Alphabets", "Change English"] { tab.click(label) }
  expect tab.is_visible("Remove")
}

test "clearing the shelves clears the basket and Out too" {
  tab = open_shelves("4: a1 b1")
  for title in ["A", "B"] { mark_out(tab, title) }
  for label in ["Handed back A", "Start over", "Clear shelves", "Clear"] { tab.click(label) }
  expect tab.count(css(".entry")) == 0
}

test "edits can be undone and redone" {
  tab = open_shelves("10: a1 b1")
  expect tab.is_disabled("Undo")
  remove(tab, "A")
  tab.click("Undo")
  expect drawn(tab) == "|AB|"
  tab.click("Redo")
  expect drawn(tab) == "|B|"
}

test "Undo can't take back a finished evening, or another tab's edit" {
  tab = open_shelves("10: c1 b1 a1 d1 e1")
  remove(tab, "C")
  tab.click(role(:tab, "Tonight"))
  tap_each(tab, ["Start reshelving", "Done", "Close up"])
  expect tab.is_disabled("Undo")

  tab.click(role(:tab, "Shelves"))
  remove(tab, "D")
  other = open_tab("/")
  other.click(role(:tab, "Shelves"))
  remove(other, "E")
  expect tab.is_disabled("Undo") and drawn(tab) == "|AB|"
}

test "a form closes if another tab changes the library under it" {
  tab = open_shelves("10: a1 10:")
  tab.click("Add books to shelf 2")
  expect tab.is_visible("Add book")
  other = open_tab("/")
  other.click(role(:tab, "Shelves"))
  other.click("Remove shelf 2")
  expect not tab.is_visible("Add book")
}

test "a list replaces the shelves, once its mistakes are mended" {
  tab = open_shelves("10: a1.5")
  tab.click("Edit as a list")
  expect tab.value("List of books") == "Shelf 10 cm\n | A | English | 1.5"
  tab.type("List of books", "Shelf 8\n|C|English|1\nShelf 9\n|B|English|thin")
  tab.click("Use this list")
  expect tab.is_visible("Line 4: A thickness is a number of centimeters, from 0.1 to 30.")
  expect drawn(tab) == "|A|"

  tab.type("List of books", "Shelf 8\n|C|English|1\nShelf 9\n|B|English|3")
  tab.click("Use this list")
  expect drawn(tab) == "|C|B" and tab.texts(css(".heading .room")) == ["7 cm free", "6 cm free"]
}

test "clearing the shelves and loading the example both ask first" {
  tab = open_shelves("10: a1")
  tab.click("Start over")
  tab.click("Clear shelves")
  tab.press("escape")
  expect drawn(tab) == "|A|"
  tab.click("Start over")
  tab.click("Clear shelves")
  tab.click("Clear")
  expect drawn(tab) == "||" and tab.value("Width of shelf 1") == "10"

  tab.click("Start over")
  tab.click("Load example")
  expect drawn(tab) == "||"
  tab.click("Replace")
  expect tab.count(css(".book")) == 40
}

test "a newcomer goes from the example to empty shelves of her own" {
  tab = open_tab("/")
  tab.click("enter your own books")
  expect tab.count(css(".book")) == 0 and tab.is_visible("Add books to shelf 3")
  tab.click(role(:tab, "Tonight"))
  expect tab.is_visible("The shelves are empty") and not tab.is_visible("enter your own books")
}

test "Escape lets the keyboard out of the list, and doesn't throw it away" {
  tab = open_shelves("10: a1")
  tab.click("Edit as a list")
  tab.type("List of books", "Shelf 8")
  tab.press("escape")
  tab.press("tab")
  expect tab.value("List of books") == "Shelf 8" and tab.is_focused("Close")
}

const not_saved = "That change wasn't saved, because another tab changed the library first."

test "she isn't told that a book was removed when another tab got in first" {
  tab = open_shelves("10: a1 b1")
  edit_unheard(tab)
  remove(tab, "A")
  expect drawn(tab) == "|AB|"
  expect not tab.is_visible("Removed A.") and tab.is_visible(not_saved)

  remove(tab, "A")
  expect drawn(tab) == "|B|" and tab.is_visible("Removed A.")
}

type Edit = add_book | change_book | set_width | add_shelf | undo | add_language | use_list

fn make(tab: BrowserTab, wanted: Edit) {
  match wanted {
    :add_book | :change_book => {
      tab.click(if wanted is :add_book { "Add books to shelf 1" } else { "Change A" })
      enter(tab, "Title", "Z")
    }
    :set_width => enter(tab, "Width of shelf 1", "12")
    :add_shelf => tab.click("Add a shelf")
    :undo => tab.click("Undo")
    :add_language => {
      for label in ["Alphabets", "Add a language"] { tab.click(label) }
      tab.type("Name", "Polish")
      tab.press_in("Save", "enter")
    }
    :use_list => {
      tab.click("Edit as a list")
      tab.type("List of books", "Shelf 8")
      tab.click("Use this list")
    }
  }
}

test "every edit is either saved, or she's told that it wasn't" {
  set_time_limit(120s)
  tab = open_shelves("10: a1")
  tab.click("Add a shelf")
  is_beaten = each(true, false)
  if is_beaten { edit_unheard(tab) }
  before = saved_text(tab)

  make(tab, each(Edit.all))
  expect (saved_text(tab) == before) == is_beaten
  expect tab.is_visible(not_saved) == is_beaten
}

fn widths(tab: BrowserTab) -> List<Text> {
  List.filled_by(tab.count(css(".board")), at => tab.value("Width of shelf {at + 1}"))
}

test "a double click on Remove shelf removes just that shelf" {
  tab = open_shelves("30: alice2 40: 50: 60: beloved2")
  tab.double_click("Remove shelf 2")
  expect widths(tab) == ["30", "50", "60"]
  test_tabs.wait(1s)
  tab.click("Undo")
  expect widths(tab) == ["30", "40", "50", "60"]
}

test "two clicks a second apart remove two shelves" {
  tab = open_shelves("30: alice2 40: 50: 60: beloved2")
  for _ in 0..2 { tap(tab, "Remove shelf 2") }
  expect widths(tab) == ["30", "60"]
}

test "two quick clicks remove one shelf, even if the browser doesn't take them for a double click" {
  tab = open_shelves("30: alice2 40: 50: 60: beloved2")
  tab.click("Remove shelf 2")
  test_tabs.wait(150ms)
  tab.click("Remove shelf 2")
  expect widths(tab) == ["30", "50", "60"]
}

// A test's browser can't number a click as the third in a row, so this one comes as a new click.
// clicks.tests has the rule for a real third one.
test "a triple click on Undo takes two steps" {
  tab = open_shelves("30:")
  for _ in 0..4 { tap(tab, "Add a shelf") }
  tab.double_click("Undo")
  tab.click("Undo")
  expect widths(tab) == ["30", "30", "30"]
}
