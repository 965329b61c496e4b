import test_tabs { BrowserTab, css, open_tab }
import ./pages { open_small, save_text, tap, tap_each }

with test_tabs

test "the first visit draws the example, with the room on each shelf" {
  tab = open_tab("/")
  expect [1, 2, 3].map(shelf => tab.count(css(".book[data-place='{shelf}']"))) == [13, 14, 13]
  expect tab.texts(css(".scene .room"))
    == ["1 cm free", "0.5 cm free", "2 cm free", "Basket: 0 of 10 cm used"]
}

test "every screen fits a small phone" {
  tab = open_tab("/")
  tab.resize(340, 700)
  for label in ["Shelves", "Alphabets", "Tonight", "Start reshelving", "Done", "Stop early"] {
    tap(tab, label)
    panel = tab.bounding_box(css(".panel"))
    expect panel.x >= 0.0 and panel.x + panel.width <= 340.0
    expect not tab.overflows_horizontally(css(".panel"))
  }
}

fn is_on_screen(tab: BrowserTab, selector: Str) -> Bool {
  box = tab.bounding_box(css(selector))
  box.x >= 0.0 and box.x + box.width <= 340.0 and box.y >= 0.0 and box.y + box.height <= 640.0
}

test "on a phone, Done and Resume stay in view through corrections to a long library" {
  set_time_limit(120s)
  tab = open_small(5, "4: a2 c2 4: b2 d2 {"9: e1 e1 e1 ".repeat(12)} 9: z1")
  tab.resize(340, 640)
  tap_each(tab, ["Start reshelving", "Not there"])
  tab.click(css(".choice:last-of-type"))
  test_tabs.wait(1s)
  expect is_on_screen(tab, ".controls") and not tab.overflows_horizontally(css(".panel"))

  tap_each(tab, ["Pause", "Shelves", "Change Z", "Mark as out"])
  expect is_on_screen(tab, ".paused") and not tab.overflows_horizontally(css(".panel"))

  // She's far down the list when she resumes, first with no plan and then with one.
  for (width, shown) in [("0.5", [".verdict", ".paused"]), ("9", [".snags", ".controls"])] {
    tab.click("Shelves")
    tab.type("Width of shelf 14", width)
    tap(tab, "Resume")
    for selector in shown { expect is_on_screen(tab, selector) }
  }
}

test "on a phone, Later shares a row with the others, and Done stays in view whatever it says" {
  // The example's first move frees room that's needed.
  is_refused = each(true, false)
  tab = if is_refused { open_tab("/") } else { open_small(5, "9: a2 d2 basket: b2 c2") }
  tab.resize(340, 640)
  tap(tab, "Start reshelving")
  tab.scroll_by(css("html"), 0.0, -1000.0)
  expect tab.bounding_box("It won't go in").y == tab.bounding_box("Pause").y

  tap(tab, "Later")
  expect tab.is_visible(css(".alert")) == is_refused
  expect is_on_screen(tab, ".snags") and is_on_screen(tab, ".controls")
  words = tab.bounding_box(css(".put .position"))
  expect words.y + words.height <= tab.bounding_box("Done").y
}

test "she's told if the saved library can't be read" {
  tab = open_tab("/")
  expect not tab.is_visible(css(".sheet .alert"))
  save_text(tab, "\{", area: each(:unsent, :local))
  expect tab.texts(css(".sheet .alert")) == ["The library that was saved here couldn't be read."]
}

test "the guide carries on when the browser can't save" {
  tab = open_tab("/")
  tab.set_storage_full(true)
  tap_each(tab, ["Start reshelving", "Done", "Done"])
  expect tab.is_visible("Move 3 of 12")
}

test "a library with no shelves at all can be built up again" {
  tab = open_small(0, "")
  expect tab.is_visible("The shelves are empty")
  tap_each(tab, ["Shelves", "Add a shelf"])
  expect tab.texts(css(".scene .room")) == ["60 cm free", "Basket: 0 of 0 cm used"]
}

test "random clicking and typing never breaks the page" {
  set_time_limit(120s)
  tab = open_small(2, "4: a2 c2 8: b2 f2 d2 e2")
  tap(tab, each("Shelves", "Alphabets", "Start reshelving"))
  tab.run_random_steps(60)
}

test "books are colored by their language" {
  tab = open_tab("/")
  expect [0, 1, 2, 3, 4].map(hue => tab.count(css(".book.language-{hue}"))) == [13, 7, 8, 7, 5]
}

test "a narrow shelf is drawn ending early, and only an overfilled one is marked" {
  tab = open_small(5, "40: a20 b20 10: c11")
  expect tab.texts(css(".overfilled .name")) == ["Shelf 2"]
  expect tab.attribute(css(".overfilled .blocked"), "x") == "250"
}

test "a stray click outside a form doesn't throw away what she has typed" {
  set_time_limit(120s)
  tab = open_small(5, "10: a1")
  (part, button, field) = each(
    ("Shelves", "Edit as a list", "List of books"),
    ("Shelves", "Add books to shelf 1", "Title"),
    ("Alphabets", "Add a language", "Alphabet"),
  )

  tap_each(tab, [part, button])
  tab.type(field, "typed")
  tab.point_at(css("dialog[open]"), -20.0, 20.0)
  tab.pointer_down()
  tab.pointer_up()
  expect tab.is_visible(field) and tab.value(field) == "typed"
}

// Where some buttons are, and how to get to them. The toolbar has two edits to undo and two to
// redo.
table Area  | within: Str    | steps: Str {
  shelves   | ".sheet"       | "Shelves"
  toolbar   | ".toolbar"     | "Shelves, Add a shelf, Add a shelf, Add a shelf, Add a shelf, Undo, Undo"
  book_form | "dialog[open]" | "Shelves, Change A"
  new_book  | "dialog[open]" | "Shelves, Add books to shelf 1"
  guide     | ".panel"       | "Start reshelving"
}

// A click on a book's handle lifts it, and the next puts it back, which changes nothing.
const handles = "li:has(.entry) button:not([aria-label^=Change])"

// All that shows once the button at this position has been pressed, if there is one.
fn after_pressing(area: Area, at: Int, is_double: Bool) -> Text? {
  tab = open_small(5, "7: 8: 9: c1 b1 a1 out: d1 e1")
  tab.resize(1200, 1600)
  tap_each(tab, area.steps.split_text(", ").list())
  if area is :new_book {
    tab.type("Title", "Y")
    tap(tab, "Add book")
    tab.type("Title", "Z")
  }

  box = try tab.bounding_boxes(css("{area.within} button:not({handles})")).get(at)
  corner = tab.bounding_box(css(area.within))
  (x, y) = (box.x - corner.x + box.width / 2.0, box.y - corner.y + box.height / 2.0)
  tab.point_at(css(area.within), x, y)
  if is_double {
    tab.double_click(css(area.within))
  } else {
    tab.pointer_down()
    tab.pointer_up()
  }

  test_tabs.wait(1s)
  shown = tab.screen()
  tab.close()
  shown
}

test "a double click on any button does just what one click does" {
  set_time_limit(300s)
  area = each(Area.all)
  var outcomes = List<Text>(), slips = List<Int>()
  while after_pressing(area, outcomes.size, false) is some(once) {
    if after_pressing(area, outcomes.size, true) != once { slips.push(outcomes.size) }
    outcomes.push(once)
  }

  expect slips == [] and Set.of(outcomes).size > 1
}
