// Pausing partway, to edit the books as they now stand.
import test_tabs { BrowserTab, css, open_tab }
import ./pages { drawn, finish, open_small, saved_shelves, start, start_swap, tap, tap_each, told }

with test_tabs

// B is in the basket, and she's at move 2 of 3.
fn pause_swap() -> BrowserTab {
  tab = start_swap(basket_cm: 9)
  tap_each(tab, ["Done", "Pause"])
  tab
}

fn add_to(tab: BrowserTab, place: Str, title: Str, thickness: Str) {
  tab.click("Shelves")
  tab.click("Add books to {place}")
  tab.type("Title", title)
  tab.type("Thickness in cm", thickness)
  tab.click("Add book")
  tab.click("Close")
}

test "a pause that changes nothing comes back to the same move, and is no correction" {
  set_time_limit(120s)
  tab = pause_swap()
  expect drawn(tab) == "B|AC|D" and tab.is_visible("2 of 4 books can stay put")
  expect not tab.is_visible("Start reshelving") and tab.is_disabled("Undo correction")
  tap(tab, "Shelves")
  match each(0..3) {
    0 => tab.reload()
    1 => tap_each(tab, ["Edit as a list", "Use this list"])
    else => tap_each(tab, ["Change A", "Mark as out", "Undo"])
  }

  tap(tab, "Resume")
  expect tab.is_visible("Move 2 of 3")
  tap(tab, "Back")
  expect tab.is_visible("Move 1 of 3") and drawn(tab) == "|AC|BD"
}

test "a pause at the ending takes a return and a stray, and the evening is counted as one" {
  set_time_limit(120s)
  tab = open_small(30, "20: emma2 alice2 candide2 dracula2 out: beloved2")
  tap_each(tab, ["Start reshelving", "Done", "Pause", "Shelves", "Handed back Beloved"])
  tab.press_in(
    css("li:has([aria-label='Change Emma']) button:not([aria-label='Change Emma'])"),
    "space",
  )
  for key in ["up", "up", "up", "space"] { tab.press(key) }
  tab.reload()
  expect drawn(tab) == "Beloved|EmmaAliceCandideDracula|"

  tap(tab, "Resume")
  expect tab.is_visible("Move 2 of 3") and tab.is_visible(css("progress[value='1'][max='3']"))
  finish(tab)
  expect drawn(tab) == "|AliceBelovedCandideDraculaEmma|"
  expect tab.is_visible("You moved 2 books and left 3 untouched. Лека нощ!")
}

test "all of a pause's edits are undone together, and she can go further back" {
  set_time_limit(120s)
  tab = pause_swap()
  tap_each(tab, ["Shelves", "Change A", "Mark as out", "Add a shelf", "Resume", "Done", "Back"])
  tap(tab, "Undo correction")
  expect tab.is_visible("Move 2 of 3") and drawn(tab) == "B|AC|D" and tab.count(css(".board")) == 2
  tap_each(tab, ["Back", "Back"])
  expect tab.is_visible("Start reshelving") and drawn(tab) == "|AC|BD" and tab.is_disabled("Undo")
}

test "a shelf that's widened in a pause saves a move, until the correction is undone" {
  tab = start("4: alice2 candide2 4: beloved2 dracula2")
  tap_each(tab, ["Done", "Pause", "Shelves"])
  tab.type("Width of shelf 1", "6")
  tap(tab, "Resume")
  expect tab.is_visible("Move 2 of 2")
  expect told(tab) == [
    "Beloved",
    "Take it out of the basket",
    "Put it on shelf 1",
    "2nd from the left, between Alice and Candide.",
  ]

  tap(tab, "Undo correction")
  expect tab.is_visible("Move 2 of 3") and told(tab)[0] == "Candide"
  expect saved_shelves(tab) == "4: alice2 candide2 4: beloved2 dracula2"
}

test "Undo in a pause can't reach back past her moves" {
  tab = open_small(9, "9: b1 a1")
  tap_each(tab, ["Shelves", "Add a shelf", "Tonight", "Start reshelving", "Done", "Pause"])
  expect tab.is_disabled("Undo")
}

test "a new book isn't counted as the moved one that she removed" {
  set_time_limit(120s)
  tab = open_small(9, "9: b1 c1 a1")
  tap_each(tab, ["Start reshelving", "Done", "Pause", "Shelves", "Change A", "Remove"])
  if each(true, false) { tap_each(tab, ["Resume", "Pause"]) }
  add_to(tab, "shelf 1", "D", "1")
  tap(tab, "Resume")
  expect tab.is_visible("You moved 0 books and left 3 untouched. Лека нощ!")
}

test "a book that she moved still counts after a list is used" {
  tab = open_small(9, "9: c1 a1 b1")
  tap_each(tab, ["Start reshelving", "Done", "Pause", "Shelves", "Edit as a list"])
  tab.type("List of books", "Out\n|A|English|1\nShelf 9\n|B|English|1\n|C|English|2")
  tap_each(tab, ["Use this list", "Resume"])
  expect tab.is_visible("You moved 1 book and left 1 untouched. Лека нощ!")
}

test "while the measurements don't add up she stays paused, and is told why" {
  set_time_limit(120s)
  tab = pause_swap()
  add_to(tab, "the basket", "E", "8")
  tap(tab, "Resume")
  expect tab.is_visible("The measurements don't add up") and not tab.is_visible("Stop early")
  if each(true, false) { tap(tab, "Undo correction") } else { tap_each(tab, ["Undo", "Resume"]) }
  expect tab.is_visible("Move 2 of 3") and drawn(tab) == "B|AC|D"
}

test "returns that leave no plan are shelved as far as they fit, and the rest are kept" {
  set_time_limit(120s)
  tab = open_small(30, "7: candide2 alice2")
  tap_each(tab, ["Start reshelving", "Pause"])
  add_to(tab, "the basket", "Dracula", "2")
  add_to(tab, "the basket", "Beloved", "2.5")
  tap(tab, each("Tonight", "Resume"))
  expect tab.is_visible("In order, the books wouldn't fit")

  tap_each(tab, ["Stop early", "Carry on"])
  expect not tab.is_disabled("Undo correction") and drawn(tab) == "DraculaBeloved|CandideAlice|"
  tap(tab, "Stop early")
  expect tab.is_visible("Move 1 of 1")
  expect told(tab) == [
    "Beloved",
    "Take it out of the basket",
    "Put it on shelf 1",
    "Last in the row, after Alice.",
  ]
  tap(tab, "Done")
  expect tab.has_text(css(".ending"), "Dracula stays in the basket")
  tap(tab, "Close up")
  tab.reload()
  expect drawn(tab) == "Dracula|CandideAliceBeloved|" and not tab.is_visible("Resume")
}

test "a return after she has stopped gets a new routine, which is numbered on" {
  set_time_limit(120s)
  tab = open_small(9, "4: a2 c2 5: b2 d2 out: e1")
  tap_each(tab, ["Start reshelving", "Done", "Stop early", "Done", "Pause"])
  tap_each(tab, ["Shelves", "Handed back E", "Resume"])
  expect tab.is_visible("Move 2 of 2") and tab.texts(css(".routine li")) == ["E → shelf 2"]
  tap(tab, "Undo correction")
  expect tab.is_visible("The basket is empty") and drawn(tab) == "|AC|DB"
}

test "a pause is shared with another tab" {
  tab = pause_swap()
  tap_each(tab, ["Shelves", "Change C", "Mark as out"])
  tap(open_tab("/"), "Resume")
  expect tab.is_visible("Move 2 of 2") and drawn(tab) == "B|A|D"
}

test "a loan doesn't cost her the plan while the thicker copy waits in the basket" {
  set_time_limit(120s)
  tab = open_small(30, "5: alice1 candide3 8: dracula2 beloved4 beloved2")
  tap_each(tab, ["Start reshelving", "Done"])
  expect tab.is_visible("Basket: 4 of 30 cm used")
  tap_each(tab, ["Pause", "Shelves", "Change Alice", "Mark as out", "Tonight"])
  expect tab.is_visible("1 of 4 books can stay put") and not tab.is_visible(css(".alert"))
  tap(tab, "Resume")
  finish(tab)
  tap(tab, "Close up")
  expect saved_shelves(tab) == "5: beloved4 8: beloved2 candide3 dracula2"
}
