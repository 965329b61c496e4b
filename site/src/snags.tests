import test_tabs { BrowserTab, css, open_tab }
import ./evening { Leg }
import ./helpers { move }
import ./pages {
  change_saved, drawn, edit_unheard, finish, saved_shelves, saved_text, start, tap, tap_each, told,
}

with test_tabs

const emma_astray = "20: emma2 alice2 beloved2 candide2 dracula2"
const swapped = "4: alice2 candide2 4: beloved2 dracula2"

test "a neighbor that isn't there is no longer named, until the correction is undone" {
  tab = start(emma_astray)
  expect told(tab).last() == "Last in the row, after Dracula."
    and not tab.is_visible("It won't go in")
  tap(tab, "Not there")
  expect tab.texts(css(".choice")) == ["Emma", "Alice", "Dracula"]
  tap(tab, "Dracula")
  expect told(tab).last() == "Last in the row, after Candide."

  tab.reload()
  tap(tab, "Undo correction")
  expect told(tab).last() == "Last in the row, after Dracula."
  tap_each(tab, ["Pause", "Shelves"])
  expect not tab.is_visible(css(".out"))
}

test "if the only book to move isn't there, the evening ends, and it stays out" {
  tab = start(emma_astray)
  tap_each(tab, ["Not there", "Emma"])
  expect tab.is_visible("You moved 0 books and left 4 untouched. Лека нощ!")
  expect tab.texts(css(".snags button")) == ["Pause"]
  tap(tab, "Close up")
  expect tab.is_visible("Everything is in order")
  tap(tab, "Shelves")
  expect tab.texts(css(".out b")) == ["Emma"]

  tap_each(tab, ["Handed back Emma", "Tonight"])
  expect tab.is_visible("4 of 5 books can stay put")
  tap(tab, "Start reshelving")
  expect tab.is_visible("Move 1 of 1") and told(tab)[..2] == ["Emma", "Take it out of the basket"]
}

test "each named book is offered once, copies are told apart, and the basket's aren't offered" {
  set_time_limit(120s)
  (shelves, offered) = each(
    ("9: b1 a1", "B; A"),
    ("9: a1 d1 basket: b1 c1", "B; A; D"),
    (
      "9: b1 c1 b2 b3",
      "C; B, 1 cm, left of the one to take; B, 2 cm, right of the one to take; B, 3 cm, left of where it goes",
    ),
  )

  tab = start(shelves)
  tap(tab, "Not there")
  expect tab.texts(css(".choice")).sorted() == offered.split_text("; ").map(it => "{it}").sorted()
}

test "a neighbor that isn't there in a routine gets her a new routine" {
  tab = start(swapped)
  tap_each(tab, ["Done", "Stop early", "Not there", "Dracula"])
  expect tab.is_visible("Move 1 of 1") and tab.is_visible("Undo correction")
  expect told(tab) == [
    "Beloved",
    "Take it out of the basket",
    "Put it on shelf 2",
    "On its own, as the only book there.",
  ]
  tap(tab, "Done")
  expect tab.is_visible("The basket is empty")
}

test "stopping after a correction is taken back before the correction is" {
  tab = start(swapped)
  tap_each(tab, ["Done", "Not there", "Dracula", "Stop early", "Carry on", "Undo correction"])
  expect tab.is_visible("Move 2 of 3") and drawn(tab) == "Beloved|AliceCandide|Dracula"
}

fn answer(tab: BrowserTab, room: Str) {
  tab.type(css("dialog input"), room)
  tap(tab, "Save")
}

test "a shelf that a book won't go into is made narrower, for good" {
  tab = start("10: alice2 candide2 7: dracula2 emma2 beloved2")
  expect tab.is_visible("Move 1 of 1")
  expect told(tab).last() == "2nd from the left, between Alice and Candide."
  tap(tab, "It won't go in")
  expect tab.texts(css("dialog :is(h2, p, label)")) == [
    "Put the book back",
    "Beloved was on shelf 2. Last in the row, after Emma.",
    "How much room is really left on shelf 1, in cm?",
  ]
  for room in ["2", "", "-1"] {
    answer(tab, room)
    expect tab.is_visible("Enter a number under the book's thickness, which is 2 cm.")
  }

  answer(tab, "1")
  expect tab.is_visible("Move 1 of 3")
  finish(tab)
  tap(tab, "Close up")
  expect saved_shelves(tab) == "5: alice2 beloved2 7: candide2 dracula2 emma2"
}

test "a correction that leaves no plan is kept, and she can undo it, correct more or stop" {
  set_time_limit(120s)
  tab = start(swapped)
  tap(tab, "It won't go in")
  answer(tab, "0")
  tab.reload()
  tap(tab, "Resume")
  expect tab.is_visible("The basket may be too small") and tab.is_visible("Basket: 0 of 0 cm used")
  match each(0..3) {
    0 => {
      tap(tab, "Undo correction")
      expect tab.is_visible("Move 1 of 3") and tab.is_visible("Basket: 0 of 30 cm used")
    }
    1 => {
      tap_each(tab, ["Shelves", "Add a shelf", "Resume"])
      expect tab.is_visible("Done")
      tap(tab, "Undo correction")
      expect tab.is_visible("The basket may be too small")
    }
    else => {
      tap(tab, "Stop early")
      expect tab.is_visible("The basket is empty")
      tap(tab, "Close up")
      expect tab.is_visible("Basket: 0 of 0 cm used") and not tab.is_visible("Resume")
    }
  }
}

test "a shelf that turns out too narrow for the returned copy leaves no order that fits" {
  tab = start("5: alice2 4: beloved2 candide2 basket: beloved3")
  tap(tab, "It won't go in")
  answer(tab, "2.5")
  expect tab.is_visible("Resume") and tab.is_visible("In order, the books wouldn't fit")
  tap(tab, "Shelves")
  expect tab.value("Width of shelf 1") == "4.5"

  tap(tab, "Undo correction")
  expect tab.is_visible("Move 1 of 1") and saved_shelves(tab) == "5: alice2 4: beloved2 candide2"
}

test "a question closes if another tab moves on, and she's told if her answer came too late" {
  tab = start(swapped)
  tap(tab, "Not there")
  tap(open_tab("/"), "Done")
  expect not tab.is_visible(css(".choice"))

  tap(tab, "Not there")
  edit_unheard(tab)
  tap(tab, "Alice")
  expect drawn(tab) == "Beloved|AliceCandide|Dracula"
  expect tab.is_visible("That change wasn't saved, because another tab changed the library first.")
}

const three_astray = "30: beloved2 candide2 dracula2 alice2 30: hamlet2 emma2 frankenstein2 gilgamesh2 30: ivanhoe2 kim2 lolita2 matilda2 jazz2"

// The move's number and its book.
fn showing(tab: BrowserTab) -> Text { tab.texts(css(".progress > span, .in-hand h2")).join(": ") }

test "a move that's put off becomes the last, where Later isn't offered" {
  tab = start(three_astray)
  expect showing(tab) == "Move 1 of 3: Alice"
  expect tab.texts(css(".snags button")) == ["Pause", "Not there", "Later"]
  tap(tab, "Later")
  expect showing(tab) == "Move 1 of 3: Hamlet"
  tap(tab, "Done")
  expect showing(tab) == "Move 2 of 3: Jazz"
  tap(tab, "Done")
  expect showing(tab) == "Move 3 of 3: Alice" and not tab.is_visible("Later")
  expect told(tab).last() == "At the far left, before Beloved."
  tap(tab, "Done")
  expect tab.is_visible("You moved 3 books and left 10 untouched. Лека нощ!")
  expect not tab.is_visible("Later")
}

test "each move goes behind those put off before, through a reload" {
  tab = start(three_astray)
  tap_each(tab, ["Later", "Later"])
  tab.reload()
  expect showing(tab) == "Move 1 of 3: Jazz"
  tap(tab, "Later")
  for shown in ["Move 1 of 3: Alice", "Move 2 of 3: Hamlet", "Move 3 of 3: Jazz"] {
    expect showing(tab) == shown
    tap(tab, "Done")
  }
}

test "Later is undone as a correction, and Back then takes a move back" {
  tab = start(three_astray)
  tap_each(tab, ["Done", "Later"])
  expect showing(tab) == "Move 2 of 3: Jazz"
  tap(tab, "Undo correction")
  expect showing(tab) == "Move 2 of 3: Hamlet"
  tap(tab, "Back")
  expect showing(tab) == "Move 1 of 3: Alice"
}

test "the new order outlasts a pause, and Later moves no book" {
  tab = start(three_astray)
  tap_each(tab, ["Later", "Pause", "Resume"])
  expect showing(tab) == "Move 1 of 3: Hamlet"
  tap(tab, "Stop early")
  expect tab.is_visible("The basket is empty")
  tap(tab, "Close up")
  expect saved_shelves(tab) == three_astray and tab.is_visible("10 of 13 books can stay put")
}

test "each move is worded and pictured for the shelves as they stand at its turn" {
  tab = start("30: dracula2 emma2 frankenstein2 alice2 beloved2")
  expect showing(tab) == "Move 1 of 2: Alice"
  tap(tab, "Later")
  expect showing(tab) == "Move 1 of 2: Beloved"
  expect tab.texts(css(".position"))
    == ["Last in the row, after Alice.", "At the far left, before Dracula."]
  expect tab.texts(css(".tile b")) == ["Alice", "Beloved", "Beloved", "Dracula"]
  expect tab.texts(css(".book.lit .author")) == ["Beloved"]
  expect tab.texts(css(".book:has(.flag) .author")) == ["Alice", "Beloved"]

  tap(tab, "Done")
  expect showing(tab) == "Move 2 of 2: Alice"
  expect tab.texts(css(".position"))
    == ["Last in the row, after Frankenstein.", "At the far left, before Beloved."]
  expect drawn(tab) == "|BelovedDraculaEmmaFrankensteinAlice|"
}

test "a return can be put off, but not in a routine, and Carry on keeps the new order" {
  tab = start("30: alice2 candide2 basket: beloved2 dracula2")
  expect showing(tab) == "Move 1 of 2: Beloved"
  tap(tab, "Later")
  expect showing(tab) == "Move 1 of 2: Dracula"
  expect told(tab).last() == "Last in the row, after Candide."
  tap(tab, "Stop early")
  expect tab.count(css(".routine li")) == 2 and not tab.is_visible("Later")
  tap(tab, "Carry on")
  expect showing(tab) == "Move 1 of 2: Dracula" and tab.is_visible("Undo correction")
}

test "a double tap on Later puts off one move" {
  tab = start(three_astray)
  tab.double_click("Later")
  test_tabs.wait(1s)
  expect showing(tab) == "Move 1 of 3: Hamlet"
}

test "a move whose room is needed can't wait, and she's told why until the guide moves on" {
  tab = start(swapped)
  for (shown, shelf) in [("Move 1 of 3: Beloved", 2), ("Move 2 of 3: Candide", 1)] {
    saved = saved_text(tab)
    tap(tab, "Later")
    expect tab.texts(css(".alert"))
      == ["This move can't wait: another book needs the room on shelf {shelf}."]
    expect showing(tab) == shown and saved_text(tab) == saved
    tap(if shelf == 2 { tab } else { open_tab("/") }, "Done")
    expect not tab.is_visible(css(".alert"))
  }
}

test "nor can the first of a book's two moves" {
  tab = start("30: beloved2 alice2")
  by_the_basket = Leg { moves: [move((1, 0), (0, 0)), move((0, 0), (1, 1))] }
  change_saved(tab, evening => evening.tidying = by_the_basket)
  tap(tab, "Later")
  expect tab.is_visible("This move can't wait: this book has to move again.")
  expect told(tab)[..2] == ["Beloved", "Take it from shelf 1"] and tab.is_visible("Back")
}

test "Later is dropped if another tab got in first" {
  (shelves, title) = each((three_astray, "Alice"), (swapped, "Beloved"))
  tab = start(shelves)
  edit_unheard(tab)
  tap(tab, "Later")
  expect showing(tab) == "Move 1 of 3: {title}" and tab.is_visible("Basket: 0 of 9 cm used")
  expect not tab.is_visible(css(".alert"))
}
