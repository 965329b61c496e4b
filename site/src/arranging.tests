import test_tabs { BrowserTab, css }
import ./pages { drawn, open_small, saved_shelves }

with test_tabs

// Picks up A, and carries it to the right-hand side of another book.
fn carry_past(book: Int) -> BrowserTab {
  tab = open_small(5, "20: a4 b4 c4 20: d4 e4")
  tab.point_at(css("[data-book='1'] .cover"), 20.0, 40.0)
  tab.pointer_down()
  target = css("[data-book='{book}'] .cover")
  tab.point_at(target, 15.0, 40.0)
  tab.point_at(target, tab.bounding_box(target).width - 5.0, 40.0)
  tab
}

test "a book is dragged to another shelf, and the plan follows" {
  tab = carry_past(4)
  tab.pointer_up()
  expect drawn(tab) == "|BC|DAE" and tab.is_visible("4 of 5 books can stay put")
  expect not tab.is_visible("Change this book")
  tab.click("Undo")
  expect drawn(tab) == "|ABC|DE"
}

test "a book is dragged along its own shelf" {
  tab = carry_past(3)
  tab.pointer_up()
  expect drawn(tab) == "|BCA|DE"
}

test "a drag that's escaped, or let go on the sand, changes nothing" {
  tab = carry_past(4)
  expect drawn(tab) == "|BC|DAE"
  tab.press("escape")
  tab.pointer_up()
  expect drawn(tab) == "|ABC|DE" and tab.is_disabled("Undo")
  tab.close()

  again = carry_past(4)
  again.point_at(css(".starfish"), 10.0, 10.0)
  again.pointer_up()
  expect drawn(again) == "|ABC|DE" and again.is_disabled("Undo")
}

test "a book is dragged into the basket, and out again" {
  tab = carry_past(4)
  tab.point_at(css(".wicker"), 20.0, 10.0)
  tab.pointer_up()
  expect drawn(tab) == "A|BC|DE" and tab.texts(css(".errands small")) == ["basket → shelf 1"]

  test_tabs.wait(1s)
  tab.point_at(css("[data-book='1'] .cover"), 20.0, 20.0)
  tab.pointer_down()
  for x in [15.0, 5.0] { tab.point_at(css(".scene .back"), x, 80.0) }
  tab.pointer_up()
  expect drawn(tab) == "|ABC|DE"
}

fn cover(book: Int) -> Text { css("[data-book='{book}'] .cover") }

test "a book that's dragged with a mouse only moves, and a click then opens a form" {
  tab = open_small(30, "30: beloved2 candide2 dracula2 alice2")
  tab.point_at(cover(4), 10.0, 40.0)
  tab.pointer_down()
  tab.point_at(cover(4), 30.0, 40.0)
  tab.point_at(cover(1), 10.0, 40.0)
  test_tabs.wait(1s)
  tab.pointer_up()
  expect drawn(tab) == "|AliceBelovedCandideDracula|"
  expect not tab.is_visible("Change this book")

  test_tabs.wait(1s)
  tab.click(cover(2))
  expect tab.is_visible("Change this book") and tab.value("Title") == "Candide"
}

test "wherever a drag ends, and however, it opens no form, and the next click does" {
  set_time_limit(120s)
  tab = open_small(5, "20: a4 b4 c4 20: d4")
  tab.point_at(cover(1), 30.0, 40.0)
  tab.pointer_down()
  tab.point_at(cover(1), 50.0, 40.0)

  // It ends over each book's place in turn, including its own.
  tab.point_at(cover(each(1..=4)), 65.0, 40.0)
  if each(false, true) { tab.press("escape") }
  test_tabs.wait(1s)
  tab.pointer_up()
  expect not tab.is_visible("Change this book")

  test_tabs.wait(1s)
  tab.click(cover(1))
  expect tab.is_visible("Change this book") and tab.value("Title") == "A"
}

// A finger that rests lifts the book, and the browser sends a tap unless it then goes far.
test "a finger either moves a book or opens its form, however long it rests" {
  set_time_limit(120s)
  tab = test_tabs.open_blank_tab()
  tab.add_touch_screen()
  tab.visit("/")
  open_small(5, "80: a0.5 b0.5 c0.5").close()
  (rest, slide) = each((0ms, 0.0), (400ms, 0.0), (400ms, 1.0), (400ms, 12.0), (400ms, 90.0))
  tab.finger_down(cover(1), 1.0, 40.0)
  test_tabs.wait(rest)
  if slide > 0.0 { tab.finger_move(cover(1), 1.0 + slide, 40.0) }
  tab.finger_up()
  test_tabs.wait(1s)
  expect saved_shelves(tab) == if slide > 1.0 { "80: b0.5 c0.5 a0.5" } else { "80: a0.5 b0.5 c0.5" }
  expect tab.is_visible("Change this book") == (slide <= 1.0)
}
