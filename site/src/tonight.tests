import test_tabs { BrowserTab, css, open_tab }
import ./pages {
  drawn, finish, open_small, open_with, save_text, saved_shelves, saved_text, tap, tap_each, told,
}

with test_tabs

test "the example's ten misplaced books are counted, listed and flagged" {
  tab = open_tab("/")
  expect tab.is_visible("30 of 40 books can stay put")
  expect tab.texts(css(".figures dd")) == ["10", "12", "5 cm"]
  expect tab.texts(css(".book:has(.flag) .author")).sorted() == [
    "Chalupecký", "Christie", "Hrabal", "Mann",
    "Багряна", "Булгаков", "Далчев", "Достоевский", "Чехов", "Яворов",
  ]
}

test "each book to move is listed once, with where it starts and ends" {
  tab = open_small(2, "4: a2 c2 8: b2 f2 d2 e2")
  expect tab.texts(css(".errands span")) == ["B", "C", "F"]
  expect tab.texts(css(".errands small")) == ["shelf 2 → 1", "shelf 1 → 2", "along shelf 2"]
  expect tab.texts(css(".figures dd")) == ["3", "4", "2 cm"]
  expect not tab.is_visible(css(".alert"))
}

test "it owns up when a tight basket means touching more books" {
  tab = open_small(1, "4: a1 d3 6: b3 e1")
  expect tab.texts(css(".alert"))
    == ["The basket is tight. A larger one would leave 1 more book untouched."]
  expect tab.is_visible("1 of 4 books can stay put")
}

test "when there's nothing to start, it says why" {
  for (basket, shelves, words) in [
    (5, "4:", "The shelves are empty"),
    (5, "4: a1 b1", "Everything is in order"),
    (5, "4: a1 3: c2 b1.5", "Shelf 2 holds 0.5 cm too much."),
    (5, "3: a2 c1 3: b2 d1", "In order, the books wouldn't fit"),
    (0, "4: a2 c2 4: b2 d2", "A basket that holds 2 cm of books would be enough."),
  ] {
    tab = open_small(basket, shelves)
    expect tab.has_text(css(".verdict"), words)
    expect not tab.is_visible("Start reshelving")
    tab.close()
  }
}

test "the basket's figure is the most that it holds at one time" {
  tab = open_small(9, "4: a2 c2 4: b2 d2 6: e3 g3 6: f3 h3")
  expect tab.texts(css(".figures dd")) == ["4", "6", "3 cm"]
}

test "two saved books with one id aren't blamed on the measurements, and can be mended" {
  tab = open_small(2, "4: a2 c2 4: b2 d2")
  save_text(tab, saved_text(tab).replace(`"id":2,"author"`, `"id":1,"author"`))
  expect tab.texts(css(".verdict h2")) == ["The saved library is damaged"]

  tap_each(tab, ["Shelves", "Edit as a list", "Use this list", "Tonight"])
  expect tab.is_visible("2 of 4 books can stay put") and drawn(tab) == "|AC|BD"
}

fn verdict(tab: BrowserTab) -> List<Text> { tab.texts(css(".verdict h2")) }

// Follows the guide to its end, and returns the shelves that are kept.
fn reshelve(tab: BrowserTab) -> Text {
  tap(tab, "Start reshelving")
  finish(tab)
  tap(tab, "Close up")
  expect verdict(tab) == ["Everything is in order"]
  saved_shelves(tab)
}

test "copies are in order whatever their thicknesses, and may run on to the next shelf" {
  tab = open_small(30, each("10: e2.5 e2 u4", "5: a2 b3 3: b2 c1"))
  expect verdict(tab) == ["Everything is in order"]
}

test "copies stay as they stand while another book moves past them" {
  tab = open_small(30, "20: u4 e3 e2.5 e2 i3")
  expect verdict(tab) == ["4 of 5 books can stay put"]
  expect tab.texts(css(".figures dd")) == ["1", "1", "0 cm"]
  expect reshelve(tab) == "20: e3 e2.5 e2 i3 u4"
}

test "the thicker copy stays first if only that fits" {
  tab = open_small(30, "5: b3 a2 3: b2 c1")
  expect verdict(tab) == ["3 of 4 books can stay put"]
  expect tab.texts(css(".figures dd")) == ["1", "1", "0 cm"]
  expect tab.texts(css(".errands small")) == ["along shelf 1"]
  expect reshelve(tab) == "5: a2 b3 3: b2 c1"
}

test "the thinner copy goes first if only that fits" {
  tab = open_small(30, "4: b3 c1 4: a2 b2")
  expect verdict(tab) == ["0 of 4 books can stay put"]
  expect reshelve(tab) == "4: a2 b2 4: b3 c1"
}

test "she's told when no order of the copies fits" {
  expect verdict(open_small(30, "4: a1 c3 4: b2.5 b1.5")) == ["In order, the books wouldn't fit"]
}

const with_a_return = "4: alice2 candide2 4: dracula2 basket: beloved2"

test "a return is shelved once there's room for it, and doesn't count as staying put" {
  tab = open_small(30, with_a_return)
  expect verdict(tab) == ["2 of 4 books can stay put"]
  expect tab.texts(css(".figures dd")) == ["2", "2", "2 cm"]
  tap(tab, "Start reshelving")
  expect told(tab)[0] == "Candide" and told(tab).last() == "At the far left, before Dracula."
  tap(tab, "Done")
  expect told(tab) == [
    "Beloved",
    "Take it out of the basket",
    "Put it on shelf 1",
    "Last in the row, after Alice.",
  ]
  tap_each(tab, ["Done", "Close up"])
  expect verdict(tab) == ["Everything is in order"] and drawn(tab) == "|AliceBeloved|CandideDracula"
}

test "the list shows a return under Basket, and using it changes nothing" {
  tab = open_small(30, with_a_return)
  before = saved_text(tab)
  tap_each(tab, ["Shelves", "Edit as a list"])
  expect tab.value("List of books").ends_with("\n\nBasket\n | Beloved | English | 2")
  tap(tab, "Use this list")
  expect not tab.is_visible("List of books") and saved_text(tab) == before
}

test "an overfilled basket is reported like an overfilled shelf" {
  tab = open_small(30, with_a_return)
  tab.click("Shelves")
  tab.type("Basket width", "1.5")
  tab.press("enter")
  tab.click("Tonight")
  expect tab.texts(css(".verdict > *")) == [
    "The measurements don't add up",
    "The basket holds 0.5 cm too much. Correct its width, or some of the thicknesses, under Shelves.",
  ]
}

test "before the start she can stop if there's no plan, the basket has books, and all adds up" {
  for (basket, shelves, can_stop) in [
    (5, "3: a2 basket: b2", true),
    (1, "4: a2 c2 5: b2 d2 basket: e1", true),
    (5, "basket: b2", true),
    (5, "3: a2 c1 3: b2 d1", false),
    (1, "3: a2 basket: b2", false),
    (5, "4: a2 basket: b2", false),
  ] {
    tab = open_small(basket, shelves)
    expect tab.is_visible("Stop early") == can_stop
    tab.close()
  }
}

test "stopping with no plan shelves what fits, and keeps the rest in the basket" {
  tab = open_small(9, "5: c2 basket: a1 b4 d2 e2")
  tap_each(tab, ["Stop early", "Carry on", "Stop early"])
  expect tab.texts(css(".routine li")) == ["D → shelf 1", "A → shelf 1"]
  tap(tab, "Done")
  tab.reload()
  tap(tab, "Done")
  expect tab.has_text(css(".ending"), "B, E stay in the basket")
  tap(tab, "Close up")
  expect drawn(tab) == "BE|CDA|" and verdict(tab) == ["In order, the books wouldn't fit"]
}

test "a returned copy goes before the one on the shelves, if only that fits" {
  tab = open_small(30, "5: alice2 4: beloved2 candide2 basket: beloved3")
  expect verdict(tab) == ["3 of 4 books can stay put"]
  tap(tab, "Start reshelving")
  expect tab.is_visible("Move 1 of 1")
  expect told(tab) == [
    "Beloved",
    "Take it out of the basket",
    "Put it on shelf 1",
    "Last in the row, after Alice.",
  ]
}

test "of three copies, the one that fits goes on the earlier shelf" {
  tab = open_small(30, "5: alice2 7: beloved1 beloved4 candide2 basket: beloved3")
  expect verdict(tab) == ["4 of 5 books can stay put"]
  expect reshelve(tab) == "5: alice2 beloved3 7: beloved1 beloved4 candide2"
}

test "she's still told when a returned copy fits in no order" {
  tab = open_small(30, "4: alice3 6: beloved2 candide2 basket: beloved3")
  expect verdict(tab) == ["In order, the books wouldn't fit"]
}

// The copies are from 1 to 13 cm thick. Twelve fill the shelf, and the thickest is in the basket.
fn open_thirteen_copies(title: Str) -> BrowserTab {
  copies = List.filled_by(12, at => "{title}{at + 1}").join(" ")
  open_small(30, "78: {copies} basket: {title}13")
}

test "with too many orders to try, she's told that the books may not fit, and can stop early" {
  tab = open_thirteen_copies("b")
  expect verdict(tab) == ["In order, the books may not fit"]
  tap(tab, "Stop early")
  expect tab.has_text(css(".ending"), "B stays in the basket")
}

test "once one of thirteen copies is out, every order is tried, and the books wouldn't fit" {
  tab = open_thirteen_copies("beloved")
  expect verdict(tab) == ["In order, the books may not fit"]
  tab.click(css(".book[data-book='1']"))
  expect tab.value("Thickness in cm") == "1"
  tap(tab, "Mark as out")
  expect verdict(tab) == ["In order, the books wouldn't fit"]
}

fn open_titles(titles: [Str]) -> BrowserTab {
  open_with(300, "Shelf 30\n{titles.map(title => "| {title} | English | 2").join("\n")}")
}

test "numbers with thousands marks are in order by size" {
  leagues = each("20,000 Leagues", "20.000 Leagues", "20 000 Leagues", "20\u{a0}000 Leagues")
  smaller: List<Str> = ["2.5 Men", "3 Men in a Boat", "101 Dalmatians", "1,001 Nights", "1984"]
  expect verdict(open_titles(smaller + [leagues, "1,000,000 Pound Note"]))
    == ["Everything is in order"]
}

test "1984 is moved before 20,000 Leagues" {
  tab = open_titles(["20,000 Leagues", "1984"])
  expect verdict(tab) == ["1 of 2 books can stay put"]
  expect tab.texts(css(".figures dd")) == ["1", "1", "0 cm"]
  expect reshelve(tab) == "30: 19842 20,000 leagues2"
}

test "a space before three digits joins two numbers, even where two were meant" {
  tab = open_titles(["Volume 3", "Volume 1999", "Volume 2 100 Poems", "Volume 2101"])
  expect verdict(tab) == ["Everything is in order"]
}

test "a double surname files among the authors of the single one" {
  authors = ["García, Ana", "García Márquez, Gabriel", "García, Pedro"]
  lines = authors.map(author => "{author} | Poems | English | 2")
  expect verdict(open_with(300, "Shelf 30\n{lines.join("\n")}")) == ["Everything is in order"]
}
