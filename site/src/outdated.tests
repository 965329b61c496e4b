// Evenings that older versions of the page saved.
import test_tabs { css, open_blank_tab, wait }
import ./helpers { move }
import ./pages {
  drawn, drawn_in, finish, open_saved, save_text, saved_shelves, saved_text, start_swap, tap,
  tap_each, told,
}

with test_tabs

test "an evening that an older version of the page saved is carried on" {
  first = start_swap()
  tap(first, "Done")
  tab = open_blank_tab(browser: "upgraded")
  save_text(tab, saved_text(first), area: :local)
  tab.visit("/")
  expect tab.is_visible("Move 2 of 3") and drawn(tab) == "B|AC|D"

  tap(tab, "Done")
  tab.reload()
  expect tab.is_visible("Move 3 of 3")
}

// These two were saved by the page as it was when thinner copies had to come first, and capitals
// weren't paired. In each, the first of three moves has put a book in the basket.
const begun_with_copies = `{"library":{"languages":[{"id":0,"name":"P","alphabet":"a b c"}],"shelves":[{"width":50,"books":[{"id":1,"author":"","title":"A","language":0,"thickness":20},{"id":2,"author":"","title":"B","language":0,"thickness":30}]},{"width":40,"books":[{"id":3,"author":"","title":"B","language":0,"thickness":20},{"id":4,"author":"","title":"C","language":0,"thickness":10}]}],"basket":30},"tidying":{"moves":[{"from":{"place":2,"index":0},"to":{"place":0,"index":0}},{"from":{"place":1,"index":1},"to":{"place":2,"index":0}},{"from":{"place":0,"index":0},"to":{"place":1,"index":1}}],"done":1}}`
const begun_with_capitals = `{"library":{"languages":[{"id":0,"name":"P","alphabet":"Kk Ll Łł Mm"}],"shelves":[{"width":40,"books":[{"id":1,"author":"","title":"K","language":0,"thickness":20},{"id":2,"author":"","title":"Ł","language":0,"thickness":20}]},{"width":40,"books":[{"id":3,"author":"","title":"L","language":0,"thickness":20},{"id":4,"author":"","title":"M","language":0,"thickness":20}]}],"basket":30},"tidying":{"moves":[{"from":{"place":2,"index":0},"to":{"place":0,"index":0}},{"from":{"place":1,"index":1},"to":{"place":2,"index":1}},{"from":{"place":0,"index":0},"to":{"place":1,"index":1}}],"done":1}}`

test "an evening that was putting the thinner copy first carries on from the same move" {
  tab = open_saved(begun_with_copies)
  expect tab.is_visible("Move 2 of 3") and drawn(tab) == "B|AB|C"
  expect not tab.is_visible(css(".alert"))
  tap_each(tab, ["Done", "Done"])
  expect tab.is_visible("Every book is in its place")
  tap(tab, "Close up")
  expect tab.is_visible("Everything is in order") and saved_shelves(tab) == "5: a2 b2 4: b3 c1"
}

test "an evening that misread an alphabet's capitals carries on, and the next plan puts it right" {
  tab = open_saved(begun_with_capitals)
  expect tab.is_visible("Move 2 of 3") and drawn(tab) == "L|KŁ|M"
  expect tab.texts(css(".alert")) == [
    "These moves were planned before the page understood an alphabet's capitals, so they leave some books out of order. After Close up, it will plan the rest.",
  ]

  tap_each(tab, ["Done", "Done"])
  expect drawn(tab) == "|KL|MŁ"
  expect tab.texts(css(".verdict h2")) == ["The basket is empty"]

  tap_each(tab, ["Close up", "Start reshelving", "Done"])
  expect drawn(tab) == "|KL|ŁM" and not tab.is_visible(css(".alert"))
  expect tab.is_visible("Every book is in its place")
}

test "such an evening can be stopped early too" {
  tab = open_saved(begun_with_capitals)
  tap(tab, "Stop early")
  tab.reload()
  tap_each(tab, ["Done", "Close up"])
  expect drawn(tab) == "|KŁ|ML" and tab.is_visible("Start reshelving")
}

test "a correction to such an evening plans the rest by the alphabet as it's read now" {
  tab = open_saved(begun_with_capitals)
  tap(tab, "Not there")
  tab.click(css(".choice", text: "K"))
  wait(1s)
  expect not tab.is_visible(css(".alert"))
  finish(tab)
  expect drawn(tab) == "|LŁ|M" and tab.is_visible("Every book is in its place")
}

test "no move of such an evening can be put off, since the books would still end out of order" {
  tab = open_saved(begun_with_capitals.replace(`"width":40`, `"width":90`))
  tap(tab, "Later")
  expect tab.is_visible("This move can't wait: the plan is out of date.")
  expect tab.is_visible("Move 2 of 3") and told(tab)[0] == "Ł" and tab.is_visible("Back")
}

// This was saved by the page as it was when "Öö." lost its letter, so that Ö filed as O. The first
// of three moves has put Ö in the basket, on its way to "AÖ|SZ".
const begun_with_a_full_stop = `{"library":{"languages":[{"id":0,"name":"P","alphabet":"Aa, Oo, Ss, Zz, Öö."}],"shelves":[{"width":40,"books":[{"id":1,"author":"","title":"A","language":0,"thickness":20},{"id":2,"author":"","title":"S","language":0,"thickness":20}]},{"width":40,"books":[{"id":3,"author":"","title":"Ö","language":0,"thickness":20},{"id":4,"author":"","title":"Z","language":0,"thickness":20}]}],"basket":30,"in_basket":[],"out":[]},"tidying":{"moves":[{"from":{"place":2,"index":0},"to":{"place":0,"index":0}},{"from":{"place":1,"index":1},"to":{"place":2,"index":0}},{"from":{"place":0,"index":0},"to":{"place":1,"index":1}}],"done":1},"earlier":{"books":[],"stages":[]}}`

test "an evening that lost a letter keeps its books and her moves, and ends in the right order" {
  tab = open_saved(begun_with_a_full_stop)
  if each(true, false) { tab.reload() }
  expect tab.is_visible("Move 2 of 2") and drawn(tab) == "Ö|AS|Z"
  expect not tab.is_visible(css(".alert"))
  tap(tab, "Back")
  expect tab.is_visible("Move 1 of 2") and drawn(tab) == "|AS|ÖZ"

  tap_each(tab, ["Done", "Done"])
  expect drawn(tab) == "|AS|ZÖ" and tab.has_text(css(".ending"), "You moved 1 book and left 3")
}

test "such an evening is put right even at its ending" {
  tab = open_saved(begun_with_a_full_stop.replace(`"done":1`, `"done":3`))
  expect tab.is_visible("Move 4 of 6") and drawn(tab) == "|AÖ|SZ"
  finish(tab)
  expect drawn(tab) == "|AS|ZÖ" and tab.has_text(css(".ending"), "You moved 2 books and left 2")
}

test "such an evening is put right when she comes back from a stop, a pause or a correction" {
  set_time_limit(120s)
  var evening = json.decode<Evening>(begun_with_a_full_stop)
  button = each("Carry on", "Resume", "Undo correction")
  match button {
    "Carry on" => evening.stop_early()
    "Resume" => evening.pause()
    else => evening.not_there(1)
  }

  tab = open_saved(json.encode(evening))
  tap(tab, button)
  expect tab.is_visible("Move 2 of 2") and drawn(tab) == "Ö|AS|Z"
  finish(tab)
  expect drawn(tab) == "|AS|ZÖ"
}

test "if its books don't fit in the right order, it carries on, and she's told" {
  var evening = json.decode<Evening>(begun_with_a_full_stop)
  [[a, s], [o, z]] = copy evening.library.shelves.map(shelf => shelf.books) else panic("no books")
  evening.library.shelves = [
    Shelf { width: 30, books: [Book { ..o, thickness: 10 }, a] },
    Shelf { width: 40, books: [z, s] },
  ]
  evening.tidying = Leg { moves: [move((1, 0), (1, 1)), move((2, 0), (2, 1))], done: 1 }

  tab = open_saved(json.encode(evening))
  expect tab.is_visible("Move 2 of 2") and drawn(tab) == "|AÖ|ZS"
  expect tab.has_text(
    css(".alert"),
    "before the page understood the marks in alphabets and numbers",
  )
  tap_each(tab, ["Done", "Close up"])
  expect drawn(tab) == "|AÖ|SZ" and tab.is_visible("In order, the books wouldn't fit")
}

// This was saved by the page as it was when 20,000 filed as 20. The first of three moves has put it
// in the basket, on its way to shelf 1.
const begun_with_thousands = `{"library":{"languages":[{"id":0,"name":"P","alphabet":"a b"}],"shelves":[{"width":40,"books":[{"id":1,"author":"","title":"3","language":0,"thickness":20},{"id":2,"author":"","title":"1984","language":0,"thickness":20}]},{"width":40,"books":[{"id":3,"author":"","title":"20,000","language":0,"thickness":20},{"id":4,"author":"","title":"B","language":0,"thickness":20}]}],"basket":30,"in_basket":[],"out":[]},"tidying":{"moves":[{"from":{"place":2,"index":0},"to":{"place":0,"index":0}},{"from":{"place":1,"index":1},"to":{"place":2,"index":0}},{"from":{"place":0,"index":0},"to":{"place":1,"index":1}}],"done":1},"earlier":{"books":[],"stages":[]}}`

test "an evening that misread a number keeps its books and her moves, and ends in the right order" {
  tab = open_saved(begun_with_thousands)
  expect tab.is_visible("Move 2 of 2") and drawn(tab) == "20,000|31984|B"
  tap(tab, "Done")
  expect drawn(tab) == "|31984|20,000B" and tab.is_visible("Every book is in its place")
}

test "Back takes such an evening to its start, where the books were in the right order all along" {
  tab = open_saved(begun_with_thousands)
  expect tab.is_visible("Move 2 of 2")
  tap(tab, "Back")
  expect tab.is_visible("Move 1 of 2")
  tap(tab, "Back")
  expect tab.is_visible("Everything is in order") and not tab.is_visible(css(".alert"))
  expect drawn_in(tab, 1) == ["3", "1984"] and drawn_in(tab, 2) == ["20,000", "B"]
}
