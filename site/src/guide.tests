import json
import random
import test_tabs { BrowserTab, css, open_blank_tab, open_tab, wait }
import ./books { Book, Shelf }
import ./evening { Evening, Leg }
import ./helpers { move }
import ./pages {
  change_saved, drawn, drawn_in, finish, open_saved, open_small, save_text, saved_evening,
  saved_shelves, saved_text, start, start_swap, tap, tap_each, told,
}

with test_tabs

test "two books trade shelves by way of the basket" {
  tab = start_swap()
  expect tab.is_visible("Move 1 of 3") and drawn(tab) == "|AC|BD"
  expect told(tab) == [
    "B",
    "Take it from shelf 2",
    "At the far left, before D.",
    "Put it in the basket",
    "It waits there to make room, and will move again.",
  ]

  // B belongs before C, but it isn't there, so it isn't named.
  tap(tab, "Done")
  expect drawn(tab) == "B|AC|D"
  expect tab.texts(css(".scene .room")) == ["full", "2 cm free", "Basket: 2 of 2 cm used"]
  expect told(tab) == [
    "C",
    "Take it from shelf 1",
    "Last in the row, after A.",
    "Put it on shelf 2",
    "At the far left, before D.",
  ]
  expect tab.texts(css(".tile")) == ["A", "C", "no book", "left end", "C", "D"]

  tap(tab, "Done")
  expect told(tab)
    == ["B", "Take it out of the basket", "Put it on shelf 1", "Last in the row, after A."]
  expect tab.texts(css(".book.lit .author")) == ["B"]
  expect tab.texts(css(".book:has(.flag) .author")) == ["B"]

  tap(tab, "Done")
  expect drawn(tab) == "|AB|CD" and not tab.is_visible(css(".arrow"))
  expect tab.is_visible("You moved 2 books and left 2 untouched. Лека нощ!")

  tap(tab, "Close up")
  expect tab.is_visible("Everything is in order") and drawn(tab) == "|AB|CD"
}

test "a move along a shelf is counted and pointed to as the shelf will be" {
  tab = start("10: c1 a1 b1 d1", basket_cm: 2)
  expect told(tab)[3..] == ["Put it back on shelf 1", "3rd from the left, between B and D."]

  // Each book is 30 wide in the picture, which begins at 50.
  expect tab.attribute(css(".arrow .crack"), "d") == "M140 116V248"
}

test "the example ends in the order of its five alphabets" {
  tab = open_tab("/")
  tap(tab, "Start reshelving")
  for _ in 0..12 { tap(tab, "Done") }
  expect tab.is_visible("You moved 10 books and left 30 untouched. Лека нощ!")
  expect [1, 2, 3].map(shelf => drawn_in(tab, shelf).join(" ")) == [
    "Багряна Ботев Вазов Господинов Далчев Димов Елин Пелин Йовков Константинов Радичков Талев Хайтов Яворов Булгаков",
    "Гоголь Грин Достоевский Пушкин Толстой Чехов Austen Christie Defoe Hemingway Jansson Melville Stevenson",
    "Woolf Böll Ende Hesse Kästner Mann Süskind Zweig Čapek Hašek Hrabal Chalupecký Kundera",
  ]
}

test "a double tap doesn't skip a move" {
  tab = start_swap()
  tab.double_click("Done")
  wait(1s)
  expect tab.is_visible("Move 2 of 3")
}

test "Back takes a move back, and from the first move it puts the guide away" {
  tab = start_swap()
  tap(tab, "Done")
  tap(tab, "Back")
  expect tab.is_visible("Move 1 of 3") and drawn(tab) == "|AC|BD"
  tap(tab, "Back")
  expect tab.is_visible("Start reshelving")
}

test "the arrow keys do the same as the buttons" {
  tab = start_swap()
  for (key, shown) in [
    ("right", "Move 2 of 3"), ("right", "Move 3 of 3"), ("left", "Move 2 of 3"),
  ] {
    tab.press(key)
    wait(1s)
    expect tab.is_visible(shown)
  }
}

test "her place is kept through a reload, and shared with another tab" {
  tab = start_swap()
  tap(tab, "Done")
  tab.reload()
  expect tab.is_visible("Move 2 of 3") and drawn(tab) == "B|AC|D"

  other = open_tab("/")
  tap(other, "Done")
  expect tab.is_visible("Move 3 of 3")
}

test "saved moves that would overfill the basket aren't followed" {
  tab = start_swap()
  save_text(tab, saved_text(tab).replace(`"basket":20`, `"basket":19`))
  expect tab.is_visible("The basket may be too small")
}

test "stopping early empties the basket, and next time starts from there" {
  tab = start_swap()
  tap(tab, "Done")
  tap(tab, "Stop early")
  expect tab.texts(css(".routine li")) == ["B → shelf 2"]
  expect told(tab)
    == ["B", "Take it out of the basket", "Put it on shelf 2", "Last in the row, after D."]
  expect not tab.is_visible("Close up") and not tab.is_visible("Stop early")

  tab.reload()
  tap(tab, "Done")
  expect tab.is_visible("The basket is empty")
  tap(tab, "Close up")
  expect drawn(tab) == "|AC|DB" and tab.is_visible("Start reshelving")
}

test "with two books in the basket, the routine crosses off each as it goes" {
  tab = open_tab("/")
  tap(tab, "Start reshelving")
  for _ in 0..7 { tap(tab, "Done") }
  tap(tab, "Stop early")
  tap(tab, "Done")
  expect tab.texts(css(".routine li"))
    == ["Прозорец (Далчев) → shelf 1", "Мастер и Маргарита (Булгаков) → shelf 1"]
  expect tab.texts(css(".routine .made")) == ["Прозорец (Далчев) → shelf 1"]
  expect drawn_in(tab, 0) == ["Булгаков"]
}

test "she can stop at once if the basket is empty" {
  tab = start_swap()
  tap(tab, "Stop early")
  expect tab.is_visible("The basket is empty")
  tap(tab, "Close up")
  expect drawn(tab) == "|AC|BD"
}

test "she can change her mind about stopping, once the routine's moves are taken back" {
  tab = start_swap()
  tap_each(tab, ["Done", "Stop early", "Done", "Back", "Carry on"])
  expect tab.is_visible("Move 2 of 3") and drawn(tab) == "B|AC|D"
}

test "the card, the progress bar and the arrow all describe the book in hand" {
  tab = open_tab("/")
  tap_each(tab, ["Start reshelving", "Done"])
  expect tab.texts(css(".in-hand > *"))
    == ["Evil Under the Sun", "Christie, Agatha", "English, 2 cm thick"]
  expect tab.is_visible(css("progress[value='1'][max='12']"))

  // The book's middle is 6 cm along a shelf of 36, which is drawn 800 wide and begins at 50.
  expect (tab.attribute(css(".arrow .arc"), "d") else "").starts_with("M183.33")
}

// The real shelves of a volunteer who knows only what the page's words tell her. Each book is its
// title, and row 0 is the basket.
type Rows = List<List<Text>>

const widths = [3, 7, 8, 9]

fn thickness_of(title: Str) -> Int { Int(title[0] - 'A') % 3 + 1 }

fn is_within_widths(rows: Rows) -> Bool {
  every place, row in rows { row.sum(title => thickness_of(title)) <= widths[place] }
}

fn in_order() -> Rows {
  ["", "A B C D", "E F G H", "I J K L"].map(row => row.words().map(title => "{title}"))
}

// The shelves are full, so books can only trade shelves by way of the basket.
fn jumbled_rows(seed: Int) -> Rows {
  var rng = random.new(u64(seed)), rows = in_order()
  for _ in 0..20 {
    (one, here, other, there) = (1 + rng.below(3), rng.below(4), 1 + rng.below(3), rng.below(4))
    var swapped = copy rows
    swapped[one][here] = rows[other][there]
    swapped[other][there] = rows[one][here]
    if is_within_widths(swapped) { rows = swapped }
  }

  rows
}

// What she'd say of the book at this index, if she looked at the row.
fn seen_at(row: [Text], at: Int) -> Text {
  if row.size == 1 { return "On its own, as the only book there." }
  if at == 0 { return "At the far left, before {row[1]}." }
  if at == row.size - 1 { return "Last in the row, after {row[at - 1]}." }
  nth = ["2nd", "3rd", "4th", "5th", "6th"][at - 1]
  "{nth} from the left, between {row[at - 1]} and {row[at + 1]}."
}

fn place_named(tab: BrowserTab, heading: Str) -> Int {
  words = tab.texts(css(heading))[0]
  if words.ends_with("the basket") { return 0 }
  (words.cut_text("shelf ").1 else "").to_int() else panic("no place is named")
}

fn do_as_told(tab: BrowserTab, edit rows: Rows) {
  title = tab.texts(css(".in-hand h2"))[0]
  (from, to) = (place_named(tab, ".take h3"), place_named(tab, ".put h3"))
  at = rows[from].find(title) else panic("the book isn't there")
  if from != 0 {
    expect tab.texts(css(".take .position")) == [seen_at(rows[from], at)]
  }

  _ = rows[from].remove(at)

  for gap in 0..=rows[to].size {
    row = rows[to][..gap] + [title] + rows[to][gap..]
    if to == 0 or tab.texts(css(".put .position")) == [seen_at(row, gap)] {
      rows[to] = row
      expect is_within_widths(rows)
      return
    }
  }

  panic("no gap has those neighbors")
}

fn open_rows(rows: Rows) -> BrowserTab {
  words = List.filled_by(3, shelf => {
    "{widths[shelf + 1]}: {rows[shelf + 1].map(title => "{title}{thickness_of(title)}").join(" ")}"
  })

  open_small(widths[0], words.join(" "))
}

fn saved_rows(tab: BrowserTab) -> Rows {
  saved_evening(tab).library.places().map(place => place.books.map(book => book.title))
}

test "she can follow the words alone, through slips and early nights, until all is in order" {
  set_time_limit(120s)
  seed = each(0..4)
  var rng = random.new(u64(seed)), rows = jumbled_rows(seed), earlier = List<Rows>()
  tab = open_rows(rows)
  for _ in 0..200 {
    if tab.is_visible("Everything is in order") { break }
    if tab.is_visible("Start reshelving") {
      expect saved_rows(tab) == rows
      earlier.clear()
      tap(tab, "Start reshelving")
      continue
    }

    match rng.below(8) {
      0 if tab.is_visible("Stop early") => tap(tab, "Stop early")
      1 if tab.is_visible("Carry on") => tap(tab, "Carry on")
      1 => {
        tap(tab, "Back")
        if earlier.pop() is some(before) { rows = before }
      }
      2 => tab.reload()
      _ if tab.is_visible("Close up") => tap(tab, "Close up")
      else => {
        earlier.push(rows)
        do_as_told(tab, edit rows)
        tap(tab, "Done")
      }
    }
  }

  expect tab.is_visible("Everything is in order")
  expect rows == in_order() and saved_rows(tab) == rows
}

// Returns how many of her moves came straight after one that was put off.
fn follow_with_later(seed: Int) -> Int {
  var rng = random.new(u64(seed)), rows = jumbled_rows(seed), moved = List<Text>(), put_off = 0
  tab = open_rows(rows)
  tap(tab, "Start reshelving")
  flagged = tab.texts(css(".book:has(.flag) .author"))
  total = tab.attribute(css("progress"), "max") else ""
  while tab.is_visible("Done") {
    for _ in 0..1 + rng.below(2) {
      if tab.is_visible("Later") { tap(tab, "Later") }
    }

    if tab.is_visible("Undo correction") { put_off += 1 }
    expect tab.is_visible("Move {moved.size + 1} of {total}")
    moved.push(tab.texts(css(".in-hand h2"))[0])
    do_as_told(tab, edit rows)
    tap(tab, "Done")
  }

  expect rows == in_order() and Set.of(moved) == Set.of(flagged)
  tab.close()
  put_off
}

// These shelves are so full that in some jumbles no move can wait.
test "she can follow the words alone while she puts moves off, and picks up the same books" {
  set_time_limit(120s)
  var put_off = 0
  for seed in 0..3 { put_off += follow_with_later(seed) }
  expect put_off > 0
}

// Visitors take books without a word, and she only notices when a move names one.
fn report_missing(tab: BrowserTab, rows: Rows) {
  shown = tab.texts(css(".in-hand h2, .tile b"))
  missing = shown.first_where(title => not rows.any(row => row.has(title))) else return
  tap(tab, "Not there")
  tab.click(css(".choice", text: missing))
  wait(1s)
}

// She tells the page of the loans that it hasn't heard of, or else of a return that fits.
fn pause_for_visitors(tab: BrowserTab, edit rows: Rows, edit lent: List<Text>) {
  tap_each(tab, ["Pause", "Shelves"])
  untold = lent.filter(title => not tab.texts(css(".out b")).has(title))
  for title in untold {
    for label in ["Change {title}", "Mark as out"] { tab.click(label) }
  }

  if untold.is_empty() and rows[0].is_empty() and lent.pop() is some(title) {
    tab.click("Handed back {title}")
    rows[0].push(title)
  }

  tap(tab, "Resume")
}

test "she can follow the words alone while visitors borrow and return books" {
  set_time_limit(120s)
  seed = each(0..3)
  var rng = random.new(u64(seed)), rows = jumbled_rows(seed)
  var lent = List<Text>(), moved = List<Text>()
  tab = open_rows(rows)
  tap(tab, "Start reshelving")
  while tab.is_visible("Done") {
    if moved.size is 0 | 2 {
      named = tab.texts(css(".tile b"))
      title = named[rng.below(named.size)]
      for edit row in rows { row.retain(other => other != title) }
      lent.push(title)
    }

    if moved.size is 1..=3 { pause_for_visitors(tab, edit rows, edit lent) }
    report_missing(tab, rows)
    expect tab.has_text(css(".progress"), "Move {moved.size + 1} of")
    moved.push(tab.texts(css(".in-hand h2"))[0])
    do_as_told(tab, edit rows)
    tap(tab, "Done")
  }

  here = rows.flat_map(row => row)
  count = here.count(title => moved.has(title))
  expect tab.is_visible("You moved {count} books and left {here.size - count} untouched. Лека нощ!")
  tap(tab, "Close up")
  expect rows[0].is_empty() and here == here.sorted() and saved_rows(tab) == rows
  tap(tab, "Shelves")
  expect tab.texts(css(".out b")).sorted() == lent.sorted()
}

test "a press is dropped if another tab got in first, and this one hasn't heard yet" {
  tab = start_swap()
  change_saved(tab, theirs => theirs.advance(), is_heard: false)
  expect tab.is_visible("Move 1 of 3")

  tap(tab, each("Done", "Back", "Stop early"))
  expect tab.is_visible("Move 2 of 3") and drawn(tab) == "B|AC|D"
}

// A test can't kill the browser. What's in `:unsent` is all that's sure to be left after that.
test "each move is saved where it outlasts a browser that's killed" {
  tab = start_swap()
  tap(tab, "Done")
  expect saved_evening(tab).walk()?.done == 1
}

test "an evening that an earlier version of the page saved is carried on" {
  first = start_swap()
  tap(first, "Done")
  tab = open_blank_tab(browser: "upgraded")
  save_text(tab, saved_text(first), area: :local)
  tab.visit("/")
  expect tab.is_visible("Move 2 of 3") and drawn(tab) == "B|AC|D"

  tap(tab, "Done")
  tab.reload()
  expect tab.is_visible("Move 3 of 3")
}

const moves_lost = "The saved moves can't be followed, so the shelves are shown as they were before you started. If you moved any books, empty the basket and correct the order under Shelves."

test "she's warned if her moves are forgotten while a book is in the basket" {
  tab = start_swap()
  tap(tab, "Done")
  save_text(tab, saved_text(tab).replace(`"done":1`, `"done":9`))
  expect drawn(tab) == "|AC|BD"
  expect tab.texts(css(".sheet .alert")) == [moves_lost]

  tap_each(tab, ["Shelves", "Add a shelf", "Tonight"])
  expect not tab.is_visible(css(".sheet .alert"))
}

type Damage = nothing | count | move | order | basket | routine | no_plan

fn damage(edit evening: Evening, kind: Damage) {
  astray = Leg { moves: [move((7, 0), (1, 0))] }
  match kind {
    :nothing => {}
    :count => evening.tidying = evening.tidying.map(leg => Leg { ..leg, done: 4 })
    :move => evening.tidying = astray
    :order => for edit language in evening.library.languages { language.alphabet = "d c b a" }
    :basket => evening.library.basket = 19
    :routine => evening.emptying = astray
    :no_plan => (evening.tidying, evening.emptying) = (none, evening.tidying)
  }
}

test "an evening that was begun is either carried on, or she's told that it can't be" {
  set_time_limit(120s)
  tab = start_swap()
  tap(tab, "Done")
  kind = each(Damage.all)
  change_saved(tab, evening => damage(edit evening, kind))
  expect tab.is_visible("Move 2 of 3") == (kind is :nothing)
  expect tab.is_visible(moves_lost) == (kind is not :nothing)
}

test "the directions stay in sight above the buttons, however long the routine is" {
  set_time_limit(120s)
  tab = start_swap()
  tap(tab, "Done")
  shuffles = List.filled(each(1, 12, 40), move((1, 0), (1, 1)))
  change_saved(tab, evening => evening.emptying = Leg { moves: shuffles + [move((0, 0), (2, 1))] })

  for (width, height) in [(1366, 650), (390, 700)] {
    tab.resize(width, height)
    words = tab.bounding_box(css(".put .position"))
    expect words.y + words.height <= tab.bounding_box("Done").y
  }
}

// These two were saved by the page as it was when thinner copies had to come first, and capitals
// weren't paired. In each, the first of three moves has put a book in the basket.
const begun_with_copies = `{"library":{"languages":[{"id":0,"name":"P","alphabet":"a b c"}],"shelves":[{"width":50,"books":[{"id":1,"author":"","title":"A","language":0,"thickness":20},{"id":2,"author":"","title":"B","language":0,"thickness":30}]},{"width":40,"books":[{"id":3,"author":"","title":"B","language":0,"thickness":20},{"id":4,"author":"","title":"C","language":0,"thickness":10}]}],"basket":30},"tidying":{"moves":[{"from":{"place":2,"index":0},"to":{"place":0,"index":0}},{"from":{"place":1,"index":1},"to":{"place":2,"index":0}},{"from":{"place":0,"index":0},"to":{"place":1,"index":1}}],"done":1}}`
const begun_with_capitals = `{"library":{"languages":[{"id":0,"name":"P","alphabet":"Kk Ll Łł Mm"}],"shelves":[{"width":40,"books":[{"id":1,"author":"","title":"K","language":0,"thickness":20},{"id":2,"author":"","title":"Ł","language":0,"thickness":20}]},{"width":40,"books":[{"id":3,"author":"","title":"L","language":0,"thickness":20},{"id":4,"author":"","title":"M","language":0,"thickness":20}]}],"basket":30},"tidying":{"moves":[{"from":{"place":2,"index":0},"to":{"place":0,"index":0}},{"from":{"place":1,"index":1},"to":{"place":2,"index":1}},{"from":{"place":0,"index":0},"to":{"place":1,"index":1}}],"done":1}}`

test "an evening that was putting the thinner copy first carries on from the same move" {
  tab = open_saved(begun_with_copies)
  expect tab.is_visible("Move 2 of 3") and drawn(tab) == "B|AB|C"
  expect not tab.is_visible(css(".alert"))
  tap_each(tab, ["Done", "Done"])
  expect tab.is_visible("Every book is in its place")
  tap(tab, "Close up")
  expect tab.is_visible("Everything is in order") and saved_shelves(tab) == "5: a2 b2 4: b3 c1"
}

test "an evening that misread an alphabet's capitals carries on, and the next plan puts it right" {
  tab = open_saved(begun_with_capitals)
  expect tab.is_visible("Move 2 of 3") and drawn(tab) == "L|KŁ|M"
  expect tab.texts(css(".alert")) == [
    "These moves were planned before the page understood an alphabet's capitals, so they leave some books out of order. After Close up, it will plan the rest.",
  ]

  tap_each(tab, ["Done", "Done"])
  expect drawn(tab) == "|KL|MŁ"
  expect tab.texts(css(".verdict h2")) == ["The basket is empty"]

  tap_each(tab, ["Close up", "Start reshelving", "Done"])
  expect drawn(tab) == "|KL|ŁM" and not tab.is_visible(css(".alert"))
  expect tab.is_visible("Every book is in its place")
}

test "such an evening can be stopped early too" {
  tab = open_saved(begun_with_capitals)
  tap(tab, "Stop early")
  tab.reload()
  tap_each(tab, ["Done", "Close up"])
  expect drawn(tab) == "|KŁ|ML" and tab.is_visible("Start reshelving")
}

test "a correction to such an evening plans the rest by the alphabet as it's read now" {
  tab = open_saved(begun_with_capitals)
  tap(tab, "Not there")
  tab.click(css(".choice", text: "K"))
  wait(1s)
  expect not tab.is_visible(css(".alert"))
  finish(tab)
  expect drawn(tab) == "|LŁ|M" and tab.is_visible("Every book is in its place")
}

test "no move of such an evening can be put off, since the books would still end out of order" {
  tab = open_saved(begun_with_capitals.replace(`"width":40`, `"width":90`))
  tap(tab, "Later")
  expect tab.is_visible("This move can't wait: the plan is out of date.")
  expect tab.is_visible("Move 2 of 3") and told(tab)[0] == "Ł" and tab.is_visible("Back")
}

// This was saved by the page as it was when "Öö." lost its letter, so that Ö filed as O. The first
// of three moves has put Ö in the basket, on its way to "AÖ|SZ".
const begun_with_a_full_stop = `{"library":{"languages":[{"id":0,"name":"P","alphabet":"Aa, Oo, Ss, Zz, Öö."}],"shelves":[{"width":40,"books":[{"id":1,"author":"","title":"A","language":0,"thickness":20},{"id":2,"author":"","title":"S","language":0,"thickness":20}]},{"width":40,"books":[{"id":3,"author":"","title":"Ö","language":0,"thickness":20},{"id":4,"author":"","title":"Z","language":0,"thickness":20}]}],"basket":30,"in_basket":[],"out":[]},"tidying":{"moves":[{"from":{"place":2,"index":0},"to":{"place":0,"index":0}},{"from":{"place":1,"index":1},"to":{"place":2,"index":0}},{"from":{"place":0,"index":0},"to":{"place":1,"index":1}}],"done":1},"earlier":{"books":[],"stages":[]}}`

test "an evening that lost a letter keeps its books and her moves, and ends in the right order" {
  tab = open_saved(begun_with_a_full_stop)
  if each(true, false) { tab.reload() }
  expect tab.is_visible("Move 2 of 2") and drawn(tab) == "Ö|AS|Z"
  expect not tab.is_visible(css(".alert"))
  tap(tab, "Back")
  expect tab.is_visible("Move 1 of 2") and drawn(tab) == "|AS|ÖZ"

  tap_each(tab, ["Done", "Done"])
  expect drawn(tab) == "|AS|ZÖ" and tab.has_text(css(".ending"), "You moved 1 book and left 3")
}

test "such an evening is put right even at its ending" {
  tab = open_saved(begun_with_a_full_stop.replace(`"done":1`, `"done":3`))
  expect tab.is_visible("Move 4 of 6") and drawn(tab) == "|AÖ|SZ"
  finish(tab)
  expect drawn(tab) == "|AS|ZÖ" and tab.has_text(css(".ending"), "You moved 2 books and left 2")
}

test "such an evening is put right when she comes back from a stop, a pause or a correction" {
  set_time_limit(120s)
  var evening = json.decode<Evening>(begun_with_a_full_stop)
  button = each("Carry on", "Resume", "Undo correction")
  match button {
    "Carry on" => evening.stop_early()
    "Resume" => evening.pause()
    else => evening.not_there(1)
  }

  tab = open_saved(json.encode(evening))
  tap(tab, button)
  expect tab.is_visible("Move 2 of 2") and drawn(tab) == "Ö|AS|Z"
  finish(tab)
  expect drawn(tab) == "|AS|ZÖ"
}

test "if its books don't fit in the right order, it carries on, and she's told" {
  var evening = json.decode<Evening>(begun_with_a_full_stop)
  [[a, s], [o, z]] = copy evening.library.shelves.map(shelf => shelf.books) else panic("no books")
  evening.library.shelves = [
    Shelf { width: 30, books: [Book { ..o, thickness: 10 }, a] },
    Shelf { width: 40, books: [z, s] },
  ]
  evening.tidying = Leg { moves: [move((1, 0), (1, 1)), move((2, 0), (2, 1))], done: 1 }

  tab = open_saved(json.encode(evening))
  expect tab.is_visible("Move 2 of 2") and drawn(tab) == "|AÖ|ZS"
  expect tab.has_text(
    css(".alert"),
    "before the page understood the marks in alphabets and numbers",
  )
  tap_each(tab, ["Done", "Close up"])
  expect drawn(tab) == "|AÖ|SZ" and tab.is_visible("In order, the books wouldn't fit")
}

// This was saved by the page as it was when 20,000 filed as 20. The first of three moves has put it
// in the basket, on its way to shelf 1.
const begun_with_thousands = `{"library":{"languages":[{"id":0,"name":"P","alphabet":"a b"}],"shelves":[{"width":40,"books":[{"id":1,"author":"","title":"3","language":0,"thickness":20},{"id":2,"author":"","title":"1984","language":0,"thickness":20}]},{"width":40,"books":[{"id":3,"author":"","title":"20,000","language":0,"thickness":20},{"id":4,"author":"","title":"B","language":0,"thickness":20}]}],"basket":30,"in_basket":[],"out":[]},"tidying":{"moves":[{"from":{"place":2,"index":0},"to":{"place":0,"index":0}},{"from":{"place":1,"index":1},"to":{"place":2,"index":0}},{"from":{"place":0,"index":0},"to":{"place":1,"index":1}}],"done":1},"earlier":{"books":[],"stages":[]}}`

test "an evening that misread a number keeps its books and her moves, and ends in the right order" {
  tab = open_saved(begun_with_thousands)
  expect tab.is_visible("Move 2 of 2") and drawn(tab) == "20,000|31984|B"
  tap(tab, "Done")
  expect drawn(tab) == "|31984|20,000B" and tab.is_visible("Every book is in its place")
}
