// A volunteer who knows only the page's words follows them on shelves of her own.
import random
import test_tabs { BrowserTab, css, wait }
import ./pages { open_small, saved_evening, tap, tap_each }

with test_tabs

// Her real shelves. Each book is its title, and row 0 is the basket.
type Rows = List<List<Text>>

const widths = [3, 7, 8, 9]

fn thickness_of(title: Str) -> Int { Int(title[0] - 'A') % 3 + 1 }

fn is_within_widths(rows: Rows) -> Bool {
  every place, row in rows { row.sum(title => thickness_of(title)) <= widths[place] }
}

fn in_order() -> Rows {
  ["", "A B C D", "E F G H", "I J K L"].map(row => row.words().map(title => "{title}"))
}

// The shelves are full, so books can only trade shelves by way of the basket.
fn jumbled_rows(seed: Int) -> Rows {
  var rng = random.new(u64(seed)), rows = in_order()
  for _ in 0..20 {
    (one, here, other, there) = (1 + rng.below(3), rng.below(4), 1 + rng.below(3), rng.below(4))
    var swapped = copy rows
    swapped[one][here] = rows[other][there]
    swapped[other][there] = rows[one][here]
    if is_within_widths(swapped) { rows = swapped }
  }

  rows
}

// What she'd say of the book at this index, if she looked at the row.
fn seen_at(row: [Text], at: Int) -> Text {
  if row.size == 1 { return "On its own, as the only book there." }
  if at == 0 { return "At the far left, before {row[1]}." }
  if at == row.size - 1 { return "Last in the row, after {row[at - 1]}." }
  nth = ["2nd", "3rd", "4th", "5th", "6th"][at - 1]
  "{nth} from the left, between {row[at - 1]} and {row[at + 1]}."
}

fn place_named(tab: BrowserTab, heading: Str) -> Int {
  words = tab.texts(css(heading))[0]
  if words.ends_with("the basket") { return 0 }
  (words.cut_text("shelf ").1 else "").to_int() else panic("no place is named")
}

fn do_as_told(tab: BrowserTab, edit rows: Rows) {
  title = tab.texts(css(".in-hand h2"))[0]
  (from, to) = (place_named(tab, ".take h3"), place_named(tab, ".put h3"))
  at = rows[from].find(title) else panic("the book isn't there")
  if from != 0 {
    expect tab.texts(css(".take .position")) == [seen_at(rows[from], at)]
  }

  _ = rows[from].remove(at)

  for gap in 0..=rows[to].size {
    row = rows[to][..gap] + [title] + rows[to][gap..]
    if to == 0 or tab.texts(css(".put .position")) == [seen_at(row, gap)] {
      rows[to] = row
      expect is_within_widths(rows)
      return
    }
  }

  panic("no gap has those neighbors")
}

fn open_rows(rows: Rows) -> BrowserTab {
  words = List.filled_by(3, shelf => {
    "{widths[shelf + 1]}: {rows[shelf + 1].map(title => "{title}{thickness_of(title)}").join(" ")}"
  })

  open_small(widths[0], words.join(" "))
}

fn saved_rows(tab: BrowserTab) -> Rows {
  saved_evening(tab).library.places().map(place => place.books.map(book => book.title))
}

test "she can follow the words alone, through slips and early nights, until all is in order" {
  set_time_limit(120s)
  seed = each(0..4)
  var rng = random.new(u64(seed)), rows = jumbled_rows(seed), earlier = List<Rows>()
  tab = open_rows(rows)
  for _ in 0..200 {
    if tab.is_visible("Everything is in order") { break }
    if tab.is_visible("Start reshelving") {
      expect saved_rows(tab) == rows
      earlier.clear()
      tap(tab, "Start reshelving")
      continue
    }

    match rng.below(8) {
      0 if tab.is_visible("Stop early") => tap(tab, "Stop early")
      1 if tab.is_visible("Carry on") => tap(tab, "Carry on")
      1 => {
        tap(tab, "Back")
        if earlier.pop() is some(before) { rows = before }
      }
      2 => tab.reload()
      _ if tab.is_visible("Close up") => tap(tab, "Close up")
      else => {
        earlier.push(rows)
        do_as_told(tab, edit rows)
        tap(tab, "Done")
      }
    }
  }

  expect tab.is_visible("Everything is in order")
  expect rows == in_order() and saved_rows(tab) == rows
}

// Returns how many of her moves came straight after one that was put off.
fn follow_with_later(seed: Int) -> Int {
  var rng = random.new(u64(seed)), rows = jumbled_rows(seed), moved = List<Text>(), put_off = 0
  tab = open_rows(rows)
  tap(tab, "Start reshelving")
  flagged = tab.texts(css(".book:has(.flag) .author"))
  total = tab.attribute(css("progress"), "max") else ""
  while tab.is_visible("Done") {
    for _ in 0..1 + rng.below(2) {
      if tab.is_visible("Later") { tap(tab, "Later") }
    }

    if tab.is_visible("Undo correction") { put_off += 1 }
    expect tab.is_visible("Move {moved.size + 1} of {total}")
    moved.push(tab.texts(css(".in-hand h2"))[0])
    do_as_told(tab, edit rows)
    tap(tab, "Done")
  }

  expect rows == in_order() and Set.of(moved) == Set.of(flagged)
  tab.close()
  put_off
}

// These shelves are so full that in some jumbles no move can wait.
test "she can follow the words alone while she puts moves off, and picks up the same books" {
  set_time_limit(120s)
  var put_off = 0
  for seed in 0..3 { put_off += follow_with_later(seed) }
  expect put_off > 0
}

// Visitors take books without a word, and she only notices when a move names one.
fn report_missing(tab: BrowserTab, rows: Rows) {
  shown = tab.texts(css(".in-hand h2, .tile b"))
  missing = shown.first_where(title => not rows.any(row => row.has(title))) else return
  tap(tab, "Not there")
  tab.click(css(".choice", text: missing))
  wait(1s)
}

// She tells the page of the loans that it hasn't heard of, or else of a return that fits.
fn pause_for_visitors(tab: BrowserTab, edit rows: Rows, edit lent: List<Text>) {
  tap_each(tab, ["Pause", "Shelves"])
  untold = lent.filter(title => not tab.texts(css(".out b")).has(title))
  for title in untold {
    for label in ["Change {title}", "Mark as out"] { tab.click(label) }
  }

  if untold.is_empty() and rows[0].is_empty() and lent.pop() is some(title) {
    tab.click("Handed back {title}")
    rows[0].push(title)
  }

  tap(tab, "Resume")
}

test "she can follow the words alone while visitors borrow and return books" {
  set_time_limit(120s)
  seed = each(0..3)
  var rng = random.new(u64(seed)), rows = jumbled_rows(seed)
  var lent = List<Text>(), moved = List<Text>()
  tab = open_rows(rows)
  tap(tab, "Start reshelving")
  while tab.is_visible("Done") {
    if moved.size is 0 | 2 {
      named = tab.texts(css(".tile b"))
      title = named[rng.below(named.size)]
      for edit row in rows { row.retain(other => other != title) }
      lent.push(title)
    }

    if moved.size is 1..=3 { pause_for_visitors(tab, edit rows, edit lent) }
    report_missing(tab, rows)
    expect tab.has_text(css(".progress"), "Move {moved.size + 1} of")
    moved.push(tab.texts(css(".in-hand h2"))[0])
    do_as_told(tab, edit rows)
    tap(tab, "Done")
  }

  here = rows.flat_map(row => row)
  count = here.count(title => moved.has(title))
  expect tab.is_visible("You moved {count} books and left {here.size - count} untouched. Лека нощ!")
  tap(tab, "Close up")
  expect rows[0].is_empty() and here == here.sorted() and saved_rows(tab) == rows
  tap(tab, "Shelves")
  expect tab.texts(css(".out b")).sorted() == lent.sorted()
}
