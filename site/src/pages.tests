// Helpers for the page tests.
import json
import test_tabs { BrowserTab, TabStorageArea, css }
import ./books { Width }
import ./entry { centimeters }
import ./evening { Evening }
import ./example
import ./library { Library }
import ./listing

const storage_key = "evening"

pub fn saved_text(tab: BrowserTab) -> Text {
  tab.stored(:unsent, storage_key) else panic("nothing was saved")
}

// The page takes this for another tab's save. If it isn't heard, it's as if this tab were frozen.
pub fn save_text(
  tab: BrowserTab,
  text: Str,
  area: TabStorageArea = :unsent,
  is_heard: Bool = true,
) {
  tab.store(area, storage_key, text, is_heard: is_heard)
}

pub fn saved_evening(tab: BrowserTab) -> Evening { json.decode<Evening>(saved_text(tab)) }

pub fn change_saved(tab: BrowserTab, make_change: fn(edit Evening), is_heard: Bool = true) {
  var evening = saved_evening(tab)
  make_change(edit evening)
  save_text(tab, json.encode(evening), is_heard: is_heard)
}

pub fn open_saved(evening: Str) -> BrowserTab {
  tab = test_tabs.open_tab("/")
  save_text(tab, evening)
  tab
}

// Opens the page with these shelves, and the example's five languages.
pub fn open_with(basket: Width, shelves: Str) -> BrowserTab {
  empty = Library { ..example.library(), shelves: [], basket }
  library = listing.read(shelves, empty) catch _ { panic("the listing has a mistake") }
  open_saved(json.encode(Evening { library }))
}

// English books with no authors. "c2" has the title C and is 2 cm thick, and "4:" begins a 4 cm
// shelf. A title may be longer, as in "emma2", and "basket:" and "out:" begin those books.
pub fn open_small(basket_cm: Int, shelves: Str) -> BrowserTab {
  lines = shelves.words().map(word => match word.strip_suffix(":") {
    some(name) if name is "basket" | "out" => "{name}"
    some(width) => "Shelf {width}"
    none => {
      digit = word.bytes.find_where(byte => byte.is_digit()) else panic("no thickness")
      " | {word[..1].upper_ascii()}{word[1..digit]} | English | {word[digit..]}"
    }
  })

  open_with(Width(basket_cm * 10), lines.join("\n"))
}

// Opens such shelves, and shows the first move.
pub fn start(shelves: Str, basket_cm: Int = 30) -> BrowserTab {
  tab = open_small(basket_cm, shelves)
  tap(tab, "Start reshelving")
  tab
}

// Two full shelves that have to trade B and C. It takes three moves, and B waits in the basket.
pub fn start_swap(basket_cm: Int = 2) -> BrowserTab {
  start("4: a2 c2 4: b2 d2", basket_cm: basket_cm)
}

// The shelves that are saved, written as `open_small` reads them.
pub fn saved_shelves(tab: BrowserTab) -> Text {
  var words = List<Text>()
  for shelf in saved_evening(tab).library.shelves {
    words.push("{centimeters(shelf.width)}:")
    for book in shelf.books {
      words.push("{book.title.lower_ascii()}{centimeters(book.thickness)}")
    }
  }

  words.join(" ")
}

// The names on the spines in one place of the picture, by how far from the left each is drawn.
pub fn drawn_in(tab: BrowserTab, place: Int) -> List<Text> {
  selector = ".book[data-place='{place}']"
  var spines = List<(Int, Text)>(), id = 0
  while spines.size < tab.count(css(selector)) {
    book = "{selector}[data-book='{id}']"
    if tab.texts(css("{book} .author")) is [name] {
      style = tab.attribute(css(book), "style") else ""
      left = (style.cut('(').1 else "").cut('p').0.to_float() else panic("no position")
      spines.push((left.to_int_clamped(0, 9999), name))
    }

    id += 1
  }

  spines.sorted().map(spine => spine.1)
}

// The basket and the first two shelves, as in "B|AC|D".
pub fn drawn(tab: BrowserTab) -> Text {
  [0, 1, 2].map(place => drawn_in(tab, place).join("")).join("|")
}

// Presses one of the guide's buttons at a human pace.
pub fn tap(tab: BrowserTab, label: Str) {
  tab.click(label)
  test_tabs.wait(1s)
}

// The words of the move that's showing.
pub fn told(tab: BrowserTab) -> List<Text> { tab.texts(css(".step h2, .step h3, .step section p")) }

// Another tab widens the basket to 9 cm, and this one doesn't hear of it.
pub fn edit_unheard(tab: BrowserTab) {
  change_saved(tab, theirs => theirs.library.basket = 90, is_heard: false)
}

pub fn tap_each(tab: BrowserTab, labels: [Str]) {
  for label in labels { tap(tab, label) }
}

// Follows the guide to its ending.
pub fn finish(tab: BrowserTab) {
  while tab.is_visible("Done") { tap(tab, "Done") }
}
