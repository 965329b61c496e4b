// Helpers for the page tests.
import json
import test_tabs { BrowserTab, css }
import ./books { Width }
import ./evening { Evening }
import ./example
import ./listing

// Opens the page with these shelves, and the example's five languages.
pub fn open_with(basket: Width, shelves: Str) -> BrowserTab {
  var library = example.library()
  library.basket = basket
  library.shelves = listing.read(shelves, library) catch _ { panic("the listing has a mistake") }

  tab = test_tabs.open_tab("/")
  tab.store(:local, "evening", json.encode(Evening { library }))
  tab
}

// English books with no authors. "c2" has the title C and is 2 cm thick, and "4:" begins a 4 cm
// shelf.
pub fn open_small(basket_cm: Int, shelves: Str) -> BrowserTab {
  lines = shelves.words().map(word => match word.strip_suffix(":") {
    some(width) => "Shelf {width}"
    none => " | {word[..1].upper_ascii()} | English | {word[1..]}"
  })

  open_with(Width(basket_cm * 10), lines.join("\n"))
}

// The names on the spines in one place of the picture, from left to right.
pub fn drawn_in(tab: BrowserTab, place: Int) -> List<Text> {
  tab.texts(css(".book[data-place='{place}'] .author"))
}
