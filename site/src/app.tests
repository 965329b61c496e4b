import test_tabs { css, open_tab }
import ./pages { tap }

with test_tabs

test "the first visit draws the example, with the room on each shelf" {
  tab = open_tab("/")
  expect [1, 2, 3].map(shelf => tab.count(css(".book[data-place='{shelf}']"))) == [13, 14, 13]
  expect tab.texts(css(".scene .room"))
    == ["1 cm free", "0.5 cm free", "2 cm free", "Basket: 0 of 10 cm used"]
}

test "every screen fits a small phone" {
  tab = open_tab("/")
  tab.resize(340, 700)
  for label in ["Shelves", "Alphabets", "Tonight", "Start reshelving", "Done", "Stop early"] {
    tap(tab, label)
    panel = tab.bounding_box(css(".panel"))
    expect panel.x >= 0.0 and panel.x + panel.width <= 340.0
    expect not tab.overflows_horizontally(css(".panel"))
  }
}
