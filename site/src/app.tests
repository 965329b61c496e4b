import test_tabs { css, open_tab }

with test_tabs

test "the first visit draws the example, with the room on each shelf" {
  tab = open_tab("/")
  expect [1, 2, 3].map(shelf => tab.count(css(".book[data-place='{shelf}']"))) == [13, 14, 13]
  expect tab.texts(css(".scene .room"))
    == ["1 cm free", "0.5 cm free", "2 cm free", "Basket: 0 of 10 cm used"]
}
