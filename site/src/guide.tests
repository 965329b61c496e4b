import test_tabs { css, open_tab, wait }
import ./evening { Leg }
import ./helpers { move }
import ./pages { change_saved, drawn, drawn_in, start, start_swap, tap, tap_each, told }

with test_tabs

test "two books trade shelves by way of the basket" {
  tab = start_swap()
  expect tab.is_visible("Move 1 of 3") and drawn(tab) == "|AC|BD"
  expect told(tab) == [
    "B",
    "Take it from shelf 2",
    "At the far left, before D.",
    "Put it in the basket",
    "It waits there to make room, and will move again.",
  ]

  // B belongs before C, but it isn't there, so it isn't named.
  tap(tab, "Done")
  expect drawn(tab) == "B|AC|D"
  expect tab.texts(css(".scene .room")) == ["full", "2 cm free", "Basket: 2 of 2 cm used"]
  expect told(tab) == [
    "C",
    "Take it from shelf 1",
    "Last in the row, after A.",
    "Put it on shelf 2",
    "At the far left, before D.",
  ]
  expect tab.texts(css(".tile")) == ["A", "C", "no book", "left end", "C", "D"]

  tap(tab, "Done")
  expect told(tab)
    == ["B", "Take it out of the basket", "Put it on shelf 1", "Last in the row, after A."]
  expect tab.texts(css(".book.lit .author")) == ["B"]
  expect tab.texts(css(".book:has(.flag) .author")) == ["B"]

  tap(tab, "Done")
  expect drawn(tab) == "|AB|CD" and not tab.is_visible(css(".arrow"))
  expect tab.is_visible("You moved 2 books and left 2 untouched. Лека нощ!")

  tap(tab, "Close up")
  expect tab.is_visible("Everything is in order") and drawn(tab) == "|AB|CD"
}

test "a move along a shelf is counted and pointed to as the shelf will be" {
  tab = start("10: c1 a1 b1 d1", basket_cm: 2)
  expect told(tab)[3..] == ["Put it back on shelf 1", "3rd from the left, between B and D."]

  // Each book is 30 wide in the picture, which begins at 50.
  expect tab.attribute(css(".arrow .crack"), "d") == "M140 116V248"
}

test "the example ends in the order of its five alphabets" {
  tab = open_tab("/")
  tap(tab, "Start reshelving")
  for _ in 0..12 { tap(tab, "Done") }
  expect tab.is_visible("You moved 10 books and left 30 untouched. Лека нощ!")
  expect [1, 2, 3].map(shelf => drawn_in(tab, shelf).join(" ")) == [
    "Багряна Ботев Вазов Господинов Далчев Димов Елин Пелин Йовков Константинов Радичков Талев Хайтов Яворов Булгаков",
    "Гоголь Грин Достоевский Пушкин Толстой Чехов Austen Christie Defoe Hemingway Jansson Melville Stevenson",
    "Woolf Böll Ende Hesse Kästner Mann Süskind Zweig Čapek Hašek Hrabal Chalupecký Kundera",
  ]
}

test "a double tap doesn't skip a move" {
  tab = start_swap()
  tab.double_click("Done")
  wait(1s)
  expect tab.is_visible("Move 2 of 3")
}

test "Back takes a move back, and from the first move it puts the guide away" {
  tab = start_swap()
  tap(tab, "Done")
  tap(tab, "Back")
  expect tab.is_visible("Move 1 of 3") and drawn(tab) == "|AC|BD"
  tap(tab, "Back")
  expect tab.is_visible("Start reshelving")
}

test "the arrow keys do the same as the buttons" {
  tab = start_swap()
  for (key, shown) in [
    ("right", "Move 2 of 3"), ("right", "Move 3 of 3"), ("left", "Move 2 of 3"),
  ] {
    tab.press(key)
    wait(1s)
    expect tab.is_visible(shown)
  }
}

test "stopping early empties the basket, and next time starts from there" {
  tab = start_swap()
  tap(tab, "Done")
  tap(tab, "Stop early")
  expect tab.texts(css(".routine li")) == ["B → shelf 2"]
  expect told(tab)
    == ["B", "Take it out of the basket", "Put it on shelf 2", "Last in the row, after D."]
  expect not tab.is_visible("Close up") and not tab.is_visible("Stop early")

  tab.reload()
  tap(tab, "Done")
  expect tab.is_visible("The basket is empty")
  tap(tab, "Close up")
  expect drawn(tab) == "|AC|DB" and tab.is_visible("Start reshelving")
}

test "with two books in the basket, the routine crosses off each as it goes" {
  tab = open_tab("/")
  tap(tab, "Start reshelving")
  for _ in 0..7 { tap(tab, "Done") }
  tap(tab, "Stop early")
  tap(tab, "Done")
  expect tab.texts(css(".routine li"))
    == ["Прозорец (Далчев) → shelf 1", "Мастер и Маргарита (Булгаков) → shelf 1"]
  expect tab.texts(css(".routine .made")) == ["Прозорец (Далчев) → shelf 1"]
  expect drawn_in(tab, 0) == ["Булгаков"]
}

test "she can stop at once if the basket is empty" {
  tab = start_swap()
  tap(tab, "Stop early")
  expect tab.is_visible("The basket is empty")
  tap(tab, "Close up")
  expect drawn(tab) == "|AC|BD"
}

test "she can change her mind about stopping, once the routine's moves are taken back" {
  tab = start_swap()
  tap_each(tab, ["Done", "Stop early", "Done", "Back", "Carry on"])
  expect tab.is_visible("Move 2 of 3") and drawn(tab) == "B|AC|D"
}

test "the card, the progress bar and the arrow all describe the book in hand" {
  tab = open_tab("/")
  tap_each(tab, ["Start reshelving", "Done"])
  expect tab.texts(css(".in-hand > *"))
    == ["Evil Under the Sun", "Christie, Agatha", "English, 2 cm thick"]
  expect tab.is_visible(css("progress[value='1'][max='12']"))

  // The book's middle is 6 cm along a shelf of 36, which is drawn 800 wide and begins at 50.
  expect (tab.attribute(css(".arrow .arc"), "d") else "").starts_with("M183.33")
}

test "the directions stay in sight above the buttons, however long the routine is" {
  set_time_limit(120s)
  tab = start_swap()
  tap(tab, "Done")
  shuffles = List.filled(each(1, 12, 40), move((1, 0), (1, 1)))
  change_saved(tab, evening => evening.emptying = Leg { moves: shuffles + [move((0, 0), (2, 1))] })

  for (width, height) in [(1366, 650), (390, 700)] {
    tab.resize(width, height)
    words = tab.bounding_box(css(".put .position"))
    expect words.y + words.height <= tab.bounding_box("Done").y
  }
}
